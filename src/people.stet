// What officers and admins do to other people's accounts. Each can change those of a lower rank,
// and admins can also demote or disable each other. Nobody can change their own, so an admin is
// always left.
//
// Nothing here sets a password, or the address of someone who has accepted their invitation, since
// whoever can do that can sign in as them, and read what's private to them. People choose their own
// passwords, by a link that's mailed to them.
import calls { CallError, Edit }
import fields
import server/backend { After, Staff, Tx }
import server/members
import server/password_reset
import ./account { UserName }
import ./account
import ./account_mail
import ./permissions
import ./roles { Role }
import ./roles
import ./saved_rows { has_open_appeal, pool_at }
import ./state { database, State }

// If the role went to whoever joined first, a stranger could take over a new server. If no admin
// can sign in, a new ADMIN_EMAIL adds another, who can then disable the old ones.
pub fn add_first_admin() {
  members.add_admin_from_env_with(
    "ADMIN_EMAIL",
    "ADMIN_PASSWORD",
    database,
    Role.admin.rank(),
    (draft, admin) => { draft.state.names.insert(admin.id, "Admin") },
  )
}

pub data Person {
  key id: Text,
  name: UserName,
  email: Text,
  role: Role,
  is_invited: Bool,
  is_disabled: Bool,
  may_change: Bool,
}

pub Person is fields.Fields

export query list(staff: Staff) -> List<Person> {
  database.members().list().items.map(member => Person {
    id: member.id,
    name: account.name_of(database.state(), member.id),
    email: member.name,
    role: roles.with_rank(member.role),
    is_invited: member.invited,
    is_disabled: member.disabled,
    may_change: member.role < staff.role
      or (member.role == staff.role and roles.is_admin(staff.role) and member.id != staff.id),
  })
}

// Adds a member, and mails them a link. Until they've used it, inviting them again with the same
// name and role sends a new one. Checking the mail settings needs a port, which a transaction can't
// use. So this returns `After`, and Invitation's `save` is the transaction.
export mutation invite(_: Staff, name: UserName, email: Text, role: Role) -> After<Invitation, ()> {
  account_mail.check_can_send()
  After(Invitation { name, email, role })
}

data Invitation { name: UserName, email: Text, role: Role }

Invitation is backend.Change {
  fn save(self, staff: Staff, edit db: State, edit tx: Tx) {
    // Every account has a name, so one that's already there keeps both that and its role.
    claim every id: Text {
      if (old db).names.row(id) is some(name) { db.names.row(id) == name }
    }

    claim before members.set_role(id: id) { (old db).names.row(id) is none }

    if @role is not :employee { roles.check_at_least(staff.role, :admin) }
    permissions.check_may_appoint(db, staff, @role)
    @check_is_for_same_person(db, tx)
    member = password_reset.invite(edit tx, @email, members.as_staff(staff), database)
    if db.names.has(member.id) { return }  // They were invited before, and only get the link.
    members.set_role(edit tx, member.id, @role.rank(), members.as_staff(staff), database)
    db.names.insert(member.id, @name)
  }
}

// If an invitation is waiting at this address, a new link leads to that account and its appeals.
fn Invitation.check_is_for_same_person(self, db: State, tx: Tx) {
  invitee = tx.members.by_name(@email) else return
  if not invitee.invited or invitee.disabled { return }  // Inviting refuses these as taken.

  (name, role) = (account.name_of(db, invitee.id), roles.with_rank(invitee.role))
  shown = name.words().list().join(" ")  // A page doesn't show stray spaces.
  if (@name != name and @name != shown) or @role != role {
    fail calls.invalid(
      "That address belongs to {shown}, {role.in_words()}, whose invitation is waiting. A new link can only be sent with that name and role."
    )
  }
}

// Removes someone who hasn't accepted, which ends their link and frees their address. Their name
// stays, since they may have been asked to give.
export mutation withdraw(staff: Staff, edit db: State, edit tx: Tx, id: Text) {
  // No appeal loses its recipient. In a new account they'd be a stranger to it, so they could be
  // shown who gave, or have an absence covered twice.
  claim if succeeds {
    every appeal_id: Text { db.appeals.row(appeal_id)?.owner != id }
  }

  if db.has_appeal_for(id) {
    fail calls.invalid(
      "They have an appeal, which needs this account. To send a new link, invite the same address again. If the address is wrong, an admin can correct it under People. To keep them out, disable the account."
    )
  }

  members.withdraw_invitation(edit tx, id, members.as_staff(staff), database)
}

// For a recipient who was invited at the wrong address, and whose appeal keeps them in this
// account. It ends their earlier links, mails them a new one, and frees the old address.
export mutation correct_address(_: Staff, id: Text, change: Edit<Text>) -> After<Correction, Text> {
  account_mail.check_can_send()
  After(Correction { id, change })
}

data Correction { id: Text, change: Edit<Text> }

Correction is backend.Change {
  fn save(self, staff: Staff, edit db: State, edit tx: Tx) -> Text {
    // No day, offer, absence or name changes.
    claim identical(db, old db)

    // An account is only touched if its invitation is waiting, and it has an appeal.
    claim before members.set_name(id: id) {
      id == @id
        and (old tx).members.get(id) is some(invitee)
        and invitee.invited
        and not invitee.disabled
        and (old db).has_appeal_for(id)
    }

    claim if succeeds {
      members.set_name(id: @id, name: result) returned _
        and password_reset.queue_code(member_id: @id) returned _
    }

    // Nobody whom colleagues may have given to gets a way into someone else's account.
    claim if succeeds {
      roles.is_admin(staff.role) and every id: Text { db.appeals.row(id)?.owner != staff.id }
    }

    permissions.check_may_correct_address(db, staff)
    member = tx.members.get(@id) else fail calls.not_found("They no longer have an account here.")
    if not member.invited {
      fail calls.invalid("They've accepted their invitation, so their address can't be changed.")
    }

    if not db.has_appeal_for(@id) {
      fail calls.invalid("They have no appeal, so cancel their invitation and send a new one.")
    }

    if member.disabled {
      fail calls.invalid("Their account is disabled. Enable it first.")
    }

    email = @change.over(member.name)

    // `as_staff` wouldn't cover someone who was invited as an admin.
    members.set_name(edit tx, @id, email, members.allowed_by_app(), database)
    password_reset.queue_code(edit tx, @id, database)
    email
  }
}

export mutation rename(_: Staff, edit db: State, id: Text, change: Edit<UserName>) -> UserName {
  name = change.over(db.names.get(id) else fail calls.not_found())
  db.names.put(id, name)
  name
}

export mutation set_role(staff: Staff, edit db: State, edit tx: Tx, id: Text, role: Role) {
  roles.check_at_least(staff.role, :admin)
  permissions.check_may_appoint(db, staff, role)
  members.set_role(edit tx, id, role.rank(), members.as_staff(staff), database)
}

// For someone who has left. They're signed out and can't sign in, and their rows stay.
export mutation set_disabled(
  staff: Staff,
  edit db: State,
  edit tx: Tx,
  id: Text,
  is_disabled: Bool,
) {
  // Whoever has an open appeal gets one refusal, whomever they name. Anyone else is judged by rank.
  claim if has_open_appeal(old db, staff.id) {
    fails CallError(refusal) and identical(refusal, permissions.may_not_disable())
  } else {
    succeeds or members.disable failed or members.enable failed
  }

  // Nobody is locked out by a colleague who could still use their days.
  claim if succeeds {
    every appeal_id: Text {
      db.appeals.row(appeal_id)?.owner != staff.id or pool_at(db, appeal_id).remaining(id) == 0
    }
  }

  permissions.check_may_disable(db, staff)
  if is_disabled {
    members.disable(edit tx, id, members.as_staff(staff), database)
  } else {
    members.enable(edit tx, id, members.as_staff(staff), database)
  }
}

// Someone who hasn't accepted their invitation yet counts, since they may be too ill to.
pub fn check_works_here(tx: Tx, id: Str) {
  if tx.members.get(id)?.disabled != false {
    fail calls.invalid("Someone you chose no longer has an account here.")
  }
}
