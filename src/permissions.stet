// Who may do what, and the words in which others are refused. Nothing here looks inside an appeal
// or a run, which is for access.stet.
import calls { CallError }
import server/backend { Staff, User }
import ./roles { Role }
import ./state { State }

// ## Running appeals

pub fn not_an_officer() -> CallError { calls.forbidden("That's only for personnel officers.") }

pub fn own_appeal() -> CallError {
  calls.forbidden("This appeal is for you, so another officer looks after it.")
}

pub fn check_officer(user: User) {
  if not roles.is_officer(user.role) { fail not_an_officer() }
}

pub fn check_may_open(user: User, recipient_id: Str) {
  check_officer(user)
  if recipient_id == user.id {
    fail calls.forbidden("Another officer has to open an appeal for you.")
  }
}

pub spec fn may_run(db: State, user: User, id: Text) -> Bool {
  roles.is_officer(user.role) and db.appeals.row(id) is some(row) and row.owner != user.id
}

// ## Giving

// access.as_donor decides who has been asked, since that's inside the appeal.
pub fn not_asked() -> CallError {
  calls.not_found("You aren't on the list of colleagues who may give to that appeal.")
}

// ## Other people's accounts

// Otherwise an admin could read their own appeal from a second account.
pub fn check_may_appoint(db: State, staff: Staff, role: Role) {
  if roles.is_officer(role.rank()) and db.has_appeal_for(staff.id) {
    fail calls.forbidden("That role can see who gave to you, so another admin has to give it.")
  }
}

// Whoever chooses an invitee's address can sign in as them, and they may be an officer.
pub fn check_may_correct_address(db: State, staff: Staff) {
  if not roles.is_admin(staff.role) {
    fail calls.forbidden("Only an admin can correct an address.")
  }

  if db.has_appeal_for(staff.id) {
    fail calls.forbidden("You've had an appeal, so another admin has to correct an address.")
  }
}

pub fn may_not_disable() -> CallError {
  calls.forbidden(
    "While you have an open appeal, another officer or admin has to disable or enable accounts."
  )
}

// A disabled donor can't withdraw. This isn't told whose account it is, since refusing only for
// donors would name them.
pub fn check_may_disable(db: State, staff: Staff) {
  if db.has_open_appeal_for(staff.id) { fail may_not_disable() }
}

// ## Promised days

// A total that counted an officer's own appeal would say who gave to them, and one that left it out
// would be wrong. A closed appeal has nothing on offer, but can always have days to send or refund.
pub fn may_see_on_offer(db: State, user: User) -> Bool { not db.has_open_appeal_for(user.id) }

pub fn may_see_not_yet_sent(db: State, user: User) -> Bool { not db.has_appeal_for(user.id) }

// ## Payroll runs

pub fn payroll_is_for_another() -> CallError {
  calls.forbidden("You've had an appeal, so another officer must make and download payroll runs.")
}

pub spec fn may_do_payroll(db: State, user: User) -> Bool {
  roles.is_officer(user.role) and every id: Text { db.appeals.row(id)?.owner != user.id }
}

// A run covers every appeal, so even whether there is one to make could say who gave to them.
pub fn check_may_do_payroll(db: State, user: User) {
  claim succeeds == may_do_payroll(db, user)
  claim if fails CallError(refusal) {
    identical(
      refusal,
      if roles.is_officer(user.role) { payroll_is_for_another() } else { not_an_officer() },
    )
  }

  check_officer(user)
  if db.has_appeal_for(user.id) { fail payroll_is_for_another() }
}
