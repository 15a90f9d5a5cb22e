// What the server saves, and the rules that it follows. Rows are held in memory, and each change is
// synced to a log on disk before the reply is sent.
import time { Date }
import server/members
import server/private_rows { Private }
import server/saved_state { Tx }
import server/store
import ./appeal { Appeal }
import ./roles { Role }
import ./rules
import ./run { Run }
import ./saved_rows { has_open_appeal, saved_pool }

// A form shows the message that follows each `where`.
pub type UserName = Text
  where not it.is_blank() and it.char_count() <= 100, "Enter a name of up to 100 characters."

// Any query can read an index's keys, so none of these has a donor in it.
pub data AppealIndexes {
  recipient: store.Index<Text>,
  open_for: store.Index<Text>,         // so that an employee has one open appeal at a time
  absence: store.Index<(Text, Date)>,  // so that two appeals can't cover the same absence
}

pub AppealIndexes is store.Indexes<Text, Private<Appeal>> {
  fn add_keys(edit self, _id: Text, stored: Private<Appeal>) {
    claim every user_id: Text {
      @recipient.has(user_id) == ((old @recipient).has(user_id) or user_id == stored.owner)
    }

    claim every user_id: Text {
      @open_for.has(user_id)
        == ((old @open_for).has(user_id)
          or (user_id == stored.owner and not saved_pool(stored).is_closed))
    }

    @recipient.add(stored.owner)
    if not stored.read_for_index(@open_for).pool.is_closed { @open_for.add_unique(stored.owner) }
    for date, _ in stored.read_for_index(@absence).pool.covered {
      @absence.add_unique((stored.owner, date))
    }
  }
}

pub type State {
  // By user id. Show these to others, and not email addresses.
  pub names: store.Table<Text, UserName> = store.Table(),

  // By id. Each row's owner is its recipient, and access.stet says who may see what's inside.
  pub appeals: store.Table<Text, Private<Appeal>, store.InMemory, AppealIndexes> = store.Table(),

  // By number, from 1. A run says who gave, so access.run keeps it from every recipient.
  pub runs: store.Table<Int, Private<Run>> = store.Table(),
}

pub State is store.Tables

// A closed appeal counts too.
pub fn State.has_appeal_for(self, user_id: Str) -> Bool {
  claim result == any id: Text { @appeals.row(id)?.owner == user_id }

  @appeals.count_by(it => it.recipient, user_id) > 0
}

pub fn State.has_open_appeal_for(self, user_id: Str) -> Bool {
  claim result == has_open_appeal(self, user_id)

  @appeals.count_by(it => it.open_for, user_id) > 0
}

pub const database = saved_state.Database<State>.new()

// Users sign in with an email address that they've shown is theirs. Their session is in a cookie.
pub const store_options: saved_state.Options = saved_state.Options {
  members: members.Options {
    token_transport: :cookie,
    names: :confirmed_emails,
    // So that an admin who leaves can be removed by another. The price is that any admin can
    // demote or disable the rest.
    top_role: Role.admin.rank(),
  },
}

pub State is saved_state.Stored {
  keeps_members = true
  keeps_jobs = true
  staff_role = Role.officer.rank()  // The lowest rank for an export that takes `Staff`.

  // This runs after every change, whichever mutation or job made it, and nothing is saved if a rule
  // is broken. Each `keeps_rule` is also proved of every change, by the `proved require` after it.
  fn rules(before: State, after: State, edit tx: Tx) {
    State { names, appeals: _, runs: _ } = after  // A new table won't compile until it's listed.

    officers_rename = tx.keeps_rule(
      "only an officer can set someone else's name",
      roles.is_officer(tx.role) or names.all_changes(before.names, (id, _, _) => id == tx.user_id),
    )
    proved require officers_rename

    // An officer whom a recipient appoints could be a second account of their own. This rule is
    // only checked as it runs. Roles are in Stet's accounts and not in State, and the prover finds
    // no proof about `new_roles` here, even for a change that sets no role.
    appoints = tx.members.new_roles().any(it => roles.is_officer(it.role))
    tx.guard_rule(
      "no recipient appoints an officer",
      not (appoints and after.has_appeal_for(tx.user_id)),
    )

    keep_recipient_rules(before, after, edit tx)
    keep_role_rules(before, after, edit tx)
    keep_day_rules(before, after, edit tx)
    keep_payroll_rules(before, after, edit tx)
  }
}

// An appeal stays its recipient's, and they have no hand in it.
fn keep_recipient_rules(before: State, after: State, edit tx: Tx) {
  user_id = Text(tx.user_id)

  recipients_stay = tx.keeps_rule(
    "an appeal is never deleted, or handed to someone else",
    rules.all_appeal_changes(before, after, (was, now) => was is none or was?.owner == now?.owner),
  )
  proved require recipients_stay

  others_change_it = tx.keeps_rule(
    "nobody opens or changes their own appeal",
    rules.all_appeal_changes(before, after, (_, now) => now?.owner != user_id),
  )
  proved require others_change_it

  others_give_to_it = tx.keeps_rule(
    "nobody gives to their own appeal",
    rules.all_appeal_changes(before, after, rules.recipient_is_not_added),
  )
  proved require others_give_to_it
}

// An employee can only change their own offer, and not even an officer can add to another's.
fn keep_role_rules(before: State, after: State, edit tx: Tx) {
  user_id = Text(tx.user_id)
  if not roles.is_officer(tx.role) {
    only_own_offer_changes = tx.keeps_rule(
      "only an officer changes more than their own offer",
      rules.all_pool_changes(
        before,
        after,
        (was, now) => rules.only_own_offer_changes(was, now, user_id),
      ),
    )
    proved require only_own_offer_changes

    details_stay = tx.keeps_rule(
      "only an officer edits the details",
      rules.all_appeal_changes(before, after, rules.details_stay),
    )
    proved require details_stay
  }

  only_own_offer_rises = tx.keeps_rule(
    "only a donor can add to their own offer",
    rules.all_pool_changes(
      before,
      after,
      (was, now) => rules.only_own_offer_rises(was, now, user_id),
    ),
  )
  proved require only_own_offer_rises
}

// How days are drawn and released, whoever makes the change.
fn keep_day_rules(before: State, after: State, edit tx: Tx) {
  is_drawn_evenly = tx.keeps_rule(
    "days are drawn evenly",
    rules.all_pool_changes(before, after, rules.is_drawn_evenly),
  )
  proved require is_drawn_evenly

  dates_keep_donors = tx.keeps_rule(
    "an absence keeps its donor",
    rules.all_pool_changes(before, after, rules.dates_keep_donors),
  )
  proved require dates_keep_donors

  closing_moves_no_day = tx.keeps_rule(
    "closing changes no offer or absence",
    rules.all_pool_changes(before, after, rules.closing_moves_no_day),
  )
  proved require closing_moves_no_day

  stays_closed = tx.keeps_rule(
    "a closed appeal never reopens or takes a day",
    rules.all_pool_changes(before, after, rules.stays_closed),
  )
  proved require stays_closed
}

// A change either makes a run and moves no day, or leaves what has been sent alone.
fn keep_payroll_rules(before: State, after: State, edit tx: Tx) {
  runs_stay = tx.keeps_rule(
    "a run is never changed or removed",
    after.runs.all_old_rows(before.runs, _ => false),  // This fails for any row that's touched.
  )
  proved require runs_stay

  if rules.makes_a_run(before, after) {
    may_make_it = tx.keeps_rule(
      "only an officer who has never had an appeal makes a run",
      roles.is_officer(tx.role) and not before.has_appeal_for(tx.user_id),
    )
    proved require may_make_it

    pools_stay = tx.keeps_rule(
      "a run changes no offer, limit or absence",
      rules.all_pool_changes(before, after, (was, now) => was == now),
    )
    proved require pools_stay
  } else {
    sent_stays = tx.keeps_rule(
      "only a run changes what has been sent",
      rules.all_appeal_changes(before, after, rules.sent_stays),
    )
    proved require sent_stays
  }
}
