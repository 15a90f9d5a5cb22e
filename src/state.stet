// What the server saves, and the rules that it follows. Rows are held in memory, and each change is
// synced to a log on disk before the reply is sent.
import time { Date }
import server/members
import server/private_rows { Private }
import server/saved_state
import server/store
import ./access
import ./appeal { Appeal }
import ./roles { Role }
import ./rules
import ./run { Run }
import ./saved_rows { has_open_appeal, saved_pool }

// A form shows the message that follows each `where`.
pub type UserName = Text
  where not it.is_blank() and it.char_count() <= 100, "Enter a name of up to 100 characters."

// Any query can read an index's keys, so none of these has a donor in it.
pub data AppealIndexes {
  recipient: store.Index<Text>,
  open_for: store.Index<Text>,         // so that an employee has one open appeal at a time
  absence: store.Index<(Text, Date)>,  // so that two appeals can't cover the same absence
}

pub AppealIndexes is store.Indexes<Text, Private<Appeal>> {
  fn add_keys(edit self, _id: Text, stored: Private<Appeal>) {
    claim every user_id: Text {
      @recipient.has(user_id) == ((old @recipient).has(user_id) or user_id == stored.owner)
    }

    claim every user_id: Text {
      @open_for.has(user_id)
        == ((old @open_for).has(user_id)
          or (user_id == stored.owner and not saved_pool(stored).is_closed))
    }

    @recipient.add(stored.owner)
    if not stored.read_for_index(@open_for).pool.is_closed { @open_for.add_unique(stored.owner) }
    for date, _ in stored.read_for_index(@absence).pool.covered {
      @absence.add_unique((stored.owner, date))
    }
  }
}

pub type State {
  // By user id. Show these to others, and not email addresses.
  pub names: store.Table<Text, UserName> = store.Table(),

  // By id. Each row's owner is its recipient, and access.stet says who may see what's inside.
  pub appeals: store.Table<Text, Private<Appeal>, store.InMemory, AppealIndexes> = store.Table(),

  // By number, from 1. A run says who gave, so access.run keeps it from every recipient.
  pub runs: store.Table<Int, Private<Run>> = store.Table(),
}

pub State is store.Tables

// A closed appeal counts too.
pub fn State.has_appeal_for(self, user_id: Str) -> Bool {
  claim result == any id: Text { @appeals.row(id)?.owner == user_id }

  @appeals.count_by(it => it.recipient, user_id) > 0
}

pub fn State.has_open_appeal_for(self, user_id: Str) -> Bool {
  claim result == has_open_appeal(self, user_id)

  @appeals.count_by(it => it.open_for, user_id) > 0
}

pub const database = saved_state.Database<State>.new()

// Users sign in with an email address that they've shown is theirs. Their session is in a cookie.
pub const store_options: saved_state.Options = saved_state.Options {
  members: members.Options {
    token_transport: :cookie,
    names: :confirmed_emails,
    // So that an admin who leaves can be removed by another. The price is that any admin can
    // demote or disable the rest.
    top_role: Role.admin.rank(),
  },
}

pub State is saved_state.Stored {
  keeps_members = true
  keeps_jobs = true
  staff_role = Role.officer.rank()  // The lowest rank for an export that takes `Staff`.

  // This runs after every change, whichever mutation or job made it. If a rule is broken,
  // nothing is saved.
  fn rules(before: State, after: State, edit tx: saved_state.Tx) {
    State { names, appeals, runs } = after
    (user_id, is_officer) = (Text(tx.user_id), roles.is_officer(tx.role))

    only_own_name = names.all_changes(before.names, (member_id, _, _) => member_id == user_id)
    tx.guard_rule("only an officer can set someone else's name", only_own_name or is_officer)

    // An officer whom a recipient appoints could be a second account of their own.
    appoints = tx.members.new_roles().any(it => roles.is_officer(it.role))
    tx.guard_rule(
      "no recipient appoints an officer",
      not (appoints and after.has_appeal_for(user_id)),
    )

    same_recipient = appeals.all_changes(before.appeals, (_, was, now) => {
      was is none or was?.owner == now?.owner
    })

    kept_same_recipient =
      tx.keeps_rule("an appeal is never deleted, or handed to someone else", same_recipient)
    proved require kept_same_recipient

    not_own = appeals.all_changes(before.appeals, (_, _, now) => now?.owner != user_id)
    kept_not_own = tx.keeps_rule("nobody opens or changes their own appeal", not_own)
    proved require kept_not_own

    not_a_donor =
      appeals.all_changes(before.appeals, (_, was, now) => rules.recipient_is_not_added(was, now))
    kept_not_a_donor = tx.keeps_rule("nobody gives to their own appeal", not_a_donor)
    proved require kept_not_a_donor

    by_officer = is_officer
      or rules.all_pool_changes(
        before,
        after,
        (was, now) => rules.only_own_offer_changes(was, now, user_id),
      )
    kept_by_officer = tx.keeps_rule("only an officer changes more than their own offer", by_officer)
    proved require kept_by_officer

    details_by_officer = is_officer
      or appeals.all_changes(before.appeals, (_, was, now) => rules.details_stay(was, now))
    kept_details_by_officer = tx.keeps_rule("only an officer edits the details", details_by_officer)
    proved require kept_details_by_officer

    is_willing = rules.all_pool_changes(
      before,
      after,
      (was, now) => rules.only_own_offer_rises(was, now, user_id),
    )
    kept_is_willing = tx.keeps_rule("only a donor can add to their own offer", is_willing)
    proved require kept_is_willing

    is_even = rules.all_pool_changes(before, after, rules.is_drawn_evenly)
    kept_is_even = tx.keeps_rule("days are drawn evenly", is_even)
    proved require kept_is_even

    same_donors = rules.all_pool_changes(before, after, rules.dates_keep_donors)
    kept_same_donors = tx.keeps_rule("an absence keeps its donor", same_donors)
    proved require kept_same_donors

    only_closes = rules.all_pool_changes(before, after, rules.closing_moves_no_day)
    kept_only_closes = tx.keeps_rule("closing changes no offer or absence", only_closes)
    proved require kept_only_closes

    stays_closed = rules.all_pool_changes(before, after, rules.stays_closed)
    kept_stays_closed = tx.keeps_rule("a closed appeal never reopens or takes a day", stays_closed)
    proved require kept_stays_closed

    runs_stay = runs.all_old_rows(before.runs, _ => false)
    kept_runs_stay = tx.keeps_rule("a run is never changed or removed", runs_stay)
    proved require kept_runs_stay

    no_run = runs.all_changes(before.runs, (_, _, _) => false)
    by_outsider = no_run or (is_officer and not before.has_appeal_for(user_id))
    kept_by_outsider =
      tx.keeps_rule("only an officer who has never had an appeal makes a run", by_outsider)
    proved require kept_by_outsider

    only_sends = no_run or rules.all_pool_changes(before, after, (was, now) => was == now)
    kept_only_sends = tx.keeps_rule("a run changes no offer, limit or absence", only_sends)
    proved require kept_only_sends

    sent_by_run =
      not no_run or appeals.all_changes(before.appeals, (_, was, now) => rules.sent_stays(was, now))
    kept_sent_by_run = tx.keeps_rule("only a run changes what has been sent", sent_by_run)
    proved require kept_sent_by_run
  }
}
