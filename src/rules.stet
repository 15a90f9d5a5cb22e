// What State.rules asks of a change. These are written apart from pool.stet, and
// call none of its methods, so that one slip can't be in both.
import time { Date }
import server/private_rows { Private }
import ./appeal { Appeal, Details }
import ./pool { Pool }
import ./state { State }

// Tests each appeal that has changed, as it was and as it is now. It's none if it isn't there.
pub fn all_appeal_changes(
  before: State,
  after: State,
  rule: fn(Private<Appeal>?, Private<Appeal>?) -> Bool,
) -> Bool {
  after.appeals.all_changes(before.appeals, (_, was, now) => rule(was, now))
}

// Tests each pool that has changed, as it was and as it is now. A new appeal's was empty.
pub fn all_pool_changes(before: State, after: State, rule: fn(Pool, Pool) -> Bool) -> Bool {
  after.appeals.all_changes(before.appeals, (_, was, now) => rule(pool_in(was), pool_in(now)))
}

// Another rule forbids editing or removing a run, so any change to that table adds one.
pub fn makes_a_run(before: State, after: State) -> Bool {
  not after.runs.all_changes(before.runs, (_, _, _) => false)
}

fn pool_in(row: Private<Appeal>?) -> Pool {
  stored = row else return Pool()
  stored.read(private_rows.read_as(stored.owner))?.pool else panic("its owner can read it")
}

fn details_in(row: Private<Appeal>?) -> Details? {
  stored = try row
  stored.read(private_rows.read_as(stored.owner))?.details
}

pub fn details_stay(was: Private<Appeal>?, now: Private<Appeal>?) -> Bool {
  details_in(was) == details_in(now)
}

fn sent_in(row: Private<Appeal>?) -> Map<Date, Text> {
  stored = row else return Map()
  stored.read(private_rows.read_as(stored.owner))?.sent else panic("its owner can read it")
}

pub fn sent_stays(was: Private<Appeal>?, now: Private<Appeal>?) -> Bool {
  sent_in(was) == sent_in(now)
}

pub fn recipient_is_not_added(was: Private<Appeal>?, now: Private<Appeal>?) -> Bool {
  stored = now else return true
  pool_in(was).shares.has(stored.owner) or not pool_in(now).shares.has(stored.owner)
}

pub fn only_own_offer_rises(was: Pool, now: Pool, user_id: Str) -> Bool {
  every donor, share in now.shares {
    donor == user_id or share.offered <= (was.shares.get(donor)?.offered else 0)
  }
}

pub fn only_own_offer_changes(was: Pool, now: Pool, user_id: Str) -> Bool {
  own = was.shares.get(user_id) else return false
  others_stay = every donor, share in was.shares {
    donor == user_id or now.shares.get(donor) == share
  }

  nobody_is_added = every donor, _ in now.shares { was.shares.has(donor) }
  absences_stay = now.covered.size == was.covered.size
    and every date, donor in was.covered { now.covered.get(date) == donor }
  others_stay
    and nobody_is_added
    and now.shares.get(user_id)?.allowed == own.allowed
    and absences_stay
    and now.is_closed == was.is_closed
}

// Nobody who has just given is more than a day ahead of someone who could have given instead.
pub fn is_drawn_evenly(was: Pool, now: Pool) -> Bool {
  every donor, share in now.shares {
    share.used <= (was.shares.get(donor)?.used else 0) or every _, other in now.shares {
      other.used == other.offered or share.used <= other.used + 1
    }
  }
}

pub fn dates_keep_donors(was: Pool, now: Pool) -> Bool {
  every date, donor in was.covered { not now.covered.has(date) or now.covered.get(date) == donor }
}

// Each donor is then released just the days that they had remaining.
pub fn closing_moves_no_day(was: Pool, now: Pool) -> Bool {
  was.is_closed or not now.is_closed or (now.shares == was.shares and now.covered == was.covered)
}

pub fn stays_closed(was: Pool, now: Pool) -> Bool {
  if not was.is_closed { return true }
  no_date_is_added = every date, _ in now.covered { was.covered.has(date) }
  no_donor_is_lost = every donor, _ in was.shares { now.shares.has(donor) }
  now.is_closed and no_date_is_added and no_donor_is_lost and every donor, share in now.shares {
    was.shares.get(donor) is some(earlier)
      and share.offered == earlier.offered
      and share.used <= earlier.used
  }
}
