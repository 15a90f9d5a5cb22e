// The days in one appeal: what each donor has offered, and whose day covered each absence. All the
// arithmetic is here, and knows nothing of accounts or the store.
import time { Date }
import server/store
import ../share/days { Days, SomeDays }

// One colleague's part. A Share with more used than offered can't be made, or read from the disk.
pub data Share { allowed: Days = 0, offered: Days = 0, used: Days = 0 }
  where used <= offered and offered <= allowed

pub fn Share.unused(self) -> Days { @offered - @used }

pub type Refusal =
  | closed
  | over_limit(room: Int)
  | not_unused(unused: Int)
  | below_used(used: Int)
  | too_few(available: Int)
  | already_covered(date: Date)
  | not_covered

pub type Pool {
  pub readonly shares: Map<Text, Share> = Map(),  // by donor, in the order that they were added
  pub readonly covered: Map<Date, Text> = Map(),  // the donor who gave each day of absence
  pub readonly is_closed: Bool = false,
}
  // A donor is charged one day for each absence that they covered, and for nothing else.
  claim every donor, share in @shares { share.used == @covered.values().count(it => it == donor) }
  claim every _, donor in @covered { @shares.has(donor) }

pub Pool is store.Row

pub fn Pool.new() -> Pool { Pool {} }

// Someone who hasn't been asked is allowed no days.
pub fn Pool.share(self, donor: Str) -> Share { @shares.get(donor) else Share {} }

// A donor's unused days are on offer until the appeal closes, and are then theirs again.
pub fn Pool.remaining(self, donor: Str) -> Days {
  if @is_closed { 0 } else { @share(donor).unused() }
}

pub fn Pool.released(self, donor: Str) -> Days {
  if @is_closed { @share(donor).unused() } else { 0 }
}

pub fn Pool.offered(self) -> Int {
  claim result == @shares.keys().sum(donor => Int(@share(donor).offered))

  @shares.values().sum(share => Int(share.offered))
}

pub fn Pool.available(self) -> Int {
  claim result == @shares.keys().sum(donor => Int(@remaining(donor)))

  if @is_closed { 0 } else { @shares.values().sum(share => Int(share.unused())) }
}

pub spec fn only_changes(was: Pool, now: Pool, donor: Str) -> Bool {
  now.is_closed == was.is_closed and every other: Text {
    other == donor or now.shares.get(other) == was.shares.get(other)
  }
}

pub spec fn only_changes_date(was: Pool, now: Pool, date: Date) -> Bool {
  every other: Date {
    other == date or now.covered.get(other) == was.covered.get(other)
  }
}

// A lower limit cuts the offer to match, and a higher one never raises it.
pub fn Pool.allow(edit self, donor: Str, limit: Days) {
  spec was = old @share(donor)
  claim succeeds == (not old @is_closed and limit >= was.used)
  claim if fails {
    identical(self, old self)
  } else {
    @share(donor).allowed == limit and @share(donor).offered == min(was.offered, limit)
  }

  claim only_changes(old self, self, donor) and identical(@covered, old @covered)

  if @is_closed { fail Refusal.closed }
  Share { offered, used, .. } = @share(donor)
  if limit < used { fail Refusal.below_used(used) }
  @shares[donor] = Share { allowed: limit, offered: min(offered, limit), used }
}

pub fn Pool.offer(edit self, donor: Str, count: SomeDays) {
  spec was = old @share(donor)
  claim succeeds == (not old @is_closed and was.offered + count <= was.allowed)
  claim if fails {
    identical(self, old self)
  } else {
    @share(donor).offered == was.offered + count and @share(donor).allowed == was.allowed
  }

  claim only_changes(old self, self, donor) and identical(@covered, old @covered)

  if @is_closed { fail Refusal.closed }
  share = @share(donor)
  room = share.allowed - share.offered
  if count > room { fail Refusal.over_limit(room) }
  @shares[donor] = Share { ..share, offered: share.offered + count }
}

pub fn Pool.withdraw(edit self, donor: Str, count: SomeDays) {
  spec was = old @share(donor)
  claim succeeds == (not old @is_closed and was.used + count <= was.offered)
  claim if fails {
    identical(self, old self)
  } else {
    @share(donor).offered == was.offered - count and @share(donor).allowed == was.allowed
  }

  claim only_changes(old self, self, donor) and identical(@covered, old @covered)

  if @is_closed { fail Refusal.closed }
  share = @share(donor)
  if count > share.unused() { fail Refusal.not_unused(share.unused()) }
  @shares[donor] = Share { ..share, offered: share.offered - count }
}

pub type OfferChange = add(SomeDays) | withdraw(SomeDays)

pub fn Pool.change_offer(edit self, donor: Str, change: OfferChange) {
  match change {
    :add(count) => @offer(donor, count)
    :withdraw(count) => @withdraw(donor, count)
  }
}

// Of those who have given the fewest, the one with the most left goes first.
pub fn Pool.next_donor(self) -> Text? {
  claim (result is none) == (every donor: Text { @remaining(donor) == 0 })
  claim if result is some(chosen) {
    @remaining(chosen) > 0 and every other: Text {
      @remaining(other) == 0 or @share(chosen).used <= @share(other).used
    }
  }

  claim if result is some(chosen) {
    every other: Text {
      @share(other).used != @share(chosen).used or @remaining(other) <= @remaining(chosen)
    }
  }

  willing = @shares.keys().filter(donor => @remaining(donor) > 0)
  willing.min_by(donor => (Int(@share(donor).used), -Int(@remaining(donor))))
}

fn Pool.cover(edit self, date: Date) {
  spec next = old @next_donor()
  claim succeeds == (next is not none and not (old @covered).has(date))
  claim if fails {
    identical(self, old self)
  } else {
    next is some(donor)
      and @covered.get(date) == donor
      and only_changes(old self, self, donor)
      and only_changes_date(old self, self, date)
      and @share(donor).used == (old self).share(donor).used + 1
      and @share(donor).offered == (old self).share(donor).offered
      and @share(donor).allowed == (old self).share(donor).allowed
      and @available() == old @available() - 1
  }

  if @is_closed { fail Refusal.closed }
  if @covered.has(date) { fail Refusal.already_covered(date) }
  donor = @next_donor() else fail Refusal.too_few(0)
  share = @share(donor)
  @shares[donor] = Share { ..share, used: share.used + 1 }
  @covered[date] = donor
}

// No offer has changed, and nobody who has given is over a day ahead of someone with days left.
spec fn is_fair_draw(was: Pool, now: Pool) -> Bool {
  same_offers = every donor: Text {
    now.shares.get(donor)?.offered == was.shares.get(donor)?.offered
  }

  is_even = every donor, share in now.shares {
    if share.used > was.share(donor).used {
      every _, other in now.shares { other.unused() == 0 or share.used <= other.used + 1 }
    }
  }

  same_offers and is_even and not was.is_closed and not now.is_closed
}

// An absence is covered whole or not at all, and its earliest day is drawn first.
pub fn Pool.cover_all(edit self, dates: [Date]) {
  spec are_new = dates.all_distinct(date => date)
    and every date in dates { not (old @covered).has(date) }
  claim succeeds == (not old @is_closed and are_new and dates.size <= old @available())
  claim if fails {
    identical(self, old self)
  } else {
    is_fair_draw(old self, self) and @covered.size == old @covered.size + dates.size
  }

  // The dates that were entered are added, and no others, and each takes one day.
  claim if succeeds {
    every date: Date {
      @covered.has(date) == ((old @covered).has(date) or dates.has(date))
    }
  }

  claim if succeeds { @available() == old @available() - dates.size }

  // A single day comes from the donor who was shown as giving next.
  claim if succeeds and dates.size == 1 { @covered.get(dates[0]) == old @next_donor() }

  // Earlier absences keep their donors, and nobody's limit changes.
  claim every date, donor in old @covered { @covered.get(date) == donor }
  claim every donor: Text { @share(donor).allowed == (old self).share(donor).allowed }

  if @is_closed { fail Refusal.closed }
  if dates.first_where(date => @covered.has(date)) is some(date) {
    fail Refusal.already_covered(date)
  }

  if dates.size > @available() { fail Refusal.too_few(@available()) }
  var drawn = copy self
  in_order = dates.sorted()
  for done, date in in_order {
    invariant is_fair_draw(self, drawn) and drawn.covered.size == @covered.size + done
    invariant drawn.available() == @available() - done
    invariant in_order[..done].all_distinct(day => day)
    invariant every day: Date {
      drawn.covered.has(day) == (@covered.has(day) or in_order[..done].has(day))
    }

    invariant every day, donor in @covered { drawn.covered.get(day) == donor }
    invariant every donor: Text { drawn.share(donor).allowed == @share(donor).allowed }
    invariant if done == 0 {
      identical(drawn, self)
    } else {
      drawn.covered.get(in_order[0]) == @next_donor()
    }

    drawn.cover(date)
  }

  self = drawn
}

pub spec fn gives_back_a_day(was: Pool, now: Pool, donor: Str) -> Bool {
  only_changes(was, now, donor)
    and now.shares.get(donor) is some(share)
    and share.used == was.share(donor).used - 1
    and share.offered == was.share(donor).offered
    and share.allowed == was.share(donor).allowed
}

// Undoes an absence that was entered by mistake. The day goes back to the donor who gave it.
pub fn Pool.uncover(edit self, date: Date) {
  claim succeeds == (old @covered).has(date)
  claim if fails { identical(self, old self) }
  claim not @covered.has(date) and only_changes_date(old self, self, date)
  claim if (old @covered).get(date) is some(donor) { gives_back_a_day(old self, self, donor) }

  donor = @covered.get(date) else fail Refusal.not_covered
  share = @share(donor)
  @shares[donor] = Share { ..share, used: share.used - 1 }
  _ = @covered.swap_remove(date)
}

pub fn Pool.close(edit self) {
  claim fails == old @is_closed

  // Every offer, day used and date covered stays as it was.
  claim @is_closed and identical(@shares, old @shares) and identical(@covered, old @covered)
  claim if succeeds {
    every donor: Text {
      @released(donor) == (old self).remaining(donor) and @remaining(donor) == 0
    }
  }

  if @is_closed { fail Refusal.closed }
  @is_closed = true
}

// The days that the donors have used add up to the absences that were covered.
pub proof fn used_adds_up(pool: Pool) {
  claim pool.shares.keys().sum(donor => Int(pool.share(donor).used)) == pool.covered.size

  spec donors = pool.shares.keys()
  spec givers = pool.covered.values()
  counts_add_up(donors, givers)
  prove givers.count(it => donors.has(it)) == givers.size
}

proof fn counts_add_up(donors: [Text], givers: [Text]) {
  require donors.all_distinct(donor => donor)
  claim donors.sum(donor => givers.count(it => it == donor)) == givers.count(it => donors.has(it))

  if donors.size > 0 { counts_add_up(donors[..donors.size - 1], givers) }
}
