// The days that each person has promised across all appeals, which payroll's balance doesn't show.
// They only inform, so no mutation looks at them.
import time { Date }
import server/backend { User }
import server/private_rows { Private }
import ./access { Case }
import ./appeal { Appeal }
import ./giving { Card }
import ./permissions
import ./roles
import ./saved_rows { awaits_refund, has_open_appeal, pool_at, saved_pool, saved_sent, sent_at }
import ./state { State }

// Days by person's id, where someone who is missing has 0. It's none if the officer may not see it.
pub data Promised { on_offer: Map<Text, Int>?, not_yet_sent: Map<Text, Int>? }

export query totals(user: User, db: State) -> Promised {
  claim succeeds == roles.is_officer(user.role)

  // A figure is withheld just when the officer's own appeal could be part of it.
  claim if succeeds {
    (result.on_offer is none) == has_open_appeal(db, user.id)
      and (result.not_yet_sent is none) == any id: Text { db.appeals.row(id)?.owner == user.id }
  }

  claim if succeeds and access.cases(db, user) returns all and result.on_offer is some(days) {
    every donor: Text { days_of(days, donor) == remaining_in(all, donor) }
  }

  claim if succeeds and access.cases(db, user) returns all and result.not_yet_sent is some(days) {
    every donor: Text { days_of(days, donor) == unsent_in(all, donor) }
  }

  cases = access.cases(db, user)
  Promised {
    on_offer: if permissions.may_see_on_offer(db, user) { on_offer(cases) } else { none },
    not_yet_sent: if permissions.may_see_not_yet_sent(db, user) {
      not_yet_sent(cases)
    } else {
      none
    },
  }
}

spec fn days_of(days: Map<Text, Int>, donor: Text) -> Int { days.get(donor) else 0 }

spec fn remaining_in(cases: [Case], donor: Text) -> Int {
  cases.sum(case => Int(case.appeal.pool.remaining(donor)))
}

spec fn unsent_in(cases: [Case], donor: Text) -> Int {
  cases.sum(case => count_for(case.appeal.pool.covered, donor) - count_for(case.appeal.sent, donor))
}

spec fn count_for(dates: Map<Date, Text>, donor: Text) -> Int {
  dates.values().count(it => it == donor)
}

fn on_offer(cases: [Case]) -> Map<Text, Int> {
  claim every donor: Text { days_of(result, donor) == remaining_in(cases, donor) }

  var days = Map<Text, Int>()
  for done, case in cases {
    invariant every id: Text { days_of(days, id) == remaining_in(cases[..done], id) }

    pool = case.appeal.pool
    for donor, _ in pool.shares {
      invariant every id: Text {
        days_of(days, id) == remaining_in(cases[..if _rest.has(id) { done } else { done + 1 }], id)
      }

      days.get_or_insert(donor, 0) += pool.remaining(donor)
    }
  }

  days
}

// A sent day that they still cover cancels out, which leaves the unsent ones less the refunds.
fn not_yet_sent(cases: [Case]) -> Map<Text, Int> {
  claim every donor: Text { days_of(result, donor) == unsent_in(cases, donor) }

  var days = Map<Text, Int>()
  for done, case in cases {
    invariant every id: Text { days_of(days, id) == unsent_in(cases[..done], id) }

    (givers, charged) = (case.appeal.pool.covered.values(), case.appeal.sent.values())
    for at, donor in givers {
      invariant every id: Text {
        days_of(days, id) == unsent_in(cases[..done], id) + givers[..at].count(it => it == id)
      }

      days.get_or_insert(donor, 0) += 1
    }

    for at, donor in charged {
      invariant every id: Text {
        days_of(days, id)
          == unsent_in(cases[..done], id)
            + givers.count(it => it == id)
            - charged[..at].count(it => it == id)
      }

      days.get_or_insert(donor, 0) -= 1
    }
  }

  days
}

// ## The figures match the cards

// What one appeal adds to a donor's two figures.
spec fn remaining_at(db: State, id: Text, donor: Text) -> Int { pool_at(db, id).remaining(donor) }

spec fn unsent_at(db: State, id: Text, donor: Text) -> Int {
  count_for(pool_at(db, id).covered, donor) - count_for(sent_at(db, id), donor)
}

// Each figure that an officer is sent is what the donor's own cards add up to.
pub proof fn matches_cards(
  db: State,
  officer: User,
  donor: User,
  shown: Promised,
  cards: List<Card>,
) {
  require totals(officer, db) returns sent and identical(sent, shown)
  require giving.mine(donor, db) returns theirs and identical(theirs, cards)

  // State.rules keeps everyone from giving to their own appeal.
  require every id: Text {
    if db.appeals.row(id)?.owner == donor.id {
      remaining_at(db, id, donor.id) == 0 and unsent_at(db, id, donor.id) == 0
    }
  }

  claim if shown.on_offer is some(days) {
    days_of(days, donor.id) == cards.sum(card => Int(card.appeal.days.remaining))
  }

  claim if shown.not_yet_sent is some(days) {
    days_of(days, donor.id) == cards.sum(card => card.appeal.days.used - card.appeal.sent)
  }

  spec cases = access.cases(db, officer)
  spec all = cases.map(case => case.id)
  spec listed = cards.map(card => card.id)
  prove all.all_distinct(id => id) and listed.all_distinct(id => id)
  prove every id: Text {
    all.has(id) == (db.appeals.row(id) is some(row) and row.owner != officer.id)
  }

  prove every case in cases {
    identical(case.appeal.pool, pool_at(db, case.id))
      and identical(case.appeal.sent, sent_at(db, case.id))
  }

  prove every card in cards {
    card.appeal.days.remaining == remaining_at(db, card.id, donor.id)
      and card.appeal.days.used - card.appeal.sent == unsent_at(db, card.id, donor.id)
  }

  // An appeal that has no card adds nothing.
  prove every id: Text { listed.has(id) == giving.is_listed(db, donor, id) }
  prove every id: Text {
    listed.has(id) or (remaining_at(db, id, donor.id) == 0 and unsent_at(db, id, donor.id) == 0)
  } by {
    if not listed.has(id) and db.appeals.row(id) is some(row) and row.owner != donor.id {
      nothing_unsent(row, donor.id)
    }
  }

  if shown.on_offer is not none {
    same_sum(all, listed, id => remaining_at(db, id, donor.id))
    sum_same(
      cases,
      case => Int(case.appeal.pool.remaining(donor.id)),
      case => remaining_at(db, case.id, donor.id),
    )
    prove remaining_in(cases, donor.id) == all.sum(id => remaining_at(db, id, donor.id))
    prove cards.sum(card => Int(card.appeal.days.remaining))
      == listed.sum(id => remaining_at(db, id, donor.id))
  }

  if shown.not_yet_sent is not none {
    same_sum(all, listed, id => unsent_at(db, id, donor.id))
    prove unsent_in(cases, donor.id) == all.sum(id => unsent_at(db, id, donor.id))
    prove cards.sum(card => card.appeal.days.used - card.appeal.sent)
      == listed.sum(id => unsent_at(db, id, donor.id))
  }
}

proof fn nothing_unsent(stored: Private<Appeal>, donor: Text) {
  require saved_pool(stored).share(donor).offered == 0 and not awaits_refund(stored, donor)
  claim count_for(saved_pool(stored).covered, donor) == 0
  claim count_for(saved_sent(stored), donor) == 0

  prove every _, giver in saved_pool(stored).covered { giver != donor }
  prove every _, charged in saved_sent(stored) { charged != donor }
}

// Two lists of appeals add up to the same, if they only differ by appeals that add nothing.
proof fn same_sum(one: [Text], other: [Text], days: fn(Text) -> Int) {
  require one.all_distinct(id => id) and other.all_distinct(id => id)
  require every id: Text { days(id) == 0 or one.has(id) == other.has(id) }
  claim one.sum(days) == other.sum(days)

  if one.size > 0 {
    spec last = one[one.size - 1]
    same_sum(one[..one.size - 1], other.filter(id => id != last), days)
  }
}
