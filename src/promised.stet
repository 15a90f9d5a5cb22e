// The days that each person has promised across all appeals, which payroll's balance doesn't show.
// They only inform, so no mutation looks at them.
import time { Date }
import server/backend { User }
import ./access { Case }
import ./roles { Role }
import ./state { State }

// Days by person's id, where someone who is missing has 0. It's none if the officer may not see it.
pub data Promised { on_offer: Map<Text, Int>?, not_yet_sent: Map<Text, Int>? }

export query totals(user: User, db: State) -> Promised {
  claim succeeds == (user.role >= Role.officer.rank())

  // A figure is withheld just when the officer's own appeal could be part of it.
  claim if succeeds {
    (result.on_offer is none) == access.has_open_appeal(db, user.id)
      and (result.not_yet_sent is none) == any id: Text { db.appeals.row(id)?.owner == user.id }
  }

  claim if succeeds and access.cases(db, user) returns all and result.on_offer is some(days) {
    every donor: Text { days_of(days, donor) == remaining_in(all, donor) }
  }

  claim if succeeds and access.cases(db, user) returns all and result.not_yet_sent is some(days) {
    every donor: Text { days_of(days, donor) == unsent_in(all, donor) }
  }

  cases = access.cases(db, user)
  Promised {
    on_offer: if access.may_see_on_offer(db, user) { on_offer(cases) } else { none },
    not_yet_sent: if access.may_see_not_yet_sent(db, user) { not_yet_sent(cases) } else { none },
  }
}

spec fn days_of(days: Map<Text, Int>, donor: Text) -> Int { days.get(donor) else 0 }

spec fn remaining_in(cases: [Case], donor: Text) -> Int {
  cases.sum(case => Int(case.appeal.pool.remaining(donor)))
}

spec fn unsent_in(cases: [Case], donor: Text) -> Int {
  cases.sum(case => count_for(case.appeal.pool.covered, donor) - count_for(case.appeal.sent, donor))
}

spec fn count_for(dates: Map<Date, Text>, donor: Text) -> Int {
  dates.values().count(it => it == donor)
}

fn on_offer(cases: [Case]) -> Map<Text, Int> {
  claim every donor: Text { days_of(result, donor) == remaining_in(cases, donor) }

  var days = Map<Text, Int>()
  for done, case in cases {
    invariant every id: Text { days_of(days, id) == remaining_in(cases[..done], id) }

    pool = case.appeal.pool
    for donor, _ in pool.shares {
      invariant every id: Text {
        days_of(days, id) == remaining_in(cases[..if _rest.has(id) { done } else { done + 1 }], id)
      }

      days.get_or_insert(donor, 0) += pool.remaining(donor)
    }
  }

  days
}

// A sent day that they still cover cancels out, which leaves the unsent ones less the refunds.
fn not_yet_sent(cases: [Case]) -> Map<Text, Int> {
  claim every donor: Text { days_of(result, donor) == unsent_in(cases, donor) }

  var days = Map<Text, Int>()
  for done, case in cases {
    invariant every id: Text { days_of(days, id) == unsent_in(cases[..done], id) }

    (givers, charged) = (case.appeal.pool.covered.values(), case.appeal.sent.values())
    for at, donor in givers {
      invariant every id: Text {
        days_of(days, id) == unsent_in(cases[..done], id) + givers[..at].count(it => it == id)
      }

      days.get_or_insert(donor, 0) += 1
    }

    for at, donor in charged {
      invariant every id: Text {
        days_of(days, id)
          == unsent_in(cases[..done], id)
            + givers.count(it => it == id)
            - charged[..at].count(it => it == id)
      }

      days.get_or_insert(donor, 0) -= 1
    }
  }

  days
}
