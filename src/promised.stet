// The days that each person has promised across all appeals, which payroll's balance doesn't show.
// They only inform, so no mutation looks at them.
import server/backend { User }
import ./access { Case }
import ./state { State }

// Days by person's id, where someone who is missing has 0. It's none if the officer may not see it.
pub data Promised { on_offer: Map<Text, Int>?, not_yet_sent: Map<Text, Int>? }

export query totals(user: User, db: State) -> Promised {
  cases = access.cases(db, user)
  Promised {
    on_offer: if access.may_see_on_offer(db, user) { on_offer(cases) } else { none },
    not_yet_sent: if access.may_see_not_yet_sent(db, user) { not_yet_sent(cases) } else { none },
  }
}

fn on_offer(cases: [Case]) -> Map<Text, Int> {
  var days = Map<Text, Int>()
  for case in cases {
    pool = case.appeal.pool
    for donor, _ in pool.shares { days.get_or_insert(donor, 0) += pool.remaining(donor) }
  }

  days
}

// A sent day that they still cover cancels out, which leaves the unsent ones less the refunds.
fn not_yet_sent(cases: [Case]) -> Map<Text, Int> {
  var days = Map<Text, Int>()
  for case in cases {
    for _, donor in case.appeal.pool.covered { days.get_or_insert(donor, 0) += 1 }
    for _, donor in case.appeal.sent { days.get_or_insert(donor, 0) -= 1 }
  }

  days
}
