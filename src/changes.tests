import ./appeal { Appeal, Details }
import ./helpers/calendar { february }
import ./helpers/pools { pool_of }

// In Rae's appeal, Ann covers the first of these days, Bo the second, and so on in turn.
fn covering(days: [Int], sent: [(Int, Str)] = []) -> Case {
  var pool = pool_of([("ann", 4), ("bo", 4)])
  for day in days { pool.cover_all([february(day)]) }
  appeal = Appeal {
    details: Details { days_needed: 9, message: "" },
    opened_at: Moment.epoch(),
    pool,
    sent: Map.of(sent, ((day, donor)) => (february(day), Text(donor))),
  }

  Case { id: "1", recipient_id: "rae", appeal }
}

fn in_words(case: Case, cutoff: Int) -> Text {
  Changes { deductions, refunds } = Changes([case], february(cutoff))
  (
    deductions.map(it => "+{it.date.day} {it.donor_id}")
      + refunds.map(it => "-{it.date.day} {it.donor_id}")
  ).join(", ")
}

test "each unsent absence is deducted, up to and including the cutoff" {
  expect in_words(covering([9, 3, 10]), 9) == "+3 bo, +9 ann"
  expect in_words(covering([9, 3, 10], sent: [(9, "ann")]), 10) == "+3 bo, +10 ann"
  expect Changes([covering([9])], february(8)).is_empty() and Changes([], february(8)).is_empty()
}

test "a sent absence is refunded to the donor who was charged, unless they still cover it" {
  expect in_words(covering([1], sent: [(1, "ann"), (2, "bo")]), 9) == "-2 bo"
  expect in_words(covering([1], sent: [(1, "bo")]), 9) == "+1 ann, -1 bo"
}

test "the fingerprint tells who covers which date, and not the order that they were entered in" {
  first = Changes([covering([1, 2, 3])], february(9)).fingerprint()
  expect Changes([covering([3, 2, 1])], february(9)).fingerprint() == first
  expect Changes([covering([2, 1, 3])], february(9)).fingerprint() != first
}
