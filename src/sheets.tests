import ./changes { Deduction }
import ./helpers/calendar { february }
import ./helpers/runs { lines }

fn deduction(recipient_id: Str, day: Int, donor_id: Str, appeal_id: Str = "1") -> Deduction {
  Deduction { appeal_id, recipient_id, date: february(day), donor_id }
}

// Here a person's id is their name, a slash and their address.
fn sheets_for(deductions: List<Deduction>, refunds: List<Deduction> = []) -> Sheets {
  Sheets(Changes { deductions, refunds }, id => {
    (name, email) = id.cut('/')
    Contact { name, email: email else "" }
  })
}

test "a donor has one line across all appeals, even if it comes to nothing" {
  sheets = sheets_for(
    [deduction("sam", 9, "ann", "2"), deduction("rae", 2, "ann"), deduction("rae", 3, "bo")],
    [deduction("rae", 1, "ann"), deduction("rae", 4, "bo")],
  )
  expect lines(sheets) == [
    "ann 2 1 1", "bo 1 1 0",
    "rae 2027-02-01 -1", "rae 2027-02-02 1", "rae 2027-02-03 1", "rae 2027-02-04 -1",
    "sam 2027-02-09 1",
  ]
}

test "a date that only changed donor or appeal has no line, but one that changed recipient has two" {
  refunds: List<Deduction> = [deduction("rae", 1, "ann")]
  expect lines(sheets_for([deduction("rae", 1, "bo")], refunds)) == ["ann 0 1 -1", "bo 1 0 1"]
  expect lines(sheets_for([deduction("rae", 1, "ann", "2")], refunds)) == ["ann 1 1 0"]
  expect lines(sheets_for([deduction("sam", 1, "ann", "2")], refunds))
    == ["ann 1 1 0", "rae 2027-02-01 -1", "sam 2027-02-01 1"]
}

test "lines are sorted by name as a person would, then by address, and then by date" {
  in_order: List<Text> = ["Al/z@x", "de Vries/d@x", "Émile/e@x", "Sam/a@x", "Sam/b@x", "Zoe/c@x"]
  sheets =
    sheets_for(in_order.reversed().flat_map(id => [deduction(id, 10, id), deduction(id, 9, id)]))
  expect sheets.donors.map(it => it.donor_id) == in_order
  expect sheets.recipients.map(it => "{it.recipient_id} {it.date.day}")
    == in_order.flat_map(id => ["{id} 9", "{id} 10"])
}
