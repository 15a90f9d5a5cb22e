// What a payroll run has to say, which is how the absences differ from what payroll has been told.
import codec
import json { Json }
import sha256
import time { Date }
import ./access { Case }

// One day of absence, and who pays for it.
pub data Charge { appeal_id: Text, recipient_id: Text, date: Date, donor_id: Text }

pub data Changes { deductions: List<Charge>, refunds: List<Charge> }

Charge is Json
Changes is Json

pub fn Changes.new(cases: [Case], cutoff: Date) -> Changes {
  var deductions = List<Charge>(), refunds = List<Charge>()
  for case in cases {
    due = case.appeal.due(cutoff)
    deductions.append(only_in(case, due, case.appeal.sent))
    refunds.append(only_in(case, case.appeal.sent, due))
  }

  Changes { deductions, refunds }
}

// The days that `others` lacks, or has from another donor. They're sorted so that removing a day
// and entering it again doesn't change the fingerprint.
fn only_in(case: Case, days: Map<Date, Text>, others: Map<Date, Text>) -> List<Charge> {
  all = days.map((date, donor_id) => Charge {
    appeal_id: case.id,
    recipient_id: case.recipient_id,
    date,
    donor_id,
  })

  all.filter(it => others.get(it.date) != it.donor_id).sorted_by(it => it.date)
}

pub fn Changes.is_empty(self) -> Bool { @deductions.is_empty() and @refunds.is_empty() }

// A page sends this back to say what it previewed, since years of days wouldn't fit in a request.
pub fn Changes.fingerprint(self) -> Text { codec.hex(sha256.sha256(json.encode(self))) }
