// What a payroll run has to say, which is how the absences differ from what payroll has been told.
import codec
import json { Json }
import sha256
import time { Date }
import ./access { Case }

// One day of absence, and the donor whose vacation it comes out of.
pub data Deduction { appeal_id: Text, recipient_id: Text, date: Date, donor_id: Text }

// A refund undoes an earlier deduction, and is given as that deduction.
pub data Changes { deductions: List<Deduction>, refunds: List<Deduction> }

Deduction is Json
Changes is Json

// Whose days a claim is counting: a donor's, or those of one recipient on one date.
pub type Party = donor(Text) | recipient(Text, Date)

pub spec fn Party.has(self, recipient_id: Text, date: Date, donor_id: Text) -> Bool {
  match self {
    :donor(id) => id == donor_id
    :recipient(id, day) => id == recipient_id and day == date
  }
}

pub spec fn Party.count(self, deductions: [Deduction]) -> Int {
  deductions.count(it => @has(it.recipient_id, it.date, it.donor_id))
}

pub spec fn Party.net(self, changes: Changes) -> Int {
  @count(changes.deductions) - @count(changes.refunds)
}

// Their days in one appeal, given the donor for each date.
pub spec fn Party.days_in(self, recipient_id: Text, days: Map<Date, Text>) -> Int {
  days.count((date, donor_id) => @has(recipient_id, date, donor_id))
}

pub spec fn Party.days_up_to(self, recipient_id: Text, days: Map<Date, Text>, cutoff: Date) -> Int {
  days.count((date, donor_id) => date <= cutoff and @has(recipient_id, date, donor_id))
}

// How far payroll is behind.
pub spec fn Party.owed_in(self, case: Case, cutoff: Date) -> Int {
  @days_up_to(case.recipient_id, case.appeal.pool.covered, cutoff)
    - @days_in(case.recipient_id, case.appeal.sent)
}

pub spec fn Party.owed(self, cases: [Case], cutoff: Date) -> Int {
  cases.sum(case => @owed_in(case, cutoff))
}

// Whether the absence stands, and whether payroll has it.
spec fn Deduction.is_covered(self, case: Case, cutoff: Date) -> Bool {
  @date <= cutoff and case.appeal.pool.covered.get(@date) == @donor_id
}

spec fn Deduction.is_sent(self, case: Case) -> Bool { case.appeal.sent.get(@date) == @donor_id }

spec fn Deduction.is_in(self, case: Case) -> Bool {
  @appeal_id == case.id and @recipient_id == case.recipient_id
}

pub fn Changes.new(cases: [Case], cutoff: Date) -> Changes {
  claim every it: Deduction {
    result.deductions.has(it) == any case in cases {
      it.is_in(case) and it.is_covered(case, cutoff) and not it.is_sent(case)
    }
  }

  claim every it: Deduction {
    result.refunds.has(it) == any case in cases {
      it.is_in(case) and it.is_sent(case) and not it.is_covered(case, cutoff)
    }
  }

  // Nobody ends up charged or paid for more or fewer days than there are.
  claim every party: Party { party.net(result) == party.owed(cases, cutoff) }

  var deductions = List<Deduction>(), refunds = List<Deduction>()
  for done, case in cases {
    invariant every party: Party {
      party.count(deductions) - party.count(refunds) == party.owed(cases[..done], cutoff)
    }

    covered = case.appeal.covered_up_to(cutoff)

    // A day that's both covered and sent cancels out, whichever side it's counted from.
    prove every party: Party {
      party.days_in_both(case.recipient_id, covered, case.appeal.sent)
        == party.days_in_both(case.recipient_id, case.appeal.sent, covered)
    } by {
      both_ways(party, case.recipient_id, covered, case.appeal.sent)
    }

    deductions.append(only_in(case, covered, case.appeal.sent))
    refunds.append(only_in(case, case.appeal.sent, covered))
  }

  Changes { deductions, refunds }
}

spec fn Party.days_in_both(
  self,
  recipient_id: Text,
  days: Map<Date, Text>,
  others: Map<Date, Text>,
) -> Int {
  days.count(
    (date, donor_id) => others.get(date) == donor_id and @has(recipient_id, date, donor_id)
  )
}

spec fn Party.dates_in_both(
  self,
  recipient_id: Text,
  days: Map<Date, Text>,
  others: Map<Date, Text>,
) -> [Date] {
  claim result.size == @days_in_both(recipient_id, days, others)

  days.keys().filter(
    date => days.get(date) is some(donor_id)
      and others.get(date) == donor_id
      and @has(recipient_id, date, donor_id)
  )
}

proof fn both_ways(
  party: Party,
  recipient_id: Text,
  days: Map<Date, Text>,
  others: Map<Date, Text>,
) {
  claim party.days_in_both(recipient_id, days, others)
    == party.days_in_both(recipient_id, others, days)

  spec one = party.dates_in_both(recipient_id, days, others)
  spec other = party.dates_in_both(recipient_id, others, days)
  pigeonhole(one, date => date, other)
  pigeonhole(other, date => date, one)
}

// The days that `others` lacks, or has from another donor. They're sorted so that removing a day
// and entering it again doesn't change the fingerprint.
fn only_in(case: Case, days: Map<Date, Text>, others: Map<Date, Text>) -> List<Deduction> {
  claim every it: Deduction {
    result.has(it)
      == (it.is_in(case)
        and days.get(it.date) == it.donor_id
        and others.get(it.date) != it.donor_id)
  }

  claim every party: Party {
    party.count(result)
      == party.days_in(case.recipient_id, days)
        - party.days_in_both(case.recipient_id, days, others)
  }

  all = days.map((date, donor_id) => Deduction {
    appeal_id: case.id,
    recipient_id: case.recipient_id,
    date,
    donor_id,
  })

  all.filter(it => others.get(it.date) != it.donor_id).sorted_by(it => it.date)
}

pub fn Changes.is_empty(self) -> Bool { @deductions.is_empty() and @refunds.is_empty() }

// A page sends this back to say what it previewed, since years of days wouldn't fit in a request.
pub fn Changes.fingerprint(self) -> Text { codec.hex(sha256.sha256(json.encode(self))) }
