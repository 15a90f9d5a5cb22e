// What it means for payroll's books to be right, and the lemmas that prove a run keeps them so.
// None of this runs.
import time { Date }
import ./access { Case }
import ./changes { Party }
import ./saved_rows { pool_at, run_at, saved_pool, saved_run, saved_sent, sent_at }
import ./state { State }

// A donor's Net over all runs, or the Days that they've paid a recipient for one date.
pub spec fn in_runs(db: State, party: Party) -> Int {
  db.runs.sum(row => saved_run(row)?.sheets.total(party) else 0)
}

pub spec fn in_sent(db: State, party: Party) -> Int {
  db.appeals.sum(row => party.days_in(row.owner, saved_sent(row)))
}

pub spec fn in_absences(db: State, party: Party, cutoff: Date) -> Int {
  db.appeals.sum(row => party.days_up_to(row.owner, saved_pool(row).covered, cutoff))
}

// The runs' sheets add up to what the appeals have as sent.
pub spec fn is_reconciled(db: State) -> Bool {
  every party: Party { in_runs(db, party) == in_sent(db, party) }
}

// That's so of a new server, and of data from before there were runs.
pub proof fn starts_reconciled(db: State, party: Party) {
  require db.runs.size() == 0, every id: Text { sent_at(db, id).is_empty() }
  claim in_runs(db, party) == 0 and in_sent(db, party) == 0

  spec rows = db.appeals.contents().entry_list()
  prove in_sent(db, party)
      == rows.sum(it => party.days_in(it.value.owner, saved_sent(it.value))) by {
    unfold db.appeals.sum(row => party.days_in(row.owner, saved_sent(row)))
  }

  prove every it in rows { identical(sent_at(db, it.key), saved_sent(it.value)) }
}

// Just the absences up to the cutoff count as sent, each for the donor who covers it.
pub spec fn is_sent_up_to(sent: Map<Date, Text>, covered: Map<Date, Text>, cutoff: Date) -> Bool {
  every date: Date {
    sent.get(date) == if date <= cutoff { covered.get(date) } else { none }
  }
}

pub spec fn is_settled(db: State, id: Text, cutoff: Date) -> Bool {
  is_sent_up_to(sent_at(db, id), pool_at(db, id).covered, cutoff)
}

spec fn dates_up_to(
  party: Party,
  recipient_id: Text,
  days: Map<Date, Text>,
  cutoff: Date,
) -> [Date] {
  claim result.size == party.days_up_to(recipient_id, days, cutoff)

  days.keys().filter(
    date => days.get(date) is some(donor_id)
      and date <= cutoff
      and party.has(recipient_id, date, donor_id)
  )
}

// In a settled appeal, the days that were sent are as many as the absences up to the cutoff.
pub proof fn counts_agree(
  party: Party,
  recipient_id: Text,
  sent: Map<Date, Text>,
  covered: Map<Date, Text>,
  cutoff: Date,
) {
  require is_sent_up_to(sent, covered, cutoff)
  claim party.days_in(recipient_id, sent) == party.days_up_to(recipient_id, covered, cutoff)

  spec one = dates_up_to(party, recipient_id, sent, cutoff)
  spec other = dates_up_to(party, recipient_id, covered, cutoff)
  pigeonhole(one, date => date, other)
  pigeonhole(other, date => date, one)
  prove party.days_in(recipient_id, sent) == party.days_up_to(recipient_id, sent, cutoff)
}

// The same, over all appeals.
pub proof fn totals_agree(db: State, party: Party, cutoff: Date) {
  require every id: Text { is_settled(db, id, cutoff) }
  claim in_sent(db, party) == in_absences(db, party, cutoff)

  prove every id: Text {
    if db.appeals.row(id) is some(row) {
      party.days_in(row.owner, saved_sent(row))
        == party.days_up_to(row.owner, saved_pool(row).covered, cutoff)
    }
  } by {
    prove is_settled(db, id, cutoff)
    counts_agree(
      party,
      db.appeals.row(id)?.owner else "",
      sent_at(db, id),
      pool_at(db, id).covered,
      cutoff,
    )
  }

  spec rows = db.appeals.contents().entry_list()
  prove in_sent(db, party)
      == rows.sum(it => party.days_in(it.value.owner, saved_sent(it.value))) by {
    unfold db.appeals.sum(row => party.days_in(row.owner, saved_sent(row)))
  }

  prove in_absences(db, party, cutoff)
      == rows.sum(it => party.days_up_to(it.value.owner, saved_pool(it.value).covered, cutoff)) by {
    unfold db.appeals.sum(row => party.days_up_to(row.owner, saved_pool(row).covered, cutoff))
  }

  prove every it in rows { identical(db.appeals.row(it.key), some(it.value)) }
}

// If one appeal is settled, what has been sent moves by what payroll was owed in it.
pub proof fn settling_adds_what_was_owed(was: State, now: State, case: Case, cutoff: Date) {
  require case.is_saved_in(was) and now.appeals.differs_only_at(was.appeals, case.id)
  require now.appeals.row(case.id)?.owner == case.recipient_id
  require is_sent_up_to(sent_at(now, case.id), case.appeal.pool.covered, cutoff)
  claim every party: Party {
    in_sent(now, party) == in_sent(was, party) + party.owed_in(case, cutoff)
  }

  prove identical(sent_at(was, case.id), case.appeal.sent)
  prove every party: Party {
    in_sent(now, party) == in_sent(was, party) + party.owed_in(case, cutoff)
  } by {
    after_saving(was, now, case.id, case.recipient_id, party)
    counts_agree(party, case.recipient_id, sent_at(now, case.id), case.appeal.pool.covered, cutoff)
  }
}

// Saving one appeal moves the total only by that appeal's part of it.
pub proof fn after_saving(was: State, now: State, id: Text, recipient_id: Text, party: Party) {
  require now.appeals.differs_only_at(was.appeals, id)
  require was.appeals.row(id)?.owner == recipient_id and now.appeals.row(id)?.owner == recipient_id
  claim in_sent(now, party) - in_sent(was, party)
    == party.days_in(recipient_id, sent_at(now, id)) - party.days_in(recipient_id, sent_at(was, id))
}

// If a new run's sheets say just how much more has been sent, and every appeal is now settled, then
// books that balanced still do, and they match the absences.
pub proof fn run_keeps_balance(was: State, now: State, number: Int, cutoff: Date) {
  require now.runs.differs_only_at(was.runs, number) and was.runs.row(number) is none
  require every party: Party {
    in_sent(now, party) == in_sent(was, party) + (run_at(now, number)?.sheets.total(party) else 0)
  }

  require every id: Text { is_settled(now, id, cutoff) }
  claim if is_reconciled(was) {
    is_reconciled(now)
      and every party: Party { in_runs(now, party) == in_absences(now, party, cutoff) }
  }

  prove every party: Party {
    in_runs(now, party) - in_runs(was, party) == in_sent(now, party) - in_sent(was, party)
  } by {
    after_adding(was, now, number, party)
  }

  prove every party: Party { in_sent(now, party) == in_absences(now, party, cutoff) } by {
    totals_agree(now, party, cutoff)
  }
}

// Adding a run moves the total only by that run's sheets.
pub proof fn after_adding(was: State, now: State, number: Int, party: Party) {
  require now.runs.differs_only_at(was.runs, number) and was.runs.row(number) is none
  claim in_runs(now, party)
    == in_runs(was, party) + (run_at(now, number)?.sheets.total(party) else 0)
}
