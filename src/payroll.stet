// Payroll runs. Each tells payroll what has changed since the one before.
import calls { Seen }
import fields
import time { Date }
import server/backend { Now, Tx, User }
import server/members { Member }
import server/private_rows { Private }
import ./absences { has_begun }
import ./access { Case }
import ./account
import ./changes { Changes }
import ./refusals { in_words }
import ./run { Run }
import ./sheets { Contact, Sheets }
import ./state { database, State }

pub data Preview { sheets: Sheets, fingerprint: Text }

// This doesn't take `db`, since it reads people's addresses too.
export query preview(user: User, now: Now, cutoff: Date) -> Preview {
  (db, everyone) = (database.state(), database.members())
  access.check_may_do_payroll(db, user)
  check_cutoff(db, user, cutoff, now)
  changes = Changes(access.cases(db, user), cutoff)
  Preview {
    sheets: Sheets(changes, id => contact(db, everyone.get(id))),
    fingerprint: changes.fingerprint(),
  }
}

const preview_changed = "The deductions or refunds have changed since this preview. Check the new ones, and confirm again."

// Returns the run's number.
export mutation confirm(
  user: User,
  edit db: State,
  edit tx: Tx,
  cutoff: Date,
  fingerprint: Seen<Text>,
  payroll_had_it: Bool,
) -> Int {
  access.check_may_do_payroll(db, user)
  check_cutoff(db, user, cutoff, tx.now)
  number = db.runs.size() + 1
  if payroll_had_it and number > 1 {
    fail calls.invalid("Only the first run can be marked as one that payroll already has.")
  }

  cases = access.cases(db, user)
  changes = Changes(cases, cutoff)
  fingerprint.check_unchanged(changes.fingerprint(), message: preview_changed)
  if changes.is_empty() {
    fail calls.invalid("There's nothing to deduct or refund up to {in_words(cutoff)}.")
  }

  run = Run {
    cutoff,
    confirmed_by: account.name_of(db, user.id),
    confirmed_at: tx.now,
    payroll_had_it,
    sheets: Sheets(changes, id => contact(db, tx.members.get(id))),
  }

  db.runs.insert(number, Private(user.id, run))
  mark_as_sent(edit db, cases, cutoff)
  number
}

fn check_cutoff(db: State, user: User, cutoff: Date, now: Moment) {
  if not has_begun(cutoff, now) {
    fail calls.invalid("{in_words(cutoff)} hasn't come yet, so it can't be the cutoff.")
  }

  if db.runs.size() == 0 { return }
  last = access.run(db, user, db.runs.size()).cutoff
  if cutoff < last {
    fail calls.invalid("The cutoff can't be earlier than the last run's, {in_words(last)}.")
  }
}

// A donor has signed in, and a recipient has an appeal, so neither's invitation can be canceled.
fn contact(db: State, found: Member?) -> Contact {
  member = found else panic("donors and recipients keep their accounts")
  Contact { name: account.name_of(db, member.id), email: member.name }
}

fn mark_as_sent(edit db: State, cases: [Case], cutoff: Date) {
  for case in cases {
    due = case.appeal.due(cutoff)
    if due == case.appeal.sent { continue }
    var marked = copy case
    marked.appeal.sent = due
    marked.save(edit db)
  }
}

pub data Listing {
  number: Int,
  cutoff: Date,
  confirmed_by: Text,
  confirmed_at: Moment,
  payroll_had_it: Bool,
  deducted: Int,
  refunded: Int,
}

pub Listing is fields.Fields

// The newest comes first.
export query list(user: User, db: State) -> List<Listing> {
  access.check_may_do_payroll(db, user)
  var listed = List<Listing>()
  for number in reverse 1..=db.runs.size() {
    Run { cutoff, confirmed_by, confirmed_at, payroll_had_it, sheets } =
      access.run(db, user, number)
    listed.push(Listing {
      number,
      cutoff,
      confirmed_by,
      confirmed_at,
      payroll_had_it,
      deducted: sheets.donors.sum(line => line.deduct),
      refunded: sheets.donors.sum(line => line.refund),
    })
  }

  listed
}

export query download(user: User, db: State, number: Int) -> Sheets {
  run = access.run(db, user, number)
  if run.payroll_had_it {
    fail calls.invalid("Payroll already had what's in run {number}, so it has no downloads.")
  }

  run.sheets
}
