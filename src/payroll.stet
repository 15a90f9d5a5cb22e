// Payroll runs. Each tells payroll what has changed since the one before.
import calls { Seen }
import fields
import time { Date }
import server/backend { Now, Tx, User }
import server/members { Members }
import server/private_rows { Private }
import ./access { Case }
import ./account
import ./books { in_absences, in_runs, in_sent, is_reconciled, is_settled }
import ./changes { Changes, Party }
import ./dates { has_begun, in_words }
import ./permissions
import ./rules
import ./run { Run }
import ./saved_rows { pool_at, run_at }
import ./sheets { Contact, Sheets }
import ./state { database, State }

pub data Preview { sheets: Sheets, fingerprint: Text }

// This doesn't take `db`, since it reads people's addresses too.
export query preview(user: User, now: Now, cutoff: Date) -> Preview {
  claim if succeeds { permissions.check_may_do_payroll(user: user) returned _ }

  (db, everyone) = (database.state(), database.members())
  permissions.check_may_do_payroll(db, user)
  check_cutoff(db, user, cutoff, now)
  changes = Changes(access.cases(db, user), cutoff)
  Preview {
    sheets: Sheets(changes, id => contact(db, everyone, id)),
    fingerprint: changes.fingerprint(),
  }
}

const preview_changed = "The deductions or refunds have changed since this preview. Check the new ones, and confirm again."

// Returns the run's number.
export mutation confirm(
  user: User,
  edit db: State,
  edit tx: Tx,
  cutoff: Date,
  fingerprint: Seen<Text>,
  payroll_had_it: Bool,
) -> Int {
  claim if succeeds { permissions.may_do_payroll(old db, user) }
  claim only_changes_sent(old db, db) and identical(db.names, old db.names)

  // It adds the next run, and leaves the earlier ones alone.
  claim if succeeds {
    result == (old db).runs.size() + 1
      and (old db).runs.row(result) is none
      and db.runs.differs_only_at(old db.runs, result)
      and run_at(db, result) is some(made)
      and made.cutoff == cutoff
      and made.payroll_had_it == payroll_had_it
  }

  claim if succeeds and result > 1 {
    not payroll_had_it and run_at(old db, result - 1) is some(last) and last.cutoff <= cutoff
  }

  claim if succeeds {
    every id: Text { is_settled(db, id, cutoff) }
  }

  // Over all runs, each donor has been charged for just the absences that they cover, and each
  // recipient has been paid for just the dates that are covered.
  claim if succeeds and is_reconciled(old db) {
    is_reconciled(db)
      and every party: Party { in_runs(db, party) == in_absences(db, party, cutoff) }
  }

  permissions.check_may_do_payroll(db, user)
  check_cutoff(db, user, cutoff, tx.now)
  number = db.runs.size() + 1
  if payroll_had_it and number > 1 {
    fail calls.invalid("Only the first run can be marked as one that payroll already has.")
  }

  cases = access.cases(db, user)
  changes = Changes(cases, cutoff)
  fingerprint.check_unchanged(changes.fingerprint(), message: preview_changed)
  if changes.is_empty() {
    fail calls.invalid("There's nothing to deduct or refund up to {in_words(cutoff)}.")
  }

  run = Run {
    cutoff,
    confirmed_by: account.name_of(db, user.id),
    confirmed_at: tx.now,
    payroll_had_it,
    sheets: Sheets(changes, id => contact(db, tx.members, id)),
  }

  db.runs.insert(number, Private(user.id, run))
  mark_as_sent(edit db, cases, cutoff)

  // The runs and what has been sent have both moved by this run's sheets, so they still agree.
  proof books.run_keeps_balance(old db, db, number, cutoff)
  number
}

fn check_cutoff(db: State, user: User, cutoff: Date, now: Moment) {
  if not has_begun(cutoff, now) {
    fail calls.invalid("{in_words(cutoff)} hasn't come yet, so it can't be the cutoff.")
  }

  if db.runs.size() == 0 { return }
  last = access.run(db, user, db.runs.size()).cutoff
  if cutoff < last {
    fail calls.invalid("The cutoff can't be earlier than the last run's, {in_words(last)}.")
  }
}

// In older data, a recipient's invitation may have been canceled, which left only their name.
fn contact(db: State, everyone: Members, id: Str) -> Contact {
  // Whatever has become of someone's account, it can't stop a run.
  claim never panics except [account.name_of]

  Contact { name: account.name_of(db, id), email: everyone.get(id)?.name else "" }
}

// Every appeal keeps its recipient, details, offers, limits and absences.
spec fn only_changes_sent(was: State, now: State) -> Bool {
  every id: Text {
    now.appeals.row(id)?.owner == was.appeals.row(id)?.owner
      and identical(pool_at(now, id), pool_at(was, id))
      and rules.details_stay(was.appeals.row(id), now.appeals.row(id))
  }
}

// Records in each appeal that payroll now has its absences up to the cutoff, and no others.
fn mark_as_sent(edit db: State, cases: [Case], cutoff: Date) {
  proved require cases.all_distinct(case => case.id)
    and every case in cases { case.is_saved_in(db) }
  claim only_changes_sent(old db, db)
  claim identical(db.runs, old db.runs) and identical(db.names, old db.names)
  claim every case in cases { is_settled(db, case.id, cutoff) }
  claim every party: Party {
    in_sent(db, party) == in_sent(old db, party) + party.owed(cases, cutoff)
  }

  for done, case in cases {
    // The claims hold of the appeals so far, and the rest are still as they were read.
    invariant only_changes_sent(old db, db)
    invariant every i in done..cases.size { cases[i].is_saved_in(db) }
    invariant every i in 0..done { is_settled(db, cases[i].id, cutoff) }
    invariant every party: Party {
      in_sent(db, party) == in_sent(old db, party) + party.owed(cases[..done], cutoff)
    }

    spec earlier = db
    covered = case.appeal.covered_up_to(cutoff)
    if covered != case.appeal.sent {
      var marked = copy case
      marked.appeal.sent = covered
      marked.save(edit db)
    }

    // Settling one appeal adds just what it was owed to each party's total.
    proof books.settling_adds_what_was_owed(earlier, db, case, cutoff)
  }
}

pub data Listing {
  number: Int,
  cutoff: Date,
  confirmed_by: Text,
  confirmed_at: Moment,
  payroll_had_it: Bool,
  deducted: Int,
  refunded: Int,
}

pub Listing is fields.Fields

// The newest comes first.
export query list(user: User, db: State) -> List<Listing> {
  claim if succeeds { permissions.may_do_payroll(db, user) }

  permissions.check_may_do_payroll(db, user)
  var listed = List<Listing>()
  for number in reverse 1..=db.runs.size() {
    Run { cutoff, confirmed_by, confirmed_at, payroll_had_it, sheets } =
      access.run(db, user, number)
    listed.push(Listing {
      number,
      cutoff,
      confirmed_by,
      confirmed_at,
      payroll_had_it,
      deducted: sheets.donors.sum(line => line.deduct),
      refunded: sheets.donors.sum(line => line.refund),
    })
  }

  listed
}

export query download(user: User, db: State, number: Int) -> Sheets {
  claim if succeeds {
    permissions.may_do_payroll(db, user)
      and run_at(db, number) is some(saved)
      and not saved.payroll_had_it
      and identical(result, saved.sheets)
  }

  run = access.run(db, user, number)
  if run.payroll_had_it {
    fail calls.invalid("Payroll already had what's in run {number}, so it has no downloads.")
  }

  run.sheets
}
