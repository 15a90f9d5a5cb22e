// Proves that no call which names someone's own appeal, or a payroll run, tells them anything about
// what's in it. Nothing calls this code. What the other queries show is in their own claims.
import calls { CallError, Edit, Seen }
import time { Date }
import server/backend { Now, Tx, User }
import ../share/days { Days, SomeDays }
import ./absences { Absence }
import ./access
import ./appeal { Details }
import ./appeals { Totals }
import ./donors
import ./giving
import ./payroll
import ./permissions
import ./roles
import ./state { State }

// Every export that takes an appeal's id, with its other arguments. Add a case for each new one.
pub type AppealCall =
  | one
  | update(Edit<Details>)
  | close(Seen<Totals>)
  | list_donors
  | ask(donor_ids: List<Text>, limit: SomeDays)
  | set_limit(donor_id: Text, change: Edit<Days>)
  | list_absences
  | enter(dates: List<Date>)
  | remove(Seen<Absence>)
  | offer(offered: Seen<Int>, count: SomeDays)
  | withdraw(offered: Seen<Int>, count: SomeDays)

// This isn't given the appeal, so it can't depend on who gave.
spec fn refusal_for(user: User, call: AppealCall) -> CallError {
  if call is :offer(_, _) | :withdraw(_, _) { return permissions.not_asked() }
  if roles.is_officer(user.role) { permissions.own_appeal() } else { permissions.not_an_officer() }
}

// The recipient is refused, whatever their role and whatever they send.
pub fn call_on_own_appeal(
  user: User,
  now: Now,
  edit db: State,
  edit tx: Tx,
  id: Text,
  call: AppealCall,
) {
  proved require db.appeals.row(id)?.owner == user.id
  claim fails CallError(refusal) and identical(refusal, refusal_for(user, call))

  match call {
    :one => _ = appeals.one(user, db, id)
    :update(change) => _ = appeals.update(user, edit db, id, change)
    :close(seen) => appeals.close(user, edit db, edit tx, id, seen)
    :list_donors => _ = donors.list(user, db, id)
    :ask(donor_ids, limit) => donors.ask(user, edit db, edit tx, id, donor_ids, limit)
    :set_limit(donor_id, change) => _ = donors.set_limit(user, edit db, id, donor_id, change)
    :list_absences => _ = absences.list(user, db, id)
    :enter(dates) => absences.enter(user, now, edit db, id, dates)
    :remove(seen) => absences.remove(user, edit db, id, seen)
    :offer(offered, count) => giving.offer(user, edit db, id, offered, count)
    :withdraw(offered, count) => giving.withdraw(user, edit db, id, offered, count)
  }
}

// A preview reads the store for itself, so it can't be given one here. It has a claim of its own.
pub type PayrollCall =
  | confirm(cutoff: Date, fingerprint: Seen<Text>, payroll_had_it: Bool)
  | list
  | download(number: Int)

// Someone who has had an appeal is refused in words that depend only on their role.
pub fn call_on_payroll(user: User, edit db: State, edit tx: Tx, call: PayrollCall) {
  proved require db.has_appeal_for(user.id)
  claim fails CallError(refusal)
    and identical(
      refusal,
      if roles.is_officer(user.role) {
        permissions.payroll_is_for_another()
      } else {
        permissions.not_an_officer()
      },
    )

  match call {
    :confirm(cutoff, fingerprint, payroll_had_it) =>
      _ = payroll.confirm(user, edit db, edit tx, cutoff, fingerprint, payroll_had_it)
    :list => _ = payroll.list(user, db)
    :download(number) => _ = payroll.download(user, db, number)
  }
}
