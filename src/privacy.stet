// Proves that a recipient's own appeal doesn't show who gave, and that no call which names it, or a
// payroll run, tells them what's inside. Nothing calls this code. What the other queries show is in
// their own claims.
import calls { CallError, Edit, Seen }
import time { Date }
import server/backend { Now, Tx, User }
import server/private_rows { Private }
import ../share/days { Days, SomeDays }
import ./absences { Absence }
import ./access
import ./appeal { Appeal, Details }
import ./appeals { Totals }
import ./donors
import ./giving
import ./payroll
import ./permissions
import ./roles
import ./state { State }

// Two appeals that have the same days available and the same dates covered look the same to their
// recipient, whoever gave and whatever an officer wrote. Nor can the recipient read one in any
// other role.
pub proof fn hides_donors(user: User, appeal: Appeal, other_appeal: Appeal) {
  require other_appeal.pool.available() == appeal.pool.available()
  require is_permutation(other_appeal.pool.covered.keys(), appeal.pool.covered.keys())
  require other_appeal.pool.is_closed == appeal.pool.is_closed

  spec own = Private(user.id, appeal)
  spec other = Private(user.id, other_appeal)
  claim access.as_recipient(user, own) == access.as_recipient(user, other)
  claim access.as_officer(user, own) is none and access.as_donor(user, own) is none
}

// Every export that takes an appeal's id, with its other arguments. Add a case for each new one.
pub type AppealCall =
  | one
  | update(Edit<Details>)
  | close(Seen<Totals>)
  | list_donors
  | ask(donor_ids: List<Text>, limit: SomeDays)
  | set_limit(donor_id: Text, change: Edit<Days>)
  | list_absences
  | enter(dates: List<Date>)
  | remove(Seen<Absence>)
  | offer(offered: Seen<Int>, count: SomeDays)
  | withdraw(offered: Seen<Int>, count: SomeDays)

// This isn't given the appeal, so it can't depend on who gave.
spec fn refusal_for(user: User, call: AppealCall) -> CallError {
  if call is :offer(_, _) | :withdraw(_, _) { return permissions.not_asked() }
  if roles.is_officer(user.role) { permissions.own_appeal() } else { permissions.not_an_officer() }
}

// The recipient is refused, whatever their role and whatever they send.
pub fn call_on_own_appeal(
  user: User,
  now: Now,
  edit db: State,
  edit tx: Tx,
  id: Text,
  call: AppealCall,
) {
  proved require db.appeals.row(id)?.owner == user.id
  claim fails CallError(refusal) and identical(refusal, refusal_for(user, call))

  match call {
    :one => _ = appeals.one(user, db, id)
    :update(change) => _ = appeals.update(user, edit db, id, change)
    :close(seen) => appeals.close(user, edit db, edit tx, id, seen)
    :list_donors => _ = donors.list(user, db, id)
    :ask(donor_ids, limit) => donors.ask(user, edit db, edit tx, id, donor_ids, limit)
    :set_limit(donor_id, change) => _ = donors.set_limit(user, edit db, id, donor_id, change)
    :list_absences => _ = absences.list(user, db, id)
    :enter(dates) => absences.enter(user, now, edit db, id, dates)
    :remove(seen) => absences.remove(user, edit db, id, seen)
    :offer(offered, count) => giving.offer(user, edit db, id, offered, count)
    :withdraw(offered, count) => giving.withdraw(user, edit db, id, offered, count)
  }
}

// A preview reads the store for itself, so it can't be given one here. It has a claim of its own.
pub type PayrollCall =
  | confirm(cutoff: Date, fingerprint: Seen<Text>, payroll_had_it: Bool)
  | list
  | download(number: Int)

// Someone who has had an appeal is refused in words that depend only on their role.
pub fn call_on_payroll(user: User, edit db: State, edit tx: Tx, call: PayrollCall) {
  proved require db.has_appeal_for(user.id)
  claim fails CallError(refusal)
    and identical(
      refusal,
      if roles.is_officer(user.role) {
        permissions.payroll_is_for_another()
      } else {
        permissions.not_an_officer()
      },
    )

  match call {
    :confirm(cutoff, fingerprint, payroll_had_it) =>
      _ = payroll.confirm(user, edit db, edit tx, cutoff, fingerprint, payroll_had_it)
    :list => _ = payroll.list(user, db)
    :download(number) => _ = payroll.download(user, db, number)
  }
}
