// The only code through which a query or a mutation can look inside an appeal or a run, which are
// private rows. main.stet claims that, and lists the functions here that open one.
import calls
import time { Date }
import server/backend { User }
import server/private_rows { Private }
import ../share/days { SomeDays }
import ./appeal { Appeal, Details }
import ./permissions { not_asked }
import ./pool
import ./refusals
import ./roles
import ./rules
import ./run { Run }
import ./saved_rows { awaits_refund, run_at, saved_pool, saved_sent }
import ./standing { Standing, standings }
import ./state { State }

// ## Officers

// An officer sees all of an appeal, unless it's their own.
pub fn as_officer(user: User, stored: Private<Appeal>) -> read Appeal? {
  from stored
  claim (result is not none) == (roles.is_officer(user.role) and user.id != stored.owner)

  if not roles.is_officer(user.role) or stored.owner == user.id { return none }
  stored.read(private_rows.read_as(stored.owner))
}

// An appeal that an officer may run.
pub data Case { id: Text, recipient_id: Text, appeal: Appeal }

pub spec fn Case.is_saved_in(self, db: State) -> Bool {
  identical(db.appeals.row(@id), some(Private(@recipient_id, @appeal)))
}

// The newest comes first.
pub fn cases(db: State, user: User) -> List<Case> {
  claim succeeds == roles.is_officer(user.role)

  // It has every appeal but their own, once each.
  claim if succeeds {
    every found in result { found.is_saved_in(db) and found.recipient_id != user.id }
  }

  claim if succeeds { result.all_distinct(found => found.id) }
  claim if succeeds {
    every id: Text {
      if db.appeals.row(id) is some(stored) and stored.owner != user.id {
        any found in result { found.id == id }
      }
    }
  }

  permissions.check_officer(user)
  var found = List<Case>()
  for row in db.appeals.all().reversed() {
    stored = row.value()
    appeal = as_officer(user, stored) else continue
    found.push(Case { id: row.key(), recipient_id: stored.owner, appeal })
  }

  found
}

pub fn case(db: State, user: User, id: Str) -> Case {
  claim succeeds == permissions.may_run(db, user, id)
  claim if succeeds { result.id == id and result.is_saved_in(db) }

  permissions.check_officer(user)
  stored = db.appeals.get(id) else fail calls.not_found("There's no such appeal.")
  appeal = as_officer(user, stored) else fail permissions.own_appeal()
  Case { id, recipient_id: stored.owner, appeal }
}

pub fn Case.save(self, edit db: State) { db.appeals.put(@id, Private(@recipient_id, @appeal)) }

// ## Payroll runs

pub fn run(db: State, user: User, number: Int) -> Run {
  claim succeeds == (permissions.may_do_payroll(db, user) and db.runs.row(number) is not none)
  claim if succeeds { identical(run_at(db, number), some(result)) }

  permissions.check_may_do_payroll(db, user)
  stored = db.runs.get(number) else fail calls.not_found("There's no such run.")
  copy (stored.read(private_rows.read_as(stored.owner)) else panic("its owner can read it"))
}

// ## Donors

// All that a colleague who has been asked may know of an appeal.
pub data DonorView {
  details: Details,
  is_closed: Bool,
  offered_in_all: Int,
  days: Standing,
  sent: Int,             // the days that payroll has been told to take, less the refunds made
  awaiting_refund: Int,  // those of them that the donor no longer covers
}

pub fn as_donor(user: User, stored: Private<Appeal>) -> DonorView? {
  spec saved = saved_pool(stored)
  claim (result is not none)
    == (user.id != stored.owner
      and (saved.share(user.id).allowed > 0 or awaits_refund(stored, user.id)))
  claim if result is some(shown) {
    (shown.awaiting_refund > 0) == awaits_refund(stored, user.id)
  }

  claim if result is some(shown) {
    shown.days == Standing(saved, user.id)
      and shown.offered_in_all == standings(saved).sum(days => Int(days.offered))
      and shown.is_closed == saved.is_closed
  }

  claim if result is some(shown) {
    shown.sent == saved_sent(stored).values().count(donor => donor == user.id)
      and shown.awaiting_refund == saved_sent(stored)
        .count((date, donor) => donor == user.id and saved.covered.get(date) != user.id)
  }

  if stored.owner == user.id { return none }
  Appeal { details, pool, sent, .. } = try stored.read(private_rows.read_as(stored.owner))
  days = Standing(pool, user.id)
  awaiting_refund =
    sent.count((date, donor) => donor == user.id and pool.covered.get(date) != donor)
  if days.allowed == 0 and awaiting_refund == 0 { return none }
  DonorView {
    details,
    is_closed: pool.is_closed,
    offered_in_all: pool.offered(),
    days,
    sent: sent.count((_, donor) => donor == user.id),
    awaiting_refund,
  }
}

pub type OfferChange = add(SomeDays) | withdraw(SomeDays)

// Changes the user's own offer, without handing the rest of the appeal to the caller. Returns how
// many days they had offered before.
pub fn change_offer(edit db: State, user: User, id: Str, change: OfferChange) -> Int {
  stored = db.appeals.get(id) else fail not_asked()
  before = as_donor(user, stored) else fail not_asked()
  if before.days.allowed == 0 { fail not_asked() }  // They only see it for their refund.
  var appeal = copy (stored.read(private_rows.read_as(stored.owner)) else fail not_asked())
  {
    match change {
      :add(count) => appeal.pool.offer(user.id, count)
      :withdraw(count) => appeal.pool.withdraw(user.id, count)
    }
  } catch refusal {
    fail refusals.explain(refusal)
  }

  db.appeals.put(id, Private(stored.owner, appeal))
  before.days.offered
}

// ## The recipient

// All that someone may know of their own appeal. There's no count of donors, since in a small
// office that could be enough to name them, and no message, since an officer could name one in it.
pub data RecipientView { is_closed: Bool, available: Int, covered: List<Date> }

pub fn as_recipient(user: User, stored: Private<Appeal>) -> RecipientView? {
  spec saved = saved_pool(stored)
  claim (result is not none) == (user.id == stored.owner)
  claim if result is some(shown) {
    shown.available == standings(saved).sum(days => Int(days.remaining))
      and is_permutation(shown.covered, saved.covered.keys())
      and shown.is_closed == saved.is_closed
  }

  Appeal { pool, .. } = try stored.read(private_rows.read_as(user.id))
  RecipientView {
    is_closed: pool.is_closed,
    available: pool.available(),
    covered: pool.covered.keys().sorted(),
  }
}

// Two appeals that have the same days available and the same dates covered look the same to their
// recipient, whoever gave and whatever an officer wrote. Nor can the recipient read one in any
// other role.
pub proof fn hides_donors(user: User, appeal: Appeal, other_appeal: Appeal) {
  require other_appeal.pool.available() == appeal.pool.available()
  require is_permutation(other_appeal.pool.covered.keys(), appeal.pool.covered.keys())
  require other_appeal.pool.is_closed == appeal.pool.is_closed

  spec own = Private(user.id, appeal)
  spec other = Private(user.id, other_appeal)
  claim as_recipient(user, own) == as_recipient(user, other)
  claim as_officer(user, own) is none and as_donor(user, own) is none
}
