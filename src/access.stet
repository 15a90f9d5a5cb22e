// The only code through which a query or a mutation can look inside an appeal or a run, which are
// private rows. main.stet claims that, and lists the functions here that open one.
import calls
import server/backend { User }
import server/private_rows { Private }
import ./appeal { Appeal }
import ./permissions { not_asked }
import ./pool { OfferChange }
import ./refusals
import ./roles
import ./run { Run }
import ./saved_rows { awaits_refund, run_at, saved_appeal, saved_pool }
import ./state { State }
import ./views { DonorView, RecipientView }

// ## Officers

// An officer sees all of an appeal, unless it's their own.
pub fn as_officer(user: User, stored: Private<Appeal>) -> read Appeal? {
  from stored
  claim (result is not none) == (roles.is_officer(user.role) and user.id != stored.owner)

  if not roles.is_officer(user.role) or stored.owner == user.id { return none }
  stored.read(private_rows.read_as(stored.owner))
}

// An appeal that an officer may run.
pub data Case { id: Text, recipient_id: Text, appeal: Appeal }

pub spec fn Case.is_saved_in(self, db: State) -> Bool {
  identical(db.appeals.row(@id), some(Private(@recipient_id, @appeal)))
}

// The newest comes first.
pub fn cases(db: State, user: User) -> List<Case> {
  claim succeeds == roles.is_officer(user.role)

  // It has every appeal but their own, once each.
  claim if succeeds {
    every found in result { found.is_saved_in(db) and found.recipient_id != user.id }
  }

  claim if succeeds { result.all_distinct(found => found.id) }
  claim if succeeds {
    every id: Text {
      if db.appeals.row(id) is some(stored) and stored.owner != user.id {
        any found in result { found.id == id }
      }
    }
  }

  permissions.check_officer(user)
  var found = List<Case>()
  for row in db.appeals.all().reversed() {
    stored = row.value()
    appeal = as_officer(user, stored) else continue
    found.push(Case { id: row.key(), recipient_id: stored.owner, appeal })
  }

  found
}

pub fn case(db: State, user: User, id: Str) -> Case {
  claim succeeds == permissions.may_run(db, user, id)
  claim if succeeds { result.id == id and result.is_saved_in(db) }

  permissions.check_officer(user)
  stored = db.appeals.get(id) else fail calls.not_found("There's no such appeal.")
  appeal = as_officer(user, stored) else fail permissions.own_appeal()
  Case { id, recipient_id: stored.owner, appeal }
}

pub fn Case.save(self, edit db: State) { db.appeals.put(@id, Private(@recipient_id, @appeal)) }

// A run says who gave to every appeal, so it's only for those who may do payroll.
pub fn run(db: State, user: User, number: Int) -> Run {
  claim succeeds == (permissions.may_do_payroll(db, user) and db.runs.row(number) is not none)
  claim if succeeds { identical(run_at(db, number), some(result)) }

  permissions.check_may_do_payroll(db, user)
  stored = db.runs.get(number) else fail calls.not_found("There's no such run.")
  copy (stored.read(private_rows.read_as(stored.owner)) else panic("its owner can read it"))
}

// ## Donors

pub fn as_donor(user: User, stored: Private<Appeal>) -> DonorView? {
  claim (result is not none)
    == (user.id != stored.owner
      and (saved_pool(stored).share(user.id).allowed > 0 or awaits_refund(stored, user.id)))
  claim if result is some(shown) {
    (shown.awaiting_refund > 0) == awaits_refund(stored, user.id)
  }

  claim if result is not none {
    saved_appeal(stored) is some(appeal) and identical(result, views.for_donor(appeal, user.id))
  }

  if stored.owner == user.id { return none }
  views.for_donor(try stored.read(private_rows.read_as(stored.owner)), user.id)
}

// Changes the user's own offer, without handing the rest of the appeal to the caller. Returns how
// many days they had offered before.
pub fn change_offer(edit db: State, user: User, id: Str, change: OfferChange) -> Int {
  stored = db.appeals.get(id) else fail not_asked()
  before = as_donor(user, stored) else fail not_asked()
  if before.days.allowed == 0 { fail not_asked() }  // They only see it for their refund.
  var appeal = copy (stored.read(private_rows.read_as(stored.owner)) else fail not_asked())
  appeal.pool.change_offer(user.id, change) catch refusal { fail refusals.explain(refusal) }
  db.appeals.put(id, Private(stored.owner, appeal))
  before.days.offered
}

// ## The recipient

pub fn as_recipient(user: User, stored: Private<Appeal>) -> RecipientView? {
  claim (result is not none) == (user.id == stored.owner)
  claim if result is some(shown) { identical(shown, views.for_recipient(saved_pool(stored))) }

  Appeal { pool, .. } = try stored.read(private_rows.read_as(user.id))
  views.for_recipient(pool)
}
