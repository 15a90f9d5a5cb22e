// These tests break each rule on purpose. The mutations never do, so nothing else would notice if
// a rule were weakened or removed.
import ./appeal { Details }
import ./pool { Pool }
import ./sheets { Sheets }
import ./helpers/calendar { february }
import ./helpers/pools { pool_of }

fn sample(pool: Pool = pool_of([("ann", 4), ("bo", 4)])) -> Appeal {
  Appeal { details: Details { days_needed: 9, message: "" }, opened_at: Moment.epoch(), pool }
}

fn run_to(day: Int) -> Private<Run> {
  Private("olga", Run {
    cutoff: february(day),
    confirmed_by: "Olga",
    confirmed_at: Moment.epoch(),
    payroll_had_it: false,
    sheets: Sheets { donors: [], recipients: [] },
  })
}

// Returns the rule that an edit breaks, or "". Rae has appeal "1", Olga and Rae are officers, and
// there has been one run.
fn broken_by(user_id: Str, start: Appeal = sample(), make_edit: fn(edit State)) -> Text {
  var before = State {}
  before.appeals.insert("1", Private("rae", start))
  before.runs.insert(1, run_to(1))
  role: Role = if user_id is "olga" | "rae" { :officer } else { :employee }
  var after = copy before, tx = saved_state.fake_tx(user_id, Moment.epoch(), role.rank())
  make_edit(edit after)
  saved_state.run_rules(before, after, edit tx)
  if tx.broken_rule is some(rule) { "{rule.text()}" } else { "" }
}

// The same, for an edit that leaves Rae's appeal with this pool.
fn broken_by_saving(user_id: Str, pool: Pool, start: Appeal = sample()) -> Text {
  broken_by(user_id, start, db => db.appeals.put("1", Private("rae", sample(pool))))
}

test "only an officer can set someone else's name" {
  expect broken_by(each("ann", "olga"), db => db.names.put("ann", "Ann")) == ""
  expect broken_by("bo", db => db.names.put("ann", "Ann")).contains("someone else's name")
}

test "someone who has an appeal can make an account an employee's, and nothing higher" {
  (user_id, role) = (each("rae", "adam"), each(Role.all))
  var db = State {}, tx = saved_state.fake_tx(user_id, Moment.epoch(), Role.admin.rank())
  db.appeals.insert("1", Private("rae", sample()))
  added = members.add_account(edit tx, "al", members.no_password(), database)
  members.set_role(edit tx, added.id, role.rank(), members.allowed_by_app(), database)
  saved_state.run_rules(db, db, edit tx)
  expect (tx.broken_rule is none) == (user_id == "adam" or role is :employee)
}

test "an appeal is never deleted, or handed to someone else" {
  expect broken_by("olga", db => db.appeals.remove("1")).contains("never deleted")
  expect broken_by("olga", db => db.appeals.put("1", Private("di", sample()))).contains("handed")
}

test "only an officer opens an appeal, and not their own" {
  expect broken_by("olga", db => db.appeals.put("2", Private("di", sample(Pool())))) == ""
  expect broken_by("ann", db => db.appeals.put("2", Private("di", sample(Pool()))))
    .contains("only an officer")
  expect broken_by("olga", db => db.appeals.put("2", Private("olga", sample(Pool()))))
    .contains("their own")
}

test "nobody changes or gives to their own appeal" {
  expect broken_by_saving("rae", pool_of([("ann", 1)])).contains("changes their own")
  var pool = sample().pool
  pool.allow("rae", 3)
  expect broken_by_saving("olga", pool).contains("gives to their own")
}

test "a donor can change their own offer, and nothing else" {
  expect broken_by_saving("ann", pool_of([("ann", each(1, 9)), ("bo", 4)])) == ""

  var pool = sample().pool
  match each(0..5) {
    0 => pool.withdraw("bo", 1)
    1 => pool.allow("ann", 20)
    2 => pool.allow("cy", 1)
    3 => pool.cover_all([february(1)])
    else => pool.close()
  }

  expect broken_by_saving("ann", pool).contains("only an officer")
}

test "only an officer edits an appeal's message" {
  edited = Appeal { ..sample(), details: Details { days_needed: 9, message: "From Ann" } }
  expect broken_by("olga", db => db.appeals.put("1", Private("rae", edited))) == ""
  expect broken_by("ann", db => db.appeals.put("1", Private("rae", edited))).contains("details")
}

test "not even an officer can add to someone's offer" {
  expect broken_by_saving("olga", pool_of([("ann", 4), (each("bo", "cy"), 5)]))
    .contains("only a donor")
}

test "nobody gives a second day while someone else could give a first" {
  var pool = pool_of([("ann", 4)])
  pool.cover_all([february(1), february(2)])
  pool.allow("bo", 10)
  pool.offer("bo", 4)
  expect broken_by_saving("olga", pool).contains("evenly")
}

test "a closed appeal never reopens or takes a day" {
  var closed = sample().pool, drawn = sample().pool
  closed.close()
  drawn.cover_all([february(1)])
  drawn.close()
  expect broken_by_saving("olga", sample().pool, sample(closed)).contains("never reopens")
  expect broken_by_saving("olga", drawn, sample(closed)).contains("takes a day")
  expect broken_by_saving("olga", closed, sample(drawn)) == ""
}

// Ann covers the first of these days, and Bo the second.
fn covering(days: [Int], is_closed: Bool = false) -> Pool {
  var pool = sample().pool
  for day in days { pool.cover_all([february(day)]) }
  if is_closed { pool.close() }
  pool
}

test "two donors can't swap absences, though each would have used as many days" {
  expect broken_by_saving("olga", covering([2, 1]), sample(covering([1, 2]))).contains("keeps")
  expect broken_by_saving("olga", covering([1, 2]), sample(covering([1]))) == ""
}

test "closing can't take a last day, drop an absence or cut an offer" {
  start = sample(covering([1]))
  expect broken_by_saving("olga", covering([1], is_closed: true), start) == ""

  var pool = covering([1])
  match each(0..3) {
    0 => pool.cover_all([february(2)])
    1 => pool.uncover(february(1))
    else => pool.withdraw("bo", 1)
  }

  pool.close()
  expect broken_by_saving("olga", pool, start).contains("closing")
}

test "a closed appeal can't move a day to another date, or forget a donor" {
  start = sample(covering([1], is_closed: true))
  expect broken_by_saving("olga", covering([2], is_closed: true), start).contains("closed appeal")

  var without_bo = pool_of([("ann", 4)])
  without_bo.cover_all([february(1)])
  without_bo.close()
  expect broken_by_saving("olga", without_bo, start).contains("closed appeal")
}

test "the store refuses an employee's second open appeal, and a date that's covered twice" {
  var db = State {}
  db.appeals.insert("1", Private("rae", sample(covering([1]))))
  expect db.appeals.has_conflict("2", Private("rae", sample()))
  expect db.appeals.has_conflict("2", Private("rae", sample(covering([1], is_closed: true))))
  expect not db.appeals.has_conflict("2", Private("rae", sample(covering([2], is_closed: true))))
  expect not db.appeals.has_conflict("2", Private("tom", sample(covering([1]))))
}

test "a run is never changed or removed" {
  expect broken_by("olga", db => db.runs.put(1, run_to(2))).contains("never changed")
  expect broken_by("olga", db => db.runs.remove(1)).contains("never changed")
}

test "only an officer who has never had an appeal makes a run" {
  start = sample(covering([], is_closed: each(false, true)))
  expect broken_by("olga", start, db => db.runs.put(2, run_to(2))) == ""
  expect broken_by(each("ann", "rae"), start, db => db.runs.put(2, run_to(2))).contains("never had")
}

test "a run changes no offer, limit or absence" {
  var pool = covering([1])
  match each(0..4) {
    0 => pool.withdraw("bo", 1)
    1 => pool.allow("ann", 20)
    2 => pool.cover_all([february(2)])
    else => pool.uncover(february(1))
  }

  broken = broken_by("olga", sample(covering([1])), db => {
    db.runs.put(2, run_to(2))
    db.appeals.put("1", Private("rae", sample(pool)))
  })

  expect broken.contains("a run changes no")
}

test "only a run changes what has been sent" {
  unsent = sample(covering([1]))
  sent = Appeal { ..unsent, sent: unsent.pool.covered }
  (was, now, with_run) = (each(unsent, sent), each(unsent, sent), each(false, true))
  broken = broken_by("olga", was, db => {
    if with_run { db.runs.put(2, run_to(2)) }
    db.appeals.put("1", Private("rae", now))
  })

  expect broken == if with_run or was == now { "" } else { "only a run changes what has been sent" }
}
