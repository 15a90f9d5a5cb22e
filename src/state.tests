// These tests break each rule on purpose. The mutations never do, so nothing else would notice if
// a rule were weakened or removed.
import ./appeal { Details }

fn sample() -> Appeal {
  Appeal { details: Details { days_needed: 9, message: "" }, opened_at: Moment.epoch() }
}

// Returns the rule that an edit breaks, or "". Rae has appeal "1", and Olga and Rae are officers.
fn broken_by(user_id: Str, make_edit: fn(edit State)) -> Text {
  var before = State {}
  before.appeals.insert("1", Private("rae", sample()))
  role: Role = if user_id is "olga" | "rae" { :officer } else { :employee }
  var after = copy before, tx = saved_state.fake_tx(user_id, Moment.epoch(), role.rank())
  make_edit(edit after)
  saved_state.run_rules(before, after, edit tx)
  if tx.broken_rule is some(rule) { "{rule.text()}" } else { "" }
}

test "only an officer can set someone else's name" {
  expect broken_by(each("ann", "olga"), db => db.names.put("ann", "Ann")) == ""
  expect broken_by("bo", db => db.names.put("ann", "Ann")).contains("someone else's name")
}

test "an appeal is never deleted, or handed to someone else" {
  expect broken_by("olga", db => db.appeals.remove("1")).contains("never deleted")
  expect broken_by("olga", db => db.appeals.put("1", Private("di", sample()))).contains("handed")
}

test "only an officer opens an appeal, and not their own" {
  expect broken_by("olga", db => db.appeals.put("2", Private("di", sample()))) == ""
  expect broken_by("ann", db => db.appeals.put("2", Private("di", sample())))
    .contains("only an officer")
  expect broken_by("olga", db => db.appeals.put("2", Private("olga", sample())))
    .contains("their own")
}
