import ./helpers/calendar { february }
import ./helpers/pools { pool_of }

fn givers(pool: Pool) -> Text {
  pool.covered.keys().sorted().map(date => Text(pool.covered.get(date) else "")).join(" ")
}

test "days are drawn in turn, and a donor whose offer is used up is passed over" {
  var pool = pool_of([("ann", 1), ("bo", 4), ("cy", 2)])
  pool.cover_all(february(1).through(february(7)).reversed())
  expect givers(pool) == "bo cy ann bo cy bo bo" and pool.available() == 0
}

test "of two donors who are tied in every way, the one who was added first gives first" {
  expect pool_of([("bo", 2), ("ann", 2)]).next_donor() == "bo"
}

test "someone who offers late gives until they've caught up" {
  var pool = pool_of([("ann", 9)])
  pool.cover_all([february(1), february(2)])
  pool.allow("bo", 5)
  pool.offer("bo", 5)
  pool.cover_all(february(3).through(february(6)))
  expect givers(pool) == "ann ann bo bo ann bo"
}

test "an absence that's too long, or repeats a date, takes no days at all" {
  var pool = pool_of([("ann", 3)])
  pool.cover_all([february(9)])
  expect pool.cover_all(february(1).through(february(3))) fails Refusal.too_few(2)
  expect pool.cover_all([february(1), february(each(1, 9))]) fails Refusal.already_covered(_)
  expect givers(pool) == "ann"
}

test "a day that's removed after closing is released to the donor who gave it" {
  var pool = pool_of([("ann", 5), ("bo", 2)])
  pool.cover_all([february(1), february(2)])
  pool.close()
  pool.uncover(february(1))
  expect pool.released("ann") == 5 and pool.released("bo") == 1 and pool.available() == 0
}

type Donor = ann | bo | cy
type Few = Int where 1 <= it <= 6

type Step =
  | allow(Donor, Few)
  | offer(Donor, Few)
  | withdraw(Donor, Few)
  | cover(Few, Few)
  | uncover(Few)

fn take_step(edit pool: Pool, step: Step) {
  match step {
    :allow(donor, limit) => pool.allow(donor.name, limit)
    :offer(donor, count) => pool.offer(donor.name, count)
    :withdraw(donor, count) => pool.withdraw(donor.name, count)
    :cover(first, last) => pool.cover_all(february(first).through(february(last)))
    :uncover(day) => pool.uncover(february(day))
  }
}

test "whatever happens, each day on offer ends up used or released" (steps: List<Step>) {
  var pool = pool_of([("ann", 2), ("bo", 3)])
  for step in steps {
    take_step(edit pool, step) catch _ {}
    expect pool.offered() == pool.available() + pool.covered.size
  }

  available = pool.available()
  pool.close()
  expect Donor.all.sum(donor => Int(pool.released(donor.name))) == available
}
