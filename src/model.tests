// A plain version of the rules in NOTES.md, which shares no code with the server.
import time { Date }

pub type Person = ann | bo | rae | tom
pub type Few = Int where 1 <= it <= 4
pub type Limit = Int where 0 <= it <= 5

// Rae's first appeal, Tom's, or whichever was opened last.
pub type Which = raes | toms | newest

// These span two months, and one is in the same month of another year.
const calendar: [Str] = [
  "2026-03-01", "2027-02-23", "2027-02-24", "2027-02-25", "2027-02-26", "2027-02-28", "2027-03-01",
]

pub type Day = Int where 0 <= it <= 6
pub type Absent = List<Day> where it.size <= 3

pub fn date_of(day: Day) -> Date { Date.parse(calendar[day]) else panic("that's a date") }

pub type Cutoff = february_24 | february_28 | march_1

pub table Cutoff.day(self) -> Day {
  :february_24 => 2
  :february_28 => 5
  :march_1     => 6
}

pub type Change =
  | ask(Person, Few)
  | set_limit(Person, Limit)
  | offer(Person, Few)
  | withdraw(Person, Few)
  | enter(Absent)
  | remove(Day)
  | close
  | open_another
  | run(Cutoff)
  | set_disabled(Bool)  // Rae does this to Lee, who has no part in any appeal.

pub data Pledge { donor: Person, allowed: Int = 0, offered: Int = 0 }
pub data Gift { date: Date, donor: Person }

pub data PlainAppeal {
  recipient: Person,
  is_closed: Bool = false,
  pledges: List<Pledge> = [],
  gifts: List<Gift> = [],
}

pub fn PlainAppeal.pledge(self, donor: Person) -> Pledge {
  @pledges.first_where(it => it.donor == donor) else Pledge { donor }
}

pub fn PlainAppeal.giver(self, date: Date) -> Person? {
  @gifts.first_where(it => it.date == date)?.donor
}

pub fn PlainAppeal.offered(self) -> Int { @pledges.sum(it => it.offered) }
pub fn PlainAppeal.used(self, donor: Person) -> Int { @gifts.count(it => it.donor == donor) }
pub fn PlainAppeal.unused(self, donor: Person) -> Int { @pledge(donor).offered - @used(donor) }

fn PlainAppeal.set(edit self, pledge: Pledge) -> Bool {
  if pledge.donor == @recipient or not @used(pledge.donor) <= pledge.offered <= pledge.allowed {
    return false
  }

  match @pledges.find_where(it => it.donor == pledge.donor) {
    some(at) => @pledges[at] = pledge
    none => @pledges.push(pledge)
  }

  true
}

fn PlainAppeal.draw(edit self, days: [Day]) -> Bool {
  var drawn = copy self
  for date in days.map(date_of).sorted() {
    queue = @pledges
      .map(it => it.donor)
      .filter(donor => drawn.unused(donor) > 0)
      .sorted_by(donor => -drawn.unused(donor))
      .sorted_by(donor => drawn.used(donor))
    if queue.is_empty() or drawn.giver(date) is not none { return false }
    drawn.gifts.push(Gift { date, donor: queue[0] })
  }

  self = drawn
  not days.is_empty()
}

// An absence, as payroll knows it. `appeal` is a position among the model's appeals.
pub data Entry { appeal: Int, date: Date, donor: Person }

pub data PlainRun { cutoff: Date, deductions: List<Entry>, refunds: List<Entry> }

pub data Model {
  appeals: List<PlainAppeal>,
  is_lee_disabled: Bool = false,
  runs: List<PlainRun> = [],
}

pub fn Model.absences(self) -> List<Entry> {
  var all = List<Entry>()
  for at, appeal in @appeals {
    for gift in appeal.gifts {
      all.push(Entry { appeal: at, date: gift.date, donor: gift.donor })
    }
  }

  all.sorted_by(it => (it.appeal, it.date))
}

// What has been deducted, and not refunded since.
pub fn Model.sent(self) -> List<Entry> {
  var sent = List<Entry>()
  for run in @runs {
    sent = sent.filter(it => not run.refunds.has(it)) + run.deductions
  }

  sent.sorted_by(it => (it.appeal, it.date))
}

pub fn Model.awaiting_refund(self) -> List<Entry> { @sent().filter(it => not @absences().has(it)) }

pub fn Model.on_offer(self, donor: Person) -> Int {
  @appeals.filter(it => not it.is_closed).sum(it => it.unused(donor))
}

pub fn Model.not_yet_sent(self, donor: Person) -> Int {
  unsent = @absences().filter(it => not @sent().has(it))
  unsent.count(it => it.donor == donor) - @awaiting_refund().count(it => it.donor == donor)
}

// The appeals that are on a donor's screen.
pub fn Model.cards(self, donor: Person) -> List<PlainAppeal> {
  var shown = List<PlainAppeal>()
  for at, appeal in @appeals {
    pledge = appeal.pledge(donor)
    is_owed = @awaiting_refund().any(it => it.appeal == at and it.donor == donor)
    if is_owed or pledge.offered > 0 or (pledge.allowed > 0 and not appeal.is_closed) {
      shown.push(appeal)
    }
  }

  shown
}

// Returns none if the cutoff is refused.
pub fn Model.preview(self, cutoff: Cutoff) -> PlainRun? {
  (last_day, absences, sent) = (date_of(cutoff.day()), @absences(), @sent())
  if @runs.any(run => run.cutoff > last_day) { return none }
  PlainRun {
    cutoff: last_day,
    deductions: absences.filter(it => it.date <= last_day and not sent.has(it)),
    refunds: sent.filter(it => not absences.has(it)),
  }
}

pub fn Model.is_sent(self, appeal: Int, date: Date) -> Bool {
  @appeals[appeal].giver(date) is some(donor) and @sent().has(Entry { appeal, date, donor })
}

pub fn Model.position(self, which: Which) -> Int {
  if which is :newest { @appeals.size - 1 } else { Int(which) }
}

// Returns whether the change is accepted. `screen` is how things stood when its sender last looked.
pub fn Model.apply(edit self, screen: Model, which: Which, change: Change) -> Bool {
  if change is :set_disabled(is_disabled) {
    if @appeals.any(it => it.recipient == :rae and not it.is_closed) { return false }
    @is_lee_disabled = is_disabled
    return true
  }

  if change is :run(cutoff) {
    run = @preview(cutoff) else return false
    if run != screen.preview(cutoff) or (run.deductions + run.refunds).is_empty() { return false }
    @runs.push(run)
    return true
  }

  at = screen.position(which)
  seen = screen.appeals[at]
  theirs = @appeals.filter(it => it.recipient == seen.recipient)
  if change is :open_another {
    if not theirs.all(it => it.is_closed) { return false }
    @appeals.push(PlainAppeal { recipient: seen.recipient })
    return true
  }

  if change is :remove(day) and @is_sent(at, date_of(day)) != screen.is_sent(at, date_of(day)) {
    return false
  }

  edit appeal = @appeals[at]
  if appeal.is_closed and change is not :remove(_) { return false }
  match change {
    :ask(donor, allowed) =>
      appeal.pledge(donor).allowed == 0 and appeal.set(Pledge { donor, allowed })
    :set_limit(donor, allowed) => {
      was = appeal.pledge(donor)
      appeal.pledges.has(was)
        and was.allowed == seen.pledge(donor).allowed
        and appeal.set(Pledge { donor, allowed, offered: min(was.offered, allowed) })
    }
    :offer(donor, count) | :withdraw(donor, count) => {
      was = appeal.pledge(donor)
      offered = if change is :offer(_, _) { was.offered + count } else { was.offered - count }
      was.offered == seen.pledge(donor).offered and appeal.set(Pledge { ..was, offered })
    }
    :enter(days) => {
      days.all(day => theirs.all(it => it.giver(date_of(day)) is none)) and appeal.draw(days)
    }
    :remove(day) => {
      date = date_of(day)
      if appeal.giver(date) is none or appeal.giver(date) != seen.giver(date) { return false }
      appeal.gifts.retain(it => it.date != date)
      true
    }
    :close => {
      appeal.is_closed = appeal.offered() == seen.offered() and appeal.gifts.size == seen.gifts.size
      appeal.is_closed
    }
    :open_another | :run(_) | :set_disabled(_) => panic("that's dealt with above")
  }
}
