// Makes the same changes to the server and to the model, and compares every figure that's shown.
import calls { Edit, Seen }
import tasks
import time { Date }
import server/scenarios { TestClient, kill, start, wait }
import ./absences { Absence }
import ./appeals { Details, Totals }
import ./deductions
import ./donors
import ./giving
import ./main { play }
import ./model { Absent, Change, Cutoff, Model, Person, PlainAppeal, PlainRun, Which, date_of }
import ./payroll
import ./people
import ./promised
import ./receiving
import ./standing { Standing }
import ./helpers/accounts { id_of, invite, joined }
import ./helpers/office { open_appeal }
import ./helpers/runs { lines }

with scenarios

data Step { which: Which, change: Change, from_old_screen: Bool = false }

// Olga runs the appeals. Rae is an officer too, and she and Tom each give to the other.
data Staff { olga: TestClient, clients: List<TestClient>, ids: List<Text>, lee_id: Text }

fn Staff.client(self, person: Person) -> TestClient { @clients[Int(person)] }
fn Staff.id(self, person: Person) -> Text { @ids[Int(person)] }

// The oldest comes first, as in the model.
fn Staff.appeal_ids(self) -> List<Text> {
  @olga.send(Server.appeals.list()).map(it => it.id).reversed()
}

// What a page would have kept from a preview to each cutoff.
fn Staff.fingerprints(self) -> List<Text> {
  Cutoff.all.map(cutoff => @preview(cutoff)?.fingerprint else "")
}

fn Staff.preview(self, cutoff: Cutoff) -> payroll.Preview? {
  @olga.send(Server.payroll.preview(date_of(cutoff.day()))) catch refusal {
    expect refusal.message.contains("earlier than the last")
    return none
  }
}

fn campaign(which: Which, third_donor: Person, absent: Absent) -> List<Step> {
  asking: List<Change> = [:ask(:ann, 4), :ask(:bo, 4), :ask(third_donor, 3)]
  (asking + [:offer(:ann, 2), :offer(:bo, 3), :enter(absent)]).map(change => Step { which, change })
}

// Rae has a closed appeal and an open one, and Tom has an open one. There has been one run.
fn three_appeals() -> (Staff, Model) {
  olga = joined("olga", :officer)
  clients = Person.all.map(it => joined(it.name, if it is :rae { :officer } else { :employee }))
  ids = clients.map(it => id_of(olga, it.name))
  staff = Staff { olga, clients, ids, lee_id: invite("lee").id }
  recipients = [Person.rae, Person.tom]
  for recipient in recipients { _ = open_appeal(olga, recipient.name) }
  var model = Model { appeals: recipients.map(recipient => PlainAppeal { recipient }) }
  history = campaign(:raes, :tom, [0, 5])
    + campaign(:toms, :rae, [5, 6])
    + [Step { which: :raes, change: :close }, Step { which: :raes, change: :open_another }]
    + campaign(:newest, :tom, [1, 2])
    + [Step { which: :newest, change: :run(:february_24) }]
  for step in history {
    expect staff.send(model, staff.fingerprints(), staff.appeal_ids(), step)
    expect model.apply(copy model, step.which, step.change)
  }

  (staff, model)
}

// Returns whether the change was accepted.
fn Staff.send(self, screen: Model, fingerprints: [Text], ids: [Text], step: Step) -> Bool {
  at = screen.position(step.which)
  (seen, id) = (screen.appeals[at], ids[at])
  reply = match step.change {
    :ask(donor, limit) => @olga.post_call(Server.donors.ask(id, [@id(donor)], limit))
    :set_limit(donor, limit) => @olga.post_call(
      Server.donors.set_limit(id, @id(donor), Edit.of(seen.pledge(donor).allowed, limit))
    )
    :offer(donor, count) =>
      @client(donor).post_call(Server.giving.offer(id, Seen.of(seen.pledge(donor).offered), count))
    :withdraw(donor, count) => @client(donor)
      .post_call(Server.giving.withdraw(id, Seen.of(seen.pledge(donor).offered), count))
    :enter(days) => @olga.post_call(Server.absences.enter(id, days.map(date_of)))
    :remove(day) => {
      absence = Absence {
        date: date_of(day),
        donor: seen.giver(date_of(day))?.name else "",
        is_sent: screen.is_sent(at, date_of(day)),
      }

      @olga.post_call(Server.absences.remove(id, Seen.of(absence)))
    }
    :close => @olga.post_call(Server.appeals.close(id, Seen.of(totals(seen))))
    :open_another => @olga.post_call(Server.appeals.open(@id(seen.recipient), Details {
      days_needed: 5,
      message: "",
    }))
    :run(cutoff) => @olga.post_call(
      Server.payroll.confirm(date_of(cutoff.day()), Seen.of(fingerprints[Int(cutoff)]), false)
    )
    :set_disabled(is_disabled) =>
      @client(:rae).post_call(Server.people.set_disabled(@lee_id, is_disabled))
  }

  expect reply.status() < 500
  reply.status() == 200
}

fn totals(appeal: PlainAppeal) -> Totals {
  (offered, used) = (appeal.offered(), appeal.gifts.size)
  released = if appeal.is_closed { offered - used } else { 0 }
  Totals { offered, used, available: offered - used - released, released }
}

fn days(appeal: PlainAppeal, donor: Person) -> Standing {
  (pledge, unused) = (appeal.pledge(donor), appeal.unused(donor))
  Standing {
    allowed: pledge.allowed,
    offered: pledge.offered,
    used: appeal.used(donor),
    remaining: if appeal.is_closed { 0 } else { unused },
    released: if appeal.is_closed { unused } else { 0 },
  }
}

// An appeal's donors and absences, as an officer sees them.
data Ledger { donors: List<(Text, Standing)>, absences: List<Text> }

fn Staff.ledger(self, id: Str) -> Ledger {
  Ledger {
    donors: @olga.send(Server.donors.list(id)).map(it => (it.name, it.days)),
    absences: @olga.send(Server.absences.list(id)).map(it => "{it.date} {it.donor} {it.is_sent}"),
  }
}

fn ledger(model: Model, at: Int) -> Ledger {
  appeal = model.appeals[at]
  Ledger {
    donors: appeal.pledges.map(it => (Text(it.donor.name), days(appeal, it.donor))),
    absences: appeal.gifts
      .map(it => "{it.date} {it.donor.name} {model.is_sent(at, it.date)}")
      .sorted()
      .reversed(),
  }
}

fn Staff.is_lee_disabled(self) -> Bool {
  @olga.send(Server.people.list()).any(it => it.id == @lee_id and it.is_disabled)
}

fn Staff.check_screens(self, model: Model) {
  expect @is_lee_disabled() == model.is_lee_disabled
  summaries = @olga.send(Server.appeals.list()).reversed()
  expect summaries.map(it => (it.recipient, it.status is :closed, it.totals))
    == model.appeals.map(it => (Text(it.recipient.name), it.is_closed, totals(it)))
  for at, summary in summaries { expect @ledger(summary.id) == ledger(model, at) }
  for person in Person.all {
    check_home(@client(person), person, model)
    check_cards(@client(person), person, model, summaries.map(it => it.id))
  }

  @check_runs(model)
  @check_promised(model)

  check_deductions(@olga, model.appeals, omits_own: false)
  check_deductions(@client(:rae), model.appeals.filter(it => it.recipient != :rae), omits_own: true)
}

fn check_home(client: TestClient, person: Person, model: Model) {
  asked = model.cards(person).reversed()
  expect client.send(Server.giving.mine())
      .map(it => (it.recipient, it.appeal.offered_in_all, it.appeal.days))
    == asked.map(it => (Text(it.recipient.name), it.offered(), days(it, person)))

  own = model.appeals.reversed().filter(it => it.recipient == person)
  expect client.send(Server.receiving.mine()).map(it => (it.is_closed, it.available, it.covered))
    == own.map(it => (it.is_closed, totals(it).available, it.gifts.map(gift => gift.date).sorted()))
}

fn check_cards(client: TestClient, person: Person, model: Model, ids: [Text]) {
  for card in client.send(Server.giving.mine()) {
    sent = model.sent().filter(it => it.donor == person and ids[it.appeal] == card.id)
    expect card.appeal.sent == sent.size
    expect card.appeal.awaiting_refund == sent.count(it => not model.absences().has(it))
  }
}

// Rae has had an appeal, so she only gets On offer, and only while she has none open.
fn Staff.check_promised(self, model: Model) {
  shown = @olga.send(Server.promised.totals())
  for person in Person.all {
    on_offer = shown.on_offer.map(days => days.get(@id(person)) else 0)
    not_yet_sent = shown.not_yet_sent.map(days => days.get(@id(person)) else 0)
    expect on_offer == model.on_offer(person) and not_yet_sent == model.not_yet_sent(person)

    cards = @client(person).send(Server.giving.mine()).map(it => it.appeal)
    expect on_offer == cards.sum(it => Int(it.days.remaining))
    expect not_yet_sent == cards.sum(it => it.days.used - it.sent)
  }

  raes = @client(:rae).send(Server.promised.totals())
  has_open_appeal = model.appeals.any(it => it.recipient == :rae and not it.is_closed)
  expect raes.not_yet_sent is none
  for person in Person.all {
    expect raes.on_offer.map(days => days.get(@id(person)) else 0)
      == if has_open_appeal { none } else { some(model.on_offer(person)) }
  }
}

fn sheet_lines(model: Model, run: PlainRun) -> List<Text> {
  var donors = List<Text>(), recipients = List<Text>()
  for person in Person.all {
    deduct = run.deductions.count(it => it.donor == person)
    refund = run.refunds.count(it => it.donor == person)
    if deduct + refund > 0 {
      donors.push("{person.name} {deduct} {refund} {deduct - refund}")
    }

    for day in 0..=6 {
      date = date_of(day)
      is_paid =
        run.deductions.any(it => model.appeals[it.appeal].recipient == person and it.date == date)
      was_paid =
        run.refunds.any(it => model.appeals[it.appeal].recipient == person and it.date == date)
      if is_paid != was_paid {
        recipients.push("{person.name} {date} {if is_paid { 1 } else { -1 }}")
      }
    }
  }

  donors + recipients
}

fn Staff.check_runs(self, model: Model) {
  expect @olga.send(Server.payroll.list())
      .reversed()
      .map(it => (it.cutoff, it.deducted, it.refunded))
    == model.runs.map(it => (it.cutoff, Int(it.deductions.size), Int(it.refunds.size)))
  for at, run in model.runs {
    expect lines(@olga.send(Server.payroll.download(at + 1))) == sheet_lines(model, run)
  }

  for cutoff in Cutoff.all {
    expect @preview(cutoff).map(shown => lines(shown.sheets))
      == model.preview(cutoff).map(run => sheet_lines(model, run))
  }
}

// Adds up the files as payroll would, after a run. This doesn't use the model's idea of what's
// sent.
fn Staff.check_payroll_is_right(self, model: Model, cutoff: Date) {
  files =
    @olga.send(Server.payroll.list()).map(run => @olga.send(Server.payroll.download(run.number)))
  for file in files {
    expect file.donors.sum(it => it.net) == file.recipients.sum(it => it.days)
  }

  due = model.absences().filter(it => it.date <= cutoff)
  for person in Person.all {
    charged = files.flat_map(it => it.donors).filter(it => it.contact.name == person.name)
    expect charged.sum(it => it.net) == due.count(it => it.donor == person)

    paid = files.flat_map(it => it.recipients).filter(it => it.contact.name == person.name)
    for day in 0..=6 {
      is_due =
        due.any(it => model.appeals[it.appeal].recipient == person and it.date == date_of(day))
      expect paid.filter(it => it.date == date_of(day)).sum(it => it.days) == Int(is_due)
    }
  }
}

fn check_deductions(officer: TestClient, counted: [PlainAppeal], omits_own: Bool) {
  march = date_of(6).year_month()
  gifts = counted.flat_map(it => it.gifts)
  expected = Person.all.map(
    donor => (
      Text(donor.name),
      Int(gifts.count(it => it.donor == donor and it.date == date_of(6))),
      Int(gifts.count(it => it.donor == donor)),
      counted.sum(it => Int(days(it, donor).remaining)),
    )
  )

  report = officer.send(Server.deductions.report(march))
  expect report.rows.map(it => (it.name, it.in_month, it.in_all, it.on_offer)).sorted()
    == expected.filter(((_, _, in_all, on_offer)) => in_all + on_offer > 0)
  expect report.omits_own == omits_own
}

type Steps = List<Step> where it.size <= 30

test "the server accepts what the model does, and shows everyone its figures" (steps: Steps) {
  set_time_limit(5m)
  play(() => {
    (staff, first) = three_appeals()
    var model = copy first, earlier = (first, staff.fingerprints())
    for step in steps + [Step { which: :newest, change: :run(:march_1) }] {
      before = (copy model, staff.fingerprints())
      (screen, fingerprints) = copy if step.from_old_screen { earlier } else { before }
      is_accepted = staff.send(screen, fingerprints, staff.appeal_ids(), step)
      expect is_accepted == model.apply(screen, step.which, step.change)
      staff.check_screens(model)
      if is_accepted and step.change is :run(cutoff) {
        staff.check_payroll_is_right(model, date_of(cutoff.day()))
      }

      if model != before.0 { earlier = before }
    }

    kill()
    start([])
    staff.check_screens(model)
  })
}

// ## Races

type Lag = Int where 0 <= it <= 3  // in milliseconds

// Sends the changes together, from the same screen, and expects some order of them in the model to
// explain both the replies and all that's shown afterward.
fn race(changes: [(Change, Lag); 3]) {
  play(() => {
    (staff, screen) = three_appeals()
    (ids, fingerprints) = (staff.appeal_ids(), staff.fingerprints())
    accepted = simulate(only: [], () => tasks.map(changes, ((change, lag)) => {
      wait(1ms * lag)
      staff.send(screen, fingerprints, ids, Step { which: :newest, change })
    }))

    saved = (staff.ledger(ids[2]), staff.is_lee_disabled())
    for order in [[0, 1, 2], [0, 2, 1], [1, 0, 2], [1, 2, 0], [2, 0, 1], [2, 1, 0]] {
      var model = copy screen, fits = true
      for at in order {
        if model.apply(screen, :newest, changes[at].0) != accepted[at] { fits = false }
      }

      if fits and (ledger(model, 2), model.is_lee_disabled) == saved {
        return staff.check_screens(model)
      }
    }

    panic("no order of the changes explains what happened")
  })
}

test "any three changes that race take effect one at a time" (changes: [(Change, Lag); 3]) {
  set_time_limit(5m)
  race(changes)
}

// Ann has one unused day, and Bo two.
test "a day that's being withdrawn or drawn is never also cut, released or taken again" {
  set_time_limit(5m)
  rival: Change = each(:withdraw(:bo, 1), :set_limit(:bo, 1), :enter([4]), :remove(1), :close)
  lags: [Lag; 3] = each([0, 0, 0], [0, 1, 2], [0, 2, 1], [1, 0, 2], [1, 2, 0], [2, 0, 1], [2, 1, 0])
  race([(:withdraw(:bo, 2), lags[0]), (:enter([3, 4]), lags[1]), (rival, lags[2])])
}

// The 23rd has been sent, and the 28th hasn't.
test "a run that races with another, or with a change to its absences, is the one that was previewed" {
  set_time_limit(5m)
  rival: Change = each(:run(:february_28), :run(:march_1), :enter([4]))
  lags: [Lag; 3] = each([0, 0, 0], [0, 1, 2], [1, 0, 2], [2, 1, 0])
  race([(:run(:february_28), lags[0]), (rival, lags[1]), (:remove(1), lags[2])])
}
