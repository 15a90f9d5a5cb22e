// The numbered cases are the ticket's. A scene starts on the 1st of March.
import calls { Edit }
import tasks
import server/scenarios { TestClient, kill, start, wait }
import ./account { signed_in }
import ./giving
import ./main { play }
import ./office { Office, make_run, open_for }
import ./people { id_of, invited }
import ./pool { february }
import ./roles { Role }
import ./receiving

with scenarios

pub fn january(day: Int) -> Date { Date.of(2027, 1, day) else panic("that isn't in January") }

pub data Story { office: Office, olga: TestClient, ann: TestClient, bo: TestClient }

// Ann offered 6 days and Bo 3. Ann covers 28 January and 1 February, and Bo 29 January.
pub fn before_any_run(rae_role: Role = :employee) -> Story {
  office = Office(rae_role)
  (ann, bo) = (office.donor("ann", 6), office.donor("bo", 3))
  story = Story { olga: office.olga, office, ann, bo }
  story.enter([january(28), january(29), february(1)])
  story
}

// Where case 1 ends.
pub fn after_run_1() -> Story {
  story = before_any_run()
  expect make_run(story.olga, january(31)) == 1
  story
}

pub fn Story.enter(self, dates: List<Date>) { @olga.send(Server.absences.enter(@office.id, dates)) }

pub fn Story.remove(self, date: Date) {
  listed = @olga.send(Server.absences.list(@office.id))
  absence = listed.first_where(it => it.date == date) else panic("it isn't covered")
  @olga.send(Server.absences.remove(@office.id, Seen.of(absence)))
}

// Makes a run, and returns its sheets, which have to be those that were previewed.
fn Story.run(self, number: Int, cutoff: Date) -> List<Text> {
  shown = @olga.send(Server.payroll.preview(cutoff)).sheets
  expect make_run(@olga, cutoff) == number
  expect @olga.send(Server.payroll.download(number)) == shown
  lines(shown)
}

// Each run's number, and the days that it deducted and refunded.
pub fn Story.history(self) -> List<(Int, Int, Int)> {
  @olga.send(Server.payroll.list()).map(it => (it.number, it.deducted, it.refunded))
}

pub fn lines(sheets: Sheets) -> List<Text> {
  sheets.donors.map(it => "{it.contact.name} {it.deduct} {it.refund} {it.net}")
    + sheets.recipients.map(it => "{it.contact.name} {it.date} {it.days}")
}

test "case 1: a run takes what's due, and an empty, earlier or future one is refused" {
  play(() => {
    story = before_any_run()
    expect story.run(1, january(31))
      == ["ann 1 0 1", "bo 1 0 1", "rae 2027-01-28 1", "rae 2027-01-29 1"]

    expect make_run(story.olga, january(31)) fails e and e.message.contains("nothing to deduct")
    march_5 = february(28).plus_days(5) else panic("that's a date")
    for (cutoff, reason) in [(january(30), "earlier than the last"), (march_5, "hasn't come yet")] {
      expect story.olga.send(Server.payroll.preview(cutoff)) fails e and e.message.contains(reason)
      expect story.olga.send(Server.payroll.confirm(cutoff, Seen.of(""), false)) fails e
        and e.message.contains(reason)
    }

    expect story.history() == [(1, 2, 0)]
  })
}

test "case 5: an old preview is refused, and two officers at once make one run" {
  set_time_limit(2m)
  lag = each(0ms, 1ms, 3ms)
  play(() => {
    (story, oli) = (after_run_1(), invited("oli", :officer).0)
    previewing = Server.payroll.preview(february(28))
    earlier = story.olga.send(previewing)
    expect lines(earlier.sheets) == ["ann 1 0 1", "rae 2027-02-01 1"]
    oli.send(Server.absences.enter(story.office.id, [february(2)]))
    expect story.olga.send(
      Server.payroll.confirm(february(28), Seen.of(earlier.fingerprint), false)
    ) fails e and e.message == preview_changed
    expect story.history() == [(1, 2, 0)]

    officers = [copy story.olga, oli]
    previews = officers.map(officer => officer.send(previewing))
    for shown in previews { expect lines(shown.sheets)[..2] == ["ann 1 0 1", "bo 1 0 1"] }
    story.ann.send(Server.giving.withdraw(story.office.id, Seen.of(6), 1))
    simulate(only: [], () => {
      replies = tasks.map_index(2, i => {
        wait(lag * i)
        seen = Seen.of(previews[i].fingerprint)
        officers[i].post_call(Server.payroll.confirm(february(28), seen, false))
      })

      expect replies.count(reply => reply.status() == 200) == 1
      expect story.history() == [(2, 2, 0), (1, 2, 0)]
    })
  })
}

test "case 6: a run keeps its names, and a refunded absence is deducted again" {
  play(() => {
    story = after_run_1()
    first = story.olga.send(Server.payroll.download(1))
    for (was, now) in [("ann", "Anne"), ("olga", "Olive")] {
      _ = story.olga.send(Server.people.rename(id_of(story.olga, was), Edit.of(was, now)))
    }

    story.remove(january(28))
    kill()
    start([])
    expect story.olga.send(Server.payroll.download(1)) == first
      and first.donors[0].contact == Contact { name: "ann", email: "ann@example.com" }
    expect story.run(2, january(31)) == ["Anne 0 1 -1", "rae 2027-01-28 -1"]
    story.enter([january(28)])
    expect story.run(3, january(31)) == ["Anne 1 0 1", "rae 2027-01-28 1"]
    expect story.olga.send(Server.payroll.list()).map(it => it.confirmed_by)
      == ["Olive", "Olive", "olga"]
  })
}

// What someone is told when they try everything, with a fingerprint that would work.
fn refusals_for(caller: TestClient, fingerprint: Text) -> List<Text> {
  replies = [
    caller.post_call(Server.payroll.preview(february(28))),
    caller.post_call(Server.payroll.preview(january(1))),
    caller.post_call(Server.payroll.confirm(february(28), Seen.of(fingerprint), false)),
    caller.post_call(Server.payroll.confirm(january(1), Seen.of(""), true)),
    caller.post_call(Server.payroll.list()),
    caller.post_call(Server.payroll.download(1)),
    caller.post_call(Server.payroll.download(9)),
  ]
  expect replies.all(reply => reply.status() == 403)
  replies.map(reply => reply.body)
}

test "case 7: an employee is refused, and so is anyone who has had an appeal, in the same words" {
  play(() => {
    story = before_any_run(rae_role: :admin)
    (rae, own) = (story.office.rae, story.office.rae.send(Server.receiving.mine()))
    told = refusals_for(rae, "")
    expect told.all(words => words == told[0]) and told[0].contains("another officer must")

    _ = make_run(story.olga, january(31))
    fingerprint = story.olga.send(Server.payroll.preview(february(28))).fingerprint
    expect refusals_for(rae, fingerprint) == told and rae.send(Server.receiving.mine()) == own
    story.office.close()
    expect refusals_for(rae, fingerprint) == told
    expect refusals_for(story.ann, fingerprint).all(it => it.contains("only for personnel"))

    admin = signed_in("admin")
    _ = open_for(admin, id_of(admin, "olga"))
    expect refusals_for(story.olga, fingerprint) == told
    expect admin.send(Server.payroll.list()).size == 1
    expect admin.send(Server.payroll.download(9)) fails e and e.kind is :not_found
  })
}

test "case 8: only the first run can be one that payroll already has, and it has no downloads" {
  play(() => {
    story = before_any_run()
    expect story.history().is_empty()
    expect make_run(story.olga, january(31), payroll_had_it: true) == 1
    expect story.olga.send(Server.payroll.download(1)) fails e
      and e.message.contains("no downloads")

    story.remove(january(29))
    expect make_run(story.olga, february(28), payroll_had_it: true) fails e
      and e.message.contains("Only the first run")
    expect story.run(2, february(28))
      == ["ann 1 0 1", "bo 0 1 -1", "rae 2027-01-29 -1", "rae 2027-02-01 1"]
    expect story.olga.send(Server.payroll.list()).map(it => it.payroll_had_it) == [false, true]
  })
}
