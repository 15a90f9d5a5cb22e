// Payroll runs, through the server's calls. payroll_screen.tests has them through the page.
import calls { Edit }
import tasks
import server/scenarios { TestClient, kill, start, wait }
import ./absences
import ./giving
import ./main { play }
import ./people
import ./receiving
import ./helpers/accounts { id_of, invite, joined, signed_in }
import ./helpers/calendar { february, january }
import ./helpers/office { Office, TestAppeal, open_appeal }
import ./helpers/runs { after_january_run, before_any_run, history, lines, make_run }

with scenarios

// Makes a run, and returns its sheets, which have to be those that were previewed.
fn run_lines(officer: TestClient, number: Int, cutoff: Date) -> List<Text> {
  shown = officer.send(Server.payroll.preview(cutoff)).sheets
  expect make_run(officer, cutoff) == number
  expect officer.send(Server.payroll.download(number)) == shown
  lines(shown)
}

fn sent_dates(appeal: TestAppeal) -> List<Date> {
  appeal.absences().filter(it => it.is_sent).map(it => it.date)
}

// The days used, sent and awaiting a refund, on each of their cards.
fn cards(donor: TestClient) -> List<(Int, Int, Int)> {
  donor.send(Server.giving.mine())
    .map(it => (Int(it.appeal.days.used), it.appeal.sent, it.appeal.awaiting_refund))
}

test "a run deducts the absences up to its cutoff, and an empty, earlier or future one is refused" {
  play(() => {
    Office { olga, appeal, .. } = before_any_run()
    expect run_lines(olga, 1, january(31))
      == ["ann 1 0 1", "bo 1 0 1", "rae 2027-01-28 1", "rae 2027-01-29 1"]
    expect sent_dates(appeal) == [january(29), january(28)]
      and cards(signed_in("ann")) == [(2, 1, 0)]

    expect make_run(olga, january(31)) fails e and e.message.contains("nothing to deduct")
    march_5 = february(28).plus_days(5) else panic("that's a date")
    for (cutoff, reason) in [(january(30), "earlier than the last"), (march_5, "hasn't come yet")] {
      expect olga.send(Server.payroll.preview(cutoff)) fails e and e.message.contains(reason)
      expect olga.send(Server.payroll.confirm(cutoff, Seen.of(""), false)) fails e
        and e.message.contains(reason)
    }

    expect history(olga) == [(1, 2, 0)]
  })
}

test "a donor who has left is refunded, and a late entry is deducted" {
  play(() => {
    Office { olga, appeal, .. } = after_january_run()
    bo = signed_in("bo")
    appeal.remove(january(29))
    expect cards(bo) == [(0, 1, 1)]
    bo.send(Server.giving.withdraw(appeal.id, Seen.of(3), 3))
    olga.send(Server.people.set_disabled(id_of(olga, "bo"), true))
    appeal.enter([january(15)])
    expect run_lines(olga, 2, february(28))
      == ["ann 2 0 2", "bo 0 1 -1", "rae 2027-01-15 1", "rae 2027-01-29 -1", "rae 2027-02-01 1"]
    expect history(olga) == [(2, 2, 1), (1, 2, 0)]
  })
}

test "an absence that's entered again needs nothing, unless it falls to another donor" {
  play(() => {
    Office { olga, appeal, .. } = after_january_run()
    bo = signed_in("bo")
    appeal.remove(january(29))
    appeal.enter([january(29)])
    appeal.enter([january(20)])
    appeal.remove(january(20))
    expect sent_dates(appeal) == [january(29), january(28)] and cards(bo) == [(1, 1, 0)]
    expect make_run(olga, january(31)) fails e and e.message.contains("nothing to deduct")

    cy = appeal.new_donor("cy", 5)
    appeal.remove(january(29))
    appeal.enter([january(29)])
    expect sent_dates(appeal) == [january(28)]
    expect cards(bo) == [(0, 1, 1)] and cards(cy) == [(1, 0, 0)]
    expect run_lines(olga, 2, january(31)) == ["bo 0 1 -1", "cy 1 0 1"]
    expect cards(bo) == [(0, 0, 0)] and cards(cy) == [(1, 1, 0)]
  })
}

test "a run covers closed appeals too, and gives a donor one line" {
  play(() => {
    Office { olga, appeal, .. } = after_january_run()
    ann = signed_in("ann")
    appeal.close()
    appeal.remove(january(28))
    sams = open_appeal(olga, joined("sam").name)
    sams.add_donor(ann, 2, limit: 2)
    sams.enter([february(28)])
    expect run_lines(olga, 2, february(28))
      == ["ann 2 1 1", "rae 2027-01-28 -1", "rae 2027-02-01 1", "sam 2027-02-28 1"]
    expect cards(ann) == [(1, 1, 0), (1, 1, 0)]
  })
}

test "an old preview is refused, and two officers at once make one run" {
  set_time_limit(2m)
  lag = 1ms * each(0..4)
  play(() => {
    (Office { olga, appeal, .. }, oli) = (after_january_run(), joined("oli", :officer))
    previewing = Server.payroll.preview(february(28))
    earlier = olga.send(previewing)
    expect lines(earlier.sheets) == ["ann 1 0 1", "rae 2027-02-01 1"]
    oli.send(Server.absences.enter(appeal.id, [february(2)]))
    expect olga.send(
      Server.payroll.confirm(february(28), Seen.of(earlier.fingerprint), false)
    ) fails e and e.message == preview_changed
    expect history(olga) == [(1, 2, 0)]

    officers = [copy olga, oli]
    previews = officers.map(officer => officer.send(previewing))
    for shown in previews { expect lines(shown.sheets)[..2] == ["ann 1 0 1", "bo 1 0 1"] }
    signed_in("ann").send(Server.giving.withdraw(appeal.id, Seen.of(6), 1))
    simulate(only: [], () => {
      replies = tasks.map_index(2, i => {
        wait(lag * i)
        seen = Seen.of(previews[i].fingerprint)
        officers[i].post_call(Server.payroll.confirm(february(28), seen, false))
      })

      expect replies.count(reply => reply.status() == 200) == 1
      expect history(olga) == [(2, 2, 0), (1, 2, 0)]
    })
  })
}

test "a run keeps its names, and a refunded absence is deducted again" {
  play(() => {
    Office { olga, appeal, .. } = after_january_run()
    first = olga.send(Server.payroll.download(1))
    for (was, now) in [("ann", "Anne"), ("olga", "Olive")] {
      _ = olga.send(Server.people.rename(id_of(olga, was), Edit.of(was, now)))
    }

    appeal.remove(january(28))
    kill()
    start([])
    expect olga.send(Server.payroll.download(1)) == first
      and first.donors[0].contact == Contact { name: "ann", email: "ann@example.com" }
    expect run_lines(olga, 2, january(31)) == ["Anne 0 1 -1", "rae 2027-01-28 -1"]
    appeal.enter([january(28)])
    expect run_lines(olga, 3, january(31)) == ["Anne 1 0 1", "rae 2027-01-28 1"]
    expect olga.send(Server.payroll.list()).map(it => it.confirmed_by) == ["Olive", "Olive", "olga"]
  })
}

// What someone is told when they try everything, with a fingerprint that would work.
fn refusals_for(caller: TestClient, fingerprint: Text) -> List<Text> {
  replies = [
    caller.post_call(Server.payroll.preview(february(28))),
    caller.post_call(Server.payroll.preview(january(1))),
    caller.post_call(Server.payroll.confirm(february(28), Seen.of(fingerprint), false)),
    caller.post_call(Server.payroll.confirm(january(1), Seen.of(""), true)),
    caller.post_call(Server.payroll.list()),
    caller.post_call(Server.payroll.download(1)),
    caller.post_call(Server.payroll.download(9)),
  ]
  expect replies.all(reply => reply.status() == 403)
  replies.map(reply => reply.body)
}

test "runs are refused to employees, and in the same words to anyone who has had an appeal" {
  play(() => {
    Office { olga, rae, appeal } = before_any_run(rae_role: :admin)
    own = rae.send(Server.receiving.mine())
    told = refusals_for(rae, "")
    expect told.all(words => words == told[0]) and told[0].contains("another officer must")

    _ = make_run(olga, january(31))
    fingerprint = olga.send(Server.payroll.preview(february(28))).fingerprint
    expect refusals_for(rae, fingerprint) == told and rae.send(Server.receiving.mine()) == own
    appeal.close()
    expect refusals_for(rae, fingerprint) == told
    expect refusals_for(signed_in("ann"), fingerprint).all(it => it.contains("only for personnel"))

    admin = signed_in("admin")
    _ = open_appeal(admin, "olga")
    expect refusals_for(olga, fingerprint) == told
    expect admin.send(Server.payroll.list()).size == 1
    expect admin.send(Server.payroll.download(9)) fails e and e.kind is :not_found
  })
}

test "only the first run can be one that payroll already has, and it has no downloads" {
  play(() => {
    Office { olga, appeal, .. } = before_any_run()
    expect history(olga).is_empty() and sent_dates(appeal).is_empty()
    expect make_run(olga, january(31), payroll_had_it: true) == 1
    expect olga.send(Server.payroll.download(1)) fails e and e.message.contains("no downloads")

    expect cards(signed_in("ann")) == [(2, 1, 0)]

    appeal.remove(january(29))
    expect make_run(olga, february(28), payroll_had_it: true) fails e
      and e.message.contains("Only the first run")
    expect run_lines(olga, 2, february(28))
      == ["ann 1 0 1", "bo 0 1 -1", "rae 2027-01-29 -1", "rae 2027-02-01 1"]
    expect olga.send(Server.payroll.list()).map(it => it.payroll_had_it) == [false, true]
  })
}

test "a cutoff can be a date that has begun anywhere, and a run finds an absence of any age" {
  play(() => {
    olga = before_any_run().olga
    march_2 = Server.payroll.preview(february(28).plus_days(2) else panic("that's a date"))
    wait(50m)
    expect olga.send(march_2) fails e and e.message.contains("hasn't come yet")
    wait(10m)
    _ = olga.send(march_2)

    kill()
    wait(24h * 400)
    start([])
    expect run_lines(signed_in("olga"), 1, january(28)) == ["ann 1 0 1", "rae 2027-01-28 1"]
  })
}

test "a correction after the preview doesn't stop a run, and one after the run doesn't change it" {
  play(() => {
    olga = before_any_run().olga
    sam_id = invite("sam").id
    sams = open_appeal(olga, "sam")
    _ = sams.new_donor("cy", 1)
    sams.enter([february(1)])
    seen = Seen.of(olga.send(Server.payroll.preview(february(1))).fingerprint)
    _ = olga.send(Server.people.rename(sam_id, Edit.of("sam", "Sam")))
    _ = olga.send(Server.payroll.confirm(february(1), seen, false))

    correcting = Server.people.correct_address(sam_id, Edit.of("sam@example.com", "s@example.com"))
    _ = signed_in("admin").send(correcting)
    expect olga.send(Server.payroll.download(1)).recipients.last()?.contact
      == Contact { name: "Sam", email: "sam@example.com" }
  })
}

test "a run is saved once and whole, even if the server crashes or its disk fails" {
  set_time_limit(2m)
  play(() => {
    Office { olga, appeal, .. } = before_any_run()
    seen = Seen.of(olga.send(Server.payroll.preview(january(31))).fingerprint)
    same_call = olga.with_header("idempotency-key", "first-run")
    confirming = Server.payroll.confirm(january(31), seen, false)
    _ = simulate(() => same_call.post_call(confirming))
    expect same_call.send(confirming) == 1
    expect history(olga) == [(1, 2, 0)] and sent_dates(appeal) == [january(29), january(28)]
  })
}

test "an absence isn't removed from a screen that showed it as unsent, once it has been sent" {
  play(() => {
    Office { olga, appeal, .. } = before_any_run()
    seen = Seen.of(appeal.absences()[0])
    _ = make_run(olga, february(1))
    expect olga.send(Server.absences.remove(appeal.id, seen)) fails e
      and e.code == "changed_elsewhere"
  })
}
