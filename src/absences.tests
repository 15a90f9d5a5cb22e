import tasks
import test_tabs { css }
import server/scenarios { becomes_true, kill, start, wait }
import ./giving
import ./main { play }
import ./helpers/calendar { february }
import ./helpers/office { Office, days_of, open_appeal }
import ./helpers/screens { rows }

with scenarios

test "an absence is refused whole if it's too long, in the future, too old or already covered" {
  play(() => {
    appeal = Office().appeal
    expect appeal.enter([february(1)]) fails e and e.message.contains("No days are on offer")
    _ = appeal.new_donor("ann", 3)
    appeal.enter([february(1)])
    expect appeal.enter([]) fails e and e.message == "Pick the days that they were away."
    expect appeal.enter([2, 3, 4].map(february)) fails e and e.message.contains("cover only 2 days")
    expect appeal.enter([february(2), february(1)]) fails e
      and e.message.contains("Feb 1, 2027 is already covered")
    expect appeal.enter([february(2), february(2)]) fails e
      and e.message.contains("Feb 2, 2027 is already covered")
    for (text, reason) in [("2027-03-02", "hasn't come yet"), ("2026-02-26", "over a year ago")] {
      dates: List<Date> = [february(2), Date.parse(text) else panic("that's a date")]
      expect appeal.enter(dates) fails e and e.message.contains(reason)
    }

    expect appeal.totals().used == 1
  })
}

test "an office in New Zealand can enter today's absence, though it's yesterday in UTC" {
  check_has_happened(february(2), february(1).start_of_day() + 11h)
}

test "an office in any zone can enter its own today, or 366 days before that, at any hour" {
  now = february(1).start_of_day() + 1h * each(0..24)
  today = time.date(now + 1h * each(-12..=14))
  check_has_happened(today, now)
  check_has_happened(today.plus_days(-366) else panic("that's a date"), now)
}

test "a date can be entered from when it first begins anywhere, while it's 366 days ago anywhere" {
  begins = february(1).start_of_day() + 10h
  too_late = february(2).start_of_day() + 12h + 24h * 367
  expect check_has_happened(february(2), begins - 1s) fails e and e.message.contains("hasn't come")
  check_has_happened(february(2), begins)
  check_has_happened(february(2), too_late - 1s)
  expect check_has_happened(february(2), too_late) fails e and e.message.contains("over a year")
}

test "a second appeal doesn't cover a date that the first did" {
  play(() => {
    first = Office().appeal
    _ = first.new_donor("ann", 3)
    first.enter([february(1)])
    first.close()
    second = open_appeal(first.officer, "rae")
    _ = second.new_donor("bo", 3)
    expect second.enter([february(1)]) fails e and e.message.contains("already covered")
    second.enter([february(2)])
  })
}

test "a used day can't be withdrawn, or taken away by a lower limit" {
  play(() => {
    appeal = Office().appeal
    ann = appeal.new_donor("ann", 4)
    appeal.enter([1, 2, 3].map(february))
    expect ann.send(Server.giving.withdraw(appeal.id, Seen.of(4), 2)) fails e
      and e.message.contains("only 1 day still unused")
    expect appeal.set_limit("ann", from: 10, to: 2) fails e
      and e.message.contains("already given 3 days")
  })
}

test "closing releases each donor's own days, and a mistake can still be undone" {
  play(() => {
    Office { olga, appeal, .. } = Office()
    everyone = [appeal.new_donor("ann", 6), appeal.new_donor("bo", 1), appeal.new_donor("cy", 3)]
    appeal.enter([1, 2, 3, 4].map(february))
    appeal.close()
    expect everyone.map(donor => Int(days_of(donor).released)) == [4, 0, 2]
    expect appeal.enter([february(5)]) fails e and e.message.contains("has closed")

    removal = Server.absences.remove(appeal.id, Seen.of(Absence { date: february(3), donor: "bo" }))
    olga.send(removal)
    expect olga.send(removal) fails e and e.message.contains("already been removed")
    kill()
    start([])
    expect everyone.map(donor => Int(days_of(donor).released)) == [4, 1, 2]
  })
}

// A scene is too long for `simulate` to try many orders, so each timing gets a search of its own.
test "when a withdrawal and absences race for three days, each day goes to just one of them" {
  (withdrawal_lag, entry_gap) = (1ms * each(0..8), each(0ms, 2ms))
  play(() => {
    Office { olga, appeal, .. } = Office()
    ann = appeal.new_donor("ann", 3)
    simulate(only: [], () => {
      replies = tasks.map_index(4, i => if i == 0 {
        wait(withdrawal_lag)
        ann.post_call(Server.giving.withdraw(appeal.id, Seen.of(3), 2))
      } else {
        wait(entry_gap * i)
        olga.post_call(Server.absences.enter(appeal.id, [february(i)]))
      })

      kept = if replies[0].status() == 200 { 1 } else { 3 }
      expect replies[1..].count(reply => reply.status() == 200) == kept
      expect days_of(ann).offered == kept and days_of(ann).used == kept
    })
  })
}

test "an absence is saved once, even if the server crashes or its disk fails" {
  set_time_limit(2m)
  play(() => {
    Office { olga, appeal, .. } = Office()
    (ann, bo) = (appeal.new_donor("ann", 5), appeal.new_donor("bo", 4))
    same_call = olga.with_header("idempotency-key", "first-absence")
    entry = Server.absences.enter(appeal.id, [1, 2, 3].map(february))
    _ = simulate(() => same_call.post_call(entry))
    same_call.send(entry)
    expect days_of(ann).used == 2 and days_of(bo).used == 1
  })
}

// ## Through the page

test "an officer picks days, and each figure follows the draw, a removal and closing"
    with test_tabs {
  play(() => {
    Office { olga, appeal, .. } = Office()
    (ann, _, _) = (appeal.new_donor("ann", 7), appeal.new_donor("bo", 1), appeal.new_donor("cy", 3))
    tab = olga.open_tab("/appeals/{appeal.id}")
    tab.click("Previous month")
    for day in [22, 17, 18, 19, 16, 18] { tab.click("Feb {day}, 2027") }
    expect tab.is_visible("Feb 16, Feb 17, Feb 19, and Feb 22: that takes 4 days and leaves 7.")
    tab.click("Enter absence")

    expect tab.texts(css(".stats dd")) == ["12", "11", "4", "7"]
    expect tab.texts(css(".day.covered")) == ["16", "17", "19", "22"]
    expect rows(tab, "#absences") == [
      "Mon, Feb 22, 2027 | ann",
      "Fri, Feb 19, 2027 | bo",
      "Wed, Feb 17, 2027 | cy",
      "Tue, Feb 16, 2027 | ann",
    ]
    expect rows(tab, "#donors") == [
      "ann ann@example.com | 10 | 7 | 2 | 5",
      "bo bo@example.com | 10 | 1 | 1 | 0",
      "cy Gives next cy@example.com | 10 | 3 | 1 | 2",
    ]

    tab.click("Remove Feb 19, 2027")
    tab.click("Remove absence")
    tab.click("Appeals")
    expect rows(tab, "main") == ["rae | Open | Mar 1, 2027 | 12 | 11 | 3 | 8"]

    tab.back()
    tab.click("Close appeal")
    expect tab.screen().contains("get back the 8 days still unused")
    tab.click("Close and release")
    expect tab.texts(css(".stats dd")) == ["12", "11", "3", "8"]
    expect rows(tab, "#donors") == [
      "ann ann@example.com | 10 | 7 | 2 | 5",
      "bo bo@example.com | 10 | 1 | 0 | 1",
      "cy cy@example.com | 10 | 3 | 1 | 2",
    ]
    own = ann.open_tab("/")
    expect own.texts(css(".key dt, .key dd")) == ["Used", "2", "Released to you", "5"]
    expect own.count(css(".day-marks .used")) == 2 and own.count(css(".day-marks .released")) == 5
  })
}

test "the calendar puts each date under its weekday, and offers a day once it has come"
    with test_tabs {
  play(() => {
    Office { olga, appeal, .. } = Office()
    _ = appeal.new_donor("ann", 1)
    wait(14h + 50m)
    tab = olga.open_tab("/appeals/{appeal.id}")
    cells = tab.texts(css(".month > *"))
    expect cells[1] == "Mon" and cells[8] == "1" and cells.last() == "31"
    expect tab.is_disabled("Mar 2, 2027") and not tab.is_disabled("Mar 1, 2027")
    wait(15m)
    tab.click("Mar 1, 2027")
    tab.click("Mar 2, 2027")
    expect tab.is_visible("Mar 1 and Mar 2: that's 1 day more than the offers can cover.")
  })
}

test "the oldest day that the calendar offers can still be entered in the afternoon"
    with test_tabs {
  play(() => {
    Office { olga, appeal, .. } = Office()
    _ = appeal.new_donor("ann", 1)
    wait(6h)
    tab = olga.open_tab("/appeals/{appeal.id}")
    for _ in 0..13 { tab.click("Previous month") }
    expect tab.is_disabled("Feb 27, 2026")
    tab.click("Feb 28, 2026")
    tab.click("Enter absence")
    expect appeal.totals().used == 1
  })
}

test "the days that an officer has picked stay picked, whatever others change" with test_tabs {
  set_time_limit(2m)
  play(() => {
    Office { olga, appeal, .. } = Office()
    ann = appeal.new_donor("ann", 4)
    tab = olga.open_tab("/appeals/{appeal.id}")
    tab.click("Previous month")
    for day in [3, 4] { tab.click("Feb {day}, 2027") }
    match each(0..5) {
      0 => ann.send(Server.giving.withdraw(appeal.id, Seen.of(4), 4))
      1 => ann.send(Server.giving.withdraw(appeal.id, Seen.of(4), 3))
      2 => appeal.set_limit("ann", from: 10, to: 0)
      3 => _ = appeal.new_donor("bo", 2)
      else => {
        appeal.enter([february(9)])
        wait(5s)
        appeal.remove(february(9))
      }
    }

    wait(5s)
    expect tab.texts(css(".day[aria-pressed=true]")) == ["3", "4"]
  })
}

test "a donor whose screen is behind is told that their days have been used" with test_tabs {
  play(() => {
    appeal = Office().appeal
    tab = appeal.new_donor("ann", 4).open_tab("/")
    tab.type("Days to withdraw", "4")
    tab.set_network(:late_request(2s))
    tab.click("Withdraw from rae")
    appeal.enter([1, 2, 3].map(february))
    expect becomes_true(
      15s,
      () => tab.is_visible("You have only 1 day still unused, so nothing was withdrawn."),
    )
    expect becomes_true(15s, () => tab.texts(css("dd")) == ["3", "1", "6"])
  })
}
