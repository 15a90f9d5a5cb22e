import calls { Edit }
import test_tabs { css }
import time
import server/scenarios { kill, start, wait }
import ./main { play }
import ./payroll
import ./people
import ./helpers/accounts { id_of, joined, signed_in }
import ./helpers/calendar { february, january }
import ./helpers/office { Office, open_appeal }
import ./helpers/runs { after_january_run, before_any_run, history, make_run }
import ./helpers/screens { downloaded, rows }

with scenarios

// Rae, an officer, has a closed appeal to which Ann gave two days and Bo one. Tom has an open one,
// to which Ann has given a day in February and a day in March, with three left on offer.
fn two_appeals() -> Office {
  office = Office(rae_role: :officer)
  raes = office.appeal
  (ann, _, _) = (raes.new_donor("ann", 6), raes.new_donor("bo", 2), raes.new_donor("cy", 0))
  raes.enter([1, 2, 3].map(february))
  raes.close()

  toms = open_appeal(office.olga, joined("tom").name)
  toms.add_donor(ann, 5, limit: 5)
  toms.enter([february(28), time.date(Clock.now())])
  office
}

test "deductions add up across appeals, by month" with test_tabs {
  play(() => {
    tab = two_appeals().olga.open_tab("/deductions")
    expect rows(tab, "#monthly")
      == ["ann | ann@example.com | 1 | 4 | 3", "bo | bo@example.com | 0 | 1 | 0"]
    tab.click("Previous month")
    expect rows(tab, "#monthly")
      == ["ann | ann@example.com | 3 | 4 | 3", "bo | bo@example.com | 1 | 1 | 0"]

    for _ in 0..12 { tab.click("Next month") }
    expect tab.is_visible("February 2028")
      and rows(tab, "#monthly")[0] == "ann | ann@example.com | 0 | 4 | 3"
  })
}

test "an officer's report leaves out the days that were given to them" with test_tabs {
  play(() => {
    tab = two_appeals().rae.open_tab("/deductions")
    expect rows(tab, "#monthly") == ["ann | ann@example.com | 1 | 2 | 3"]
    expect tab.screen().contains("This leaves out the days given to you.")
    expect tab.is_visible(access.payroll_is_for_another().message)
      and tab.count(css("section")) == 1
  })
}

test "whoever reads it, the table has all of the month's days or says that it hasn't"
    with test_tabs {
  set_time_limit(2m)
  (months_ago, days_used) = each((0, 1), (1, 4))
  name = each("olga", "rae", "tom")
  play(() => {
    tom_id = id_of(two_appeals().olga, "tom")
    signed_in("admin").send(Server.people.set_role(tom_id, :admin))
    tab = signed_in(name).open_tab("/deductions")
    for _ in 0..months_ago { tab.click("Previous month") }
    in_table = rows(tab, "#monthly")
      .sum(row => row.split('|').list()[2].trim().to_int() else panic("it's a number"))
    expect in_table == days_used or tab.screen().contains("This leaves out the days given to you.")
  })
}

// ## Payroll runs, through the page

test "an officer previews runs, confirms them, and downloads their sheets" with test_tabs {
  set_time_limit(2m)
  play(() => {
    Office { olga, appeal, .. } = before_any_run()
    tab = olga.open_tab("/deductions")
    expect tab.value("Cutoff date") == "2027-02-28" and tab.is_visible("No runs have been made.")
    tab.type("Cutoff date", "2027-01-31")
    expect rows(tab, "#donors-sheet")
      == ["ann | ann@example.com | 1 | 0 | 1", "bo | bo@example.com | 1 | 0 | 1"]
    tab.double_click("Confirm run")
    expect history(olga) == [(1, 2, 0)] and tab.is_disabled("Confirm run")
    expect tab.is_visible("There's nothing to deduct or refund up to Jan 31, 2027.")
    for (cutoff, reason) in [("2027-01-30", "earlier than"), ("2027-03-05", "hasn't come yet")] {
      tab.type("Cutoff date", cutoff)
      expect tab.screen().contains(reason) and not tab.is_visible("Confirm run")
    }

    appeal.remove(january(29))
    tab.type("Cutoff date", "2027-03-01")
    expect rows(tab, "#donors-sheet")
      == ["ann | ann@example.com | 1 | 0 | 1", "bo | bo@example.com | 0 | 1 | -1"]
    expect rows(tab, "#recipients-sheet")
      == ["rae | rae@example.com | 2027-01-29 | -1", "rae | rae@example.com | 2027-02-01 | 1"]
    tab.click("Confirm run")
    expect rows(tab, "#past-runs") == [
      "2 | Mar 1, 2027 | olga | Mar 1, 2027, 9:00 AM | 1 | 1 | Donors Recipients",
      "1 | Jan 31, 2027 | olga | Mar 1, 2027, 9:00 AM | 2 | 0 | Donors Recipients",
    ]
    expect downloaded(tab, 2, "donors")
      == ["Name,Email,Deduct,Refund,Net", "ann,ann@example.com,1,0,1", "bo,bo@example.com,0,1,-1"]
    expect downloaded(tab, 2, "recipients") == [
      "Name,Email,Date,Days", "rae,rae@example.com,2027-01-29,-1",
      "rae,rae@example.com,2027-02-01,1",
    ]

    // The last run's cutoff is now later than the end of last month.
    tab.reload()
    expect tab.value("Cutoff date") == "2027-03-01"
  })
}

test "a sheet downloads as it first did, and a name in it can't run as a formula" with test_tabs {
  set_time_limit(2m)
  play(() => {
    Office { olga, appeal, .. } = after_january_run()
    tab = olga.open_tab("/deductions")
    first = (downloaded(tab, 1, "donors"), downloaded(tab, 1, "recipients"))
    _ = olga.send(Server.people.rename(id_of(olga, "bo"), Edit.of("bo", "=Bö")))
    _ = appeal.new_donor("cy", 5)
    appeal.remove(january(29))
    appeal.enter([january(29)])
    _ = make_run(olga, january(31))
    kill()
    start([])
    tab.reload()
    expect (downloaded(tab, 1, "donors"), downloaded(tab, 1, "recipients")) == first
    expect downloaded(tab, 2, "donors")[1..]
      == ["'=Bö,bo@example.com,0,1,-1", "cy,cy@example.com,1,0,1"]
    expect downloaded(tab, 2, "recipients") == ["Name,Email,Date,Days"]
  })
}

test "a preview that has changed isn't confirmed, and the officer sees the new one" with test_tabs {
  set_time_limit(2m)
  has_reached_screen = each(false, true)
  play(() => {
    Office { olga, appeal, .. } = after_january_run()
    tab = olga.open_tab("/deductions")
    expect rows(tab, "#donors-sheet") == ["ann | ann@example.com | 1 | 0 | 1"]
    if has_reached_screen {
      appeal.enter([february(2)])
      wait(10s)
      tab.click("Confirm run")
    } else {
      tab.set_network(:late_request(2s))
      tab.click("Confirm run")
      appeal.enter([february(2)])
      tab.set_network(:ok)
      wait(10s)
    }

    expect history(olga) == [(1, 2, 0)] and tab.screen().contains("changed")
    expect rows(tab, "#donors-sheet")
      == ["ann | ann@example.com | 1 | 0 | 1", "bo | bo@example.com | 1 | 0 | 1"]
    tab.click("Confirm run")
    expect history(olga) == [(2, 2, 0), (1, 2, 0)]
  })
}

test "a run that payroll already has is listed with that mark, and the next can't have it"
    with test_tabs {
  set_time_limit(2m)
  play(() => {
    olga = before_any_run().olga
    tab = olga.open_tab("/deductions")
    tab.click("Payroll already has these")
    tab.type("Cutoff date", "2027-01-31")
    tab.click("Confirm run")
    expect rows(tab, "#past-runs")[0].ends_with("| 2 | 0 | Payroll already has these")
    expect tab.count(css("#past-runs tbody button, #next-run [type=checkbox]")) == 0

    tab.type("Cutoff date", "2027-02-28")
    tab.click("Confirm run")
    expect downloaded(tab, 2, "donors")[1..] == ["ann,ann@example.com,1,0,1"]
  })
}

test "an open screen loses its runs when an appeal is opened for the officer" with test_tabs {
  set_time_limit(2m)
  button = each("Download run 1's donors", "Confirm run")
  play(() => {
    (olga, admin) = (after_january_run().olga, signed_in("admin"))
    tab = olga.open_tab("/deductions")
    tab.set_network(:late_request(2s), only: "/payroll/")
    tab.click(button)
    _ = open_appeal(admin, "olga")
    tab.set_network(:ok)
    wait(15s)
    expect tab.downloads().is_empty() and admin.send(Server.payroll.list()).size == 1
    expect tab.count(css("#next-run, #past-runs")) == 0 and rows(tab, "#monthly").size == 2
    expect tab.screen().contains("another officer must")
  })
}
