// Payroll runs, through the page.
import calls { Edit }
import test_tabs { css }
import server/scenarios { becomes_true, kill, start, wait }
import ./main { play }
import ./payroll
import ./people
import ./helpers/accounts { id_of, signed_in }
import ./helpers/calendar { february, january }
import ./helpers/office { Office, open_appeal }
import ./helpers/runs { after_january_run, before_any_run, history, make_run }
import ./helpers/screens { downloaded, rows }

with scenarios, test_tabs

test "an officer previews runs, confirms them, and downloads their sheets" {
  set_time_limit(2m)
  play(() => {
    Office { olga, appeal, .. } = before_any_run()
    tab = olga.open_tab("/deductions")
    expect tab.value("Cutoff date") == "2027-02-28" and tab.is_visible("No runs have been made.")
    tab.type("Cutoff date", "2027-01-31")
    expect rows(tab, "#donors-sheet")
      == ["ann | ann@example.com | 1 | 0 | 1", "bo | bo@example.com | 1 | 0 | 1"]
    tab.double_click("Confirm run")
    expect history(olga) == [(1, 2, 0)] and tab.is_disabled("Confirm run")
    expect tab.is_visible("There's nothing to deduct or refund up to Jan 31, 2027.")
    for (cutoff, reason) in [("2027-01-30", "earlier than"), ("2027-03-05", "hasn't come yet")] {
      tab.type("Cutoff date", cutoff)
      expect tab.screen().contains(reason) and not tab.is_visible("Confirm run")
    }

    appeal.remove(january(29))
    tab.type("Cutoff date", "2027-03-01")
    expect rows(tab, "#donors-sheet")
      == ["ann | ann@example.com | 1 | 0 | 1", "bo | bo@example.com | 0 | 1 | -1"]
    expect rows(tab, "#recipients-sheet")
      == ["rae | rae@example.com | 2027-01-29 | -1", "rae | rae@example.com | 2027-02-01 | 1"]
    tab.click("Confirm run")
    expect rows(tab, "#past-runs") == [
      "2 | Mar 1, 2027 | olga | Mar 1, 2027, 9:00 AM | 1 | 1 | Donors Recipients",
      "1 | Jan 31, 2027 | olga | Mar 1, 2027, 9:00 AM | 2 | 0 | Donors Recipients",
    ]
    expect downloaded(tab, 2, "donors")
      == ["Name,Email,Deduct,Refund,Net", "ann,ann@example.com,1,0,1", "bo,bo@example.com,0,1,-1"]
    expect downloaded(tab, 2, "recipients") == [
      "Name,Email,Date,Days", "rae,rae@example.com,2027-01-29,-1",
      "rae,rae@example.com,2027-02-01,1",
    ]

    // The last run's cutoff is now later than the end of last month.
    tab.reload()
    expect tab.value("Cutoff date") == "2027-03-01"
  })
}

test "a sheet downloads as it first did, and a name in it can't run as a formula" {
  set_time_limit(2m)
  play(() => {
    Office { olga, appeal, .. } = after_january_run()
    tab = olga.open_tab("/deductions")
    first = (downloaded(tab, 1, "donors"), downloaded(tab, 1, "recipients"))
    _ = olga.send(Server.people.rename(id_of(olga, "bo"), Edit.of("bo", "=Bö")))
    _ = appeal.new_donor("cy", 5)
    appeal.remove(january(29))
    appeal.enter([january(29)])
    _ = make_run(olga, january(31))
    kill()
    start([])
    tab.reload()
    expect (downloaded(tab, 1, "donors"), downloaded(tab, 1, "recipients")) == first
    expect downloaded(tab, 2, "donors")[1..]
      == ["'=Bö,bo@example.com,0,1,-1", "cy,cy@example.com,1,0,1"]
    expect downloaded(tab, 2, "recipients") == ["Name,Email,Date,Days"]
  })
}

test "a preview that has changed isn't confirmed, and the officer sees the new one" {
  set_time_limit(2m)
  has_reached_screen = each(false, true)
  play(() => {
    Office { olga, appeal, .. } = after_january_run()
    tab = olga.open_tab("/deductions")
    expect rows(tab, "#donors-sheet") == ["ann | ann@example.com | 1 | 0 | 1"]
    if has_reached_screen {
      appeal.enter([february(2)])
      wait(10s)
      tab.click("Confirm run")
    } else {
      tab.set_network(:late_request(2s))
      tab.click("Confirm run")
      appeal.enter([february(2)])
      tab.set_network(:ok)
      wait(10s)
    }

    expect history(olga) == [(1, 2, 0)] and tab.screen().contains("changed")
    expect rows(tab, "#donors-sheet")
      == ["ann | ann@example.com | 1 | 0 | 1", "bo | bo@example.com | 1 | 0 | 1"]
    tab.click("Confirm run")
    expect history(olga) == [(2, 2, 0), (1, 2, 0)]
  })
}

test "a run that payroll already has is listed with that mark, and the next can't have it" {
  set_time_limit(2m)
  play(() => {
    olga = before_any_run().olga
    tab = olga.open_tab("/deductions")
    tab.click("Payroll already has these")
    tab.type("Cutoff date", "2027-01-31")
    tab.click("Confirm run")
    expect rows(tab, "#past-runs")[0].ends_with("| 2 | 0 | Payroll already has these")
    expect tab.count(css("#past-runs tbody button, #next-run [type=checkbox]")) == 0

    tab.type("Cutoff date", "2027-02-28")
    tab.click("Confirm run")
    expect downloaded(tab, 2, "donors")[1..] == ["ann,ann@example.com,1,0,1"]
  })
}

test "an open screen loses its runs when an appeal is opened for the officer" {
  set_time_limit(2m)
  button = each("Download run 1's donors", "Confirm run")
  play(() => {
    (olga, admin) = (after_january_run().olga, signed_in("admin"))
    tab = olga.open_tab("/deductions")
    tab.set_network(:late_request(2s), only: "/payroll/")
    tab.click(button)
    _ = open_appeal(admin, "olga")
    tab.set_network(:ok)
    wait(15s)
    expect tab.downloads().is_empty() and admin.send(Server.payroll.list()).size == 1
    expect tab.count(css("#next-run, #past-runs")) == 0 and rows(tab, "#monthly").size == 2
    expect tab.screen().contains("another officer must")
  })
}

test "the officer sees what's sent and is told of a refund, which the donor sees too" {
  play(() => {
    Office { olga, appeal, .. } = after_january_run()
    (tab, bos) = (olga.open_tab("/appeals/{appeal.id}"), signed_in("bo").open_tab("/"))
    expect rows(tab, "#absences") == [
      "Mon, Feb 1, 2027 | ann",
      "Fri, Jan 29, 2027 | bo | Sent",
      "Thu, Jan 28, 2027 | ann | Sent",
    ]
    expect bos.texts(css(".payroll")) == ["1 day sent to payroll, with 0 awaiting a refund."]

    for (date, is_sent) in [("Feb 1, 2027", false), ("Jan 29, 2027", true)] {
      tab.click("Remove {date}")
      expect tab.screen().contains("the next run refunds it") == is_sent
      tab.click("Remove absence")
    }

    expect becomes_true(
      15s,
      () => bos.is_visible("1 day sent to payroll, with 1 awaiting a refund."),
    )
    expect bos.texts(css(".key dd"))[0] == "0"
  })
}
