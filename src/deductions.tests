import calls { Seen }
import test_tabs
import time
import server/scenarios
import ./absences
import ./account { signed_in }
import ./donors
import ./giving
import ./main { play }
import ./office { Office, open_for, rows }
import ./people { id_of, invited }
import ./pool { february }

with scenarios

// Rae, an officer, has a closed appeal to which Ann gave two days and Bo one. Tom has an open one,
// to which Ann has given a day in February and a day in March, with three left on offer.
fn two_appeals() -> Office {
  office = Office(rae_role: :officer)
  (ann, _, _) = (office.donor("ann", 6), office.donor("bo", 2), office.donor("cy", 0))
  office.enter([1, 2, 3])
  office.close()

  toms = open_for(office.olga, invited("tom").1)
  office.olga.send(Server.donors.ask(toms, [id_of(office.olga, "ann")], 5))
  ann.send(Server.giving.offer(toms, Seen.of(0), 5))
  office.olga.send(Server.absences.enter(toms, [february(28), time.date(Clock.now())]))
  office
}

test "deductions add up across appeals, by month, on the screen and in the file" with test_tabs {
  play(() => {
    tab = two_appeals().olga.open_tab("/deductions")
    expect rows(tab, "main")
      == ["ann | ann@example.com | 1 | 4 | 3", "bo | bo@example.com | 0 | 1 | 0"]
    tab.click("Previous month")
    expect rows(tab, "main")
      == ["ann | ann@example.com | 3 | 4 | 3", "bo | bo@example.com | 1 | 1 | 0"]
    tab.click("Download for payroll")
    file = tab.downloads()[0]
    expect file.name == "deductions-2027-02.csv"
    expect file.text().replace("\"", "").lines()[1..]
      == ["ann,ann@example.com,3", "bo,bo@example.com,1"]

    for _ in 0..12 { tab.click("Next month") }
    expect tab.is_visible("February 2028")
      and rows(tab, "main")[0] == "ann | ann@example.com | 0 | 4 | 3"
  })
}

test "an officer's report leaves out the days that were given to them" with test_tabs {
  play(() => {
    tab = two_appeals().rae.open_tab("/deductions")
    expect rows(tab, "main") == ["ann | ann@example.com | 1 | 2 | 3"]
    expect tab.screen().contains("This leaves out the days given to you.")
    tab.click("Previous month")
    tab.click("Download for payroll")
    expect tab.downloads()[0].name == "deductions-2027-02-incomplete.csv"
  })
}

test "whoever downloads it, payroll's file has all of the month's days or says that it hasn't"
    with test_tabs {
  set_time_limit(2m)
  (months_ago, days_used) = each((0, 1), (1, 4))
  name = each("olga", "rae", "tom")
  play(() => {
    tom_id = id_of(two_appeals().olga, "tom")
    signed_in("admin").send(Server.people.set_role(tom_id, :admin))
    tab = signed_in(name).open_tab("/deductions")
    for _ in 0..months_ago { tab.click("Previous month") }
    tab.click("Download for payroll")
    file = tab.downloads()[0]
    lines = file.text().replace("\"", "").lines().map(line => Text(line))
    in_file = lines[1..].sum(line => line.cut_last(',').1?.to_int() else panic("it's a number"))
    expect in_file == days_used or file.name.contains("incomplete")
  })
}
