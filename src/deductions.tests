// The monthly table, which is on the Deductions screen below the payroll runs.
import test_tabs { css }
import time
import server/scenarios
import ./permissions
import ./main { play }
import ./people
import ./helpers/accounts { id_of, joined, signed_in }
import ./helpers/calendar { february }
import ./helpers/office { Office, open_appeal }
import ./helpers/screens { rows }

with scenarios

// Rae, an officer, has a closed appeal to which Ann gave two days and Bo one. Tom has an open one,
// to which Ann has given a day in February and a day in March, with three left on offer.
fn two_appeals() -> Office {
  office = Office(rae_role: :officer)
  raes = office.appeal
  (ann, _, _) = (raes.new_donor("ann", 6), raes.new_donor("bo", 2), raes.new_donor("cy", 0))
  raes.enter([1, 2, 3].map(february))
  raes.close()

  toms = open_appeal(office.olga, joined("tom").name)
  toms.add_donor(ann, 5, limit: 5)
  toms.enter([february(28), time.date(Clock.now())])
  office
}

test "the monthly table adds up each donor's days across appeals" with test_tabs {
  play(() => {
    tab = two_appeals().olga.open_tab("/deductions")
    expect rows(tab, "#monthly")
      == ["ann | ann@example.com | 1 | 4 | 3", "bo | bo@example.com | 0 | 1 | 0"]
    tab.click("Previous month")
    expect rows(tab, "#monthly")
      == ["ann | ann@example.com | 3 | 4 | 3", "bo | bo@example.com | 1 | 1 | 0"]

    for _ in 0..12 { tab.click("Next month") }
    expect tab.is_visible("February 2028")
      and rows(tab, "#monthly")[0] == "ann | ann@example.com | 0 | 4 | 3"
  })
}

test "an officer's report leaves out the days that were given to them" with test_tabs {
  play(() => {
    tab = two_appeals().rae.open_tab("/deductions")
    expect rows(tab, "#monthly") == ["ann | ann@example.com | 1 | 2 | 3"]
    expect tab.screen().contains("This leaves out the days given to you.")
    expect tab.is_visible(permissions.payroll_is_for_another().message)
      and tab.count(css("section")) == 1
  })
}

test "whoever reads it, the table has all of the month's days or says that it hasn't"
    with test_tabs {
  set_time_limit(2m)
  (months_ago, days_used) = each((0, 1), (1, 4))
  name = each("olga", "rae", "tom")
  play(() => {
    tom_id = id_of(two_appeals().olga, "tom")
    signed_in("admin").send(Server.people.set_role(tom_id, :admin))
    tab = signed_in(name).open_tab("/deductions")
    for _ in 0..months_ago { tab.click("Previous month") }
    in_table = rows(tab, "#monthly")
      .sum(row => row.split('|').list()[2].trim().to_int() else panic("it's a number"))
    expect in_table == days_used or tab.screen().contains("This leaves out the days given to you.")
  })
}
