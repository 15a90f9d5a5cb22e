// A person's two figures are written together, so "4, 2" is 4 On offer and 2 Not yet sent.
import calls { Seen }
import test_tabs { BrowserTab, css }
import server/scenarios { TestClient, becomes_true }
import ./giving
import ./main { play }
import ./people
import ./roles { Role }
import ./helpers/accounts { id_of, invite, joined, signed_in }
import ./helpers/calendar { february, january }
import ./helpers/office { Office, TestAppeal, open_appeal }
import ./helpers/runs { after_january_run, before_any_run, make_run }
import ./helpers/screens { rows }

with scenarios

// A figure that the officer isn't sent is "hidden".
fn figures(officer: TestClient, names: [Str]) -> List<Text> {
  shown = officer.send(Server.promised.totals())
  names.map(name => {
    id = id_of(officer, name)
    [copy shown.on_offer, copy shown.not_yet_sent]
      .map(column => column.map(days => "{days.get(id) else 0}") else "hidden")
      .join(", ")
  })
}

fn ann_and_bo(officer: TestClient) -> List<Text> { figures(officer, ["ann", "bo"]) }

// Ann offers all of her 10 days to Sam, and covers 28 February.
fn open_sams_appeal(officer: TestClient) -> TestAppeal {
  sams = open_appeal(officer, joined("sam").name)
  sams.add_donor(signed_in("ann"), 10)
  sams.enter([february(28)])
  sams
}

test "an officer or an admin gets everyone's figures, and an employee is refused" {
  play(() => {
    Office { olga, rae, appeal } = before_any_run()
    appeal.ask(invite("dee").mailbox, 10)
    for officer in [copy olga, signed_in("admin")] {
      expect figures(officer, ["ann", "bo", "olga", "rae", "dee"])
        == ["4, 2", "2, 1", "0, 0", "0, 0", "0, 0"]
    }

    for employee in [signed_in("bo"), copy rae] {
      expect employee.send(Server.promised.totals()) fails e and e.kind is :forbidden
    }
  })
}

test "the figures count every appeal, and refuse no limit or offer" {
  play(() => {
    olga = before_any_run().olga
    sams = open_sams_appeal(olga)
    expect ann_and_bo(olga) == ["13, 3", "2, 1"]
    sams.set_limit("ann", from: 10, to: 20)
    signed_in("ann").send(Server.giving.offer(sams.id, Seen.of(10), 10))
    expect ann_and_bo(olga) == ["23, 3", "2, 1"]
  })
}

test "a run sends days, and a refund counts against those not yet sent" {
  play(() => {
    Office { olga, appeal, .. } = after_january_run()
    expect ann_and_bo(olga) == ["4, 1", "2, 0"]
    appeal.remove(january(29))
    expect ann_and_bo(olga) == ["4, 1", "3, -1"]
    expect make_run(olga, february(28)) == 2
    expect ann_and_bo(olga) == ["4, 0", "3, 0"]
  })
}

test "an unsent day and a refund cancel out, after a run that payroll already had" {
  play(() => {
    Office { olga, appeal, .. } = before_any_run()
    _ = make_run(olga, january(31), payroll_had_it: true)
    appeal.remove(january(29))
    appeal.enter([february(2)])
    expect ann_and_bo(olga) == ["4, 1", "2, 0"]
  })
}

test "disabling changes no figure, and closing only ends the offers" {
  play(() => {
    Office { olga, appeal, .. } = before_any_run()
    olga.send(Server.people.set_disabled(id_of(olga, "bo"), true))
    expect ann_and_bo(olga) == ["4, 2", "2, 1"]
    appeal.close()
    expect ann_and_bo(olga) == ["0, 2", "0, 1"]
  })
}

// giving.tests has the donor's card in both situations.
test "a refund counts until it's made, with no limit or no offer left" {
  is_cut = each(true, false)
  play(() => {
    Office { olga, appeal, .. } = after_january_run()
    appeal.remove(january(29))
    if is_cut {
      appeal.set_limit("bo", from: 10, to: 0)
    } else {
      signed_in("bo").send(Server.giving.withdraw(appeal.id, Seen.of(3), 3))
      appeal.close()
    }

    expect figures(olga, ["bo"]) == ["0, -1"]
    expect make_run(olga, january(31)) == 2
    expect figures(olga, ["bo"]) == ["0, 0"]
  })
}

test "a recipient isn't sent a figure that their own appeal could be part of" {
  rae_role = each(Role.officer, Role.admin)
  play(() => {
    Office { olga, rae, appeal } = before_any_run(rae_role)
    _ = open_sams_appeal(olga)
    expect figures(rae, ["ann", "bo"]) == ["hidden, hidden", "hidden, hidden"]
    appeal.close()
    expect figures(rae, ["ann", "bo"]) == ["9, hidden", "0, hidden"]
    expect ann_and_bo(olga) == ["9, 3", "0, 1"]
  })
}

// ## Through the page

fn names(tab: BrowserTab) -> List<Text> { tab.texts(css("tbody .name")) }

test "everyone under People has both figures, which keep up to date" with test_tabs {
  play(() => {
    Office { olga, appeal, .. } = before_any_run()
    ann = signed_in("ann")
    appeal.ask(invite("dee").mailbox, 10)
    olga.send(Server.people.set_disabled(id_of(olga, "bo"), true))
    tab = olga.open_tab("/people")
    expect tab.texts(css("thead th"))[4..6] == ["On offer", "Not yet sent"]
    expect rows(tab, "main") == [
      "Admin | admin@example.com | Admin | Active | 0 | 0",
      "ann | ann@example.com | Employee | Active | 4 | 2",
      "bo | bo@example.com | Employee | Disabled | 2 | 1",
      "dee | dee@example.com | Employee | Invited | 0 | 0",
      "olga | olga@example.com | Personnel officer | Active | 0 | 0",
      "rae | rae@example.com | Employee | Active | 0 | 0",
    ]
    expect tab.count(css(".alert")) == 0

    ann.send(Server.giving.withdraw(appeal.id, Seen.of(6), 1))
    expect becomes_true(15s, () => rows(tab, "main")[1].ends_with("Active | 3 | 2"))
  })
}

// As text, 15 would come before 3, and -1 before -2.
test "both columns sort as numbers, negative ones too" with test_tabs {
  play(() => {
    Office { olga, appeal, .. } = before_any_run()
    _ = open_sams_appeal(olga)
    _ = make_run(olga, february(28))
    for date in [january(28), january(29), february(1)] { appeal.remove(date) }
    tab = olga.open_tab("/people")
    expect rows(tab, "main")[1].ends_with("| 15 | -2")
      and rows(tab, "main")[2].ends_with("| 3 | -1")

    tab.click("On offer")
    expect names(tab)[4..] == ["bo", "ann"]
    tab.click("On offer")
    expect names(tab)[..2] == ["ann", "bo"]
    tab.click("Not yet sent")
    expect names(tab)[..2] == ["ann", "bo"]
    tab.click("Not yet sent")
    expect names(tab)[4..] == ["bo", "ann"]
  })
}

test "an officer's columns go when an appeal is opened for them, and they're told why"
    with test_tabs {
  play(() => {
    (olga, admin) = (before_any_run().olga, signed_in("admin"))
    tab = olga.open_tab("/people")
    tab.click("Not yet sent")
    olgas = open_appeal(admin, "olga")
    expect becomes_true(15s, () => tab.screen().contains("On offer and Not yet sent aren't shown"))
    expect rows(tab, "main").has("ann | ann@example.com | Employee | Active")

    olgas.close()
    expect becomes_true(15s, () => tab.screen().contains("Not yet sent isn't shown"))
    expect rows(tab, "main").has("ann | ann@example.com | Employee | Active | 4")
    expect tab.texts(css("thead th"))[3..] == ["Account", "On offer", "Change"]
  })
}

fn limit_dialog(officer: TestClient, id: Str, donor: Str) -> BrowserTab {
  tab = officer.open_tab("/appeals/{id}")
  tab.click("Change the limit for {donor}")
  tab
}

fn in_dialog(tab: BrowserTab) -> Text { tab.texts(css("dialog .stats div > *")).join(" ") }

test "the dialog for a limit has the donor's figures, in either appeal" with test_tabs {
  play(() => {
    Office { olga, appeal, .. } = before_any_run()
    sams = open_sams_appeal(olga)
    raes = limit_dialog(olga, appeal.id, "ann")
    expect in_dialog(raes) == "On offer 13 Not yet sent 3"
    expect in_dialog(limit_dialog(olga, appeal.id, "bo")) == "On offer 2 Not yet sent 1"

    tab = limit_dialog(olga, sams.id, "ann")
    expect in_dialog(tab) == "On offer 13 Not yet sent 3"
    tab.type("Days that they may give", "20")
    tab.click("Save")

    // The dialog that's still open follows her offer, and keeps what was typed.
    raes.type("Days that they may give", "8")
    signed_in("ann").send(Server.giving.offer(sams.id, Seen.of(10), 10))
    expect becomes_true(15s, () => in_dialog(raes) == "On offer 23 Not yet sent 3")
    expect raes.value("Days that they may give") == "8"
  })
}

test "a recipient's dialog leaves out the same figures, and still saves a limit" with test_tabs {
  play(() => {
    Office { olga, rae, appeal } = before_any_run(rae_role: :officer)
    sams = open_sams_appeal(olga)
    tab = limit_dialog(rae, sams.id, "ann")
    expect in_dialog(tab) == "" and tab.screen().contains("On offer and Not yet sent aren't shown")

    appeal.close()
    expect becomes_true(15s, () => in_dialog(tab) == "On offer 9")
    expect tab.screen().contains("Not yet sent isn't shown")
    tab.type("Days that they may give", "5")
    tab.click("Save")
    expect figures(olga, ["ann"]) == ["4, 3"]
  })
}
