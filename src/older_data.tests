// Today's server, on data that version 689eba9 saved in a scene. Ann offered 5 days to each of two
// appeals, and covers 1 February in Di's, and 2 and 3 February in Rae's. Olga then canceled Di's
// invitation, which can't be done any more, so Di has an appeal and no account.
import calls { Edit }
import test_tabs { css }
import time { Date }
import server/scenarios { kill, start, write_file }
import ./appeals
import ./giving
import ./main { play }
import ./payroll
import ./people
import ./helpers/accounts { signed_in }
import ./helpers/calendar { february }
import ./helpers/office { TestAppeal }
import ./helpers/runs { make_run }
import ./helpers/screens { downloaded, rows }

with scenarios

const saved_files = embed "saved_by_689eba9/"

fn play_on_older_data(scene: fn()) {
  play(() => {
    kill()
    for (name, contents) in saved_files { write_file("data/{name}", contents) }
    start([])
    scene()
  })
}

fn appeal_for(name: Str) -> TestAppeal {
  olga = signed_in("olga")
  found =
    olga.send(Server.appeals.list()).first_where(it => it.recipient == name) else panic("it's gone")
  TestAppeal { id: found.id, recipient_id: found.recipient_id, officer: olga }
}

test "a run pays a recipient who has no account, and the next takes a day back" with test_tabs {
  set_time_limit(2m)
  is_closed = each(false, true)
  play_on_older_data(() => {
    dis = appeal_for("di")
    if is_closed { dis.close() }
    tab = dis.officer.open_tab("/deductions")
    expect tab.value("Cutoff date") == "2027-02-28"
    expect rows(tab, "#donors-sheet") == ["ann | ann@example.com | 3 | 0 | 3"]
    expect rows(tab, "#recipients-sheet") == [
      "di | 2027-02-01 | 1",
      "rae | rae@example.com | 2027-02-02 | 1",
      "rae | rae@example.com | 2027-02-03 | 1",
    ]
    tab.click("Confirm run")
    expect downloaded(tab, 1, "donors")[1..] == ["ann,ann@example.com,3,0,3"]
    expect downloaded(tab, 1, "recipients")[1..] == [
      "di,,2027-02-01,1", "rae,rae@example.com,2027-02-02,1", "rae,rae@example.com,2027-02-03,1",
    ]

    dis.remove(february(1))
    tab.reload()
    tab.click("Confirm run")
    expect downloaded(tab, 2, "donors")[1..] == ["ann,ann@example.com,0,1,-1"]
    expect downloaded(tab, 2, "recipients")[1..] == ["di,,2027-02-01,-1"]
  })
}

type Day = Int where 1 <= it <= 4
type Step = enter(Day) | remove(Day) | close | rename | invite_her_address | run(Day)
type Steps = List<Step> where it.size <= 8

test "whatever is done with an appeal whose recipient has no account, each absence is paid once" (
  steps: Steps,
) {
  set_time_limit(5m)
  play_on_older_data(() => {
    (dis, raes) = (appeal_for("di"), appeal_for("rae"))
    olga = dis.officer
    var name: Text = "di"
    for step in steps {
      // Some are refused, as for a date that's already covered.
      _ = {
        match step {
          :enter(day) => dis.enter([february(day)])
          :remove(day) => if covered(dis).has(february(day)) { dis.remove(february(day)) }
          :close => dis.close()
          :rename =>
            name = olga.send(Server.people.rename(dis.recipient_id, Edit.of(name, "{name}a")))
          :invite_her_address =>
            olga.send(Server.people.invite("Dinah", "di@example.com", :employee))
          :run(day) => _ = make_run(olga, february(day))
        }
      } catch refusal {
        expect refusal.kind is :invalid
      }
    }

    raes.enter([february(28)])
    _ = make_run(olga, february(28))
    paid = olga.send(Server.payroll.list())
      .flat_map(run => olga.send(Server.payroll.download(run.number)).recipients)
    for (appeal, email) in [(copy dis, ""), (raes, "rae@example.com")] {
      lines = paid.filter(it => it.recipient_id == appeal.recipient_id)
      expect lines.all(it => it.contact.email == email)
      for day in [1, 2, 3, 4, 28] {
        expect lines.filter(it => it.date == february(day)).sum(it => it.days)
          == Int(covered(appeal).has(february(day)))
      }
    }

    expect olga.send(Server.appeals.one(dis.id)).recipient == name
    expect signed_in("ann").send(Server.giving.mine())[0].recipient == name
  })
}

test "a recipient who has no account stops no screen from opening" with test_tabs {
  set_time_limit(2m)
  is_closed = each(false, true)
  play_on_older_data(() => {
    dis = appeal_for("di")
    if is_closed { dis.close() }
    tab = dis.officer.open_tab("/appeals/{dis.id}")
    expect tab.title() == "Appeal for di" and rows(tab, "#absences") == ["Mon, Feb 1, 2027 | ann"]
    for screen in ["Appeals", "Deductions", "People"] {
      tab.click(screen)
      expect tab.title() == screen
    }

    expect signed_in("ann").open_tab("/").count(css("h3", showing: "di")) == 1
  })
}

fn covered(appeal: TestAppeal) -> List<Date> { appeal.absences().map(it => it.date) }
