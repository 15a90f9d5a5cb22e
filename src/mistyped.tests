// A recipient who was invited at the wrong address has to end up in the account that has their
// appeal. The app would take a second one for another person, and cover the same absence again.
import test_tabs { BrowserTab }
import server/scenarios { TestClient, anonymous, checkpoint, kill, start }
import ./account { mailed_code, signed_in }
import ./deductions
import ./main { play }
import ./office { Office, open_for, rows }
import ./people { id_of, invited }
import ./pool { february }
import ./receiving
import ./reset
import ./roles { Role }

with scenarios

// Sam was invited as sma@example.com, and hasn't accepted. Bo has offered him 2 days, and yesterday
// is covered. This also returns the code in his link.
fn mistyped(role: Role = :employee) -> (Office, Text) {
  (admin, (olga, _), since) = (signed_in("admin"), invited("olga", :officer), checkpoint())
  admin.send(Server.people.invite("Sam", "sma@example.com", role))
  sam_id = id_of(admin, "sma")
  office = Office { olga, rae: anonymous(), rae_id: sam_id, id: open_for(olga, sam_id) }
  _ = office.donor("bo", 2)
  office.enter([28])
  (office, mailed_code("sma", since))
}

// Returns whether the link worked.
fn accept(code: Str) -> Bool {
  anonymous().post_call(Server.reset.set_password(code, "a-password")).status() == 200
}

fn fill_in(tab: BrowserTab, from: Str, to: Str) {
  tab.click("Change {from}@example.com")
  tab.click("Correct address")
  tab.type("Their email", "{to}@example.com")
}

// Returns the code in the new link.
fn correct_by_form(tab: BrowserTab, from: Str, to: Str) -> Text {
  since = checkpoint()
  fill_in(tab, from, to)
  tab.click("Save and invite")
  mailed_code(to, since)
}

fn deductions_of(officer: TestClient) -> List<Text> {
  report = officer.send(Server.deductions.report(february(1).year_month()))
  report.rows.map(it => "{it.name} {it.in_all}")
}

test "an admin corrects a recipient's address, and their absence is charged once" with test_tabs {
  play(() => {
    (office, first_code) = mistyped()
    tab = signed_in("admin").open_tab("/people")
    code = correct_by_form(tab, "sma", "sam")
    expect not accept(first_code) and accept(code)

    for _ in 0..2 {
      expect not accept(first_code)
      own = signed_in("sam").send(Server.receiving.mine())
      expect own.map(it => (it.available, it.covered)) == [(1, [february(28)])]
      tab.reload()
      expect rows(tab, "main").filter(row => row.contains("Sam"))
        == ["Sam | sam@example.com | Employee | Active"]
      expect office.enter([28]) fails e and e.message.contains("already covered")
      expect deductions_of(office.olga) == ["bo 1"]
      kill()
      start([])
    }
  })
}
