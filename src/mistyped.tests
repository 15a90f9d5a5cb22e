// A recipient who was invited at the wrong address has to end up in the account that has their
// appeal. The app would take a second one for another person, and cover the same absence again.
import calls { Seen }
import test_tabs { BrowserTab }
import server/scenarios { TestClient, anonymous, checkpoint, kill, start, wait }
import ./account { mailed_code, signed_in }
import ./deductions
import ./main { play }
import ./office { Office, open_for, rows }
import ./people { id_of, invited }
import ./pool { february }
import ./receiving
import ./reset
import ./roles { Role }
import ./giving
import ./donors
import ./absences

with scenarios

// Sam was invited as sma@example.com, and hasn't accepted. Bo has offered him 2 days, and yesterday
// is covered. This also returns the code in his link.
fn mistyped(role: Role = :employee) -> (Office, Text) {
  (admin, (olga, _), since) = (signed_in("admin"), invited("olga", :officer), checkpoint())
  admin.send(Server.people.invite("Sam", "sma@example.com", role))
  sam_id = id_of(admin, "sma")
  office = Office { olga, rae: anonymous(), rae_id: sam_id, id: open_for(olga, sam_id) }
  _ = office.donor("bo", 2)
  office.enter([28])
  (office, mailed_code("sma", since))
}

// Returns whether the link worked.
fn accept(code: Str) -> Bool {
  anonymous().post_call(Server.reset.set_password(code, "a-password")).status() == 200
}

fn fill_in(tab: BrowserTab, from: Str, to: Str) {
  tab.click("Change {from}@example.com")
  tab.click("Correct address")
  tab.type("Their email", "{to}@example.com")
}

// Returns the code in the new link.
fn correct_by_form(tab: BrowserTab, from: Str, to: Str) -> Text {
  since = checkpoint()
  fill_in(tab, from, to)
  tab.click("Save and invite")
  mailed_code(to, since)
}

fn deductions_of(officer: TestClient) -> List<Text> {
  report = officer.send(Server.deductions.report(february(1).year_month()))
  report.rows.map(it => "{it.name} {it.in_all}")
}

test "an admin corrects a recipient's address, and their absence is charged once" with test_tabs {
  play(() => {
    (office, first_code) = mistyped()
    tab = signed_in("admin").open_tab("/people")
    code = correct_by_form(tab, "sma", "sam")
    expect not accept(first_code) and accept(code)

    for _ in 0..2 {
      expect not accept(first_code)
      own = signed_in("sam").send(Server.receiving.mine())
      expect own.map(it => (it.available, it.covered)) == [(1, [february(28)])]
      tab.reload()
      expect rows(tab, "main").filter(row => row.contains("Sam"))
        == ["Sam | sam@example.com | Employee | Active"]
      expect office.enter([28]) fails e and e.message.contains("already covered")
      expect deductions_of(office.olga) == ["bo 1"]
      kill()
      start([])
    }
  })
}

type Address = sma | sam | sym
type Day = Int where 26 <= it <= 28
type Step = correct(Address) | invite_again | cancel | open_another | enter(Day)
type Steps = List<Step> where it.size <= 8

test "whatever came before, a corrected recipient has one account, and each absence costs one day" (
  role: Role,
  has_link_expired: Bool,
  steps: Steps,
  is_closed: Bool,
) with test_tabs {
  set_time_limit(5m)
  play(() => {
    (first, first_code) = mistyped(role)
    if has_link_expired { wait(24h * 8) }
    admin = signed_in("admin")
    (tab, bo) = (admin.open_tab("/people"), signed_in("bo"))
    var office = first, address = Address.sma, absent = Set.of([28])
    var old_codes: List<Text> = [first_code]
    bo.send(Server.giving.offer(office.id, Seen.of(2), 1))
    for step in steps {
      match step {
        :correct(to) => {
          old_codes.push(correct_by_form(tab, address.name, to.name))
          address = to
        }
        :invite_again => {
          since = checkpoint()
          admin.send(Server.people.invite("Sam", "{address.name}@example.com", role))
          old_codes.push(mailed_code(address.name, since))
        }
        :cancel => {
          expect admin.send(Server.people.withdraw(office.rae_id)) fails _
        }
        :open_another => {
          office.close()
          office.id = open_for(office.olga, id_of(admin, address.name))
          office.olga.send(Server.donors.ask(office.id, [id_of(admin, "bo")], 3))
          bo.send(Server.giving.offer(office.id, Seen.of(0), 3))
        }
        :enter(day) => {
          _ = office.olga.post_call(Server.absences.enter(office.id, [february(day)]))
          absent.add(day)
        }
      }
    }

    if is_closed { office.close() }
    code = correct_by_form(tab, address.name, "samuel")
    expect not old_codes.any(accept) and accept(code)

    sams = admin.send(Server.people.list()).filter(it => it.name == "Sam")
    expect sams.map(it => (it.id, it.email, it.role))
      == [(office.rae_id, "samuel@example.com", role)]
    own = signed_in("samuel").send(Server.receiving.mine())
    expect own.size == 1 + steps.count(it => it is :open_another)
    expect own.flat_map(it => it.covered).sorted()
      == [26, 27, 28].filter(day => absent.has(day)).map(february)
    expect deductions_of(office.olga) == ["bo {absent.size}"]
  })
}
