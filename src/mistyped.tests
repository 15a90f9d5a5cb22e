// A recipient who was invited at the wrong address has to end up in the account that has their
// appeal. The app would take a second one for another person, and cover the same absence again.
import calls { Edit, ExportCall, Seen }
import tasks
import test_tabs { BrowserTab }
import server/scenarios { TestClient, checkpoint, kill, set_peer, start, wait }
import ./absences
import ./account
import ./deductions
import ./giving
import ./main { play }
import ./people
import ./receiving
import ./roles { Role }
import ./helpers/accounts { accept, correct_address, id_of, invite, joined, mailed_code, signed_in }
import ./helpers/calendar { february }
import ./helpers/office { TestAppeal, open_appeal }
import ./helpers/screens { rows }

with scenarios

// Sam was invited as sma@example.com, and hasn't accepted. Bo has offered him 2 days, and yesterday
// is covered. This also returns the code in his link.
fn mistyped(role: Role = :employee) -> (TestAppeal, Text) {
  (olga, sam) = (joined("olga", :officer), invite("Sam", role, at: "sma"))
  appeal = open_appeal(olga, "sma")
  _ = appeal.new_donor("bo", 2)
  appeal.enter([february(28)])
  (appeal, sam.code())
}

fn fill_in(tab: BrowserTab, from: Str, to: Str) {
  tab.click("Change {from}@example.com")
  tab.click("Correct address")
  tab.type("Their email", "{to}@example.com")
}

fn correction(id: Str, from: Str, to: Str) -> ExportCall<Text> {
  Server.people.correct_address(id, Edit.of(Text(from), Text(to)))
}

fn deductions_of(officer: TestClient) -> List<Text> {
  report = officer.send(Server.deductions.report(february(1).year_month()))
  report.rows.map(it => "{it.name} {it.in_all}")
}

test "an admin corrects a recipient's address, and their absence is charged once" with test_tabs {
  play(() => {
    (appeal, first_code) = mistyped()
    (tab, since) = (signed_in("admin").open_tab("/people"), checkpoint())
    fill_in(tab, "sma", "sam")
    tab.click("Save and invite")
    expect not accept(first_code) and accept(mailed_code("sam", since))

    for _ in 0..2 {
      expect not accept(first_code)
      own = signed_in("sam").send(Server.receiving.mine())
      expect own.map(it => (it.available, it.covered)) == [(1, [february(28)])]
      tab.reload()
      expect rows(tab, "main").filter(row => row.contains("Sam"))
        == ["Sam | sam@example.com | Employee | Active | 0 | 0"]
      expect appeal.enter([february(28)]) fails e and e.message.contains("already covered")
      expect deductions_of(appeal.officer) == ["bo 1"]
      kill()
      start([])
    }
  })
}

type Address = sma | sam | sym
type Day = Int where 26 <= it <= 28
type Step = correct(Address) | invite_again | cancel | open_another | enter(Day)
type Steps = List<Step> where it.size <= 8

test "whatever came before, a corrected recipient has one account, and each absence costs one day" (
  role: Role,
  has_link_expired: Bool,
  steps: Steps,
  is_closed: Bool,
) {
  set_time_limit(5m)
  play(() => {
    (first, first_code) = mistyped(role)
    if has_link_expired { wait(24h * 8) }
    (admin, bo) = (signed_in("admin"), signed_in("bo"))
    var appeal = copy first, address = Address.sma, absent = Set.of([28])
    var old_codes: List<Text> = [first_code]
    bo.send(Server.giving.offer(appeal.id, Seen.of(2), 1))
    for step in steps {
      match step {
        :correct(to) => {
          old_codes.push(correct_address(admin, first.recipient_id, address.name, to.name))
          address = to
        }
        :invite_again => old_codes.push(invite("Sam", role, at: address.name, by: admin).code())
        :cancel => {
          expect admin.send(Server.people.withdraw(first.recipient_id)) fails _
        }
        :open_another => {
          appeal.close()
          appeal = open_appeal(appeal.officer, address.name)
          appeal.add_donor(bo, 3, limit: 3)
        }
        :enter(day) => {
          _ = appeal.officer.post_call(Server.absences.enter(appeal.id, [february(day)]))
          absent.add(day)
        }
      }
    }

    if is_closed { appeal.close() }
    code = correct_address(admin, first.recipient_id, address.name, "samuel")
    expect not old_codes.any(accept) and accept(code)

    sams = admin.send(Server.people.list()).filter(it => it.name == "Sam")
    expect sams.map(it => (it.id, it.email, it.role))
      == [(first.recipient_id, "samuel@example.com", role)]
    own = signed_in("samuel").send(Server.receiving.mine())
    expect own.size == 1 + steps.count(it => it is :open_another)
    expect own.flat_map(it => it.covered).sorted()
      == [26, 27, 28].filter(day => absent.has(day)).map(february)
    expect deductions_of(appeal.officer) == ["bo {absent.size}"]
  })
}

// ## Refusals

table Obstacle      | reason: Str {
  by_officer        | "Only an admin"
  by_recipient      | "another admin has to"
  by_past_recipient | "another admin has to"
  taken             | "already has an account"
  taken_by_invitee  | "already has an account"
  invalid           | "isn't a valid"
  disabled          | "is disabled"
  accepted          | "accepted their invitation"
  no_appeal         | "cancel their invitation"
  no_account        | "no longer have an account"
}

test "a correction that's refused says why, changes nothing and sends no mail" {
  obstacle = each(Obstacle.all)
  play(() => {
    ((appeal, code), admin, di_id) = (mistyped(), signed_in("admin"), invite("di").id)
    var caller = copy admin, id = copy appeal.recipient_id
    var from: Text = "sma@example.com", to: Text = "sam@example.com"
    match obstacle {
      :by_officer => caller = appeal.officer
      :by_recipient | :by_past_recipient => {
        caller = joined("al", :admin)
        als = open_appeal(appeal.officer, "al")
        if obstacle is :by_past_recipient { als.close() }
      }
      :taken => to = "bo@example.com"
      :taken_by_invitee => to = "DI@example.com"
      :invalid => to = "sam"
      :disabled => admin.send(Server.people.set_disabled(id, true))
      :accepted => { expect accept(code) }
      :no_appeal => (id, from) = (di_id, "di@example.com")
      :no_account => id = "nobody"
    }

    wait(1m)
    (everyone, since) = (admin.send(Server.people.list()), checkpoint())
    expect caller.send(correction(id, from, to)) fails e and e.message.contains(obstacle.reason)
    wait(1m)
    expect admin.send(Server.people.list()) == everyone and since.outgoing_calls("MAIL").is_empty()
    expect accept(code) == (obstacle is not :disabled | :accepted)
  })
}

test "someone who accepts while the form is open keeps the address that they accepted at"
    with test_tabs {
  play(() => {
    (_, code) = mistyped()
    tab = signed_in("admin").open_tab("/people")
    fill_in(tab, "sma", "sam")
    expect accept(code)
    wait(each(0s, 15s))  // By then the list behind the form has caught up.
    tab.click("Save and invite")
    expect tab.is_visible("They've accepted their invitation, so their address can't be changed.")
    expect signed_in("sma").send(Server.account.my_name()) == "Sam"
  })
}

test "an officer is told of the way out when canceling is refused, but can't take it"
    with test_tabs {
  play(() => {
    tab = mistyped().0.officer.open_tab("/people")
    tab.click("Change sma@example.com")
    expect not tab.is_visible("Correct address")
    tab.click("Cancel invitation")
    expect tab.screen().contains("If the address is wrong, an admin can correct it under People.")
  })
}

test "the old address is free for someone else, who gets none of the recipient's appeals" {
  play(() => {
    appeal = mistyped().0
    _ = correct_address(signed_in("admin"), appeal.recipient_id, "sma", "sam")
    other = joined("sma")
    expect id_of(appeal.officer, "sma") != appeal.recipient_id
      and other.send(Server.receiving.mine()).is_empty()
  })
}

// ## At the same time

type Lag = Int where 0 <= it <= 3  // in milliseconds

test "if the old link is used as two admins correct the address, just one of them wins" (
  lags: [Lag; 3],
) {
  set_time_limit(5m)
  play(() => {
    ((appeal, code), admin, al) = (mistyped(), signed_in("admin"), joined("al", :admin))
    won = simulate(only: [], () => tasks.map(Address.all, address => {
      wait(1ms * lags[Int(address)])
      correcting = correction(appeal.recipient_id, "sma@example.com", "{address.name}@example.com")
      match address {
        :sma => accept(code)
        :sam => admin.post_call(correcting).status() == 200
        :sym => al.post_call(correcting).status() == 200
      }
    }))

    winners = Address.all.filter(it => won[Int(it)])
    sams = admin.send(Server.people.list()).filter(it => it.id == appeal.recipient_id)
    expect sams.map(it => (it.email, it.is_invited))
      == winners.map(it => (Text("{it.name}@example.com"), it is not :sma))
  })
}

test "a first invitation that's still on its way doesn't work once the address is corrected" (
  lag: Lag,
) {
  play(() => {
    (admin, since) = (signed_in("admin"), checkpoint())
    set_peer("smtp", :slow(2s))
    sam = invite("sma")
    _ = open_appeal(admin, "sma")
    wait(1s * lag)
    _ = admin.send(correction(sam.id, "sma@example.com", "sam@example.com"))
    wait(5m)
    expect not accept(sam.code()) and accept(mailed_code("sam", since))
  })
}
