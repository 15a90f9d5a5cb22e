// Inviting an address whose invitation is waiting.
import calls { Edit }
import tasks
import test_tabs
import server/scenarios { TestClient, checkpoint, wait }
import ./account
import ./appeals { Details }
import ./giving
import ./main { play }
import ./payroll
import ./people { Person }
import ./receiving
import ./roles { Role }
import ./helpers/accounts { accept, correct_address, id_of, invite, joined, signed_in }
import ./helpers/calendar { february }
import ./helpers/office { Office, TestAppeal, open_appeal }
import ./helpers/runs { make_run }
import ./helpers/screens { rows }

with scenarios

// Returns the words of a refusal, which has to change nobody and send no mail.
fn refusal(staff: TestClient, name: Text, mailbox: Str, role: Role = :employee) -> Text {
  wait(1m)
  (everyone, since) = (staff.send(Server.people.list()), checkpoint())
  reply = staff.post_call(Server.people.invite(name, "{mailbox}@example.com", role))
  wait(1m)
  expect staff.send(Server.people.list()) == everyone and since.outgoing_calls("MAIL").is_empty()
  expect 400 <= reply.status() < 500
  reply.text_at("message")
}

// Sam Smith was invited at Sam Jones's address, and Ann covers two of his days. Jones has just been
// refused. This also returns Ann.
fn smiths_appeal() -> (TestAppeal, TestClient) {
  olga = joined("olga", :officer)
  _ = invite("Sam Smith", at: "sam", by: olga).code()
  appeal = open_appeal(olga, "sam")
  ann = appeal.new_donor("ann", 5)
  appeal.enter([february(1), february(2)])
  for mailbox in ["sam", "SAM"] {
    expect refusal(olga, "Sam Jones", mailbox).contains("Sam Smith, an employee")
  }

  (appeal, ann)
}

// Makes a run to the end of February, and returns whom it pays.
fn paid(officer: TestClient) -> List<Text> {
  sheets = officer.send(Server.payroll.download(make_run(officer, february(28))))
  sheets.recipients.map(it => "{it.contact.name} {it.contact.email} {it.date}")
}

test "a second person can't be invited at a recipient's address, and take their pay" {
  play(() => {
    (appeal, ann) = smiths_appeal()
    olga = appeal.officer
    expect olga.send(Server.people.list()).filter(it => it.is_invited).map(it => it.name)
      == ["Sam Smith"]
    expect ann.send(Server.giving.mine()).map(it => it.recipient) == ["Sam Smith"]
    expect paid(olga)
      == ["Sam Smith sam@example.com 2027-02-01", "Sam Smith sam@example.com 2027-02-02"]
  })
}

test "once a mistaken address is corrected, its real owner joins with no appeal" {
  play(() => {
    TestAppeal { recipient_id: smith_id, officer: olga, .. } = smiths_appeal().0
    _ = correct_address(signed_in("admin"), smith_id, "sam", "smith")
    expect accept(invite("Sam Jones", at: "sam", by: olga).code())
    jones = signed_in("sam")
    expect jones.send(Server.account.my_name()) == "Sam Jones"
    expect jones.send(Server.receiving.mine()).is_empty()

    expect refusal(olga, "Sam Jones", "smith").contains("Sam Smith, an employee")
    expect paid(olga)
      == ["Sam Smith smith@example.com 2027-02-01", "Sam Smith smith@example.com 2027-02-02"]
  })
}

test "a waiting officer keeps their name, their role and their first link" with test_tabs {
  play(() => {
    admin = signed_in("admin")
    first_code = invite("Pat", :officer, at: "pat", by: admin).code()
    expect refusal(admin, "Patricia", "pat", :officer).contains("Pat, a personnel officer")

    tab = admin.open_tab("/people")
    tab.click("Invite someone")
    tab.type("Their name", "Pat")
    tab.type("Their email", "pat@example.com")
    tab.click("Invite")
    expect tab.screen().contains("Pat, a personnel officer")

    expect accept(first_code)
    tab.reload()
    expect rows(tab, "main")[1..] == ["Pat | pat@example.com | Personnel officer | Active | 0 | 0"]
  })
}

test "someone who was renamed gets a new link only under their new name" {
  play(() => {
    olga = joined("olga", :officer)
    first_code = invite("Dee", at: "dee", by: olga).code()
    _ = olga.send(Server.people.rename(id_of(olga, "dee"), Edit.of("Dee", "Dee Park")))
    expect refusal(olga, "Dee", "dee").contains("Dee Park, an employee")

    new_code = invite("Dee Park", at: "dee", by: olga).code()
    expect not accept(first_code) and accept(new_code)
    expect olga.send(Server.people.list()).map(it => it.name) == ["Admin", "olga", "Dee Park"]
  })
}

// ## Any invitation, after anything else

table Name  | typed: Str    | shown: Str {
  smith     | "Sam Smith"   | "Sam Smith"
  jones     | "Sam Jones"   | "Sam Jones"
  lowercase | "sam smith"   | "sam smith"
  spaced    | "Sam  Smith " | "Sam Smith"
}

type Event = rename(Name) | set_role(Role) | set_disabled(Bool) | open_appeal | correct | accept
type History = List<Event> where it.size <= 4

// Invites Sam, and returns how he's listed once these things have happened.
fn sam_after(admin: TestClient, name: Name, role: Role, history: History) -> Person {
  invitee = invite(name.typed, role, at: "sam", by: admin)
  id = invitee.id
  var code = invitee.code()
  for event in history {
    sam = listed(admin, id)
    match event {
      :rename(to) => _ = admin.send(Server.people.rename(id, Edit.of(sam.name, to.typed)))
      :set_role(to) => admin.send(Server.people.set_role(id, to))
      :set_disabled(is_disabled) => admin.send(Server.people.set_disabled(id, is_disabled))
      :open_appeal | :correct => {
        _ = admin.post_call(Server.appeals.open(id, Details { days_needed: 5, message: "" }))
        if event is :correct and sam.is_invited and not sam.is_disabled {
          (from, _) = sam.email.cut('@')
          code = correct_address(admin, id, from, "{from}y")
        }
      }
      :accept => _ = accept(code)
    }
  }

  listed(admin, id)
}

fn listed(staff: TestClient, id: Str) -> Person {
  copy (staff.send(Server.people.list()).first_where(it => it.id == id) else panic("not listed"))
}

test "whatever came before, an invitation changes nobody, and goes to just whom People shows" (
  first_name: Name,
  first_role: Role,
  history: History,
  has_run_out: Bool,
  is_in_capitals: Bool,
) {
  set_time_limit(5m)
  play(() => {
    (Office { olga, rae, .. }, admin) = (Office(rae_role: :admin), signed_in("admin"))
    sam = sam_after(admin, first_name, first_role, history)
    if has_run_out { wait(24h * 8) }
    shown = Name.all.first_where(it => it.typed == sam.name)?.shown else panic("it's one of them")
    (mailbox, _) = (if is_in_capitals { sam.email.upper_ascii() } else { sam.email }).cut('@')
    (everyone, is_waiting) =
      (admin.send(Server.people.list()), sam.is_invited and not sam.is_disabled)

    // Olga is only an officer, and Rae has had an appeal, so they can only invite employees.
    for (staff, may_appoint) in [(copy admin, true), (olga, false), (rae, false)] {
      for role in Role.all {
        for name in Name.all {
          is_allowed = is_waiting and (may_appoint or role is :employee)
          if is_allowed and role == sam.role and (name.typed == shown or name.typed == sam.name) {
            _ = invite(name.typed, role, at: mailbox, by: staff).code()
          } else {
            words = refusal(staff, name.typed, mailbox, role)
            if is_allowed {
              expect words.contains("{shown}, a") and words.contains(sam.role.name)
            }
          }

          expect admin.send(Server.people.list()) == everyone
        }
      }
    }
  })
}

test "of two people who are invited at one address at once, the second is refused" {
  lag = each(0ms, 1ms, 3ms)
  play(() => {
    (inviters, names) = ([signed_in("admin"), joined("olga", :officer)], [Name.smith, :jones])
    replies = simulate(only: [], () => tasks.map_index(2, i => {
      wait(lag * i)
      inviters[i].post_call(Server.people.invite(names[i].typed, "sam@example.com", :employee))
    }))

    winner = replies.find_where(it => it.status() == 200) else panic("both were refused")
    expect replies[1 - winner].contains("{names[winner].typed}, an employee")
    expect inviters[0].send(Server.people.list()).filter(it => it.is_invited).map(it => it.name)
      == [names[winner].typed]
  })
}
