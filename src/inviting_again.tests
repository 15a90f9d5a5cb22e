// Inviting an address whose invitation is waiting. The numbered cases are the ticket's.
import calls { Edit }
import test_tabs
import server/scenarios { TestClient, anonymous, checkpoint, wait }
import ./account { mailed_code, signed_in }
import ./giving
import ./main { play }
import ./mistyped { accept, correct }
import ./office { Office, make_run, open_for, rows }
import ./payroll
import ./people { id_of, invited }
import ./pool { february }
import ./receiving
import ./roles { Role }

with scenarios

// Invites someone at MAILBOX@example.com, and returns the code in their link.
fn invite(staff: TestClient, name: Text, mailbox: Str, role: Role = :employee) -> Text {
  since = checkpoint()
  staff.send(Server.people.invite(name, "{mailbox}@example.com", role))
  mailed_code(mailbox, since)
}

// Returns the words of a refusal, which has to change nobody and send no mail.
fn refusal(staff: TestClient, name: Text, mailbox: Str, role: Role = :employee) -> Text {
  wait(1m)
  (everyone, since) = (staff.send(Server.people.list()), checkpoint())
  reply = staff.post_call(Server.people.invite(name, "{mailbox}@example.com", role))
  wait(1m)
  expect staff.send(Server.people.list()) == everyone and since.outgoing_calls("MAIL").is_empty()
  expect 400 <= reply.status() < 500
  reply.text_at("message")
}

// Sam Smith was invited at Sam Jones's address, and Ann covers two of his days. Jones has just been
// refused. This also returns Ann.
fn smiths_appeal() -> (Office, TestClient) {
  olga = invited("olga", :officer).0
  _ = invite(olga, "Sam Smith", "sam")
  smith_id = id_of(olga, "sam")
  office = Office { olga, rae: anonymous(), rae_id: smith_id, id: open_for(olga, smith_id) }
  ann = office.donor("ann", 5)
  office.enter([1, 2])
  for mailbox in ["sam", "SAM"] {
    expect refusal(olga, "Sam Jones", mailbox).contains("Sam Smith, an employee")
  }

  (office, ann)
}

// Makes a run to the end of February, and returns whom it pays.
fn paid(officer: TestClient) -> List<Text> {
  sheets = officer.send(Server.payroll.download(make_run(officer, february(28))))
  sheets.recipients.map(it => "{it.contact.name} {it.contact.email} {it.date}")
}

test "case 1: a second person can't be invited at a recipient's address, and take their pay" {
  play(() => {
    (Office { olga, .. }, ann) = smiths_appeal()
    expect olga.send(Server.people.list()).filter(it => it.is_invited).map(it => it.name)
      == ["Sam Smith"]
    expect ann.send(Server.giving.mine()).map(it => it.recipient) == ["Sam Smith"]
    expect paid(olga)
      == ["Sam Smith sam@example.com 2027-02-01", "Sam Smith sam@example.com 2027-02-02"]
  })
}

test "case 2: once the address is corrected, its owner joins with no appeal" {
  play(() => {
    Office { olga, rae_id, .. } = smiths_appeal().0
    _ = correct(signed_in("admin"), rae_id, "sam", "smith")
    expect accept(invite(olga, "Sam Jones", "sam"))
    jones = signed_in("sam")
    expect jones.send(Server.account.my_name()) == "Sam Jones"
    expect jones.send(Server.receiving.mine()).is_empty()

    expect refusal(olga, "Sam Jones", "smith").contains("Sam Smith, an employee")
    expect paid(olga)
      == ["Sam Smith smith@example.com 2027-02-01", "Sam Smith smith@example.com 2027-02-02"]
  })
}

test "case 3: a waiting officer keeps their name, their role and their first link" with test_tabs {
  play(() => {
    admin = signed_in("admin")
    first_code = invite(admin, "Pat", "pat", :officer)
    expect refusal(admin, "Patricia", "pat", :officer).contains("Pat, a personnel officer")

    tab = admin.open_tab("/people")
    tab.click("Invite someone")
    tab.type("Their name", "Pat")
    tab.type("Their email", "pat@example.com")
    tab.click("Invite")
    expect tab.screen().contains("Pat, a personnel officer")

    expect accept(first_code)
    tab.reload()
    expect rows(tab, "main")[1..] == ["Pat | pat@example.com | Personnel officer | Active | 0 | 0"]
  })
}

test "case 4: someone who was renamed gets a new link only under their new name" {
  play(() => {
    olga = invited("olga", :officer).0
    first_code = invite(olga, "Dee", "dee")
    _ = olga.send(Server.people.rename(id_of(olga, "dee"), Edit.of("Dee", "Dee Park")))
    expect refusal(olga, "Dee", "dee").contains("Dee Park, an employee")

    new_code = invite(olga, "Dee Park", "dee")
    expect not accept(first_code) and accept(new_code)
    expect olga.send(Server.people.list()).map(it => it.name) == ["Admin", "olga", "Dee Park"]
  })
}
