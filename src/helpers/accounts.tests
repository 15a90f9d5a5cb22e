// The people in a scene: inviting them, their mail, and signing in. Ann's mailbox is "ann", unless
// she's invited at another, and her address is ann@example.com.
//
// `Server.FILE.NAME(…)` makes the call that the page would. A client's `send` sends it and returns
// the result, or fails as it would on the page. `post_call` returns the whole reply.
import calls { Edit }
import test_tabs { BrowserTab }
import server/scenarios {
  Checkpoint, TestClient, anonymous, as_user, becomes_true, checkpoint, last_as_reply,
}
import ../account
import ../people
import ../reset
import ../roles { Role }

// ## Inviting

pub data Invitee { id: Text, mailbox: Text, since: Checkpoint }

// The admin invites them, unless `by` says who does. This doesn't wait for the mail.
pub fn invite(
  name: Text,
  role: Role = :employee,
  at: Str? = none,
  by: TestClient? = none,
) -> Invitee {
  (staff, mailbox, since) = (by else signed_in("admin"), at else name, checkpoint())
  staff.send(Server.people.invite(name, "{mailbox}@example.com", role))
  Invitee { id: id_of(staff, mailbox), mailbox, since }
}

// Waits for their invitation, and returns the code in its link.
pub fn Invitee.code(self) -> Text { mailed_code(@mailbox, @since) }

// Returns whether the link worked.
pub fn accept(code: Str) -> Bool {
  anonymous().post_call(Server.reset.set_password(code, "a-password")).status() == 200
}

// Invites someone, who accepts and signs in. The client's `name` is their mailbox.
pub fn joined(name: Str, role: Role = :employee) -> TestClient {
  expect accept(invite(name, role).code())
  signed_in(name)
}

// Moves an invitee to another mailbox, and returns the code in their new link.
pub fn correct_address(admin: TestClient, id: Str, from: Str, to: Str) -> Text {
  (change, since) = (Edit.of(Text("{from}@example.com"), Text("{to}@example.com")), checkpoint())
  _ = admin.send(Server.people.correct_address(id, change))
  mailed_code(to, since)
}

pub fn id_of(staff: TestClient, mailbox: Str) -> Text {
  everyone = staff.send(Server.people.list())
  found = everyone.first_where(it => it.email.equals_no_case_ascii("{mailbox}@example.com"))
  copy (found else panic("they aren't listed")).id
}

// ## Mail

// Returns the code that ends the link in the newest mail to them.
pub fn mailed_code(mailbox: Str, since: Checkpoint) -> Text {
  expect becomes_true(20s, () => not mail_to(mailbox, since).is_empty())
  line = copy last_as_reply(mail_to(mailbox, since)).body.lines()[0]
  Text(line.cut('#').1 else panic("it doesn't start with a link"))
}

// Capitals make no difference to an address.
fn mail_to(mailbox: Str, since: Checkpoint) -> List<scenarios.OutgoingCall> {
  to_them: Text = "mail {mailbox.lower_ascii()}@example.com"
  since.outgoing_calls("MAIL").filter(it => it.text.lower_ascii().starts_with(to_them))
}

// ## Signing in

// The settings in `play` add an admin, who is `signed_in("admin")`.
pub fn signed_in(mailbox: Str) -> TestClient {
  signing_in = Server.account.sign_in("{mailbox}@example.com", "a-password")
  as_user(mailbox).with_login(anonymous().post_call(signing_in))
}

pub fn sign_in_by_form(tab: BrowserTab, mailbox: Str, password: Str) {
  tab.type("Email", "{mailbox}@example.com")
  tab.type("Password", password)
  tab.click("Sign in")
}
