// The people in a scene: inviting them, their mail, and signing in.
import calls { Edit, ExportCall }
import test_tabs { BrowserTab }
import server/scenarios {
  Checkpoint, TestClient, anonymous, as_user, becomes_true, checkpoint, last_as_reply,
}
import ../account
import ../people
import ../reset
import ../roles { Role }

// `Server.FILE.NAME(…)` makes the call that the page would. A client's `send` sends it and returns
// the result, or fails as it would on the page. `post_call` returns the whole reply.
pub fn joined(name: Str) -> TestClient { invited(name).0 }

// Returns the code that ends the link in the newest mail to them.
pub fn mailed_code(name: Str, since: Checkpoint) -> Text {
  expect becomes_true(20s, () => not mail_to(name, since).is_empty())
  line = copy last_as_reply(mail_to(name, since)).body.lines()[0]
  Text(line.cut('#').1 else panic("it doesn't start with a link"))
}

// Capitals make no difference to an address.
fn mail_to(name: Str, since: Checkpoint) -> List<scenarios.OutgoingCall> {
  to_them: Text = "mail {name.lower_ascii()}@example.com"
  since.outgoing_calls("MAIL").filter(it => it.text.lower_ascii().starts_with(to_them))
}

// The settings in `play` add an admin, who is `signed_in("admin")`.
pub fn signed_in(name: Str) -> TestClient {
  signing_in = Server.account.sign_in("{name}@example.com", "a-password")
  as_user(name).with_login(anonymous().post_call(signing_in))
}

pub fn sign_in_by_form(tab: BrowserTab, name: Str, password: Str) {
  tab.type("Email", "{name}@example.com")
  tab.type("Password", password)
  tab.click("Sign in")
}

// Returns someone whom the admin has invited, and their account's id.
pub fn invited(name: Str, role: Role = :employee) -> (TestClient, Text) {
  (admin, since) = (signed_in("admin"), checkpoint())
  admin.send(Server.people.invite(name, "{name}@example.com", role))
  anonymous().send(Server.reset.set_password(mailed_code(name, since), "a-password"))
  (signed_in(name), id_of(admin, name))
}

// Returns the id of someone who has been invited, and hasn't accepted.
pub fn not_yet_joined(name: Str) -> Text {
  admin = signed_in("admin")
  admin.send(Server.people.invite(name, "{name}@example.com", :employee))
  id_of(admin, name)
}

pub fn id_of(staff: TestClient, name: Str) -> Text {
  everyone = staff.send(Server.people.list())
  copy (everyone.first_where(it => it.email == "{name}@example.com") else panic("not listed")).id
}

// Returns whether the link worked.
pub fn accept(code: Str) -> Bool {
  anonymous().post_call(Server.reset.set_password(code, "a-password")).status() == 200
}

pub fn correction(id: Str, from: Str, to: Str) -> ExportCall<Text> {
  Server.people.correct_address(id, Edit.of(Text(from), Text(to)))
}

// Returns the code in the new link.
pub fn correct(admin: TestClient, id: Str, from: Str, to: Str) -> Text {
  since = checkpoint()
  _ = admin.send(correction(id, "{from}@example.com", "{to}@example.com"))
  mailed_code(to, since)
}
