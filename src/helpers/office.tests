// The office that most scenes start in, and running an appeal. People are named by their mailboxes.
import calls { Edit, Seen }
import time { Date }
import server/scenarios { TestClient }
import ../absences { Absence }
import ../appeals { Details, Totals }
import ../deductions
import ../donors
import ../giving
import ../payroll
import ../roles { Role }
import ../standing { Standing }
import ./accounts { id_of, joined }
import ./calendar { february }

// Olga is an officer, and has opened an appeal for Rae.
pub data Office { olga: TestClient, rae: TestClient, appeal: TestAppeal }

pub fn Office.new(rae_role: Role = :employee) -> Office {
  (olga, rae) = (joined("olga", :officer), joined("rae", rae_role))
  Office { olga, rae, appeal: open_appeal(olga, "rae") }
}

// An appeal, and the officer who makes the calls below.
pub data TestAppeal { id: Text, recipient_id: Text, officer: TestClient }

pub fn open_appeal(
  officer: TestClient,
  recipient: Str,
  message: Str = "Recovering from surgery.",
) -> TestAppeal {
  recipient_id = id_of(officer, recipient)
  id = officer.send(Server.appeals.open(recipient_id, Details { days_needed: 12, message }))
  TestAppeal { id, recipient_id, officer }
}

pub fn TestAppeal.totals(self) -> Totals { @officer.send(Server.appeals.one(@id)).totals }
pub fn TestAppeal.close(self) { @officer.send(Server.appeals.close(@id, Seen.of(@totals()))) }

// ## Donors

pub fn TestAppeal.ask(self, colleague: Str, limit: Int) {
  @officer.send(Server.donors.ask(@id, [id_of(@officer, colleague)], limit))
}

pub fn TestAppeal.set_limit(self, donor: Str, from: Int, to: Int) {
  _ = @officer.send(Server.donors.set_limit(@id, id_of(@officer, donor), Edit.of(from, to)))
}

// Asks a colleague, and has them offer some days.
pub fn TestAppeal.add_donor(self, donor: TestClient, offered: Int, limit: Int = 10) {
  @ask(donor.name, limit)
  if offered > 0 { donor.send(Server.giving.offer(@id, Seen.of(0), offered)) }
}

// The same, for a colleague who has to join first.
pub fn TestAppeal.new_donor(self, name: Str, offered: Int, limit: Int = 10) -> TestClient {
  donor = joined(name)
  @add_donor(donor, offered, limit)
  donor
}

// Their days in the newest appeal that they've been asked to give to.
pub fn days_of(donor: TestClient) -> Standing { donor.send(Server.giving.mine())[0].appeal.days }

// ## Absences

pub fn TestAppeal.absences(self) -> List<Absence> { @officer.send(Server.absences.list(@id)) }

pub fn TestAppeal.enter(self, dates: List<Date>) {
  @officer.send(Server.absences.enter(@id, dates))
}

pub fn TestAppeal.remove(self, date: Date) {
  absence = @absences().first_where(it => it.date == date) else panic("it isn't covered")
  @officer.send(Server.absences.remove(@id, Seen.of(absence)))
}

// ## Leaks

// The tests for leaks make every other call by themselves, but can't make up a date.
pub fn try_dated_calls(outsider: TestClient, id: Str) {
  _ = outsider.post_call(Server.deductions.report(february(1).year_month()))
  _ = outsider.post_call(Server.absences.enter(id, [february(9)]))
  _ = outsider.post_call(Server.payroll.preview(february(28)))
  _ = outsider.post_call(Server.payroll.confirm(february(28), Seen.of(""), false))
}
