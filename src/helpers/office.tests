// The office that most scenes start in.
import calls { Seen }
import time { Date }
import server/scenarios { TestClient }
import ../absences
import ../appeals { Details, Totals }
import ../deductions
import ../donors
import ../giving
import ../payroll
import ../roles { Role }
import ../standing { Standing }
import ./accounts { id_of, joined }
import ./calendar { february }

// Olga is an officer, and has opened the appeal `id` for Rae.
pub data Office { olga: TestClient, rae: TestClient, rae_id: Text, id: Text }

pub fn Office.new(rae_role: Role = :employee) -> Office {
  (olga, rae) = (joined("olga", :officer), joined("rae", rae_role))
  rae_id = id_of(olga, "rae")
  id = open_for(olga, rae_id)
  Office { olga, rae, rae_id, id }
}

pub fn Office.totals(self) -> Totals { @olga.send(Server.appeals.one(@id)).totals }
pub fn Office.close(self) { @olga.send(Server.appeals.close(@id, Seen.of(@totals()))) }

pub fn open_for(
  officer: TestClient,
  recipient_id: Str,
  message: Str = "Recovering from surgery.",
) -> Text {
  officer.send(Server.appeals.open(recipient_id, Details { days_needed: 12, message }))
}

// Invites a colleague who is allowed ten days, and has them offer some.
pub fn Office.donor(self, name: Str, offered: Int) -> TestClient {
  donor = joined(name)
  @olga.send(Server.donors.ask(@id, [id_of(@olga, name)], 10))
  if offered > 0 { donor.send(Server.giving.offer(@id, Seen.of(0), offered)) }
  donor
}

// Their days in the newest appeal that they've been asked to give to.
pub fn days_of(donor: TestClient) -> Standing { donor.send(Server.giving.mine())[0].appeal.days }

pub fn Office.enter(self, dates: List<Date>) { @olga.send(Server.absences.enter(@id, dates)) }

pub fn Office.remove(self, date: Date) {
  listed = @olga.send(Server.absences.list(@id))
  absence = listed.first_where(it => it.date == date) else panic("it isn't covered")
  @olga.send(Server.absences.remove(@id, Seen.of(absence)))
}

// The tests for leaks make every other call by themselves, but can't make up a date.
pub fn try_dated_calls(outsider: TestClient, id: Str) {
  _ = outsider.post_call(Server.deductions.report(february(1).year_month()))
  _ = outsider.post_call(Server.absences.enter(id, [february(9)]))
  _ = outsider.post_call(Server.payroll.preview(february(28)))
  _ = outsider.post_call(Server.payroll.confirm(february(28), Seen.of(""), false))
}
