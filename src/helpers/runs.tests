// Making payroll runs, and an office that's ready for one.
import calls { Seen }
import time { Date }
import server/scenarios { TestClient }
import ../payroll
import ../roles { Role }
import ../sheets { Sheets }
import ./calendar { february, january }
import ./office { Office }

// Ann offered 6 days and Bo 3. Ann covers 28 January and 1 February, and Bo 29 January.
pub fn before_any_run(rae_role: Role = :employee) -> Office {
  office = Office(rae_role)
  _ = (office.appeal.new_donor("ann", 6), office.appeal.new_donor("bo", 3))
  office.appeal.enter([january(28), january(29), february(1)])
  office
}

// The same, once both days in January have been sent.
pub fn after_january_run() -> Office {
  office = before_any_run()
  expect make_run(office.olga, january(31)) == 1
  office
}

// Each run's number, and the days that it deducted and refunded.
pub fn history(officer: TestClient) -> List<(Int, Int, Int)> {
  officer.send(Server.payroll.list()).map(it => (it.number, it.deducted, it.refunded))
}

// Previews a run and confirms it. Returns its number.
pub fn make_run(officer: TestClient, cutoff: Date, payroll_had_it: Bool = false) -> Int {
  shown = officer.send(Server.payroll.preview(cutoff))
  officer.send(Server.payroll.confirm(cutoff, Seen.of(shown.fingerprint), payroll_had_it))
}

// Both sheets, a line at a time, without the addresses.
pub fn lines(sheets: Sheets) -> List<Text> {
  sheets.donors.map(it => "{it.contact.name} {it.deduct} {it.refund} {it.net}")
    + sheets.recipients.map(it => "{it.contact.name} {it.date} {it.days}")
}
