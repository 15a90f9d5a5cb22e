// Making payroll runs, and an office that's ready for one.
import calls { Seen }
import time { Date }
import server/scenarios { TestClient }
import ../absences
import ../payroll
import ../roles { Role }
import ../sheets { Sheets }
import ./calendar { february, january }
import ./office { Office }

pub data Story { office: Office, olga: TestClient, ann: TestClient, bo: TestClient }

// Ann offered 6 days and Bo 3. Ann covers 28 January and 1 February, and Bo 29 January.
pub fn before_any_run(rae_role: Role = :employee) -> Story {
  office = Office(rae_role)
  (ann, bo) = (office.donor("ann", 6), office.donor("bo", 3))
  story = Story { olga: office.olga, office, ann, bo }
  story.enter([january(28), january(29), february(1)])
  story
}

// Where case 1 ends.
pub fn after_run_1() -> Story {
  story = before_any_run()
  expect make_run(story.olga, january(31)) == 1
  story
}

pub fn Story.enter(self, dates: List<Date>) { @olga.send(Server.absences.enter(@office.id, dates)) }

pub fn Story.remove(self, date: Date) {
  listed = @olga.send(Server.absences.list(@office.id))
  absence = listed.first_where(it => it.date == date) else panic("it isn't covered")
  @olga.send(Server.absences.remove(@office.id, Seen.of(absence)))
}

// Each run's number, and the days that it deducted and refunded.
pub fn Story.history(self) -> List<(Int, Int, Int)> {
  @olga.send(Server.payroll.list()).map(it => (it.number, it.deducted, it.refunded))
}

// Previews a run and confirms it. Returns its number.
pub fn make_run(officer: TestClient, cutoff: Date, payroll_had_it: Bool = false) -> Int {
  shown = officer.send(Server.payroll.preview(cutoff))
  officer.send(Server.payroll.confirm(cutoff, Seen.of(shown.fingerprint), payroll_had_it))
}

// Both sheets, a line at a time, without the addresses.
pub fn lines(sheets: Sheets) -> List<Text> {
  sheets.donors.map(it => "{it.contact.name} {it.deduct} {it.refund} {it.net}")
    + sheets.recipients.map(it => "{it.contact.name} {it.date} {it.days}")
}
