// Who may see and do what. Appeals are private rows, so queries and mutations can only get at them
// through these functions.
import calls
import server/backend { Staff }
import server/private_rows { Private }
import ./appeal { Appeal }

// An officer sees all of an appeal, unless it's their own.
pub fn as_officer(officer: Staff, stored: Private<Appeal>) -> read Appeal? {
  from stored
  claim (result is none) == (stored.owner == officer.id)

  if stored.owner == officer.id { return none }
  stored.read(private_rows.read_as(stored.owner))
}

pub fn check_may_open(officer: Staff, recipient_id: Str) {
  if recipient_id == officer.id {
    fail calls.forbidden("Another officer has to open an appeal for you.")
  }
}
