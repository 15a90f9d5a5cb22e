// Who may see and do what. Appeals are private rows, so queries and mutations can only get at them
// through these functions.
import calls
import server/backend { User }
import server/private_rows { Private }
import ./appeal { Appeal }
import ./roles { Role }

pub fn check_officer(user: User) {
  if user.role < Role.officer.rank() { fail calls.forbidden("That's only for personnel officers.") }
}

// An officer sees all of an appeal, unless it's their own.
pub fn as_officer(user: User, stored: Private<Appeal>) -> read Appeal? {
  from stored
  claim (result is not none) == (user.role >= Role.officer.rank() and user.id != stored.owner)

  if user.role < Role.officer.rank() or stored.owner == user.id { return none }
  stored.read(private_rows.read_as(stored.owner))
}

pub fn check_may_open(user: User, recipient_id: Str) {
  check_officer(user)
  if recipient_id == user.id {
    fail calls.forbidden("Another officer has to open an appeal for you.")
  }
}
