// What officers do to an appeal as a whole.
import server/backend { Tx, User }
import server/private_rows { Private }
import ./access
import ./appeal { Appeal }
import ./people
import ./state { State }

pub type Details = appeal.Details

export mutation open(
  user: User,
  edit db: State,
  edit tx: Tx,
  recipient_id: Text,
  details: Details,
) -> Text {
  access.check_may_open(user, recipient_id)
  people.check_works_here(tx, recipient_id)
  id = tx.new_id()
  db.appeals.insert(id, Private(recipient_id, Appeal { details, opened_at: tx.now }))
  id
}
