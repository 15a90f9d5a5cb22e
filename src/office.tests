// What the scenes share.
import server/scenarios { TestClient }
import ./appeals { Details }

pub fn open_for(
  officer: TestClient,
  recipient_id: Str,
  message: Str = "Recovering from surgery.",
) -> Text {
  officer.send(Server.appeals.open(recipient_id, Details { days_needed: 12, message }))
}
