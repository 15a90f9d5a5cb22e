// What someone sees of their own appeals.
import server/backend { User }
import ./access
import ./state { State }
import ./views { RecipientView }

// The newest comes first.
export query mine(user: User, db: State) -> List<RecipientView> {
  claim if succeeds {
    every shown in result {
      any id: Text {
        db.appeals.row(id) is some(saved) and access.as_recipient(user, saved) == shown
      }
    }
  }

  // None of their appeals is left out.
  claim succeeds and every id: Text {
    if db.appeals.row(id) is some(saved) and saved.owner == user.id {
      any shown in result { access.as_recipient(user, saved) == shown }
    }
  }

  own = db.appeals.all_with_key(it => it.recipient, user.id).reversed().values()
  own.filter_map(stored => access.as_recipient(user, stored))
}
