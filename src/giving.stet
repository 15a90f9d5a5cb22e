// What a colleague sees of the appeals that they've been asked to give to, and their offers.
import calls { Seen }
import server/backend { User }
import ../share/days { SomeDays }
import ./access
import ./account
import ./pool { only_changes }
import ./saved_rows { awaits_refund, only_changes_pool, pool_at }
import ./state { State }
import ./views { DonorView }

// An appeal on a colleague's first screen.
pub data Card { key id: Text, recipient: Text, appeal: DonorView }

// A closed appeal is listed if the user had offered days to it, and any is while they await a
// refund.
pub spec fn is_listed(db: State, user: User, id: Text) -> Bool {
  share = pool_at(db, id).share(user.id)
  has_part = if pool_at(db, id).is_closed { share.offered > 0 } else { share.allowed > 0 }
  db.appeals.row(id) is some(saved)
    and saved.owner != user.id
    and (has_part or awaits_refund(saved, user.id))
}

// The newest comes first.
export query mine(user: User, db: State) -> List<Card> {
  claim succeeds

  // It has just what `as_donor` shows of each appeal, which is nothing of the user's own.
  claim if succeeds { result.all_distinct(card => card.id) }
  claim if succeeds {
    every card in result {
      db.appeals.row(card.id) is some(saved)
        and access.as_donor(user, saved) == card.appeal
        and db.names.row(saved.owner) == card.recipient
    }
  }

  claim if succeeds {
    every id: Text {
      is_listed(db, user, id) == any card in result { card.id == id }
    }
  }

  // Nobody whom payroll owes a day is left without a card that says so.
  claim if succeeds {
    every id: Text {
      if db.appeals.row(id) is some(saved)
          and saved.owner != user.id
          and awaits_refund(saved, user.id) {
        any card in result { card.id == id and card.appeal.awaiting_refund > 0 }
      }
    }
  }

  var cards = List<Card>()
  for row in db.appeals.all().reversed() {
    invariant every card in cards { is_listed(db, user, card.id) }
    invariant every id: Text {
      if is_listed(db, user, id) and not _rest.rows_left().has(id) {
        any card in cards { card.id == id }
      }
    }

    stored = row.value()
    appeal = access.as_donor(user, stored) else continue
    if appeal.is_closed and appeal.days.offered == 0 and appeal.awaiting_refund == 0 { continue }
    cards.push(Card { id: row.key(), recipient: account.name_of(db, stored.owner), appeal })
  }

  cards
}

const offer_changed = "Your offer has changed since this screen showed it. Check it, and try again."

// The appeal is open, it's someone else's, and the screen showed the offer as it stands.
spec fn may_change(db: State, user: User, id: Text, offered: Seen<Int>) -> Bool {
  not pool_at(db, id).is_closed
    and db.appeals.row(id)?.owner != user.id
    and offered.value == pool_at(db, id).share(user.id).offered
}

spec fn only_changes_offer(before: State, after: State, user: User, id: Text) -> Bool {
  (was, now) = (pool_at(before, id), pool_at(after, id))
  only_changes_pool(before, after, id)
    and only_changes(was, now, user.id)
    and now.shares.get(user.id)?.allowed == was.shares.get(user.id)?.allowed
    and identical(now.covered, was.covered)
}

// `offered` is the offer that the screen showed. Without it, someone who had offered days on their
// phone could offer them a second time from a tab that they'd left open.
export mutation offer(user: User, edit db: State, id: Text, offered: Seen<Int>, count: SomeDays) {
  spec was = pool_at(old db, id).share(user.id)
  claim succeeds == (may_change(old db, user, id, offered) and was.offered + count <= was.allowed)
  claim if succeeds {
    pool_at(db, id).share(user.id).offered == was.offered + count
  }

  claim only_changes_offer(old db, db, user, id)

  before = access.change_offer(edit db, user, id, :add(count))
  offered.check_unchanged(before, message: offer_changed)
}

export mutation withdraw(
  user: User,
  edit db: State,
  id: Text,
  offered: Seen<Int>,
  count: SomeDays,
) {
  spec was = pool_at(old db, id).share(user.id)
  claim succeeds == (may_change(old db, user, id, offered) and was.used + count <= was.offered)
  claim if succeeds {
    pool_at(db, id).share(user.id).offered == was.offered - count
  }

  claim only_changes_offer(old db, db, user, id)

  before = access.change_offer(edit db, user, id, :withdraw(count))
  offered.check_unchanged(before, message: offer_changed)
}
