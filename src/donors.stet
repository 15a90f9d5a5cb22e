// Whom an officer has asked to give, and how many days each of them may.
import calls { Edit }
import fields
import server/backend { Tx, User }
import ../share/days { Days, SomeDays }
import ./access
import ./account
import ./letters
import ./people
import ./permissions
import ./pool { Pool, only_changes }
import ./refusals
import ./rules
import ./saved_rows { only_changes_pool, pool_at }
import ./standing { Standing }
import ./state { State }

pub data Donor { id: Text, name: Text, days: Standing, is_next: Bool }

pub Donor is fields.Fields

export query list(user: User, db: State, id: Text) -> List<Donor> {
  spec saved = pool_at(db, id)
  claim succeeds == permissions.may_run(db, user, id)
  claim if succeeds {
    result.map(donor => donor.id) == saved.shares.keys() and every donor in result {
      db.names.row(donor.id) == donor.name
        and donor.days == Standing(saved, donor.id)
        and donor.is_next == (saved.next_donor() == donor.id)
    }
  }

  pool = access.case(db, user, id).appeal.pool
  next = pool.next_donor()
  pool.shares.keys().map(donor_id => Donor {
    id: donor_id,
    name: account.name_of(db, donor_id),
    days: Standing(pool, donor_id),
    is_next: next == donor_id,
  })
}

// Those who were asked get the limit, and no offer or absence changes.
spec fn only_asks(was: Pool, now: Pool, asked: [Text], limit: Int) -> Bool {
  identical(now.covered, was.covered) and now.is_closed == was.is_closed and every donor: Text {
    now.share(donor).offered == was.share(donor).offered
      and now.share(donor).used == was.share(donor).used
      and now.share(donor).allowed
        == if asked.has(donor) { limit } else { was.share(donor).allowed }
  }
}

export mutation ask(
  user: User,
  edit db: State,
  edit tx: Tx,
  id: Text,
  donor_ids: List<Text>,
  limit: SomeDays,
) {
  spec was = pool_at(old db, id)
  claim if succeeds { only_asks(was, pool_at(db, id), donor_ids, limit) }
  claim rules.recipient_is_not_added((old db).appeals.row(id), db.appeals.row(id))
  claim only_changes_pool(old db, db, id)

  var case = access.case(db, user, id)
  if donor_ids.is_empty() { fail calls.invalid("Choose at least one colleague.") }
  for done, donor_id in donor_ids {
    invariant only_asks(was, case.appeal.pool, donor_ids[..done], limit)
    invariant case.appeal.pool.shares.has(case.recipient_id) == was.shares.has(case.recipient_id)

    people.check_works_here(tx, donor_id)
    if donor_id == case.recipient_id { fail calls.invalid("Nobody can give to their own appeal.") }

    // Otherwise an old screen could overwrite a limit that another officer has set.
    if case.appeal.pool.share(donor_id).allowed > 0 {
      fail calls.invalid("{account.name_of(db, donor_id)} has already been asked.")
    }

    case.appeal.pool.allow(donor_id, limit) catch refusal { fail refusals.explain(refusal) }
    letters.tell_asked(edit tx, donor_id, limit)
  }

  case.save(edit db)
}

export mutation set_limit(
  user: User,
  edit db: State,
  id: Text,
  donor_id: Text,
  change: Edit<Days>,
) -> Days {
  spec was = pool_at(old db, id).share(donor_id)
  claim if succeeds {
    pool_at(db, id).share(donor_id).allowed == result
      and pool_at(db, id).share(donor_id).offered == min(was.offered, result)
  }

  claim only_changes(pool_at(old db, id), pool_at(db, id), donor_id)
  claim identical(pool_at(db, id).covered, pool_at(old db, id).covered)
  claim only_changes_pool(old db, db, id)

  var case = access.case(db, user, id)
  saved = case.appeal.pool.shares.get(donor_id)?.allowed
    else fail calls.not_found("That colleague hasn't been asked.")
  limit = change.over(saved)
  case.appeal.pool.allow(donor_id, limit) catch refusal { fail refusals.explain(refusal) }
  case.save(edit db)
  limit
}
