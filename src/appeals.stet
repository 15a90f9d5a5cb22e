// What officers do to an appeal as a whole.
import calls { Edit, Seen }
import fields
import server/backend { Tx, User }
import server/private_rows { Private }
import ./access { Case }
import ./account
import ./appeal { Appeal }
import ./letters
import ./people
import ./permissions
import ./pool { Pool, used_adds_up }
import ./refusals
import ./saved_rows { only_changes_pool, pool_at, sent_at }
import ./standing { Standing, standings }
import ./state { State }

pub type Details = appeal.Details

pub type Status = open | closed
pub data Totals { offered: Int, used: Int, available: Int, released: Int }

pub data Summary {
  id: Text,
  recipient_id: Text,
  recipient: Text,
  status: Status,
  opened_at: Moment,
  details: Details,
  totals: Totals,
}

pub Summary is fields.Fields

fn Totals.new(pool: Pool) -> Totals {
  claim result.offered == standings(pool).sum(days => Int(days.offered))
  claim result.used == standings(pool).sum(days => Int(days.used))
  claim result.available == standings(pool).sum(days => Int(days.remaining))
  claim result.released == standings(pool).sum(days => Int(days.released))

  // No day is lost, or counted twice.
  claim result.used + result.available + result.released == result.offered

  proof used_adds_up(pool)
  Totals {
    offered: pool.offered(),
    used: pool.covered.size,
    available: pool.available(),
    released: pool.shares.keys().sum(donor => Int(pool.released(donor))),
  }
}

spec fn Summary.describes(self, case: Case) -> Bool {
  @id == case.id
    and @recipient_id == case.recipient_id
    and (@status is :closed) == case.appeal.pool.is_closed
    and @details == case.appeal.details
    and @totals == Totals(case.appeal.pool)
}

fn Summary.new(db: State, case: Case) -> Summary {
  claim if succeeds { result.describes(case) }

  Appeal { details, opened_at, pool, .. } = case.appeal
  Summary {
    id: case.id,
    recipient_id: case.recipient_id,
    recipient: account.name_of(db, case.recipient_id),
    status: if pool.is_closed { :closed } else { :open },
    opened_at,
    details,
    totals: Totals(pool),
  }
}

export query list(user: User, db: State) -> List<Summary> {
  claim if access.cases(db, user) returns all {
    succeeds and result.size == all.size and every i, case in all { result[i].describes(case) }
  }

  access.cases(db, user).map(case => Summary(db, case))
}

export query one(user: User, db: State, id: Text) -> Summary {
  claim succeeds == permissions.may_run(db, user, id)
  claim if succeeds { result.describes(access.case(db, user, id)) }

  Summary(db, access.case(db, user, id))
}

export mutation open(
  user: User,
  edit db: State,
  edit tx: Tx,
  recipient_id: Text,
  details: Details,
) -> Text {
  // It's for the employee who was chosen, and starts with no donors.
  claim if succeeds {
    db.appeals.row(result)?.owner == recipient_id
      and identical(pool_at(db, result), Pool())
      and db.appeals.differs_only_at(old db.appeals, result)
  }

  permissions.check_may_open(user, recipient_id)
  people.check_works_here(tx, recipient_id)
  if db.has_open_appeal_for(recipient_id) {
    fail calls.invalid("{account.name_of(db, recipient_id)} already has an open appeal.")
  }

  id = tx.new_id()
  db.appeals.insert(id, Private(recipient_id, Appeal { details, opened_at: tx.now }))
  id
}

export mutation update(user: User, edit db: State, id: Text, change: Edit<Details>) -> Details {
  // Editing the details moves no day.
  claim identical(pool_at(db, id), pool_at(old db, id))
  claim db.appeals.differs_only_at(old db.appeals, id)
  claim db.appeals.row(id)?.owner == (old db).appeals.row(id)?.owner
  claim identical(sent_at(db, id), sent_at(old db, id))

  var case = access.case(db, user, id)
  if case.appeal.pool.is_closed { fail refusals.explain(:closed) }
  case.appeal.details = change.over(case.appeal.details)
  case.save(edit db)
  case.appeal.details
}

// Closing is final, so it's refused if the totals have changed since the officer saw them.
export mutation close(user: User, edit db: State, edit tx: Tx, id: Text, seen: Seen<Totals>) {
  spec was = pool_at(old db, id)
  claim succeeds
    == (permissions.may_run(old db, user, id) and not was.is_closed and seen.value == Totals(was))
  claim if succeeds {
    pool_at(db, id).is_closed
      and every donor: Text { pool_at(db, id).released(donor) == was.remaining(donor) }
  }

  claim identical(pool_at(db, id).shares, was.shares)
  claim identical(pool_at(db, id).covered, was.covered)
  claim only_changes_pool(old db, db, id)

  var case = access.case(db, user, id)
  totals = Totals(case.appeal.pool)
  case.appeal.pool.close() catch refusal { fail refusals.explain(refusal) }
  seen.check_unchanged(totals)
  case.save(edit db)
  thank_donors(edit tx, account.name_of(db, case.recipient_id), case.appeal.pool)
}

fn thank_donors(edit tx: Tx, recipient: Str, pool: Pool) {
  for donor_id, share in pool.shares {
    if share.offered > 0 {
      letters.tell_closed(edit tx, donor_id, recipient, Standing(pool, donor_id))
    }
  }
}
