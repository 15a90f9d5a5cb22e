// How a claim looks inside a saved appeal or run, whoever is asking. These are all spec functions,
// so no code that runs can call them.
import time { Date }
import server/private_rows { Private }
import ./appeal { Appeal }
import ./pool { Pool }
import ./rules
import ./run { Run }
import ./state { State }

pub spec fn saved_appeal(stored: Private<Appeal>) -> Appeal? {
  stored.read(private_rows.read_as(stored.owner))
}

pub spec fn saved_pool(stored: Private<Appeal>) -> Pool {
  stored.read(private_rows.read_as(stored.owner))?.pool else Pool()
}

pub spec fn pool_at(db: State, id: Text) -> Pool {
  stored = db.appeals.row(id) else return Pool()
  saved_pool(stored)
}

pub spec fn saved_sent(stored: Private<Appeal>) -> Map<Date, Text> {
  stored.read(private_rows.read_as(stored.owner))?.sent else Map()
}

pub spec fn sent_at(db: State, id: Text) -> Map<Date, Text> {
  stored = db.appeals.row(id) else return Map()
  saved_sent(stored)
}

pub spec fn saved_run(stored: Private<Run>) -> Run? {
  stored.read(private_rows.read_as(stored.owner))
}

pub spec fn run_at(db: State, number: Int) -> Run? { saved_run(try db.runs.row(number)) }

pub spec fn has_open_appeal(db: State, user_id: Text) -> Bool {
  any id: Text {
    db.appeals.row(id)?.owner == user_id and not pool_at(db, id).is_closed
  }
}

// Payroll has charged them for a date that they no longer cover.
pub spec fn awaits_refund(stored: Private<Appeal>, donor_id: Text) -> Bool {
  any date, charged in saved_sent(stored) {
    charged == donor_id and saved_pool(stored).covered.get(date) != donor_id
  }
}

// This appeal keeps its recipient, its details and what was sent, and no other changes at all.
pub spec fn only_changes_pool(was: State, now: State, id: Text) -> Bool {
  now.appeals.differs_only_at(was.appeals, id)
    and now.appeals.row(id)?.owner == was.appeals.row(id)?.owner
    and rules.details_stay(was.appeals.row(id), now.appeals.row(id))
    and rules.sent_stays(was.appeals.row(id), now.appeals.row(id))
}
