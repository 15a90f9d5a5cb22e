// The days to take off each donor's vacation balance, for payroll.
import time { YearMonth }
import server/backend { User }
import ./access
import ./account
import ./state { State }

pub data Deduction {
  donor_id: Text,
  name: Text,
  in_month: Int = 0,
  in_all: Int = 0,
  on_offer: Int = 0,
}

// An officer's own appeals are left out, since the figures would show them who gave.
pub data Report { rows: List<Deduction>, omits_own: Bool }

export query report(user: User, db: State, month: YearMonth) -> Report {
  var by_donor = Map<Text, Deduction>()
  for case in access.cases(db, user) {
    pool = case.appeal.pool
    for donor_id, share in pool.shares {
      edit row = by_donor.get_or_insert(donor_id, Deduction {
        donor_id,
        name: account.name_of(db, donor_id),
      })

      row.in_month += pool.covered.count(
        (date, giver) => giver == donor_id and date.year_month() == month
      )
      row.in_all += share.used
      row.on_offer += pool.remaining(donor_id)
    }
  }

  Report {
    rows: by_donor.values().filter(row => row.in_all > 0 or row.on_offer > 0),
    omits_own: db.appeals.count_by(it => it.recipient, user.id) > 0,
  }
}
