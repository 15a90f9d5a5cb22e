// The monthly table of each donor's days, which is for reference. It deducts nothing, and is named
// for the screen that it's on. Payroll is told by payroll.stet.
import time { YearMonth }
import server/backend { User }
import ./access { Case }
import ./account
import ./state { State }

// One donor's days.
pub data MonthlyRow {
  donor_id: Text,
  name: Text,
  in_month: Int = 0,
  in_all: Int = 0,
  on_offer: Int = 0,
}

// An officer's own appeals are left out, since the figures would show them who gave.
pub data Report { rows: List<MonthlyRow>, omits_own: Bool }

spec data Figures { in_month: Int, in_all: Int, on_offer: Int }

// What the table should say of a donor, counted from the absences themselves.
spec fn recounted(cases: [Case], donor: Text, month: YearMonth) -> Figures {
  Figures {
    in_month: cases.sum(case => {
      case.appeal.pool.covered.count((date, giver) => giver == donor and date.year_month() == month)
    }),
    in_all: cases.sum(case => case.appeal.pool.covered.values().count(giver => giver == donor)),
    on_offer: cases.sum(case => Int(case.appeal.pool.remaining(donor))),
  }
}

spec fn figures(row: MonthlyRow?) -> Figures {
  Figures {
    in_month: row?.in_month else 0,
    in_all: row?.in_all else 0,
    on_offer: row?.on_offer else 0,
  }
}

export query report(user: User, db: State, month: YearMonth) -> Report {
  claim if access.cases(db, user) returns all {
    succeeds and every row in result.rows { figures(row) == recounted(all, row.donor_id, month) }
  }

  // Nobody is listed twice, and nobody is left out.
  claim if succeeds { result.rows.all_distinct(row => row.donor_id) }
  claim if succeeds and access.cases(db, user) returns all {
    every donor: Text {
      recounted(all, donor, month) == figures(none)
        or any row in result.rows { row.donor_id == donor }
    }
  }

  // A report that leaves an appeal out says so.
  claim if succeeds {
    result.omits_own == any id: Text { db.appeals.row(id)?.owner == user.id }
  }

  var by_donor = Map<Text, MonthlyRow>()
  cases = access.cases(db, user)
  for done, case in cases {
    invariant every donor, row in by_donor { row.donor_id == donor }
    invariant every donor: Text {
      figures(by_donor.get(donor)) == recounted(cases[..done], donor, month)
    }

    pool = case.appeal.pool
    for donor_id, share in pool.shares {
      invariant every donor, row in by_donor { row.donor_id == donor }
      invariant every donor: Text {
        figures(by_donor.get(donor))
          == recounted(cases[..if _rest.has(donor) { done } else { done + 1 }], donor, month)
      }

      edit row = by_donor.get_or_insert(donor_id, MonthlyRow {
        donor_id,
        name: account.name_of(db, donor_id),
      })

      row.in_month += pool.covered.count(
        (date, giver) => giver == donor_id and date.year_month() == month
      )
      row.in_all += share.used
      row.on_offer += pool.remaining(donor_id)
    }
  }

  // So a row that's filtered out has no days in the month.
  prove every donor: Text {
    0 <= recounted(cases, donor, month).in_month <= recounted(cases, donor, month).in_all
  }

  Report {
    rows: by_donor.values().filter(row => row.in_all > 0 or row.on_offer > 0),
    omits_own: db.has_appeal_for(user.id),
  }
}
