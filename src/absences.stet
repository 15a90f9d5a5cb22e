// The absences that an officer enters, each of which takes a day from a donor.
import calls { Seen }
import fields
import time { Date }
import server/backend { Now, User }
import ../share/days { max_days_ago }
import ./access
import ./account
import ./appeal { Appeal }
import ./dates { has_begun, in_words }
import ./permissions
import ./pool { gives_back_a_day, only_changes_date }
import ./refusals
import ./rules
import ./saved_rows { only_changes_pool, pool_at, sent_at }
import ./state { State }

// A removal is given this as it was seen, so it's refused if the officer wasn't told of a refund.
pub data Absence { date: Date, donor: Text, is_sent: Bool = false }

pub Absence is fields.Fields

fn Absence.new(db: State, appeal: Appeal, date: Date, donor_id: Str) -> Absence {
  Absence { date, donor: account.name_of(db, donor_id), is_sent: appeal.sent.get(date) == donor_id }
}

// The latest comes first.
export query list(user: User, db: State, id: Text) -> List<Absence> {
  spec saved = pool_at(db, id).covered
  claim succeeds == permissions.may_run(db, user, id)
  claim if succeeds {
    result.size == saved.size and every date, giver in saved {
      any absence in result {
        absence.date == date
          and db.names.row(giver) == absence.donor
          and absence.is_sent == (sent_at(db, id).get(date) == giver)
      }
    }
  }

  appeal = access.case(db, user, id).appeal
  all = appeal.pool.covered.map((date, donor_id) => Absence(db, appeal, date, donor_id))
  all.sorted_by(absence => absence.date).reversed()
}

export mutation enter(user: User, now: Now, edit db: State, id: Text, dates: List<Date>) {
  spec was = pool_at(old db, id)
  claim if succeeds {
    every date: Date {
      pool_at(db, id).covered.has(date) == (was.covered.has(date) or dates.has(date))
    }
  }

  claim every date, donor in was.covered { pool_at(db, id).covered.get(date) == donor }
  claim rules.is_drawn_evenly(was, pool_at(db, id))
  claim every donor: Text {
    pool_at(db, id).share(donor).offered == was.share(donor).offered
  }

  claim rules.recipient_is_not_added((old db).appeals.row(id), db.appeals.row(id))
  claim only_changes_pool(old db, db, id) and pool_at(db, id).is_closed == was.is_closed

  var case = access.case(db, user, id)
  if dates.is_empty() { fail calls.invalid("Pick the days that they were away.") }
  for date in dates {
    check_has_happened(date, now)

    // This finds a date that an earlier appeal covered, too.
    if db.appeals.find(it => it.absence, (case.recipient_id, date)) is not none {
      fail refusals.explain(:already_covered(date))
    }
  }

  case.appeal.pool.cover_all(dates) catch refusal { fail refusals.explain(refusal) }

  // These steps keep the proof quick.
  prove every donor: Text {
    case.appeal.pool.share(donor).offered == was.share(donor).offered
  }

  prove rules.is_drawn_evenly(was, case.appeal.pool)
  case.save(edit db)
}

fn check_has_happened(date: Date, now: Moment) {
  if not has_begun(date, now) {
    fail calls.invalid("{in_words(date)} hasn't come yet. Enter absences as they happen.")
  }

  earliest_today = time.date(now - 12h)
  if time.days_between(date, earliest_today) > max_days_ago {
    fail calls.invalid("{in_words(date)} is over a year ago.")
  }
}

// This works after closing too, so that a mistake never costs a donor a day.
export mutation remove(user: User, edit db: State, id: Text, seen: Seen<Absence>) {
  spec was = pool_at(old db, id)
  claim if succeeds {
    was.covered.get(seen.value.date) is some(donor)
      and not pool_at(db, id).covered.has(seen.value.date)
      and only_changes_date(was, pool_at(db, id), seen.value.date)
      and gives_back_a_day(was, pool_at(db, id), donor)
  }

  claim only_changes_pool(old db, db, id)

  // An officer whose removal brings a refund had been shown that the absence was sent.
  claim if succeeds {
    seen.value.is_sent
      == (sent_at(old db, id).get(seen.value.date) == was.covered.get(seen.value.date))
  }

  var case = access.case(db, user, id)
  date = seen.value.date
  donor_id = case.appeal.pool.covered.get(date) else fail refusals.explain(:not_covered)
  seen.check_unchanged(Absence(db, case.appeal, date, donor_id))
  case.appeal.pool.uncover(date) catch refusal { fail refusals.explain(refusal) }
  case.save(edit db)

  // These steps keep the proof quick.
  prove rules.details_stay((old db).appeals.row(id), db.appeals.row(id))
  prove identical(sent_at(db, id), sent_at(old db, id))
}
