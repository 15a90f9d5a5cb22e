// One month, whose days the caller draws.
import icons { Icon }
import locale
import time { Date }

pub fn local_today() -> Date { locale.local_date(Clock.now()) else time.date(Clock.now()) }

// `shown` is any day of the month to show.
pub view Calendar(edit shown: Date, day: view(Date)) {
  live first = @shown.with_day(1)
  live dates = @first.through(@shown.with_day(31))
  live blanks = (@first.weekday() - locale.first_weekday()).floor_mod(7)

  <div class="calendar">
    <MonthStepper shown={edit @shown}/>
    <div class="month">
      for column in 0..7 key column {
        <small>
          {locale.weekday_name((locale.first_weekday() + column - 1) % 7 + 1, short: true)}
        </small>
      }
      for blank in 0..@blanks key blank { <span></span> }
      for date in @dates key date.day_number() { day(date) }
    </div>
  </div>
}

pub view MonthStepper(edit shown: Date) {
  fn turn(months: Int) { @shown = @shown.with_day(1).plus_months(months) else return }

  <div class="row month-stepper">
    <h3 aria-live="polite">{locale.date(@shown, :month_and_year)}</h3>
    <button type="button" class="ghost icon end" aria-label="Previous month" on.click={turn(-1)}>
      <Icon name={icons.chevron_left}/>
    </button>
    <button type="button" class="ghost icon" aria-label="Next month" on.click={turn(1)}>
      <Icon name={icons.chevron_right}/>
    </button>
  </div>
}
