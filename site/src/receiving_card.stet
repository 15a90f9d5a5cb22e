// An appeal as its recipient sees it.
import icons { Icon }
import locale
import time { Date }
import ../../share/days { in_days }
import ../../src/views { RecipientView }

pub view ReceivingCard(appeal: RecipientView) {
  <article class="card halves">
    <div class="stack">
      if appeal.is_closed {
        <h3>"Your appeal has closed"</h3>
        <p>
          "Any unused days have gone back to your colleagues. If you need more time, talk to your personnel officer."
        </p>
      } else {
        <Available appeal={appeal}/>
      }
    </div>
    <div class="stack">
      <h3>"{in_days(appeal.covered.size)} covered"</h3>
      if not appeal.is_closed {
        <p class="muted">
          "Tell your personnel officer when you're away, and they'll enter it here."
        </p>
      }
      <CoveredDates dates={appeal.covered}/>
    </div>
  </article>
}

// More marks than this would fill the screen, and say no more than the number does.
const max_marks = 100

view Available(appeal: RecipientView) {
  <p class="available"><strong>{in_days(appeal.available)}</strong>" available to you"</p>
  if appeal.available <= max_marks {
    <span class="day-marks" aria-hidden="true">
      for i in 0..appeal.available key i { <i class="mark remaining"></i> }
    </span>
  }
  <p class="muted">"Colleagues can add days or withdraw unused ones, so this may change."</p>
  <p class="aside">
    <Icon name={icons.eye_off}/>"You won't be shown who gave, so you owe nobody anything."
  </p>
}

view CoveredDates(dates: List<Date>) {
  for month in Set.of(dates.map(date => date.with_day(1))) key month.day_number() {
    <h4>{locale.date(month, :month_and_year)}</h4>
    <div class="leaves">
      for date in dates.filter(it => it.with_day(1) == month) key date.day_number() {
        <span class="leaf"><small>{locale.date(date, :short_weekday)}</small>" {date.day}"</span>
      }
    </div>
  }
}
