// Where an officer enters absences, and sees whose day covered each.
import calls
import icons { Icon }
import locale
import time { Date }
import extra/data_table { column }
import widgets/dialog
import widgets/toasts
import ../../share/days { in_days, max_days_ago }
import ../../src/absences { Absence }
import ../../src/appeals { Summary }
import ./calendar { Calendar, local_today }

pub view AbsencesSection(summary: Summary, covered: List<Absence>) {
  <section id="absences">
    <hgroup>
      <h2>"Absences"</h2>
      if summary.status is :open {
        <p>
          "Pick the working days that {summary.recipient} was away. Each takes one donated day."
        </p>
      }
    </hgroup>
    <div class="beside">
      if summary.status is :open {
        <AbsenceForm summary={summary} covered={covered.map(it => it.date)}/>
      }
      <AbsenceTable id={summary.id} covered={covered}/>
    </div>
  </section>
}

view AbsenceForm(summary: Summary, covered: List<Date>) {
  var today = local_today()
  var shown = local_today()
  var ticked: List<Date> = []

  // Another officer may have entered a day since it was ticked here.
  live picked = @ticked.filter(date => not covered.has(date)).sorted()

  // The screen may be left open overnight.
  task keep_date {
    loop {
      await sleep(1m)
      @today = local_today()
    }
  }

  fn toggle(date: Date) {
    @ticked = if @picked.has(date) { @picked.filter(it => it != date) } else { @picked + [date] }
  }

  <form
    class="card"
    on.submit={
      count = @picked.size
      await Server.absences.enter(summary.id, @picked)
      @ticked = []
      toasts.show("Covered {in_days(count)} for {summary.recipient}.", kind: :success)
    }
  >
    <Calendar shown={edit @shown}>
      view day(date) {
        is_covered = covered.has(date)
        <button
          type="button"
          class="plain day"
          class.covered={is_covered}
          aria-label="{locale.date(date)}{if is_covered { ", covered" } else { "" }}"
          aria-pressed={@picked.has(date)}
          aria-current={if date == @today { "date" }}
          disabled={is_covered or not (0 <= time.days_between(date, @today) <= max_days_ago)}
          on.click={toggle(date)}
        >
          "{date.day}"
        </button>
      }
    </Calendar>
    <PickedDays picked={@picked} available={summary.totals.available}/>
    <button class="primary" disabled={@picked.is_empty()}>"Enter absence"</button>
  </form>
}

// The dates are spelled out, since some may be in a month that isn't showing.
view PickedDays(picked: List<Date>, available: Int) {
  live dates = locale.list(picked.map(date => locale.date(date, :month_and_day)))

  <p role="status" class={if picked.size > available { "danger" } else { "muted" }}>
    if picked.is_empty() {
      "The offers can cover {in_days(available)}."
    } else if picked.size > available {
      "{@dates}: that's {in_days(picked.size - available)} more than the offers can cover."
    } else {
      "{@dates}: that takes {in_days(picked.size)} and leaves {available - picked.size}."
    }
  </p>
}

view AbsenceTable(id: Str, covered: List<Absence>) {
  live columns = [
    column("date", "Day away"), column("donor", "Given by"), column("is_sent", "Payroll"),
    data_table.actions_column("Remove"),
  ]
  live table =
    data_table.table(covered, it => "{it.date}", @columns, default_sort: "-date", is_paged: false)

  <data_table.Table
    table={@table}
    label="Covered absences"
    empty="No absences have been entered."
    class="scrolling"
  >
    view cell(absence, field) {
      match field {
        "date" => "{locale.date(absence.date, :short_weekday)}, {locale.date(absence.date)}"
        "donor" => "{absence.donor}"
        "is_sent" => if absence.is_sent { <span class="badge success">"Sent"</span> }
        else => <RemoveButton id={id} absence={absence}/>
      }
    }
  </data_table.Table>
}

view RemoveButton(id: Str, absence: Absence) {
  live decision = calls.deciding_on(absence)
  live date = locale.date(absence.date)
  live refund = if absence.is_sent {
    " It has been sent to payroll, so the next run refunds it."
  } else {
    ""
  }

  <button
    class="ghost icon small"
    aria-label="Remove {@date}"
    on.click={
      is_sure = await dialog.confirm(
        "Remove the absence on {@date}?",
        detail: "This is for one that was entered by mistake. The day goes back to {absence.donor}.{@refund}",
        accept: "Remove absence",
        is_destructive: true,
      )
      if is_sure { await Server.absences.remove(id, @decision.seen) }
    }
  >
    <Icon name={icons.trash_2}/>
  </button>
}
