// Where an officer runs one appeal.
import calls
import locale
import widgets/dialog
import ../../share/days { in_days }
import ../../src/appeals { Summary }
import ./absences_section { AbsencesSection }
import ./appeal_forms { EditDialog }
import ./appeals_screen { StatusBadge }
import ./donors_section { DonorsSection }
import ./layout { Shell }
import ./parts { Stat }
import ../../src/donors
import ../../src/absences

view AppealScreen(id: Text) at "/appeals/{id}" in Shell {
  live summary = await Server.appeals.one(id)
  live asked = await Server.donors.list(id)
  live covered = await Server.absences.list(id)
  live totals = @summary.totals
  live is_open = @summary.status is :open
  var is_editing = false

  <title>"Appeal for {@summary.recipient}"</title>
  <header>
    <hgroup>
      <h1>"Appeal for {@summary.recipient}"</h1>
      <p class="row">
        <StatusBadge status={@summary.status} available={@totals.available}/>
        "Opened on {locale.moment_date(@summary.opened_at)}"
      </p>
    </hgroup>
    if @is_open {
      <div class="row">
        <button on.click={@is_editing = true}>"Edit"</button>
        <CloseButton summary={@summary}/>
      </div>
    }
  </header>
  if not @summary.details.message.is_blank() { <p class="message">{@summary.details.message}</p> }
  <dl class="stats">
    <Stat label="Days needed" count={@summary.details.days_needed}/>
    <Stat label="Offered" count={@totals.offered}/>
    <Stat label="Used" count={@totals.used}/>
    if @is_open {
      <Stat label="Available" count={@totals.available}/>
    } else {
      <Stat label="Released" count={@totals.released}/>
    }
  </dl>

  // This list never shrinks, so the calendar can't vanish with days picked in it.
  if not @asked.is_empty() { <AbsencesSection summary={@summary} covered={@covered}/> }
  <DonorsSection summary={@summary} donors={@asked}/>
  if @is_editing {
    <EditDialog summary={@summary} on.close={@is_editing = false}/>
  }
}

view CloseButton(summary: Summary) {
  live decision = calls.deciding_on(summary.totals)

  <button
    on.click={
      is_sure = await dialog.confirm(
        "Close the appeal for {summary.recipient}?",
        detail: "The donors get back the {in_days(summary.totals.available)} still unused. An appeal can't be reopened, so enter any absences first.",
        accept: "Close and release",
        is_destructive: true,
      )
      if is_sure { await Server.appeals.close(summary.id, @decision.seen) }
    }
  >
    "Close appeal"
  </button>
}
