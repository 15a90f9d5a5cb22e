// An officer's list of appeals.
import fields
import icons { Icon }
import locale
import extra/data_table { DataTable, column }
import ../../src/appeals { Status, Summary }
import ./appeal_forms { OpenDialog }
import ./layout { Shell }
import ./parts { Named }

// The search only reads a row's fields, so this has the words on its badge.
data Line { summary: Summary, badge: Text }

Line is fields.Fields

view AppealsScreen() at "/appeals" in Shell {
  live summaries = await Server.appeals.list()
  live lines = @summaries.map(summary => Line {
    summary,
    badge: status_in_words(summary.status, summary.totals.available),
  })

  live columns = [
    column("summary.recipient", "For"),
    column("summary.status", "Status", cell_class: "card-top", also_shows: ["badge"]),
    column("summary.opened_at", "Opened"),
    column("summary.details.days_needed", "Needed"),
    column("summary.totals.offered", "Offered"),
    column("summary.totals.used", "Used"),
    column("summary.totals.available", "Available"),
  ]
  live table = data_table.table(
    @lines,
    it => it.summary.id,
    @columns,
    default_sort: "summary.status,-summary.opened_at",
  )
  var is_opening = false

  <title>"Appeals"</title>
  <header>
    <hgroup>
      <h1>"Appeals"</h1><p>"Everyone who has needed extra leave, and how their days stand."</p>
    </hgroup>
    <button class="primary" on.click={@is_opening = true}>
      <Icon name={icons.plus}/>"Open an appeal"
    </button>
  </header>
  <DataTable
    table={@table}
    label="Appeals"
    empty="There are no appeals yet. Open one when someone needs extra leave."
  >
    view cell(line, field) {
      summary = line.summary
      match field {
        "summary.recipient" => <a class="row-link" href="/appeals/{summary.id}">
          <Named name={summary.recipient}/>
        </a>
        "summary.status" => <StatusBadge
          status={summary.status}
          available={summary.totals.available}
        />
        "summary.opened_at" => "{locale.moment_date(summary.opened_at)}"
        else => "{@table.cell_text(line, field)}"
      }
    }
  </DataTable>
  if @is_opening { <OpenDialog on.close={@is_opening = false}/> }
}

fn status_in_words(status: Status, available: Int) -> Str {
  if status is :closed { "Closed" } else if available == 0 { "Needs days" } else { "Open" }
}

pub view StatusBadge(status: Status, available: Int) {
  live words = status_in_words(status, available)

  match status {
    :open if available == 0 => <span class="badge warning">{@words}</span>
    :open => <span class="badge success">{@words}</span>
    :closed => <span class="badge">{@words}</span>
  }
}
