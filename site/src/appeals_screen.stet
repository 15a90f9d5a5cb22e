// An officer's list of appeals.
import icons { Icon }
import locale
import extra/data_table { DataTable, column }
import ../../src/appeals { Status }
import ./appeal_forms { OpenDialog }
import ./layout { Shell }
import ./parts { Named }

view AppealsScreen() at "/appeals" in Shell {
  live summaries = await Server.appeals.list()
  live columns = [
    column("recipient", "For"),
    column("status", "Status", cell_class: "card-top"),
    column("opened_at", "Opened"),
    column("details.days_needed", "Needed"),
    column("totals.offered", "Offered"),
    column("totals.used", "Used"),
    column("totals.available", "Available"),
  ]
  live table =
    data_table.table(@summaries, it => it.id, @columns, default_sort: "status,-opened_at")
  var is_opening = false

  <title>"Appeals"</title>
  <header>
    <hgroup>
      <h1>"Appeals"</h1><p>"Everyone who has needed extra leave, and how their days stand."</p>
    </hgroup>
    <button class="primary" on.click={@is_opening = true}>
      <Icon name={icons.plus}/>"Open an appeal"
    </button>
  </header>
  <DataTable
    table={@table}
    label="Appeals"
    empty="There are no appeals yet. Open one when someone needs extra leave."
  >
    view cell(summary, field) {
      match field {
        "recipient" => <a class="row-link" href="/appeals/{summary.id}">
          <Named name={summary.recipient}/>
        </a>
        "status" => <StatusBadge status={summary.status} available={summary.totals.available}/>
        "opened_at" => "{locale.moment_date(summary.opened_at)}"
        else => "{@table.cell_text(summary, field)}"
      }
    }
  </DataTable>
  if @is_opening { <OpenDialog on.close={@is_opening = false}/> }
}

pub view StatusBadge(status: Status, available: Int) {
  match status {
    :open if available == 0 => <span class="badge warning">"Needs days"</span>
    :open => <span class="badge success">"Open"</span>
    :closed => <span class="badge">"Closed"</span>
  }
}
