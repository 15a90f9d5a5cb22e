// The officer's table of an appeal's donors.
import icons { Icon }
import extra/data_table { column }
import ../../src/appeals { Summary }
import ../../src/donors { Donor }
import ../../src/people
import ./day_marks { DayMarks }
import ./donor_forms { AskDialog, LimitDialog }
import ./parts { Named }

pub view DonorsSection(summary: Summary, donors: List<Donor>) {
  live is_open = summary.status is :open
  live table = data_table.table(donors, it => it.id, columns(@is_open), default_sort: "name")
  var is_asking = false
  var editing_id: Text? = none

  <section id="donors">
    <header>
      <hgroup>
        <h2>"Donors"</h2>
        <p>"{summary.recipient} is never shown these names."</p>
      </hgroup>
      if @is_open {
        <button class.primary={donors.is_empty()} on.click={@is_asking = true}>
          <Icon name={icons.user_plus}/>"Ask colleagues"
        </button>
      }
    </header>
    <data_table.Table table={@table} label="Donors" empty="Nobody has been asked to give.">
      view cell(donor, field) {
        match field {
          "name" => <DonorName donor={donor} is_open={@is_open}/>
          "marks" => <DayMarks days={donor.days}/>
          "actions" => <button
            class="ghost icon small"
            aria-label="Change the limit for {donor.name}"
            on.click={@editing_id = donor.id}
          >
            <Icon name={icons.pencil}/>
          </button>
          else => "{@table.cell_text(donor, field)}"
        }
      }
    </data_table.Table>
    if donors.size > 10 {
      <data_table.Footer table={@table} label="Pages of donors"/>
    }
  </section>
  if @is_asking {
    <AskDialog summary={summary} donors={donors} on.close={@is_asking = false}/>
  }
  if donors.first_where(it => @editing_id == it.id) is some(donor) {
    <LimitDialog id={summary.id} donor={donor} on.close={@editing_id = none}/>
  }
}

fn columns(is_open: Bool) -> List<data_table.Column> {
  var all: List<data_table.Column> = [
    column("name", "Colleague"),
    column("marks", "Days", cell_class: "wide-only", has_data: false),
    column("days.allowed", "Limit"),
    column("days.offered", "Offered"),
    column("days.used", "Used"),
  ]
  if is_open {
    all.extend([column("days.remaining", "Remaining"), data_table.actions_column("Change")])
  } else {
    all.push(column("days.released", "Released"))
  }

  all
}

view DonorName(donor: Donor, is_open: Bool) {
  live everyone = Server.people.list()
  live has_left =
    @everyone is some(all) and not all.any(it => it.id == donor.id and not it.is_disabled)

  <span class="person">
    <Named name={donor.name}/>
    if donor.is_next { <span class="badge primary">"Gives next"</span> }
    if @has_left and is_open { <span class="badge warning">"Account disabled"</span> }
  </span>
}
