// The officer's table of an appeal's donors.
import avatar { Avatar }
import fields
import icons { Icon }
import extra/data_table { column }
import ../../src/appeals { Summary }
import ../../src/donors { Donor }
import ../../src/people { Person }
import ./day_marks { DayMarks }
import ./donor_forms { AskDialog, LimitDialog }

// It has the email address, since two donors may share a name.
data Line { donor: Donor, email: Text, has_left: Bool }

Line is fields.Fields

// A donor whose invitation was canceled isn't among the people, and has no address.
fn lines_for(donors: [Donor], everyone: [Person]) -> List<Line> {
  people_by_id = Map.of(everyone, person => (person.id, person))
  donors.map(donor => {
    person = people_by_id.get(donor.id)
    Line { donor, email: person?.email else "", has_left: person?.is_disabled else true }
  })
}

pub view DonorsSection(summary: Summary, donors: List<Donor>) {
  live is_open = summary.status is :open
  live everyone = Server.people.list()
  live lines = @everyone.map(all => lines_for(donors, all))
  live table =
    data_table.table(@lines, it => it.donor.id, columns(@is_open), default_sort: "donor.name")
  var is_asking = false
  var editing_id: Text? = none

  <section id="donors">
    <header>
      <hgroup>
        <h2>"Donors"</h2>
        <p>"{summary.recipient} is never shown these names."</p>
      </hgroup>
      if @is_open {
        <button class.primary={donors.is_empty()} on.click={@is_asking = true}>
          <Icon name={icons.user_plus}/>"Ask colleagues"
        </button>
      }
    </header>
    if @everyone.failure is some(failure) { <p class="alert">{failure.message}</p> }
    <data_table.Table table={@table} label="Donors" empty="Nobody has been asked to give.">
      view cell(line, field) {
        donor = line.donor
        match field {
          "donor.name" => <DonorName line={line} is_open={@is_open}/>
          "marks" => <DayMarks days={donor.days}/>
          "actions" => <button
            class="ghost icon small"
            aria-label="Change the limit for {donor.name}"
            on.click={@editing_id = donor.id}
          >
            <Icon name={icons.pencil}/>
          </button>
          else => "{@table.cell_text(line, field)}"
        }
      }
    </data_table.Table>
    if donors.size > 10 {
      <data_table.Footer table={@table} label="Pages of donors"/>
    }
  </section>
  if @is_asking {
    <AskDialog summary={summary} donors={donors} on.close={@is_asking = false}/>
  }
  if @lines?.first_where(it => @editing_id == it.donor.id) is some(line) {
    <LimitDialog
      id={summary.id}
      donor={line.donor}
      email={line.email}
      on.close={@editing_id = none}
    />
  }
}

fn columns(is_open: Bool) -> List<data_table.Column> {
  var all: List<data_table.Column> = [
    column("donor.name", "Colleague"),
    column("marks", "Days", cell_class: "wide-only", has_data: false),
    column("donor.days.allowed", "Limit"),
    column("donor.days.offered", "Offered"),
    column("donor.days.used", "Used"),
  ]
  if is_open {
    all.extend([column("donor.days.remaining", "Remaining"), data_table.actions_column("Change")])
  } else {
    all.push(column("donor.days.released", "Released"))
  }

  all
}

// A column for the address would push the figures off the screen.
view DonorName(line: Line, is_open: Bool) {
  <div class="person">
    <Avatar name={line.donor.name}/>
    <div>
      <span class="person">
        <span class="name">{line.donor.name}</span>
        if line.donor.is_next { <span class="badge primary">"Gives next"</span> }
        if line.has_left and is_open { <span class="badge warning">"Account disabled"</span> }
      </span>
      if not line.email.is_empty() { <small class="address muted">{line.email}</small> }
    </div>
  </div>
}
