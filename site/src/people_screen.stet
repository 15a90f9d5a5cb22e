// The officers' list of accounts. For anyone else the query is refused, and they get the error
// page.
import fields
import icons { Icon }
import extra/data_table { DataTable, column }
import widgets/menus { Menu, MenuItem }
import ../../src/account
import ../../src/people { Person }
import ../../src/promised { Promised }
import ../../src/roles { Role }
import ./layout { Shell }
import ./parts { Named }
import ./people_forms { AddressDialog, InviteDialog, RenameDialog, title_of }
import ./promised_days { WithheldNote, days_for }

// The search only reads a row's fields, so `title` and `account` are the words that are shown.
data Line { person: Person, title: Text, account: Text, on_offer: Int?, not_yet_sent: Int? }

Line is fields.Fields

fn account_of(person: Person) -> Str {
  if person.is_disabled { "Disabled" } else if person.is_invited { "Invited" } else { "Active" }
}

view PeopleScreen() at "/people" in Shell {
  live everyone = await Server.people.list()
  live is_admin = await Server.account.is_admin()
  live totals = await Server.promised.totals()
  live lines = @everyone.map(person => Line {
    person,
    title: title_of(person.role),
    account: account_of(person),
    on_offer: days_for(@totals.on_offer, person.id),
    not_yet_sent: days_for(@totals.not_yet_sent, person.id),
  })

  live table =
    data_table.table(@lines, it => it.person.id, columns(@totals), default_sort: "person.name")
  var is_inviting = false
  var renaming_id: Text? = none
  var correcting_id: Text? = none

  <title>"People"</title>
  <header>
    <hgroup><h1>"People"</h1><p>"Everyone who can give or receive days."</p></hgroup>
    <button class="primary" on.click={@is_inviting = true}>
      <Icon name={icons.user_plus}/>"Invite someone"
    </button>
  </header>
  <WithheldNote totals={@totals}/>
  <DataTable table={@table} label="People">
    view cell(line, field) {
      person = line.person
      match field {
        "person.name" => <Named name={person.name}/>
        "person.email" => "{person.email}"
        "person.role" => "{line.title}"
        "account" if person.is_disabled => <span class="badge">{line.account}</span>
        "account" if person.is_invited => <span class="badge warning">{line.account}</span>
        "account" => <span class="badge success">{line.account}</span>
        "on_offer" | "not_yet_sent" => "{@table.cell_text(line, field)}"
        else => <PersonMenu
          person={person}
          is_admin={@is_admin}
          on.rename={@renaming_id = person.id}
          on.correct_address={@correcting_id = person.id}
        />
      }
    }
  </DataTable>
  if @is_inviting {
    <InviteDialog is_admin={@is_admin} on.close={@is_inviting = false}/>
  }
  if @everyone.first_where(it => @renaming_id == it.id) is some(person) {
    <RenameDialog person={person} on.close={@renaming_id = none}/>
  }
  if @everyone.first_where(it => @correcting_id == it.id) is some(person) {
    <AddressDialog person={person} on.close={@correcting_id = none}/>
  }
}

fn columns(totals: Promised) -> List<data_table.Column> {
  var all: List<data_table.Column> = [
    column("person.name", "Name"),
    column("person.email", "Email"),
    column("person.role", "Role", also_shows: ["title"]),
    column("account", "Account", sortable: false),
  ]
  if totals.on_offer is not none { all.push(column("on_offer", "On offer", searchable: false)) }
  if totals.not_yet_sent is not none {
    all.push(column("not_yet_sent", "Not yet sent", searchable: false))
  }

  all.push(data_table.actions_column("Change"))
  all
}

view PersonMenu(person: Person, is_admin: Bool, on.rename, on.correct_address) {
  <Menu class="ghost icon small" aria-label="Change {person.email}">
    view label() { <Icon name={icons.ellipsis}/> }
    <MenuItem on.click={on.rename()}>"Rename"</MenuItem>
    if person.may_change {
      for role in Role.all.filter(it => is_admin and it != person.role) key role {
        <MenuItem on.click={await Server.people.set_role(person.id, role)}>
          "Make {role.name}"
        </MenuItem>
      }
      <MenuItem on.click={await Server.people.set_disabled(person.id, not person.is_disabled)}>
        if person.is_disabled { "Enable" } else { "Disable" }
      </MenuItem>
      if person.is_invited {
        if is_admin {
          <MenuItem on.click={on.correct_address()}>"Correct address"</MenuItem>
        }
        <MenuItem on.click={await Server.people.withdraw(person.id)}>"Cancel invitation"</MenuItem>
      }
    }
  </Menu>
}
