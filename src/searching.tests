import test_tabs { BrowserTab, css }
import server/scenarios
import ./main { play }
import ./people
import ./helpers/accounts { id_of, invite, joined }
import ./helpers/calendar { february }
import ./helpers/office { Office, open_appeal }

with scenarios, test_tabs

// Bo is disabled, Dee is only invited, and Ann has 6 days on offer.
fn mixed_office() -> Office {
  office = Office()
  _ = (office.appeal.new_donor("ann", 6), invite("dee"), joined("bo"))
  office.olga.send(Server.people.set_disabled(id_of(office.olga, "bo"), true))
  office
}

fn names_found(tab: BrowserTab, words: Str) -> List<Text> {
  tab.type(css("[type=search]"), words)
  tab.texts(css("tbody .name"))
}

test "People is searched by role and account as they're shown, and not by days" {
  play(() => {
    tab = mixed_office().olga.open_tab("/people")
    expect names_found(tab, "Personnel officer") == ["olga"]
    expect names_found(tab, "officer") == ["olga"]
    expect names_found(tab, "Disabled") == ["bo"] and names_found(tab, "Invited") == ["dee"]
    expect names_found(tab, "Active") == ["Admin", "ann", "olga", "rae"]
    expect names_found(tab, "6").is_empty()

    // Roles still sort by rank, and not by their titles.
    tab.click("Role")
    expect names_found(tab, "")[4..] == ["olga", "Admin"]
  })
}

const not_searched: [Str] = ["On offer", "Not yet sent", "Change"]

// These are the screens that have a search box. Each has a row in every state that it can show.
test "a search for what any cell shows finds its row" {
  set_time_limit(2m)
  screen = each("/people", "/appeals", "/deductions")
  play(() => {
    Office { olga, appeal, .. } = mixed_office()
    appeal.enter([february(1)])
    _ = open_appeal(olga, "dee")
    open_appeal(olga, "ann").close()

    tab = olga.open_tab(screen)
    table: Text = if screen == "/deductions" { "#monthly" } else { "main" }
    (headings, all_rows) = (tab.texts(css("{table} thead th")), tab.texts(css("{table} tbody tr")))
    cells = tab.texts(css("{table} tbody tr > :not(:has(.name)), {table} tbody .name"))
    expect not all_rows.is_empty() and cells.size == all_rows.size * headings.size
    for at, cell in cells {
      if not_searched.has(headings[at % headings.size]) { continue }
      tab.type(css("[type=search]"), cell)
      expect tab.texts(css("{table} tbody tr")).has(all_rows[at / headings.size])
    }
  })
}
