import test_tabs { BrowserTab, css }
import server/scenarios
import ./main { play }
import ./office { Office }
import ./people { invited, not_yet_joined }

with scenarios, test_tabs

// Bo is disabled, Dee is only invited, and Ann has 6 days on offer.
fn mixed_office() -> Office {
  office = Office()
  _ = (office.donor("ann", 6), not_yet_joined("dee"))
  office.olga.send(Server.people.set_disabled(invited("bo").1, true))
  office
}

fn names_found(tab: BrowserTab, words: Str) -> List<Text> {
  tab.type(css("[type=search]"), words)
  tab.texts(css("tbody .name"))
}

test "case 8: People is searched by role and account as they're shown, and not by days" {
  play(() => {
    tab = mixed_office().olga.open_tab("/people")
    expect names_found(tab, "Personnel officer") == ["olga"]
    expect names_found(tab, "officer") == ["olga"]
    expect names_found(tab, "Disabled") == ["bo"] and names_found(tab, "Invited") == ["dee"]
    expect names_found(tab, "Active") == ["Admin", "ann", "olga", "rae"]
    expect names_found(tab, "6").is_empty()
  })
}
