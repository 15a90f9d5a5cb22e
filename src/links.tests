import test_tabs { BrowserTab, css }
import server/scenarios
import ./main { play }
import ./office { Office }

with scenarios, test_tabs

test "case 6: Your days opens the first screen, on a phone too" {
  set_time_limit(2m)
  width = each(1280, 390)
  play(() => {
    office = Office()
    ann = office.donor("ann", 5)
    for (client, address) in [
      (ann, Text("/account")),
      (copy office.olga, Text("/appeals")),
      (copy office.olga, Text("/appeals/{office.id}")),
      (copy office.olga, Text("/deductions")),
      (copy office.olga, Text("/people")),
    ] {
      tab = client.open_tab(address)
      tab.resize(width, 800)
      tab.click("Your days")
      expect tab.address() == "/" and tab.texts(css("h1")) == ["Your days"]
      expect tab.texts(css("nav [aria-current]")) == ["Your days"]
      tab.close()
    }
  })
}
