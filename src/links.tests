import test_tabs { css }
import server/scenarios { anonymous }
import ./main { play }
import ./helpers/accounts { signed_in }
import ./helpers/office { Office }

with scenarios, test_tabs

test "Your days opens the first screen, on a phone too" {
  set_time_limit(2m)
  width = each(1280, 390)
  play(() => {
    Office { olga, appeal, .. } = Office()
    ann = appeal.new_donor("ann", 5)
    for (client, address, current) in [
      (ann, Text("/account"), ""),
      (copy olga, Text("/appeals"), "Appeals"),
      (copy olga, Text("/appeals/{appeal.id}"), "Appeals"),
      (copy olga, Text("/deductions"), "Deductions"),
      (copy olga, Text("/people"), "People"),
    ] {
      tab = client.open_tab(address)
      expect tab.texts(css("header nav [aria-current=page]")).join(" ") == current
      tab.resize(width, 800)
      tab.click("Your days")
      expect tab.address() == "/" and tab.texts(css("h1")) == ["Your days"]
      expect tab.texts(css("header nav [aria-current=page]")) == ["Your days"]
      tab.close()
    }
  })
}

// The heading that a link leads to. That's its own name, unless it's listed here.
fn heading_for(link: Str, is_signed_in: Bool) -> Str {
  match link {
    "Donated Days Off" | "Go to your days" | "Back" => if is_signed_in {
      "Your days"
    } else {
      "Welcome"
    }
    "Get a new link" => "Forgot your password?"
    "rae rae" => "Appeal for rae"  // Her avatar is named too.
    else => link
  }
}

type Who = visitor | employee | recipient | officer | admin

// This finds the links by itself, and goes on to each screen that they lead to. It starts from
// those that no link does.
test "every link opens the screen that it names, wherever it is and whoever clicks it" {
  set_time_limit(5m)
  who = each(Who.all)
  play(() => {
    Office { olga, rae, appeal } = Office(rae_role: :officer)
    ann = appeal.new_donor("ann", 5)
    client = match who {
      :visitor => anonymous()
      :employee => ann
      :recipient => rae
      :officer => olga
      :admin => signed_in("admin")
    }

    var addresses: List<Text> = ["/", "/reset", "/nowhere", "/appeals/{appeal.id}"], done = 0
    tab = client.open_tab("/")
    while done < addresses.size {
      address = copy addresses[done]
      tab.visit(address)
      links = tab.texts(css("a")).map(text => css("a", text: text))
      expect not links.is_empty()
      for link in links {
        name = tab.name_of(link)
        tab.click(link)
        expect tab.texts(css("h1")) == [Text(heading_for(name, who is not :visitor))]
        if not addresses.has(tab.address()) { addresses.push(tab.address()) }
        tab.visit(address)
      }

      done += 1
    }
  })
}
