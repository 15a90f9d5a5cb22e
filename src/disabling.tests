// A donor who is disabled can't withdraw, so their recipient mustn't be able to disable them.
import calls { Seen }
import test_tabs
import server/scenarios { TestClient }
import ./giving
import ./main { play }
import ./office { Office, open_for }
import ./people { id_of, invited }
import ./receiving
import ./roles { Role }

with scenarios

const refusal =
  "While you have an open appeal, another officer or admin has to disable or enable accounts."

fn disabled_names(officer: TestClient) -> List<Text> {
  officer.send(Server.people.list()).filter(it => it.is_disabled).map(it => Text(it.name))
}

test "a recipient can't lock a donor's days in, and is refused alike whoever they try" {
  rae_role = each(Role.officer, Role.admin)
  play(() => {
    office = Office(rae_role)
    (ann, _, _) = (office.donor("ann", 5), office.donor("bo", 0), invited("cy"))
    ids = ["ann", "bo", "cy", "olga", "rae"].map(name => id_of(office.olga, name))
    for id in ids + ["nobody"] {
      expect office.rae.send(Server.people.set_disabled(id, true)) fails e
        and e.kind is :forbidden
        and e.message == refusal
    }

    ann.send(Server.giving.withdraw(office.id, Seen.of(5), 5))
    expect office.rae.send(Server.receiving.mine()).map(it => it.available) == [0]
  })
}

test "an old screen can't disable or enable either, until the appeal closes" with test_tabs {
  play(() => {
    ((olga, _), (rae, rae_id)) = (invited("olga", :officer), invited("rae", :officer))
    (_, (_, cy_id)) = (invited("bo"), invited("cy"))
    tab = rae.open_tab("/people")
    tab.click("Change bo@example.com")
    office = Office { olga, rae, rae_id, id: open_for(olga, rae_id) }
    olga.send(Server.people.set_disabled(cy_id, true))

    tab.click("Disable")
    expect tab.screen().contains(refusal)
    tab.reload()
    tab.click("Change cy@example.com")
    tab.click("Enable")
    expect tab.screen().contains(refusal) and disabled_names(olga) == ["cy"]

    office.close()
    for (name, action) in [("bo", "Disable"), ("cy", "Enable")] {
      tab.click("Change {name}@example.com")
      tab.click(action)
    }

    expect disabled_names(olga) == ["bo"]
  })
}
