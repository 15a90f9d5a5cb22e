// Disabling a donor's account. Their offer stands and they can't withdraw it, so their recipient
// mustn't be the one to do it.
import calls { Seen }
import test_tabs { css }
import server/scenarios { TestClient, becomes_true, checkpoint, wait }
import ./giving
import ./main { play }
import ./people
import ./receiving
import ./roles { Role }
import ./helpers/accounts { id_of, joined, sign_in_by_form }
import ./helpers/calendar { february }
import ./helpers/office { Office, open_appeal }

with scenarios

const refusal =
  "While you have an open appeal, another officer or admin has to disable or enable accounts."

fn disabled_names(officer: TestClient) -> List<Text> {
  officer.send(Server.people.list()).filter(it => it.is_disabled).map(it => Text(it.name))
}

test "a recipient can't lock a donor's days in, and is refused alike whoever they try" {
  rae_role = each(Role.officer, Role.admin)
  play(() => {
    Office { olga, rae, appeal } = Office(rae_role)
    (ann, _, _) = (appeal.new_donor("ann", 5), appeal.new_donor("bo", 0), joined("cy"))
    ids = ["ann", "bo", "cy", "olga", "rae"].map(name => id_of(olga, name))
    for id in ids + ["nobody"] {
      expect rae.send(Server.people.set_disabled(id, true)) fails e
        and e.kind is :forbidden
        and e.message == refusal
    }

    ann.send(Server.giving.withdraw(appeal.id, Seen.of(5), 5))
    expect rae.send(Server.receiving.mine()).map(it => it.available) == [0]
  })
}

test "a recipient can't disable or enable from an old screen, until their appeal closes"
    with test_tabs {
  play(() => {
    (olga, rae) = (joined("olga", :officer), joined("rae", :officer))
    _ = (joined("bo"), joined("cy"))
    tab = rae.open_tab("/people")
    tab.click("Change bo@example.com")
    appeal = open_appeal(olga, "rae")
    olga.send(Server.people.set_disabled(id_of(olga, "cy"), true))

    tab.click("Disable")
    expect tab.screen().contains(refusal)
    tab.reload()
    tab.click("Change cy@example.com")
    tab.click("Enable")
    expect tab.screen().contains(refusal) and disabled_names(olga) == ["cy"]

    appeal.close()
    for (name, action) in [("bo", "Disable"), ("cy", "Enable")] {
      tab.click("Change {name}@example.com")
      tab.click(action)
    }

    expect disabled_names(olga) == ["bo"]
  })
}

test "a disabled donor's offer is drawn from until their limit is lowered, and they get no email" {
  play(() => {
    Office { olga, appeal, .. } = Office()
    _ = (appeal.new_donor("ann", 3), appeal.new_donor("bo", 3))
    olga.send(Server.people.set_disabled(id_of(olga, "bo"), true))
    appeal.enter([february(1), february(2)])
    appeal.set_limit("bo", from: 10, to: 1)
    appeal.enter([february(3), february(4)])
    expect appeal.enter([february(5)]) fails e
      and e.message == "No days are on offer, so nothing was entered."
    expect appeal.absences().map(it => "{it.date.day} {it.donor}")
      == ["4 ann", "3 ann", "2 bo", "1 ann"]

    wait(1m)
    since = checkpoint()
    appeal.close()
    wait(5m)
    expect since.outgoing_calls("MAIL ann@example.com").map(it => it.text.contains("has closed"))
      == [true]
    expect since.outgoing_calls("MAIL bo@example.com").is_empty()
  })
}

test "a donor's card is hidden while they're disabled, and comes back with what they had typed"
    with test_tabs {
  play(() => {
    Office { olga, appeal, .. } = Office()
    (tab, ann_id) = (appeal.new_donor("ann", 6).open_tab("/"), id_of(olga, "ann"))
    tab.type("Days to offer", "2")
    olga.send(Server.people.set_disabled(ann_id, true))
    expect becomes_true(1m, () => tab.is_visible("Your session has ended."))
    expect tab.title() == "Sign in again" and not tab.is_visible(css("article.card"))

    olga.send(Server.people.set_disabled(ann_id, false))
    sign_in_by_form(tab, "ann", "a-password")
    expect tab.is_visible(css("article.card"))
      and tab.is_visible("You offered 6 days of the 10 allowed")
    expect tab.value("Days to offer") == "2"
  })
}
