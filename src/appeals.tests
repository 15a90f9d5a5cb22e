import calls { ExportCall }
import test_tabs { css }
import server/scenarios { anonymous }
import ./main { play }
import ./people
import ./roles { Role }
import ./helpers/accounts { id_of, joined }
import ./helpers/office { Office, open_appeal }

with scenarios

fn opening(recipient_id: Str) -> ExportCall<Text> {
  Server.appeals.open(recipient_id, Details { days_needed: 12, message: "" })
}

test "only an officer opens an appeal, and only for someone else who works here" {
  play(() => {
    (olga, rae, _) = (joined("olga", :officer), joined("rae"), joined("lee"))
    (olga_id, rae_id, leaver_id) = (id_of(olga, "olga"), id_of(olga, "rae"), id_of(olga, "lee"))
    olga.send(Server.people.set_disabled(leaver_id, true))

    expect anonymous().send(opening(rae_id)) fails e and e.kind is :signed_out
    expect rae.send(opening(olga_id)) fails e and e.kind is :forbidden
    expect olga.send(opening(olga_id)) fails e and e.message.contains("Another officer")
    expect olga.send(opening(leaver_id)) fails e and e.message.contains("no longer has an account")
    expect olga.send(opening("nobody")) fails e and e.message.contains("no longer has an account")
    _ = olga.send(opening(rae_id))
  })
}

test "an employee has one open appeal at a time" {
  play(() => {
    Office { olga, appeal, .. } = Office()
    expect open_appeal(olga, "rae") fails e and e.message == "rae already has an open appeal."
    appeal.close()
    _ = open_appeal(olga, "rae")
    expect olga.send(Server.appeals.list()).map(it => it.status) == [:open, :closed]
  })
}

test "a closed appeal can't be edited, or closed again" {
  play(() => {
    Office { olga, appeal, .. } = Office()
    details = olga.send(Server.appeals.one(appeal.id)).details
    appeal.close()
    expect appeal.close() fails e and e.message.contains("has closed")
    expect olga.send(Server.appeals.update(appeal.id, Edit.of(details, details))) fails e
      and e.message.contains("has closed")
  })
}

test "an officer or an admin can't see into, edit or close their own appeal" {
  play(() => {
    Office { olga, rae, appeal } = Office(rae_role: each(Role.officer, Role.admin))
    Summary { id, details, totals, .. } = olga.send(Server.appeals.one(appeal.id))
    expect rae.send(Server.appeals.list()).is_empty()
    expect rae.send(Server.appeals.one(id)) fails e and e.message.contains("is for you")
    expect rae.send(Server.appeals.update(id, Edit.of(details, details))) fails e
      and e.kind is :forbidden
    expect rae.send(Server.appeals.close(id, Seen.of(totals))) fails e and e.kind is :forbidden
  })
}

// ## Through the page

test "an officer opens an appeal, corrects it and closes it" with test_tabs {
  play(() => {
    _ = joined("rae")
    tab = joined("olga", :officer).open_tab("/appeals")
    expect tab.screen().contains("There are no appeals yet.")
    tab.click("Open an appeal")
    tab.type("Who needs leave?", "ra")
    tab.click("rae (rae@example.com)")
    tab.type("Days needed, roughly", "0")
    tab.click("Open appeal")
    expect tab.is_visible("Enter a whole number of days, from 1 to 365.")
    tab.type("Days needed, roughly", "15")
    tab.click("Open appeal")
    expect tab.is_visible("Appeal for rae") and tab.texts(css("dd")) == ["15", "0", "0", "0"]

    tab.click("Edit")
    tab.type("Message to colleagues", "Rae is caring for her father.")
    tab.click("Save")
    expect tab.texts(css(".message")) == ["Rae is caring for her father."]

    tab.click("Close appeal")
    tab.click("Cancel")
    expect tab.is_visible("Needs days")
    tab.click("Close appeal")
    tab.click("Close and release")
    expect tab.is_visible("Closed") and not tab.is_visible("Edit")
  })
}

test "a message can have 600 characters, and no more" with test_tabs {
  play(() => {
    olga = Office().olga
    bo_id = id_of(olga, joined("bo").name)
    (too_long, refusal) = ("é".repeat(601), "Keep the message to 600 characters.")
    details = `{"days_needed": 5, "message": "` + too_long + `"}`
    call = `{"recipient_id": "` + bo_id + `", "details": ` + details + "}"
    expect olga.post("/_calls/appeals/open", call).contains(refusal)

    tab = olga.open_tab("/appeals")
    tab.click("Open an appeal")
    tab.type("Who needs leave?", "bo")
    tab.click("bo (bo@example.com)")
    tab.type("Days needed, roughly", "5")
    tab.type("Message to colleagues", too_long)
    tab.click("Open appeal")
    expect tab.is_visible(refusal) and olga.send(Server.appeals.list()).size == 1
    tab.type("Message to colleagues", "é".repeat(600))
    tab.click("Open appeal")
    expect tab.is_visible("Appeal for bo") and tab.texts(css(".message")) == ["é".repeat(600)]
  })
}

test "wherever an officer writes the message, they're told who reads it, and to agree it"
    with test_tabs {
  play(() => {
    Office { olga, appeal, .. } = Office()
    (address, button) = each((Text("/appeals"), "Open an appeal"), ("/appeals/{appeal.id}", "Edit"))
    tab = olga.open_tab(address)
    tab.click(button)
    expect tab.is_visible(
      "The colleagues you ask will read this. The employee isn't shown it, so agree its wording with them first."
    )
  })
}

test "an employee has no link to the appeals, and is told why at their address" with test_tabs {
  play(() => {
    tab = joined("ann").open_tab("/")
    expect not tab.is_visible("Appeals")
    tab.visit("/appeals")
    expect tab.is_visible("That's only for personnel officers.")
  })
}
