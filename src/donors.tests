import calls { Seen }
import test_tabs { css, in_row }
import server/scenarios { TestClient, becomes_true, checkpoint, wait }
import ./giving
import ./main { play }
import ./people
import ./helpers/accounts { accept, correct_address, id_of, invite, joined, signed_in }
import ./helpers/calendar { february }
import ./helpers/office { Office, TestAppeal, days_of, open_appeal }
import ./helpers/screens { rows }

with scenarios

test "nobody is asked if one of them is the recipient, unknown or already asked" {
  play(() => {
    Office { olga, appeal, .. } = Office()
    (id, rae_id) = (appeal.id, appeal.recipient_id)
    (ann_id, bo_id) = (id_of(olga, joined("ann").name), id_of(olga, joined("bo").name))
    appeal.ask("ann", 5)
    for (other, reason) in [
      (rae_id, "their own appeal"),
      (Text("nobody"), "no longer has"),
      (ann_id, "already been asked"),
    ] {
      expect olga.send(Server.donors.ask(id, [bo_id, other], 2)) fails e
        and e.message.contains(reason)
    }

    expect olga.send(Server.donors.set_limit(id, rae_id, Edit.of(0, 3))) fails e
      and e.kind is :not_found
    expect olga.send(Server.donors.list(id)).map(it => "{it.name} {it.days.allowed}") == ["ann 5"]
  })
}

test "an old screen doesn't overwrite a limit" {
  play(() => {
    appeal = Office().appeal
    _ = appeal.new_donor("ann", 0, limit: 5)
    appeal.set_limit("ann", from: 5, to: 2)
    expect appeal.set_limit("ann", from: 5, to: 9) fails e and e.code == "changed_elsewhere"
  })
}

test "an officer asks one colleague and then the rest, and changes a limit" with test_tabs {
  play(() => {
    Office { olga, appeal, .. } = Office()
    _ = (joined("ann"), joined("bo"))
    tab = olga.open_tab("/appeals/{appeal.id}")
    tab.click("Ask colleagues")
    tab.type("Days that each may give", "5")
    tab.click("Ask")
    expect tab.is_visible("Choose at least one colleague.")
    tab.type("Colleagues", "ann")
    tab.click("ann (ann@example.com)")
    tab.click("Ask")

    // That leaves the admin, Bo and Olga herself.
    tab.click("Ask colleagues")
    tab.click("Choose all 3")
    tab.type("Days that each may give", "2")
    tab.click("Ask")
    tab.click("Change the limit for bo")
    tab.type("Days that they may give", "7")
    tab.click("Save")
    expect tab.texts(css("#donors .name")) == ["Admin", "ann", "bo", "olga"]
    expect tab.texts(css("#donors tbody tr > :nth-child(3)")) == ["2", "5", "7", "2"]

    olga.send(Server.people.set_disabled(id_of(olga, "bo"), true))
    tab.reload()
    expect tab.texts(css("#donors .badge")) == ["Account disabled"]
  })
}

test "a limit can be 365 days, and no more" with test_tabs {
  play(() => {
    Office { olga, appeal, .. } = Office()
    (ann, ann_id) = (appeal.new_donor("ann", 0), id_of(olga, "ann"))
    too_high =
      `{"id": "` + appeal.id + `", "donor_id": "` + ann_id + `", "change": {"was": 10, "now": 366}}`
    expect olga.post("/_calls/donors/set_limit", too_high).contains("from 0 to 365")

    tab = olga.open_tab("/appeals/{appeal.id}")
    tab.click("Change the limit for ann")
    tab.type("Days that they may give", "366")
    tab.click("Save")
    expect tab.is_visible("Enter a whole number of days, from 0 to 365.")
    expect days_of(ann).allowed == 10
    tab.type("Days that they may give", "365")
    tab.click("Save")
    expect days_of(ann).allowed == 365
  })
}

test "a donor whose limit was cut to 0 can be asked again, and keeps their place in a tie"
    with test_tabs {
  play(() => {
    (Office { olga, appeal, .. }, since) = (Office(), checkpoint())
    (ann, _) = (appeal.new_donor("ann", 3), appeal.new_donor("bo", 3))
    anns = ann.open_tab("/")
    appeal.set_limit("ann", from: 10, to: 0)
    expect becomes_true(15s, () => anns.count(css(".card")) == 0)

    appeal.ask("ann", 4)
    expect becomes_true(15s, () => anns.is_visible("You may give up to 4 days"))
    expect days_of(ann).offered == 0
    wait(1m)
    letters =
      since.outgoing_calls("MAIL ann@example.com").filter(it => it.text.contains("may offer"))
    expect letters.size == 2 and letters[1].text.contains("up to 4 days")

    ann.send(Server.giving.offer(appeal.id, Seen.of(0), 3))
    appeal.enter([february(1)])
    tab = olga.open_tab("/appeals/{appeal.id}")
    expect rows(tab, "#donors")
      == ["ann ann@example.com | 4 | 3 | 1 | 2", "bo Gives next bo@example.com | 10 | 3 | 0 | 3"]
    expect rows(tab, "#absences") == ["Mon, Feb 1, 2027 | ann"]
  })
}

// ## Donors who share a name

fn rename(officer: TestClient, mailbox: Text, name: Text) {
  _ = officer.send(Server.people.rename(id_of(officer, mailbox), Edit.of(mailbox, name)))
}

test "an officer tells two donors called Ann Lee apart by their addresses" with test_tabs {
  set_time_limit(2m)
  play(() => {
    Office { olga, rae, appeal } = Office()
    (ann, alee) = (appeal.new_donor("ann", 5), appeal.new_donor("alee", 5))
    for mailbox in ["ann", "alee"] { rename(olga, mailbox, "Ann Lee") }
    (tab, raes) = (olga.open_tab("/appeals/{appeal.id}"), rae.open_tab("/"))
    expect rows(tab, "#donors") == [
      "Ann Lee Gives next ann@example.com | 10 | 5 | 0 | 5",
      "Ann Lee alee@example.com | 10 | 5 | 0 | 5",
    ]

    tab.click(in_row("alee@example.com", "Change the limit for Ann Lee"))
    expect tab.count(css("dialog", showing: "alee@example.com")) == 1
    tab.type("Days that they may give", "2")
    tab.click("Save")
    expect days_of(alee).offered == 2 and days_of(ann).offered == 5

    appeal.close()
    tab.reload()
    expect rows(tab, "#donors")
      == ["Ann Lee ann@example.com | 10 | 5 | 0 | 5", "Ann Lee alee@example.com | 2 | 2 | 0 | 2"]

    raes.visit("/appeals/{appeal.id}")
    expect raes.is_visible("That's only for personnel officers.")
    expect not ["ann@", "alee@"].any(address => raes.received_text().contains(address))
  })
}

// Whoever is `replaced` had their invitation canceled, and their address is now someone else's.
table Account | email: Str {
  active      | "active@example.com"
  disabled    | "disabled@example.com"
  waiting     | "waiting@example.com"
  corrected   | "right@example.com"
  canceled    | ""
  replaced    | ""
}

// Asks a colleague called Lee for each kind of account, and gives them limits of 1, 2, 3 and so on.
fn ask_namesakes(appeal: TestAppeal, admin: TestClient) {
  for account in Account.all {
    invitee = invite(account.name)
    if account is :active | :disabled { expect accept(invitee.code()) }
    id = invitee.id
    rename(admin, account.name, "Lee")
    appeal.ask(account.name, Int(account) + 1)
    match account {
      :active | :waiting => {}
      :disabled => admin.send(Server.people.set_disabled(id, true))
      :corrected => {
        _ = open_appeal(admin, account.name)
        _ = correct_address(admin, id, "corrected", "right")
      }
      :canceled | :replaced => admin.send(Server.people.withdraw(id))
    }
  }

  _ = invite("replaced")
}

fn addresses_in(text: Text) -> Text { text.words().list().filter(word => word.has('@')).join(" ") }

test "whatever has become of a donor's account, their row and their dialog have just their address"
    with test_tabs {
  set_time_limit(2m)
  is_closed = each(false, true)
  play(() => {
    Office { olga, appeal, .. } = Office()
    ask_namesakes(appeal, signed_in("admin"))
    if is_closed { appeal.close() }
    tab = olga.open_tab("/appeals/{appeal.id}")
    for order in [Account.all.map(it => it), Account.all.reversed()] {
      tab.click("Limit")
      expect tab.texts(css("#donors tbody tr")).map(addresses_in) == order.map(it => Text(it.email))
      if is_closed { continue }
      for at, account in order {
        tab.click(css("#donors tbody tr:nth-child({at + 1}) button"))
        expect tab.value("Days that they may give") == "{Int(account) + 1}"
        expect tab.texts(css("dialog")).map(addresses_in) == [Text(account.email)]
        tab.click("Cancel")
      }
    }
  })
}
