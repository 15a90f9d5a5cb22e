import test_tabs { css }
import server/scenarios { anonymous, checkpoint, wait }
import ./appeals
import ./donors
import ./main { play }
import ./receiving
import ./reset
import ./roles { Role }
import ./helpers/accounts { accept, id_of, invite, joined, mailed_code, signed_in }
import ./helpers/calendar { february }
import ./helpers/office { Office, open_appeal }
import ./helpers/screens { rows }

test "an admin invites someone as an officer, demotes them, and disables them"
    with scenarios, test_tabs {
  play(() => {
    (tab, since) = (signed_in("admin").open_tab("/"), checkpoint())
    tab.click("People")
    tab.click("Invite someone")
    tab.type("Their name", "ann")
    tab.type("Their email", "ann@example.com")
    tab.type("Their role", "officer")
    tab.click("Invite")
    expect accept(mailed_code("ann", since))

    ann = signed_in("ann")
    expect ann.send(Server.people.list()).size == 2
    tab.click("Change ann@example.com")
    tab.click("Make employee")
    expect ann.send(Server.people.list()) fails e and e.kind is :forbidden
    tab.click("Change ann@example.com")
    tab.click("Disable")
    expect rows(tab, "main") == [
      "Admin | admin@example.com | Admin | Active | 0 | 0",
      "ann | ann@example.com | Employee | Disabled | 0 | 0",
    ]
    expect ann.send(Server.people.list()) fails e and e.kind is :signed_out
  })
}

test "a name can have 100 characters, and can't be longer or blank" with scenarios, test_tabs {
  play(() => {
    (olga, refusal) = (joined("olga", :officer), "Enter a name of up to 100 characters.")
    tab = olga.open_tab("/people")
    tab.click("Invite someone")
    tab.type("Their email", "di@example.com")
    for name in ["é".repeat(101), "   "] {
      inviting = `{"name": "` + name + `", "email": "di@example.com", "role": "employee"}`
      expect olga.post("/_calls/people/invite", inviting).contains(refusal)
      tab.type("Their name", name)
      tab.click("Invite")
      expect tab.is_visible(refusal)
    }

    tab.type("Their name", "é".repeat(100))
    tab.click("Invite")
    expect olga.send(Server.people.list()).map(it => it.name) == ["Admin", "olga", "é".repeat(100)]
  })
}

test "an officer can't give a role, or change their equals or an admin" with scenarios {
  play(() => {
    (ann, _) = (joined("ann", :officer), joined("bo", :officer))
    inviting = Server.people.invite("cy", "cy@example.com", :officer)
    expect ann.send(inviting) fails e and e.kind is :forbidden
    for person in ann.send(Server.people.list()) {
      expect ann.send(Server.people.set_disabled(person.id, true)) fails e and e.kind is :forbidden
    }
  })
}

test "an admin who has had an appeal can't make a second account of theirs an officer"
    with scenarios {
  (role, is_closed) = (each(Role.officer, Role.admin), each(false, true))
  play(() => {
    Office { rae, appeal, .. } = Office(rae_role: :admin)
    if is_closed { appeal.close() }
    expect rae.send(Server.people.invite("Al", "al@example.com", role)) fails e
      and e.kind is :forbidden
      and e.message.contains("another admin")

    al_id = invite("Al", at: "al", by: rae).id
    expect rae.send(Server.people.set_role(al_id, role)) fails e
      and e.kind is :forbidden
      and e.message.contains("another admin")

    // Another admin can give the role, and Rae can still take it away.
    signed_in("admin").send(Server.people.set_role(al_id, role))
    rae.send(Server.people.set_role(al_id, :employee))
  })
}

test "an admin can disable another, even the first, but not themselves" with scenarios {
  play(() => {
    (ann, first) = (joined("ann", :admin), signed_in("admin"))
    ann.send(Server.people.set_disabled(id_of(ann, "admin"), true))
    expect first.send(Server.people.list()) fails e and e.kind is :signed_out
    expect ann.send(Server.people.set_disabled(id_of(ann, "ann"), true)) fails e
      and e.kind is :forbidden
  })
}

test "an appeal shows a corrected name, and keeps that of a donor whose invitation is canceled"
    with scenarios, test_tabs {
  play(() => {
    admin = signed_in("admin")
    appeal = open_appeal(admin, invite("Ray", at: "rae").mailbox)
    appeal.ask(invite("di").mailbox, 5)
    tab = admin.open_tab("/people")
    tab.click("Change rae@example.com")
    tab.click("Rename")
    tab.type("Their name", "Rae Okafor")
    tab.click("Save")
    tab.click("Change rae@example.com")
    tab.click("Cancel invitation")
    expect tab.screen().contains("They have an appeal, which needs this account.")
    tab.click("Change di@example.com")
    tab.click("Cancel invitation")
    expect tab.texts(css("tbody .name")) == ["Admin", "Rae Okafor"]
    expect admin.send(Server.donors.list(appeal.id)).map(it => it.name) == ["di"]
    expect admin.send(Server.appeals.one(appeal.id)).recipient == "Rae Okafor"
  })
}

test "a recipient whose invitation has run out still has their appeal when they're invited afresh"
    with scenarios {
  play(() => {
    admin = signed_in("admin")
    rae_id = invite("rae").id
    appeal = open_appeal(admin, "rae")
    _ = appeal.new_donor("ann", 5)
    appeal.enter([february(1)])
    wait(24h * 8)
    _ = admin.post_call(Server.people.withdraw(rae_id))
    admin.send(Server.people.set_role(rae_id, :officer))
    rae = joined("rae", :officer)

    expect rae.send(Server.donors.list(appeal.id)) fails e and e.message.contains("is for you")
    expect rae.send(Server.receiving.mine()).map(it => it.available) == [4]
    appeal.close()
    second = open_appeal(admin, "rae")
    _ = second.new_donor("bo", 5)
    expect second.enter([february(1)]) fails e and e.message.contains("already covered")
  })
}

test "disabling keeps out whoever got a recipient's invitation by mistake" with scenarios {
  play(() => {
    (admin, rae) = (signed_in("admin"), invite("rae"))
    (code, _) = (rae.code(), open_appeal(admin, "rae"))
    admin.send(Server.people.set_disabled(rae.id, true))
    expect anonymous().send(Server.reset.set_password(code, "a-password")) fails e
      and e.kind is :invalid
  })
}
