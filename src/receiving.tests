import calls { Edit, Seen }
import test_tabs { css }
import server/scenarios { becomes_true, checkpoint, wait }
import server/two_worlds
import ./absences { Absence }
import ./appeals { Details }
import ./donors
import ./giving
import ./main { play }
import ./people
import ./roles { Role }
import ./helpers/accounts { id_of, invite, joined }
import ./helpers/calendar { february }
import ./helpers/office { Office, open_appeal, try_dated_calls }
import ./helpers/runs { make_run }

with scenarios

test "the recipient sees the total and the dates as they change, and no names" with test_tabs {
  play(() => {
    Office { rae, appeal, .. } = Office()
    tab = rae.open_tab("/")
    expect tab.texts(css(".available")) == ["0 days available to you"]
      and tab.is_visible("0 days covered")

    _ = (appeal.new_donor("annika", 5), appeal.new_donor("boris", 2), appeal.new_donor("cyril", 0))
    appeal.enter([february(12)])
    appeal.enter([february(3), february(4)])
    expect becomes_true(15s, () => tab.texts(css(".available")) == ["4 days available to you"])
    expect tab.is_visible("3 days covered") and tab.count(css(".mark")) == 4
    expect tab.is_visible("February 2027")
      and tab.texts(css(".leaf")) == ["Wed 3", "Thu 4", "Fri 12"]
    expect not ["annika", "boris", "cyril"].any(name => tab.screen().contains(name))

    appeal.close()
    expect becomes_true(15s, () => tab.is_visible("Your appeal has closed"))
    expect tab.is_visible("3 days covered") and not tab.screen().contains("available")
  })
}

test "the recipient's days are drawn as marks only while there are 100 or fewer" with test_tabs {
  play(() => {
    Office { rae, appeal, .. } = Office()
    _ = appeal.new_donor("ann", 101, limit: 365)
    tab = rae.open_tab("/")
    expect tab.texts(css(".available")) == ["101 days available to you"]
    expect tab.count(css(".mark")) == 0

    appeal.enter([february(1)])
    expect becomes_true(15s, () => tab.texts(css(".available")) == ["100 days available to you"])
    expect tab.count(css(".mark")) == 100
  })
}

test "a message that names a donor reaches the colleagues and the officer, and not the recipient"
    with test_tabs {
  rae_role = each(Role.employee, Role.admin)
  play(() => {
    Office { olga, rae, appeal } = Office(rae_role)
    (ann, bo) = (appeal.new_donor("ann", 5), appeal.new_donor("bo", 0))
    appeal.enter([february(3)])
    olgas = olga.open_tab("/appeals/{appeal.id}")
    olgas.click("Edit")
    olgas.type("Message to colleagues", "Thank you, Ann!")
    olgas.click("Save")
    for tab in [olgas, ann.open_tab("/"), bo.open_tab("/")] {
      expect tab.texts(css(".message")) == ["Thank you, Ann!"]
    }

    for is_closed in [false, true] {
      if is_closed { appeal.close() }
      tab = rae.open_tab("/")
      expect not tab.screen().contains("Ann") and tab.texts(css(".leaf")) == ["Wed 3"]
      expect tab.texts(css(".available")).join("")
        == if is_closed { "" } else { "4 days available to you" }
      expect not rae.post_call(Server.receiving.mine()).contains("Ann")
    }
  })
}

// This plays the scene twice, with a different donor each time. Rae then makes every call that the
// server has, including any that's added later, and the test fails if any reply differs.
test "nothing that the recipient reads or does says who gave, even if they're an admin" {
  set_time_limit(5m)
  rae_role = each(Role.employee, Role.admin)
  two_worlds.run(play, worlds => {
    Office { olga, rae, appeal } = Office(rae_role)
    (ann, bo, cy) =
      (appeal.new_donor("ann", 0), appeal.new_donor("bo", 0), appeal.new_donor("cy", 1))
    offer = Server.giving.offer(appeal.id, Seen.of(0), 3)
    _ = worlds.secretly_either(
      owner: olga,
      outsiders: [copy rae, copy cy],
      () => ann.post_call(offer),
      () => bo.post_call(offer),
    )
    appeal.enter([february(1), february(2)])
    _ = make_run(olga, february(1))
    for outsider in [copy rae, copy cy] { try_dated_calls(outsider, appeal.id) }

    // If getting rid of a donor lowered the total, that would give them away.
    ann_id = id_of(olga, "ann")
    for officer in [copy rae, copy olga] {
      _ = officer.post_call(Server.people.set_disabled(ann_id, true))
    }

    _ = rae.post_call(Server.people.withdraw(ann_id))

    // Only an invitation that's still waiting can be withdrawn, so try one of those too.
    di_id = invite("di").id
    appeal.ask("di", 5)
    for outsider in [cy, copy rae] { _ = outsider.post_call(Server.people.withdraw(di_id)) }
  })
}

test "nothing that the recipient reads or does says who was asked" {
  set_time_limit(5m)
  two_worlds.run(play, worlds => {
    Office { olga, rae, appeal } = Office(rae_role: :admin)
    ann_id = id_of(olga, joined("ann").name)
    asking = Server.donors.ask(appeal.id, [ann_id], 5)
    _ = worlds.secretly(owner: olga, outsiders: [copy rae], () => olga.post_call(asking))
    expect rae.send(asking) fails e and e.kind is :forbidden
    try_dated_calls(rae, appeal.id)
    _ = rae.post_call(Server.people.withdraw(ann_id))
  })
}

test "nothing that the recipient is sent depends on the message" {
  set_time_limit(5m)
  (rae_role, is_closed) = each((Role.employee, false), (Role.admin, false), (Role.admin, true))
  two_worlds.run(play, worlds => {
    (Office { olga, rae, appeal }, since) = (Office(rae_role), checkpoint())
    _ = appeal.new_donor("ann", 5)
    was = olga.send(Server.appeals.one(appeal.id)).details
    editing =
      Server.appeals.update(appeal.id, Edit.of(was, Details { ..was, message: "Thank you, Ann!" }))
    _ = worlds.secretly(owner: olga, outsiders: [copy rae], () => olga.post_call(editing))
    appeal.enter([february(1)])
    if is_closed { appeal.close() }

    // If this were refused for being out of date, she'd know that the message had changed.
    _ = rae.post_call(editing)
    _ = rae.post_call(Server.people.withdraw(invite("di").id))
    try_dated_calls(rae, appeal.id)
    wait(1m)
    expect since.outgoing_calls("MAIL rae@example.com").is_empty()
  })
}

// How far Rae's own appeal has got by the time that she's looking for its donors.
type Stage = open | closed | opened_again

// Here the secret is also how many gave: Ann alone, or Bo and Cy between them.
test "an officer can't tell who gave to them by running another appeal with the same donors" {
  set_time_limit(10m)
  (rae_role, stage) = each((Role.officer, Stage.open), (:admin, :closed), (:officer, :opened_again))
  two_worlds.run(play, worlds => {
    (Office { olga, rae, appeal }, since) = (Office(rae_role), checkpoint())
    id = appeal.id
    (ann, bo, cy) =
      (appeal.new_donor("ann", 0), appeal.new_donor("bo", 0), appeal.new_donor("cy", 0))
    _ = worlds.secretly_either(
      owner: olga,
      outsiders: [copy rae],
      () => ann.post_call(Server.giving.offer(id, Seen.of(0), 9)),
      () => {
        bo.send(Server.giving.offer(id, Seen.of(0), 8))
        cy.post_call(Server.giving.offer(id, Seen.of(0), 1))
      },
    )
    appeal.enter([1, 2, 3, 4, 5].map(february))
    _ = make_run(olga, february(4))
    appeal.remove(february(3))
    if stage is not :open {
      appeal.close()
      appeal.remove(february(1))
    }

    wait(1m)
    expect since.outgoing_calls("MAIL rae@example.com").is_empty()

    // Rae runs Tom's appeal from start to end, and gives to it too.
    everyone = [ann, bo, cy]
    toms = open_appeal(rae, joined("tom").name)
    for donor in everyone[..] + [rae] { toms.add_donor(donor, 5) }
    toms.enter([1, 2, 3].map(february))
    _ = make_run(olga, february(28))
    toms.remove(february(2))
    toms.set_limit("ann", from: 10, to: 1)
    if stage is :opened_again {
      toms.close()
      second = open_appeal(olga, "rae")
      for donor in everyone { second.add_donor(donor, 10) }
      second.enter([february(1), february(6)])
    }

    // A refusal mustn't tell her that she has guessed a donor, or their days.
    guess = Absence { date: february(2), donor: "ann" }
    _ = rae.post_call(Server.absences.remove(id, Seen.of(guess)))
    _ = rae.post_call(Server.donors.set_limit(id, id_of(olga, "ann"), Edit.of(10, 0)))
    for appeal_id in [id, toms.id] { try_dated_calls(rae, appeal_id) }
    rae.send(Server.people.withdraw(invite("di").id))
  })
}
