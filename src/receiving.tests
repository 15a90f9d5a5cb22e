import calls { Seen }
import test_tabs { css }
import server/scenarios { becomes_true }
import server/two_worlds
import ./donors
import ./giving
import ./main { play }
import ./office { Office, try_dated_calls }
import ./people { id_of, invited }
import ./roles { Role }

with scenarios

test "the recipient sees the total and the dates as they change, and no names" with test_tabs {
  play(() => {
    office = Office()
    tab = office.rae.open_tab("/")
    expect tab.texts(css(".available")) == ["0 days available to you"]
      and tab.is_visible("0 days covered")

    _ = (office.donor("annika", 5), office.donor("boris", 2), office.donor("cyril", 0))
    office.enter([12])
    office.enter([3, 4])
    expect becomes_true(15s, () => tab.texts(css(".available")) == ["4 days available to you"])
    expect tab.is_visible("3 days covered") and tab.count(css(".mark")) == 4
    expect tab.is_visible("February 2027")
      and tab.texts(css(".leaf")) == ["Wed 3", "Thu 4", "Fri 12"]
    expect not ["annika", "boris", "cyril"].any(name => tab.screen().contains(name))

    office.close()
    expect becomes_true(15s, () => tab.is_visible("Your appeal has closed"))
    expect tab.is_visible("3 days covered") and not tab.screen().contains("available")
  })
}

// This plays the scene twice, with a different donor each time. Rae then makes every call that the
// server has, including any that's added later, and the test fails if any reply differs.
test "nothing that the recipient reads or does says who gave, even if they're an admin" {
  set_time_limit(5m)
  rae_role = each(Role.employee, Role.admin)
  two_worlds.run(play, worlds => {
    office = Office(rae_role)
    (ann, bo, cy) = (office.donor("ann", 0), office.donor("bo", 0), office.donor("cy", 1))
    offer = Server.giving.offer(office.id, Seen.of(0), 3)
    _ = worlds.secretly_either(
      owner: office.olga,
      outsiders: [copy office.rae, copy cy],
      () => ann.post_call(offer),
      () => bo.post_call(offer),
    )
    office.enter([1, 2])
    for outsider in [copy office.rae, cy] { try_dated_calls(outsider, office.id) }

    // If getting rid of a donor lowered the total, that would give them away.
    ann_id = id_of(office.olga, "ann")
    _ = office.rae.post_call(Server.people.set_disabled(ann_id, true))
    _ = office.rae.post_call(Server.people.withdraw(ann_id))
  })
}

test "nor can the recipient find out who was asked" {
  set_time_limit(5m)
  two_worlds.run(play, worlds => {
    (Office { olga, rae, id, .. }, ann_id) = (Office(rae_role: :admin), invited("ann").1)
    asking = Server.donors.ask(id, [ann_id], 5)
    _ = worlds.secretly(owner: olga, outsiders: [copy rae], () => olga.post_call(asking))
    expect rae.send(asking) fails e and e.kind is :forbidden
    try_dated_calls(rae, id)
    _ = rae.post_call(Server.people.withdraw(ann_id))
  })
}
