import test_tabs { css }
import server/scenarios { becomes_true, wait }
import ./appeals
import ./main { play }
import ./helpers/accounts { joined, signed_in }
import ./helpers/calendar { january }
import ./helpers/office { Office, days_of }
import ./helpers/runs { after_january_run, make_run }

with scenarios

test "only a colleague who was asked can see an appeal, or offer days to it" {
  play(() => {
    Office { olga, rae, appeal } = Office()
    for outsider in [joined("ann"), copy rae, copy olga] {
      expect outsider.send(Server.giving.mine()).is_empty()
      expect outsider.send(Server.giving.offer(appeal.id, Seen.of(0), 1)) fails e
        and e.kind is :not_found
    }
  })
}

test "an old screen can't offer or withdraw the same days a second time" {
  play(() => {
    appeal = Office().appeal
    ann = appeal.new_donor("ann", 4)
    expect ann.send(Server.giving.offer(appeal.id, Seen.of(0), 4)) fails e
      and e.message == offer_changed
    ann.send(Server.giving.withdraw(appeal.id, Seen.of(4), 1))
    expect ann.send(Server.giving.withdraw(appeal.id, Seen.of(4), 1)) fails e
      and e.message == offer_changed
    expect days_of(ann).offered == 3
  })
}

test "a lower limit cuts an offer, a higher one doesn't restore it, and 0 hides the appeal" {
  play(() => {
    appeal = Office().appeal
    ann = appeal.new_donor("ann", 6)
    for (from, to) in [(10, 2), (2, 9)] {
      appeal.set_limit("ann", from, to)
      expect days_of(ann).offered == 2
    }

    appeal.set_limit("ann", from: 9, to: 0)
    expect ann.send(Server.giving.mine()).is_empty()
  })
}

test "an appeal isn't closed on old totals, and once it's closed no offer changes" {
  play(() => {
    Office { olga, appeal, .. } = Office()
    old_totals = appeal.totals()
    ann = appeal.new_donor("ann", 4)
    expect olga.send(Server.appeals.close(appeal.id, Seen.of(old_totals))) fails e
      and e.code == "changed_elsewhere"
    appeal.close()
    expect ann.send(Server.giving.offer(appeal.id, Seen.of(4), 1)) fails e
      and e.message.contains("has closed")
    expect ann.send(Server.giving.withdraw(appeal.id, Seen.of(4), 1)) fails e
      and e.message.contains("has closed")
  })
}

// ## Through the page

test "a colleague offers days, is stopped at their limit, and withdraws some" with test_tabs {
  play(() => {
    appeal = Office().appeal
    _ = appeal.new_donor("bo", 2)
    tab = appeal.new_donor("ann", 0).open_tab("/")
    expect tab.is_visible("You may give up to 10 days") and not tab.is_visible("Withdraw from rae")
    expect tab.is_visible("Personnel can see who gave. rae is never told who did.")
    for _ in 0..2 {
      tab.type("Days to offer", "7")
      tab.click("Offer to rae")
    }

    expect tab.is_visible("That's over your limit, which leaves room for 3 days.")
    tab.type("Days to withdraw", "1")
    tab.click("Withdraw from rae")
    expect tab.is_visible("You offered 6 days of the 10 allowed")
    expect tab.is_visible("Colleagues have offered 8 of about 12 days needed")
    expect tab.attribute(css("progress"), "value") == "8"
      and tab.attribute(css("progress"), "max") == "12"
    expect tab.texts(css("dd")) == ["0", "6", "4"]
    expect tab.count(css(".day-marks .remaining")) == 6 and tab.count(css(".day-marks .spare")) == 4
  })
}

test "an offer is made once, whatever the network does" with test_tabs {
  play(() => {
    ann = Office().appeal.new_donor("ann", 0)
    tab = ann.open_tab("/")
    tab.type("Days to offer", "3")
    tab.set_network(each(:lost_request(1), :lost_reply(1), :repeat(5s)))
    tab.click("Offer to rae")
    wait(45s)
    expect days_of(ann).offered == 3 and tab.value("Days to offer") == ""
  })
}

// ## A card that stays for a refund

test "a limit of 0 leaves a card with no forms, until the refund is made" with test_tabs {
  play(() => {
    Office { olga, appeal, .. } = after_january_run()
    bo = signed_in("bo")
    tab = bo.open_tab("/")
    appeal.remove(january(29))
    appeal.set_limit("bo", from: 10, to: 0)
    for offered in [3, 0] {
      expect bo.send(Server.giving.offer(appeal.id, Seen.of(offered), 1)) fails e
        and e.kind is :not_found
      expect bo.send(Server.giving.withdraw(appeal.id, Seen.of(offered), 1)) fails e
        and e.kind is :not_found
    }

    expect becomes_true(15s, () => tab.is_visible("You're awaiting a refund"))
    expect tab.texts(css(".payroll")) == ["1 day sent to payroll, with 1 awaiting a refund."]
    expect tab.count(css(".card form")) == 0

    expect make_run(olga, january(31)) == 2
    expect becomes_true(15s, () => tab.count(css(".card")) == 0)
  })
}

test "a closed appeal with no offer stays on the screen until the refund is made" with test_tabs {
  play(() => {
    Office { olga, appeal, .. } = after_january_run()
    bo = signed_in("bo")
    appeal.remove(january(29))
    bo.send(Server.giving.withdraw(appeal.id, Seen.of(3), 3))
    appeal.close()
    tab = bo.open_tab("/")
    expect tab.texts(css("section:has(.card) h2")) == ["Closed appeals"]
    expect tab.texts(css(".card h4")) == ["You're awaiting a refund"]
    expect tab.texts(css(".payroll")) == ["1 day sent to payroll, with 1 awaiting a refund."]
    expect tab.count(css(".card form")) == 0

    expect make_run(olga, january(31)) == 2
    expect becomes_true(15s, () => tab.count(css(".card")) == 0)
  })
}
