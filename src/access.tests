import calls { Edit, Seen }
import server/access_test { Customer }
import server/scenarios { anonymous }
import server/two_worlds
import ./absences { Absence }
import ./appeals
import ./deductions
import ./donors
import ./giving
import ./main { play }
import ./payroll
import ./people
import ./helpers/accounts { id_of, invite, joined, signed_in }
import ./helpers/calendar { february }
import ./helpers/office { Office, open_appeal, try_dated_calls }

// This fails if a user can see or change what's another's, or use what's only for staff. It finds
// each export by itself. It knows a leak by a name in some text, and receiving.mine sends no text,
// so that's left to its claims and to agreement.tests.
test "each route keeps users apart" with scenarios {
  set_time_limit(5m)
  access_test.run(play, set_up_users, [
    :shared("/_calls/account/join"),
    :shared("/_calls/reset/*"),
  ])
}

// The test above lets a `:shared` route send anything. This one plays a scene twice, changing only
// a secret, and fails if any route then sends an outsider something different.
test "only staff can tell what a member's email address is" with scenarios {
  set_time_limit(5m)
  two_worlds.run(play, worlds => {
    (admin, bo) = (signed_in("admin"), joined("bo"))
    _ = worlds.secretly_either(
      owner: admin,
      outsiders: [copy bo, anonymous()],
      () => admin.post_call(Server.people.invite("Ann", "ann@example.com", :employee)),
      () => admin.post_call(Server.people.invite("Ann", "amy@example.com", :employee)),
    )
    for outsider in [copy bo, anonymous()] { try_dated_calls(outsider, "") }
  })
}

test "a donor, the recipient and an officer who has left are refused all of an officer's calls"
    with scenarios {
  play(() => {
    (Office { olga, rae, appeal }, leaver) = (Office(rae_role: :officer), joined("lee", :officer))
    (id, ann, ann_id) = (appeal.id, appeal.new_donor("ann", 3), id_of(olga, "ann"))
    appeal.enter([february(1)])
    signed_in("admin").send(Server.people.set_disabled(id_of(olga, "lee"), true))

    absence = Seen.of(Absence { date: february(1), donor: "ann" })
    for (caller, status) in [(ann, 403), (copy rae, 403), (leaver, 401)] {
      replies = [
        caller.post_call(Server.donors.list(id)),
        caller.post_call(Server.donors.ask(id, [id_of(olga, "olga")], 1)),
        caller.post_call(Server.donors.set_limit(id, ann_id, Edit.of(10, 20))),
        caller.post_call(Server.absences.list(id)),
        caller.post_call(Server.absences.enter(id, [february(2)])),
        caller.post_call(Server.absences.remove(id, absence)),
        caller.post_call(Server.appeals.close(id, Seen.of(appeal.totals()))),
      ]
      expect replies.all(reply => reply.status() == status)
    }
  })
}

const only_for_officers = """
  /_calls/absences/* /_calls/appeals/* /_calls/deductions/* /_calls/donors/* /_calls/people/*
  /_calls/payroll/* /_calls/promised/*
  """

// List what a lower role may use after `except`, so that a route that's added later is refused too.
const only_for_admins = """
  /_calls/people/* except /_calls/people/list /_calls/people/invite /_calls/people/withdraw
  /_calls/people/set_disabled /_calls/people/rename
  """

// This is called for each of two users, on one server. If the test can't make an export work, it
// prints a line to add here, and a release waits for that.
fn set_up_users(name: Str) -> Customer {
  (user, signed_out, admin) = (joined(name), joined("old-{name}"), signed_in("admin"))
  expect signed_out.post("/_calls/sign_out", "").status() == 204
  (clerk, leaver) = (joined("clerk-{name}", :officer), joined("left-{name}", :officer))
  (donor, spare) = (joined("donor-{name}"), invite("spare-{name}"))
  (donor_id, leaver_id) = (id_of(admin, donor.name), id_of(admin, leaver.name))

  // The first opening and asking are undone, so that they work again when the test copies them.
  open_appeal(clerk, spare.mailbox, message: "{name}'s colleague is unwell.").close()
  donors_own = open_appeal(clerk, donor.name, message: "{name}'s donor is unwell too.")
  donors_own.ask(leaver.name, 5)
  donors_own.set_limit(leaver.name, from: 5, to: 0)

  id = open_appeal(clerk, name, message: "{name} is unwell.").id
  clerk.send(Server.donors.ask(id, [leaver_id, donor_id], 5))
  donor.send(Server.giving.offer(id, Seen.of(0), 4))
  donor.send(Server.giving.withdraw(id, Seen.of(4), 1))
  _ = clerk.send(Server.deductions.report(february(1).year_month()))
  _ = clerk.send(Server.payroll.preview(february(28)))
  clerk.send(Server.absences.enter(id, [february(1), february(2)]))
  Customer {
    people: [donor, user],
    staff: [copy admin, copy clerk],  // They may see every user's data.
    staff_only: [only_for_officers],
    refused: [(signed_out, "/_calls/account/my_name"), (clerk, only_for_admins)],
    leavers: [(leaver, admin.new_call(Server.people.set_disabled(leaver_id, true)))],
  }
}
