import calls { Edit, Seen }
import server/access_test { Customer }
import server/request_search
import server/scenarios { TestClient, anonymous, wait }
import server/two_worlds
import ../share/rebate { Money }
import ./decisions { Offer }
import ./harbor
import ./logbook
import ./main { play }
import ./nights { Version }
import ./notices
import ./payouts { Proposal }
import ./people
import ./roles { Role }
import ./helpers/calendar { in_march, march, wait_until }
import ./helpers/harbors { Cast, busy_week, open_office }
import ./helpers/steps {
  accept_all, away, give_berth, owner, pay, proposal, record_visitors, release_berth, usual_terms,
}
import ./helpers/users { email_of, id_of, invited, joined, signed_in }

// This fails if a user can see or change what's another's, or use what's only for staff. It finds
// each export by itself. The list has what's meant to be shared.
test "each route keeps users apart" with scenarios {
  set_time_limit(5m)
  access_test.run(play, set_up_users, [
    :shared("/_calls/account/join"),
    :shared("/_calls/reset/*"),
    :shared("/_calls/harbor/about"),
  ])
}

// A failure here usually means that a mutation is missing a refusal of its own.
test "no request breaks a rule or gets a 500" (seed: request_search.Seed) with scenarios {
  set_time_limit(10m)
  needs_mail: [Str] = ["POST /_calls/reset/set_password"]  // The search can't read a mailed code.
  request_search.run(play, seed, set_up_users, except: needs_mail, requests: 600)
}

// The first test lets a `:shared` route send anything. This one plays a scene twice, changing only
// a secret, and fails if any route then sends an outsider something different.
test "only staff can tell what a member's email address is" with scenarios {
  set_time_limit(5m)
  two_worlds.run(play, worlds => {
    (admin, (bo, _)) = (signed_in("admin"), invited("bo"))
    _ = worlds.secretly_either(
      owner: admin,
      outsiders: [bo, anonymous()],
      () => admin.post_call(Server.people.invite("Ann", "ann@example.com", :member)),
      () => admin.post_call(Server.people.invite("Ann", "amy@example.com", :member)),
    )

    try_the_office([bo, anonymous()], id_of(admin, "bo"))
  })
}

test "an owner can't tell who else was away, or what they wrote" with scenarios {
  set_time_limit(5m)
  two_worlds.run(play, worlds => {
    wait_until(1, 17)
    office = open_office()
    (ann, (bo, _)) = (owner(office, "Ann", "A1"), invited("Bo"))
    give_berth(office, "Bo", "A2")
    (cy, _) = (owner(office, "Cy", "A3"), away(bo, 1, 2))
    _ = worlds.secretly_either(
      owner: office,
      outsiders: [bo, anonymous()],
      () => ann.post_call(Server.notices.hand_in(march(1), march(3), "The house is empty too.")),
      () => cy.post_call(Server.notices.hand_in(march(1), march(9), "We're at the boatyard.")),
    )

    secret_id = office.send(Server.decisions.waiting())[1].notice.id
    try_the_office([bo, anonymous()], secret_id)
    accept_all(office)
    record_visitors(office, 1, 7)
    try_the_office([bo, anonymous()], secret_id)
  })
}

test "someone who stayed can't tell that anyone was away, or what they earned" with scenarios {
  set_time_limit(5m)
  two_worlds.run(play, worlds => {
    office = open_office()
    (ann, bo, newcomer) = (owner(office, "Ann", "A1"), owner(office, "Bo", "A2"), invited("Mal").0)
    outsiders = [copy bo, newcomer, anonymous()]
    bos_id = away(bo, 3, 4)
    _ = worlds.secretly(
      owner: ann,
      outsiders: outsiders,
      () => ann.post_call(Server.notices.hand_in(march(1), march(4), "The house is empty too.")),
    )

    accept_all(office)
    wait(24h)
    record_visitors(office, 1, 9)
    try_the_office(outsiders, bos_id)
  })
}

test "an owner can't tell what anyone else was paid, or that it was canceled" with scenarios {
  set_time_limit(5m)
  two_worlds.run(play, worlds => {
    Cast { office, bo, .. } = busy_week()
    outsiders = [copy bo, invited("Mal").0, anonymous()]
    (anns, cys) =
      (proposal(office, march(4), ["Bo", "Cy"]), proposal(office, march(4), ["Ann", "Bo"]))
    _ = worlds.secretly_either(
      owner: office,
      outsiders: outsiders,
      () => office.post_call(Server.payouts.make(anns, "Sorry that it's late.")),
      () => office.post_call(Server.payouts.make(cys, "That's all for this year.")),
    )

    // Bo is in the next payout, along with whichever of them wasn't in that one.
    number = pay(office, march(4))
    _ = office.post_call(Server.payouts.cancel(number, id_of(office, "Ann"), "No such bank."))
    try_the_office(outsiders, id_of(office, "Ann"))
    for outsider in outsiders {
      _ = outsider.post_call(Server.payouts.make(anns, ""))
      _ = outsider.post_call(Server.payouts.cancel(1, id_of(office, "Ann"), "No."))
    }
  })
}

// Sends the writes whose arguments have to agree, since two_worlds can't make those up.
fn try_the_office(outsiders: [TestClient], notice_id: Text) {
  offer = Seen.of(Offer { notice_id, nights: march(1).through(march(3)) })
  version = Seen.of(Version { date: march(1), entry_count: 1, current_terms: usual_terms })
  paying = Seen.of(Proposal { last_night: march(1), amounts: Map() })
  moving = Edit.of(in_march(1, 3), in_march(2, 5))
  for outsider in outsiders {
    _ = outsider.post_call(Server.notices.change_dates(notice_id, moving))
    _ = outsider.post_call(Server.decisions.accept(offer))
    _ = outsider.post_call(Server.decisions.send_back(offer, "No."))
    _ = outsider.post_call(Server.decisions.strike(notice_id, march(2)))
    _ = outsider.post_call(Server.notices.withdraw(notice_id, [march(2)]))
    _ = outsider.post_call(Server.nights.record(march(1), 8))
    _ = outsider.post_call(Server.nights.correct(version, 8))
    _ = outsider.post_call(Server.nights.overpaid(march(1), 0, false))
    _ = outsider.post_call(Server.payouts.make(paying, ""))
  }
}

// What a lower role may use comes after `except`, so a route that's added later is refused too.
const only_for_staff = """
  /downloads/* /_calls/* except /_calls/account/* /_calls/reset/* /_calls/session /_calls/sign_out
  /_calls/harbor/about /_calls/notices/* /_calls/credits/mine /_calls/balances/mine
  """

const only_for_admins = """
  /_calls/people/* except /_calls/people/list /_calls/people/invite /_calls/people/withdraw
  /_calls/people/set_disabled
  """

// This is called for each of two users, on one server. If the test can't make an export work, it
// prints a line to add here, and a release waits for that. The search for broken rules starts from
// these requests too, so they include one of each kind that saves something.
fn set_up_users(name: Str) -> Customer {
  admin = open_office()
  (user, signed_out) = (joined(name), joined("old-{name}"))
  expect signed_out.post("/_calls/sign_out", "").status() == 204
  ((clerk, _), (leaver, leaver_id)) =
    (invited("clerk-{name}", :staff), invited("left-{name}", :staff))
  give_berth(admin, name, name)
  give_berth(admin, "left-{name}", "L{name}")
  _ = leaver.send(Server.notices.hand_in(march(5), march(6), "{name} has left"))
  _ = user.send(Server.notices.hand_in(march(6), march(7), "{name} is racing"))
  user_id = id_of(admin, name)
  change_accounts(name, admin)
  decide_notices(name, user, admin)
  spend_a_night(name, user, admin)
  pay_out(name, admin, user_id)
  Customer {
    people: [user],
    staff: [copy admin, copy clerk],  // They may see every user's data.
    staff_only: [only_for_staff],
    refused: [(signed_out, "/_calls/account/my_name"), (clerk, only_for_admins)],
    leavers: [(leaver, admin.new_call(Server.people.set_disabled(leaver_id, true)))],
  }
}

// Here and in `decide_notices`, each step is undone, so that the search can take it again.
fn change_accounts(name: Str, admin: TestClient) {
  id = id_of(admin, "old-{name}")
  give_berth(admin, "old-{name}", "O{name}")
  release_berth(admin, "old-{name}")
  for role in [Role.staff, Role.member] { admin.send(Server.people.set_role(id, role)) }
  for is_disabled in [true, false] { admin.send(Server.people.set_disabled(id, is_disabled)) }
  admin.send(Server.people.invite("Guest", email_of("guest-{name}"), :member))
  admin.send(Server.people.withdraw(id_of(admin, "guest-{name}")))
  admin.send(Server.people.invite("Guest", email_of("guest-{name}"), :member))
}

fn decide_notices(name: Str, user: TestClient, office: TestClient) {
  nights = [march(20), march(21)]
  returned = user.send(Server.notices.hand_in(march(20), march(21), "{name} may sail"))
  office.send(
    Server.decisions.send_back(Seen.of(Offer { notice_id: returned, nights }), "Not yet.")
  )
  accepted = user.send(Server.notices.hand_in(march(20), march(21), "{name} will sail"))
  office.send(Server.decisions.accept(Seen.of(Offer { notice_id: accepted, nights })))
  office.send(Server.decisions.strike(accepted, march(20)))
  user.send(Server.notices.withdraw(accepted, [march(21)]))
  moved = user.send(Server.notices.hand_in(march(25), march(26), "{name} waits for the wind"))
  (sooner, later) = (in_march(25, 26), in_march(26, 28))
  for change in [Edit.of(sooner, later), Edit.of(later, sooner)] {
    _ = user.send(Server.notices.change_dates(moved, change))
  }
}

// Leaves the harbor a day later, so that the next user's night is open.
fn spend_a_night(name: Str, user: TestClient, office: TestClient) {
  tonight = user.send(Server.harbor.about()).today
  notice_id = user.send(Server.notices.hand_in(tonight, tonight, "{name} is cruising"))
  office.send(Server.decisions.accept(Seen.of(Offer { notice_id, nights: [tonight] })))
  wait_until(tonight.day, 17)

  // The search doesn't wait for the evening, so it needs a night that has passed too.
  for date in [tonight.plus_days(-7) else panic("it's 2027"), tonight] {
    office.send(Server.nights.record(date, 7))

    // This doesn't read the sheet, as `version_of` would. After that, the test wouldn't try the
    // earlier requests that work once.
    seen = Seen.of(Version { date, entry_count: 1, current_terms: usual_terms })
    office.send(Server.nights.correct(seen, 8))
  }

  _ = office.send(Server.logbook.month(tonight.year_month()))
  wait_until(tonight.day + 1, 9)
}

// For the same reason, this asks for no preview, as `pay` would.
fn pay_out(name: Str, office: TestClient, owner_id: Text) {
  last_night = office.send(Server.harbor.about()).today.plus_days(-1) else panic("it's 2027")
  amounts = Map.of([owner_id], id => (copy id, Money.units(2000)))
  paying = Seen.of(Proposal { last_night, amounts })
  number = office.send(Server.payouts.make(paying, "For {name}"))
  office.send(Server.payouts.cancel(number, owner_id, "{name} gave the wrong account"))
  _ = office.send(Server.payouts.make(paying, "For {name}, again"))  // for the search to cancel
}
