import calls { Seen }
import server/access_test { Customer }
import server/request_search
import server/scenarios { anonymous }
import server/two_worlds
import ./account { joined, signed_in }
import ./berths { give_berth, owner }
import ./decisions { accept_all }
import ./harbor { march, open_office }
import ./main { play }
import ./people { invited }
import ./nights { record_visitors }
import ./notices { away }

// This fails if a user can see or change what's another's, or use what's only for staff. It finds
// each export by itself. The list has what's meant to be shared.
test "each route keeps users apart" with scenarios {
  set_time_limit(5m)
  access_test.run(play, set_up_users, [
    :shared("/_calls/account/join"),
    :shared("/_calls/reset/*"),
    :shared("/_calls/harbor/about"),
  ])
}

// A failure here usually means that a mutation is missing a refusal of its own.
test "no request breaks a rule or gets a 500" (seed: request_search.Seed) with scenarios {
  set_time_limit(10m)
  request_search.run(play, seed, set_up_users, requests: 300)
}

// The first test lets a `:shared` route send anything. This one plays a scene twice, changing only
// a secret, and fails if any route then sends an outsider something different.
test "only staff can tell what a member's email address is" with scenarios {
  set_time_limit(5m)
  two_worlds.run(play, worlds => {
    (admin, (bo, _)) = (signed_in("admin"), invited("bo"))
    _ = worlds.secretly_either(
      owner: admin,
      outsiders: [bo, anonymous()],
      () => admin.post_call(Server.people.invite("Ann", "ann@example.com", :member)),
      () => admin.post_call(Server.people.invite("Ann", "amy@example.com", :member)),
    )
  })
}

test "an owner can't tell who else was away, or what they wrote" with scenarios {
  set_time_limit(5m)
  two_worlds.run(play, worlds => {
    office = open_office()
    (ann, bo) = (owner(office, "Ann", "A1"), owner(office, "Bo", "A2"))
    (cy, _) = (owner(office, "Cy", "A3"), away(bo, 1, 2))
    _ = worlds.secretly_either(
      owner: office,
      outsiders: [bo, anonymous()],
      () => ann.post_call(Server.notices.hand_in(march(1), march(3), "The house is empty too.")),
      () => cy.post_call(Server.notices.hand_in(march(1), march(9), "We're at the boatyard.")),
    )

    accept_all(office)
    record_visitors(office, 1, 7)
  })
}

// What a lower role may use comes after `except`, so a route that's added later is refused too.
const only_for_staff = """
  /downloads/* /_calls/* except /_calls/account/* /_calls/reset/* /_calls/session /_calls/sign_out
  /_calls/harbor/about /_calls/notices/* /_calls/credits/mine
  """

const only_for_admins = """
  /_calls/people/* except /_calls/people/list /_calls/people/invite /_calls/people/withdraw
  /_calls/people/set_disabled
  """

// This is called for each of two users, on one server. If the test can't make an export work, it
// prints a line to add here, and a release waits for that.
fn set_up_users(name: Str) -> Customer {
  admin = open_office()
  (user, signed_out) = (joined(name), joined("old-{name}"))
  expect signed_out.post("/_calls/sign_out", "").status() == 204
  ((clerk, _), (leaver, leaver_id)) =
    (invited("clerk-{name}", :staff), invited("left-{name}", :staff))
  give_berth(admin, name, name)
  give_berth(admin, "left-{name}", "L{name}")
  _ = leaver.send(Server.notices.hand_in(march(2), march(3), "{name} has left"))
  _ = user.send(Server.notices.hand_in(march(1), march(4), "{name} is cruising"))
  admin.send(Server.decisions.accept(Seen.of(user.send(Server.notices.mine())[0])))
  _ = user.send(Server.notices.hand_in(march(6), march(7), "{name} is racing"))
  Customer {
    people: [user],
    staff: [copy admin, copy clerk],  // They may see every user's data.
    staff_only: [only_for_staff],
    refused: [(signed_out, "/_calls/account/my_name"), (clerk, only_for_admins)],
    leavers: [(leaver, admin.new_call(Server.people.set_disabled(leaver_id, true)))],
  }
}
