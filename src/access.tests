import calls { Seen }
import server/access_test { Customer }
import server/scenarios { TestClient, anonymous }
import server/two_worlds
import ../share/pricing { Dollars }
import ./account { joined, signed_in }
import ./catalog { Particulars }
import ./counter
import ./filling
import ./main { play }
import ./office { asks_as, paying, refunding, releasing, voiding, withholding_rest }
import ./privacy { try_clerks_work }
import ./worksheets
import ./people { invited }

// This fails if a user can see or change what's another's, or use what's only for staff. It finds
// each export by itself. What the desk is meant to share is listed here.
test "each route keeps users apart" with scenarios {
  set_time_limit(5m)
  access_test.run(play, set_up_users, [
    :shared("/_calls/account/join"),
    :shared("/_calls/reset/*"),
    :shared("/_calls/rates/current"),
    :shared("/_calls/rates/deposit_limit"),
    :shared("/_calls/released/list"),
  ])
}

// The first test lets a `:shared` route send anything. This one plays a scene twice, changing only
// a secret, and fails if any route then sends an outsider something different.
test "only staff can tell what a member's email address is" with scenarios {
  set_time_limit(5m)
  two_worlds.run(play, worlds => {
    (admin, (bo, _)) = (signed_in("admin"), invited("bo"))
    _ = worlds.secretly_either(
      owner: admin,
      outsiders: [bo, anonymous()],
      () => admin.post_call(Server.people.invite("Ann", "ann@example.com", :resident)),
      () => admin.post_call(Server.people.invite("Ann", "amy@example.com", :resident)),
    )
    try_clerks_work([bo, anonymous()], "any", "any")
  })
}

// List what a lower role may use after `except`, so that a route that's added later is refused too.
const only_for_admins = """
  /_calls/rates/change /_calls/rates/change_deposit_limit
  /_calls/people/* except /_calls/people/list /_calls/people/invite
  /_calls/people/withdraw /_calls/people/set_disabled
  """

// This is called for each of two users, on one server. If the test can't make an export work, it
// prints a line to add here, and a release waits for that.
fn set_up_users(name: Str) -> Customer {
  (user, signed_out, admin) = (joined(name), joined("old-{name}"), signed_in("admin"))
  expect signed_out.post("/_calls/sign_out", "").status() == 204
  ((clerk, _), (leaver, leaver_id)) =
    (invited("clerk-{name}", :clerk), invited("left-{name}", :clerk))
  take_through_every_step(clerk, user, name)
  Customer {
    people: [user],
    staff: [copy admin, copy clerk],  // They may see every user's data.
    staff_only: [
      "/_calls/worksheets/*", "/_calls/filling/*", "/_calls/desk/*", "/_calls/catalog/*",
      "/_calls/counter/*", "/_calls/takings/*", "/_calls/people/*", "/_calls/rates/change",
      "/_calls/rates/change_deposit_limit",
    ],
    refused: [(signed_out, "/_calls/requests/mine"), (clerk, only_for_admins)],
    leavers: [(leaver, admin.new_call(Server.people.set_disabled(leaver_id, true)))],
  }
}

// These steps only work in order, so the test couldn't make them up.
fn take_through_every_step(clerk: TestClient, resident: TestClient, name: Str) {
  asker = asks_as(resident, "Records for {name}")
  id = asker.id
  for kind in ["deed", "map", "memo", "plan"] {
    particulars = Particulars { title: "The {name} {kind}", pages: 2, review_minutes: 10 }
    clerk.send(Server.worksheets.add_new(id, particulars))
  }

  proposal = clerk.send(Server.worksheets.open(id)).proposal
  document_ids = proposal.estimate.document_ids()
  clerk.send(Server.worksheets.send(id, Seen.of(proposal)))
  asker.accept(1, document_ids)

  // The test may have changed the rates by now.
  clerk.send(paying(asker, 0.01))
  clerk.send(voiding(asker, 0))
  clerk.send(paying(asker, Dollars.units(asker.order().due())))
  clerk.send(Server.filling.waive_review(id, document_ids[0]))
  clerk.send(Server.filling.count_pages(id, document_ids[0], 1))
  clerk.send(releasing(clerk, id, [document_ids[0]]))
  clerk.send(Server.filling.withhold(id, document_ids[1], "Not for {name}."))
  clerk.send(refunding(asker, 0.01))
  clerk.send(releasing(clerk, id, [document_ids[2]]))
  clerk.send(withholding_rest(asker))
  clerk.send(Server.counter.collect(id))
}
