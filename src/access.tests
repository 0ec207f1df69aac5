import calls { Edit, Seen }
import server/access_test { Customer }
import server/scenarios { anonymous }
import server/two_worlds
import ../share/week { Week }
import ./entries { Signup }
import ./main { play }
import ./people
import ./posting
import ./scenes {
  filling, id_of, invited, join, joined, listing, monday, posted, removing_first, seen_by,
  signed_in,
}
import ./sites
import ./state { SiteDetails }

// This fails if a user can see or change what's another's, or use what's only for staff. It finds
// each export by itself, so whatever is meant to be shared has to be listed here.
test "each route keeps users apart" with scenarios {
  set_time_limit(5m)
  access_test.run(play, set_up_users, [
    :shared("/_calls/account/join"),
    :shared("/_calls/reset/*"),
    // Drivers see one roster, and join the same visits. entries.tests keeps their entries apart.
    :shared("/_calls/roster/*"),
    :shared_input("POST /_calls/entries/*", "site_id"),
    :shared_table("visits"),
    // The advice names posted sites. vans.tests checks that it hides other drivers' vans.
    :shared_reply("/_calls/vans/advice"),
  ])
}

// The test above lets a `:shared` route send anything. This one plays a scene twice, changing only
// a secret, and fails if any route then sends an outsider something different. Copy it for each
// thing that your app hides, such as a private title or a bid.
test "only staff can tell what a member's email address is" with scenarios {
  set_time_limit(5m)
  two_worlds.run(play, worlds => {
    (admin, (bo, _)) = (signed_in("admin"), invited("bo"))
    _ = worlds.secretly_either(
      owner: admin,
      outsiders: [bo, anonymous()],
      () => admin.post_call(Server.people.invite("Ann", "ann@example.com", :driver)),
      () => admin.post_call(Server.people.invite("Ann", "amy@example.com", :driver)),
    )

    // The test can't make up a valid week, so it's shown these calls.
    details = SiteDetails { name: "Lobby", address: "", week: Week.all_alike(10) }
    for outsider in [bo, anonymous()] {
      _ = outsider.post_call(Server.sites.add(details))
      _ = outsider.post_call(Server.sites.update("lobby", Edit.of(details, details)))
    }
  })
}

// List what a lower role may use after `except`, so that a route that's added later is refused too.
const only_for_admins = """
  /_calls/people/* except /_calls/people/list /_calls/people/invite /_calls/people/withdraw
  /_calls/people/set_disabled
  """

// This is called for each of two users, on one server. If the test can't make an export work, it
// prints a line to add here, and a release waits for that.
fn set_up_users(name: Str) -> Customer {
  (user, signed_out, admin) = (joined(name), joined("old-{name}"), signed_in("admin"))
  expect signed_out.post("/_calls/sign_out", "").status() == 204
  ((clerk, _), (leaver, leaver_id)) =
    (invited("clerk-{name}", :dispatcher), invited("left-{name}", :dispatcher))
  (site, left_site) =
    (posted(admin, "{name}'s site", 20, 120), posted(admin, "{name}'s last", 9, 99))
  join(user, left_site, filling(1, 1))
  admin.send(removing_first(seen_by(admin, left_site)))
  admin.send(Server.posting.cancel(monday, left_site, Seen.of(List<Signup>())))
  admin.send(Server.posting.post(monday, left_site, 9))
  join(user, site, filling(1, 1))
  user.send(removing_first(seen_by(user, site)))
  join(user, site, filling(2, 1))
  _ = user.send(listing([0, 5, 0, 0, 0, 0, 0]))
  admin.send(Server.people.invite("new-{name}", "new-{name}@example.com", :driver))
  admin.send(Server.people.withdraw(id_of(admin, "new-{name}")))
  Customer {
    people: [user],
    staff: [copy admin, copy clerk],  // They may see every user's data.
    staff_only: [
      "/_calls/people/*", "/_calls/posting/*", "/_calls/samples/*", "/_calls/sites/*",
      "/_calls/vans/still_to_place", "/_calls/vans/could_bring_more",
    ],
    refused: [(signed_out, "/_calls/account/me"), (clerk, only_for_admins)],
    leavers: [(leaver, admin.new_call(Server.people.set_disabled(leaver_id, true)))],
  }
}
