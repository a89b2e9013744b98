import server/access_test { Customer }
import server/scenarios { anonymous }
import server/two_worlds
import ./account { signed_in }
import ./main { play }
import ./people { invited }

// All the members work on the same shows, so everything is shared among them. This finds each
// export by itself, and fails if a visitor, someone who has left or a lower role can use one that
// isn't for them.
test "each route is only for those who may use it" with scenarios {
  set_time_limit(5m)
  access_test.run(play, set_up_users, [:shared("/*")])
}

// The test above lets a `:shared` route send anything. This one plays a scene twice, changing only
// a secret, and fails if any route then sends an outsider something different.
test "only a coordinator can tell what a member's email address is" with scenarios {
  set_time_limit(5m)
  two_worlds.run(play, worlds => {
    (admin, (bo, _)) = (signed_in("admin"), invited("bo"))
    _ = worlds.secretly_either(
      owner: admin,
      outsiders: [bo, anonymous()],
      () => admin.post_call(Server.people.invite("Ann", "ann@example.com", :member)),
      () => admin.post_call(Server.people.invite("Ann", "amy@example.com", :member)),
    )
  })
}

// These list what may be used after `except`, so that a route that's added later is refused too.
const only_for_members = """
  /_calls/* except /_calls/account/sign_in /_calls/reset/* /_calls/session /_calls/sign_out
  """

const only_for_coordinators =
  "/_calls/people/* /_calls/sample/* /_calls/shows/* except /_calls/shows/list"

// This is called for each of two members, on one server.
fn set_up_users(name: Str) -> Customer {
  (member, signed_out, coordinator) = (invited(name).0, invited("old-{name}").0, signed_in("admin"))
  expect signed_out.post("/_calls/sign_out", "").status() == 204
  (inspector, _) = invited("track-{name}", :track_inspector)
  (leaver, leaver_id) = invited("left-{name}", :coordinator)
  coordinator.send(Server.people.set_disabled(leaver_id, true))
  Customer {
    people: [copy member, copy inspector],
    staff: [coordinator],
    staff_only: [
      "/_calls/people/*", "/_calls/sample/*", "/_calls/shows/add", "/_calls/shows/change",
      "/_calls/shows/delete", "/_calls/shows/reorder",
    ],
    refused: [
      (signed_out, only_for_members),
      (leaver, only_for_members),
      (member, only_for_coordinators),
      (inspector, only_for_coordinators),
    ],
  }
}
