import server/access_test { Customer }
import server/scenarios { TestClient, anonymous, checkpoint }
import server/two_worlds
import ./clients { invited, mailed_code, sample_coordinator, sample_member, signed_in, with_sample }
import ./club { Club }
import ./main { play }
import ./people
import ./reset
import ./handovers

// All the members work on the same shows, so everything is shared among them. This finds each
// export by itself, and fails if a visitor, someone who has left or a lower role can use one that
// isn't for them.
test "each route is only for those who may use it" with scenarios {
  set_time_limit(5m)
  access_test.run(play, set_up_users, [:shared("/*")])
}

// The test above lets a `:shared` route send anything. This one plays a scene twice, changing only
// a secret, and fails if any route then sends an outsider something different.
test "only a real coordinator can tell what a member's email address is" with scenarios {
  set_time_limit(5m)
  is_sample = each(false, true)
  two_worlds.run(play, except: lineup_mutations, worlds => {
    admin = if is_sample { with_sample() } else { signed_in("admin") }
    (bo, _) = invited("bo")
    outsiders = [if is_sample { sample_coordinator() } else { bo }, anonymous()]
    _ = worlds.secretly_either(
      owner: admin,
      outsiders: outsiders,
      () => admin.post_call(Server.people.invite("Ann", "ann@example.com", :member)),
      () => admin.post_call(Server.people.invite("Ann", "amy@example.com", :member)),
    )

    // The sample has too many ids for two_worlds to find this pair of them.
    listing = Server.handovers.recipients("sample", "cannery-row")
    for outsider in outsiders { _ = outsider.post_call(listing) }
  })
}

// These take arguments that have to agree, which two_worlds can't make up. The next test sends
// them.
const lineup_mutations: [Str] = [
  "POST /_calls/modules/submit", "POST /_calls/modules/change", "POST /_calls/modules/withdraw",
  "POST /_calls/signing/sign", "POST /_calls/signing/ask_again", "POST /_calls/locks/set",
  "POST /_calls/handovers/hand_over",
]

// The test above tries these, which would take minutes after a scene as long as the next one.
const other_mutations: [Str] = [
  "POST /_calls/account/rename", "POST /_calls/account/sign_in",
  "POST /_calls/account/change_password",
  "POST /_calls/people/invite", "POST /_calls/people/withdraw", "POST /_calls/people/set_role",
  "POST /_calls/people/set_disabled",
  "POST /_calls/reset/send_link", "POST /_calls/reset/set_password",
  "POST /_calls/sample/load", "POST /_calls/sample/remove",
  "POST /_calls/shows/add", "POST /_calls/shows/change", "POST /_calls/shows/delete",
  "POST /_calls/shows/reorder",
]

test "working on a lineup with someone doesn't give away their email address" with scenarios {
  set_time_limit(5m)
  two_worlds.run(play, except: other_mutations, worlds => {
    (club, since) = (Club(), checkpoint())
    _ = worlds.secretly_either(
      owner: club.coordinator,
      outsiders: [club.cy, club.tess],
      () => club.coordinator.post_call(
        Server.people.invite("Di", "di@example.com", :track_inspector)
      ),
      () => club.coordinator.post_call(
        Server.people.invite("Di", "dee@example.com", :track_inspector)
      ),
    )

    listed = club.coordinator.send(Server.people.list()).first_where(it => it.name == "Di")
    mailbox = (listed?.email else "").cut('@').0
    anonymous().send(Server.reset.set_password(mailed_code(mailbox, since), "a-password"))

    // A client's name seeds the ids that its calls get, so it has to be the same in both worlds.
    deal_with_di(club, TestClient { ..signed_in(mailbox), name: "di" })
  })
}

// The outsiders meet Di as an owner, a neighbor and a signer. Each of the lineup's mutations is
// both refused and accepted.
fn deal_with_di(club: Club, di: TestClient) {
  (show_id, cy, taken_place) = (club.show_id, club.cy, club.east_end())
  club.submit(di, "Dogwood")
  expect cy.send(club.submitting("Elm", taken_place)) fails _
  expect club.submit(cy, "Dogwood") fails _
  club.submit(cy, "Elm")

  expect club.change(cy, "Dogwood", it => it.length = 900) fails _
  expect club.change(cy, "Elm", it => it.name = "Dogwood") fails _

  overtaken = club.deciding("Cedar", :track)
  di.send(club.deciding("Cedar", :track, :sent_back, "A rail is loose."))
  expect club.tess.send(overtaken) fails _
  expect cy.send(club.deciding("Cedar", :east)) fails _
  expect cy.send(club.deciding("Dogwood", :west)) fails _
  club.inspect("Dogwood")
  cy.send(club.deciding("Dogwood", :west, :sent_back, "The end plate is warped."))

  expect cy.send(club.asking_again("Dogwood", :west, "It's flat now.")) fails _
  cy.send(club.asking_again("Cedar", :track, "I've spiked it down."))

  expect cy.send(club.locking("Dogwood", "Elm")) fails _
  club.submit(cy, "Fir")
  cy.send(club.locking("Elm", "Fir"))

  di.send(club.deciding("Elm", :track))
  club.change(cy, "Elm", it => it.west.rail_height = 8.2)
  expect cy.send(club.taking_out("Dogwood")) fails _
  cy.send(club.taking_out("Elm"))

  listing = Server.handovers.recipients(show_id, club.id("Fir"))
  for outsider in [cy, club.tess] { expect outsider.send(listing).any(it => it.name == "Di") }
  di.send(club.deciding("Cedar", :track))
  expect cy.send(club.handing("Cedar", "Di")) fails _
  cy.send(club.handing("Fir", "Di"))
}

// These list what may be used after `except`, so that a route that's added later is refused too.
const only_for_members = """
  /_calls/* except /_calls/account/sign_in /_calls/reset/* /_calls/session /_calls/sign_out
  """

const only_for_coordinators =
  "/_calls/people/* /_calls/sample/* /_calls/shows/* except /_calls/shows/list"

// This is called for each of two members, on one server.
fn set_up_users(name: Str) -> Customer {
  (member, signed_out, coordinator) = (invited(name).0, invited("old-{name}").0, signed_in("admin"))
  expect signed_out.post("/_calls/sign_out", "").status() == 204
  (inspector, _) = invited("track-{name}", :track_inspector)
  (leaver, leaver_id) = invited("left-{name}", :coordinator)
  coordinator.send(Server.people.set_disabled(leaver_id, true))
  Customer {
    people: [copy member, copy inspector],
    staff: [coordinator],
    staff_only: [
      "/_calls/people/*", "/_calls/sample/*", "/_calls/shows/add", "/_calls/shows/change",
      "/_calls/shows/delete", "/_calls/shows/reorder",
    ],
    refused: [
      (signed_out, only_for_members),
      (leaver, only_for_members),
      (member, only_for_coordinators),
      (inspector, only_for_coordinators),
    ],
  }
}

// ## A sample coordinator

test "a sample coordinator is refused every route but a member's and a show's" with scenarios {
  set_time_limit(5m)
  access_test.run(play_with_sample, set_up_with_gus, [:shared("/*")])
}

fn play_with_sample(scene: fn()) {
  play(() => {
    _ = (with_sample(), sample_coordinator())
    scene()
  })
}

// What any member may use, and what it takes to manage a show.
const not_for_sample_members = """
  /_calls/* except /_calls/account/* /_calls/reset/* /_calls/session /_calls/sign_out /_calls/live /_calls/boards/* /_calls/handovers/* /_calls/locks/* /_calls/modules/* /_calls/signing/* /_calls/shows/*
  """

fn set_up_with_gus(name: Str) -> Customer {
  Customer { ..set_up_users(name), refused: [(sample_member("gus"), not_for_sample_members)] }
}
