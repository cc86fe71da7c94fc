import server/access_test { Customer }
import server/request_search
import server/scenarios { anonymous }
import server/two_worlds
import ../share/status { Outcome, Reason }
import ./account { joined, signed_in }
import ./endorsing { endorse_all, endorsement_of, move_between }
import ./main { play }
import ./people { invited }
import ./planning { cover_as, follow_up_as, reopen_as, reply_as, retire_as }
import ./suggestions { posted }
import ./wording { Wording }

// This fails if a user can see or change what's another's, or use what's only for staff. It finds
// each export by itself. What the board is meant to share is listed here.
test "each route keeps users apart" with scenarios {
  set_time_limit(5m)
  access_test.run(play, name => set_up_users(name), [
    :shared("/_calls/account/join"),
    :shared("/_calls/browsing/*"),
    :shared("/_calls/districts/all"),
    :shared("/_calls/districts/with_spellings"),
    :shared("/_calls/ranking/*"),
    :shared("/_calls/reset/*"),
    :shared("/_calls/suggestions/detail"),
    :shared_input("POST /_calls/endorsing/endorse", "choice"),
    :shared_input("POST /_calls/endorsing/endorse", "seen"),
  ])
}

// The test above lets a `:shared` route send anything. This one plays a scene twice, changing only
// a secret, and fails if any route then sends an outsider something different.
test "only staff can tell what a member's email address is" with scenarios {
  set_time_limit(5m)
  two_worlds.run(play, worlds => {
    (admin, (bo, _)) = (signed_in("admin"), invited("bo"))
    _ = worlds.secretly_either(
      owner: admin,
      outsiders: [bo, anonymous()],
      () => admin.post_call(Server.people.invite("Ann", "ann@example.com", :resident)),
      () => admin.post_call(Server.people.invite("Ann", "amy@example.com", :resident)),
    )

    // The test can't make up these calls by itself.
    benches = posted(bo, "Benches")
    reply_as(admin, benches)
    retire_as(admin, benches, :adopted)
    follow_up_as(admin, benches, :done)
    reopen_as(admin, benches)
  })
}

test "nobody else can tell who endorsed a suggestion, not even its author or an admin"
    with scenarios {
  set_time_limit(5m)
  two_worlds.run(play, worlds => {
    (ann, bo, author) = (joined("ann"), joined("bo"), joined("cy"))
    endorsing = endorsement_of(posted(author, "Benches"))
    _ = worlds.secretly_either(
      owner: ann,
      outsiders: [author, signed_in("admin"), anonymous()],
      () => ann.post_call(endorsing),
      () => bo.post_call(endorsing),
    )
  })
}

test "other residents can't tell who posted a suggestion" with scenarios {
  set_time_limit(5m)
  two_worlds.run(play, worlds => {
    (ann, bo, cy) = (joined("ann"), joined("bo"), joined("cy"))
    posting = Server.suggestions.post(Wording { title: "Benches" })
    _ = worlds.secretly_either(
      owner: ann,
      outsiders: [cy, anonymous()],
      () => ann.post_call(posting),
      () => bo.post_call(posting),
    )
  })
}

test "no generated request breaks a rule or panics" (seed: request_search.Seed) with scenarios {
  set_time_limit(10m)
  request_search.run(play, seed, name => set_up_users(name, has_moved: true))
}

// List what a lower role may use after `except`, so that a route that's added later is refused too.
const only_for_admins = """
  /_calls/people/* except /_calls/people/list /_calls/people/invite /_calls/people/withdraw
  /_calls/people/set_disabled
  """

// This is called for each of two users, on one server. If the test can't make an export work, it
// prints a line to add here, and a release waits for that.
fn set_up_users(name: Str, has_moved: Bool = false) -> Customer {
  (user, signed_out, admin) = (joined(name), joined("old-{name}"), signed_in("admin"))
  expect signed_out.post("/_calls/sign_out", "").status() == 204
  ((clerk, _), (leaver, leaver_id)) =
    (invited("clerk-{name}", :planner), invited("left-{name}", :planner))
  benches = posted(user, "Benches")
  endorse_all(user, [benches])
  reply_as(clerk, benches)
  for outcome in Reason.all.filter_map(it => Outcome.of(it)) {
    retire_as(clerk, benches, :adopted)
    follow_up_as(clerk, benches, outcome)
    reopen_as(clerk, benches)
  }

  seats = posted(user, "Seats")
  endorse_all(user, [seats])
  cover_as(clerk, seats, benches)

  // The search needs a move to copy, but the access test only gets one to work by itself.
  if has_moved { expect user.send(move_between(seats, benches)) }

  Customer {
    people: [user],
    staff: [copy admin, copy clerk],  // They may see every user's data.
    staff_only: ["/_calls/desk/*", "/_calls/people/*", "/_calls/planning/*"],
    refused: [(signed_out, "/_calls/account/my_name"), (clerk, only_for_admins)],
    leavers: [(leaver, admin.new_call(Server.people.set_disabled(leaver_id, true)))],
  }
}
