// Nobody can tell who else endorses what. Each scene is played in two worlds that differ only in
// that, and fails if any route then sends an onlooker something different.
import calls
import server/backend { fake_user }
import server/scenarios { Reply, TestClient, anonymous }
import server/two_worlds
import ../share/status { Reason }
import ./account { joined, signed_in }
import ./browsing { Filter, Order, Shelf }
import ./endorsing { endorse_all, endorsement_of, move_between }
import ./main { play }
import ./model { Idea, Sketch }
import ./people { invited }
import ./planning { cover_as, follow_up_as, reopen_as, reply_as, retire_as }
import ./ranking
import ./shown { listed_wins, order, totals }
import ./suggestions { posted }

// A suggestion for each thing that can happen to an endorsement.
data Fates {
  open: Text,
  reopened: Text,
  retired: Text,
  removed: Text,
  taken_back: Text,
  won: Text,
  won_and_ended: Text,
  moved: Text,
  moved_to: Text,
  moved_to_own_choice: Text,
}

fn Fates.new(author: TestClient) -> Fates {
  // An author can post only five a day.
  another = joined("zoe")
  Fates {
    won: posted(another, "A pool"),
    won_and_ended: posted(another, "A tram"),
    moved: posted(another, "A market"),
    moved_to: posted(another, "A market hall"),
    moved_to_own_choice: posted(another, "Seats"),
    open: posted(author, "Benches"),
    reopened: posted(author, "Trees"),
    retired: posted(author, "Buses"),
    removed: posted(author, "Socks"),
    taken_back: posted(author, "Lights"),
  }
}

fn Fates.uncounted(self) -> List<Text> { [@retired, @removed, @taken_back, @won_and_ended] }

fn Fates.all(self) -> List<Text> {
  [@open, @reopened, @won, @moved, @moved_to_own_choice] + @uncounted()
}

fn Fates.play_out(self, planner: TestClient, taking_back: [TestClient]) {
  reply_as(planner, @reopened)
  retire_as(planner, @reopened, :duplicate)
  reopen_as(planner, @reopened)
  retire_as(planner, @retired, :declined)
  retire_as(planner, @removed, :removed)
  for (id, outcome) in [(@won, Reason.done), (@won_and_ended, Reason.declined)] {
    retire_as(planner, id, :adopted)
    follow_up_as(planner, id, outcome)
  }

  covers = [(@moved, @moved_to), (@moved_to_own_choice, @open)]
  for (id, cover_id) in covers { cover_as(planner, id, cover_id) }

  // A visitor reads the covers now, since their totals differ between one turn and the next.
  moves = covers.map(((id, cover_id)) => move_between(id, cover_id))
  for resident in taking_back {
    for move in moves { _ = resident.send(move) }
    resident.send(Server.endorsing.take_back(@taken_back))
    _ = resident.post_call(Server.endorsing.take_back(@won))
  }
}

// Returns the last reply.
fn send_all(resident: TestClient, requests: [calls.ExportCall<()>]) -> Reply {
  replies = requests.map(request => resident.post_call(request))
  expect replies.all(reply => reply.status() == 200)
  copy replies[replies.size - 1]
}

test "nobody can tell which of two residents endorsed, not even a fellow supporter" with scenarios {
  set_time_limit(10m)
  two_worlds.run(play, worlds => {
    // The fellow supporter joins between the two, so the order of their ids differs as well.
    ((ann, ann_id), fellow, bo) = (invited("ann"), joined("cy"), joined("bo"))
    (author, admin) = (joined("di"), signed_in("admin"))
    fates = Fates(author)

    // Whether Ann endorses her own suggestion is a secret too.
    ids = fates.all() + [posted(ann, "Ponds")]
    endorse_all(fellow, ids)
    endorsements = ids.map(id => endorsement_of(id))
    _ = worlds.secretly_either(
      owner: bo,
      outsiders: [fellow, author, admin, anonymous()],
      () => send_all(ann, endorsements),
      () => send_all(bo, endorsements),
    )

    fates.play_out(admin, taking_back: [ann, bo])
    admin.send(Server.people.set_role(ann_id, :planner))
    admin.send(Server.people.set_disabled(ann_id, true))
  })
}

// Ann holds a place and Bo doesn't, so a figure that still counted these could tell them apart.
test "an endorsement that no longer counts can't be linked to one that does" with scenarios {
  set_time_limit(10m)
  two_worlds.run(play, worlds => {
    (ann, fellow, bo, admin) = (joined("ann"), joined("cy"), joined("bo"), signed_in("admin"))
    fates = Fates(fellow)
    endorse_all(fellow, fates.all())
    endorse_all(ann, [fates.open])
    endorsements = fates.uncounted().map(id => endorsement_of(id))
    _ = worlds.secretly_either(
      owner: ann,
      outsiders: [fellow, admin, anonymous()],
      () => send_all(ann, endorsements),
      () => send_all(bo, endorsements),
    )

    fates.play_out(admin, taking_back: [ann, bo])
  })
}

test "an endorsement that's taken back leaves no trace" with scenarios {
  set_time_limit(10m)
  two_worlds.run(play, worlds => {
    (ann, fellow, author) = (joined("ann"), joined("cy"), joined("di"))
    ids = [posted(author, "Benches"), posted(author, "Trees")]
    endorse_all(fellow, ids[..1])
    endorsements = ids.map(id => endorsement_of(id))
    _ = worlds.secretly(
      owner: ann,
      outsiders: [fellow, author, signed_in("admin"), anonymous()],
      () => send_all(ann, endorsements),
    )

    // Only Ann looks while the totals differ.
    _ = ann.send(Server.endorsing.mine())
    for id in ids { ann.send(Server.endorsing.take_back(id)) }
  })
}

test "nobody can tell which of a duplicate's supporters moved, not even another of them"
    with scenarios {
  set_time_limit(10m)
  two_worlds.run(play, worlds => {
    (ann, fellow, bo) = (joined("ann"), joined("cy"), joined("bo"))
    (author, admin) = (joined("di"), signed_in("admin"))
    (swim, pool) = (posted(author, "Swim"), posted(author, "Pool"))
    for resident in [copy ann, copy fellow, copy bo] { endorse_all(resident, [swim]) }
    cover_as(admin, swim, pool)

    moving = move_between(swim, pool)
    _ = worlds.secretly_either(
      owner: ann,
      outsiders: [fellow, author, admin, anonymous()],
      () => ann.post_call(moving),
      () => bo.post_call(moving),
    )

    expect order() == "Pool" and totals() == [1]
  })
}

// ## How ballots overlap
// These worlds have the same totals and the same order, but no swap of whole ballots links them.

test "watching someone endorse first place shows none of their other choices" with scenarios {
  set_time_limit(10m)
  is_watched = each(false, true)
  two_worlds.run(play, worlds => {
    (ann, bo, eve, fay) = (joined("ann"), joined("bo"), joined("eve"), joined("fay"))
    (park, bus, shelter) = (posted(bo, "Park"), posted(bo, "Bus"), posted(bo, "Shelter"))
    for resident in [copy bo, joined("cy"), joined("di")] { endorse_all(resident, [park]) }
    for resident in [copy fay, joined("gus")] { endorse_all(resident, [bus]) }

    (for_bus, for_shelter) = (endorsement_of(bus), endorsement_of(shelter))
    _ = worlds.secretly_either(
      owner: ann,
      outsiders: [anonymous(), bo, fay, signed_in("admin")],
      () => {
        ann.send(for_bus)
        send_all(eve, [for_shelter])
      },
      () => {
        ann.send(for_shelter)
        send_all(eve, [for_bus])
      },
    )

    expect order() == "Park Bus Shelter" and totals() == [3, 3, 1]
    if is_watched {
      endorse_all(ann, [park])
      expect order() == "Park Bus Shelter" and totals() == [4, 3, 1]
    }
  })
}

// Two residents endorse something in one world and three in the other, and Pond's weight differs.
test "no call shows whether a suggestion shares a supporter with another, or with a win"
    with scenarios {
  set_time_limit(10m)
  is_agreed_to = each(false, true)
  two_worlds.run(play, worlds => {
    (ann, bo, cy) = (joined("ann"), joined("bo"), joined("cy"))
    (park, pond) = (posted(bo, "Park"), posted(bo, "Pond"))
    endorse_all(ann, [pond])
    endorse_all(bo, [park])

    for_park = endorsement_of(park)
    _ = worlds.secretly_either(
      owner: ann,
      outsiders: [anonymous(), bo, signed_in("admin")],
      () => send_all(ann, [for_park]),
      () => send_all(cy, [for_park]),
    )

    expect order() == "Park Pond" and totals() == [2, 1]
    if is_agreed_to {
      retire_as(signed_in("admin"), park, :adopted)
      expect order() == "Pond" and totals() == [1] and listed_wins() == "Park"
    }
  })
}

// ## Any board

// The scenes' boards are small. These are full, and their ballots overlap in every way.
type Other = Int where 1 <= it < 6

test "on any board, two other residents can swap ballots and no list or count changes" (
  sketch: Sketch,
  one: Other,
  another: Other,
  shelf: Shelf,
  order: Order,
) {
  var swapped = sketch.board()
  for edit idea in swapped {
    idea.supporters = idea.supporters.map(it => if it == one {
      Int(another)
    } else if it == another {
      Int(one)
    } else {
      it
    })
  }

  expect_same_answers(sketch.board(), swapped, Filter { shelf, order })
}

// Residents from 6 on endorse nothing at first.
type Taker = Int where 1 <= it < 10

test "on any board, endorsements can change hands, and no answer changes unless the order does" (
  sketch: Sketch,
  moves: [(u8, Other, Taker); 20],
  shelf: Shelf,
  order: Order,
) {
  var moved = sketch.board()
  for (drawn, giver, taker) in moves {
    number = Int(drawn) % moved.size
    at = moved[number].supporters.find(giver) else continue
    if moved[number].supporters.has(taker) { continue }
    moved[number].supporters[at] = taker
    if model.winners(moved).map(it => it.id) != model.winners(sketch.board()).map(it => it.id) {
      moved[number].supporters[at] = giver
    }
  }

  expect_same_answers(sketch.board(), moved, Filter { shelf, order })
}

// The reader is resident 0, who has the same endorsements on both boards.
fn expect_same_answers(board: [Idea], other_board: [Idea], filter: Filter) {
  reader = fake_user("0")
  shown = [model.saved(board), model.saved(other_board)].map(
    db => (
      ranking.front_page(db),
      browsing.list(reader, db, filter),
      browsing.similar(db, "An idea"),
    )
  )

  expect shown[0] == shown[1]
}
