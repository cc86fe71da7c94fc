import tasks
import test_tabs
import server/scenarios { TestClient, anonymous, kill, start, wait }
import ./account { joined, sign_in_by_form, signed_in }
import ./main { play }
import ./people { invited }
import ./suggestions { card, posted }

with scenarios

pub fn endorse_all(resident: TestClient, ids: [Text]) {
  for id in ids { resident.send(endorsement_of(id)) }
}

// Returns `size` new residents, who all endorse these.
pub fn new_supporters(name: Str, size: Size, ids: [Text]) -> List<TestClient> {
  residents = List.filled_by(size, number => joined("{name}{number}"))
  for resident in residents { endorse_all(resident, ids) }

  residents
}

// The call that a page which is up to date would send.
pub fn endorsement_of(id: Str) -> calls.ExportCall<()> {
  Server.endorsing.endorse(id, Seen.of(card(id).wording))
}

// The same, for moving from a duplicate to its cover.
pub fn move_between(id: Str, cover_id: Str) -> calls.ExportCall<Bool> {
  Server.endorsing.move(id, Seen.of(some(Cover { id: cover_id, wording: card(cover_id).wording })))
}

test "endorsing twice counts once, and lasts through a crash" {
  play(() => {
    ann = joined("ann")
    benches = posted(ann, "Benches")
    expect card(benches).supporters == 0
    endorse_all(ann, [benches, benches])
    kill()
    start([])
    endorse_all(ann, [benches])
    expect card(benches).supporters == 1 and ann.send(Server.endorsing.mine()) == [benches]
  })
}

test "three residents who each endorse from two devices at once count as three" {
  play(() => {
    simulate(only: [], () => {
      residents = ["ann", "bo", "cy"].map(name => joined(name))
      benches = posted(residents[0], "Benches")
      replies = tasks.map_index(6, i => residents[i % 3].post_call(endorsement_of(benches)))
      expect replies.all(reply => reply.status() == 200)
      expect card(benches).supporters == 3
    })
  })
}

test "a resident takes back their own endorsement, and nobody else's" {
  play(() => {
    (ann, bo) = (joined("ann"), joined("bo"))
    benches = posted(ann, "Benches")
    endorse_all(ann, [benches])
    endorse_all(bo, [benches])
    for _ in 0..2 { bo.send(Server.endorsing.take_back(benches)) }
    signed_in("admin").send(Server.endorsing.take_back(benches))

    expect card(benches).supporters == 1
    expect ann.send(Server.endorsing.mine()) == [benches]
    expect bo.send(Server.endorsing.mine()).is_empty()
  })
}

test "visitors and planners can't endorse, and nobody can endorse what doesn't exist" {
  play(() => {
    ann = joined("ann")
    benches = posted(ann, "Benches")
    expect anonymous().send(endorsement_of(benches)) fails e and e.kind is :signed_out
    expect signed_in("admin").send(endorsement_of(benches)) fails e
      and e.message == "Only residents can endorse suggestions."
    expect ann.send(Server.endorsing.endorse("made-up", Seen.of(card(benches).wording))) fails e
      and e.kind is :not_found
  })
}

test "the office learns nothing from the totals by promoting or disabling someone" {
  play(() => {
    ((ann, ann_id), admin) = (invited("ann"), signed_in("admin"))
    benches = posted(ann, "Benches")
    endorse_all(ann, [benches])
    admin.send(Server.people.set_role(ann_id, :planner))
    expect card(benches).supporters == 1
    admin.send(Server.people.set_disabled(ann_id, true))
    expect card(benches).supporters == 1
  })
}

test "a session that has ended stops showing the private note" with test_tabs {
  play(() => {
    (ann, ann_id) = invited("ann")
    endorse_all(ann, [posted(ann, "Benches")])
    tab = ann.open_tab("/")
    expect tab.is_visible("You're represented in 1 place")
    signed_in("admin").send(Server.people.set_disabled(ann_id, true))
    wait(1m)
    expect not tab.is_visible("You're represented in 1 place")
  })
}

test "whoever signs in next on the same browser doesn't see the last one's note" with test_tabs {
  play(() => {
    (ann, _) = (joined("ann"), joined("bo"))
    endorse_all(ann, [posted(ann, "Benches")])
    tab = ann.open_tab("/")
    expect tab.is_visible("You're represented in 1 place")

    tab.click("Your account")
    tab.click("Sign out")
    expect tab.is_visible("Where are you represented?")
    expect tab.attribute("Endorse Benches", "aria-pressed") == "false"

    tab.click("Add your voice")
    sign_in_by_form(tab, "bo", "a-password")
    expect tab.is_visible("You haven't endorsed anything yet")
    expect tab.attribute("Endorse Benches", "aria-pressed") == "false"
  })
}
