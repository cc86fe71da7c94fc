import tasks
import server/scenarios { TestClient, anonymous }
import ./account { joined, signed_in }
import ./endorsing { endorse_all, endorsement_of }
import ./main { play }
import ./people { invited }
import ./ranking
import ./suggestions { card, posted }
import ./town { settled_town }

with scenarios

pub fn seen_by(person: TestClient, id: Str) -> Seen<Subject> {
  shown = person.send(Server.suggestions.detail(id)).card
  Seen.of(Subject { id, wording: shown.wording, status: shown.status })
}

pub fn retire_as(planner: TestClient, id: Str, reason: Reason) {
  planner.send(Server.planning.retire(seen_by(planner, id), reason, "Here's why."))
}

pub fn reply_as(planner: TestClient, id: Str, message: Message = "Thank you.") {
  planner.send(Server.planning.reply(seen_by(planner, id), message))
}

fn reopen_as(planner: TestClient, id: Str) {
  planner.send(Server.planning.reopen(seen_by(planner, id), "That was a mistake."))
}

fn placed_ids() -> List<Text> {
  anonymous().send(Server.ranking.front_page()).places.map(place => place.card.id)
}

test "retiring a suggestion gives its supporters their weight back, and reopening undoes that" {
  play(() => {
    (town, planner) = (settled_town(), signed_in("admin"))
    (flood_wall, towpath) = (town.riverside.ids[0], town.riverside.ids[1])
    at_first = placed_ids()
    expect at_first[1] == flood_wall and at_first[5] == towpath

    retire_as(planner, flood_wall, :done)
    expect placed_ids()[1] == towpath and not placed_ids().has(flood_wall)

    reopen_as(planner, flood_wall)
    expect placed_ids() == at_first
  })
}

test "a retired suggestion can't be endorsed, though an endorsement can be taken back" {
  play(() => {
    (ann, bo) = (joined("ann"), joined("bo"))
    benches = posted(ann, "Benches")
    endorse_all(ann, [benches])
    from_an_old_screen = endorsement_of(benches)
    retire_as(signed_in("admin"), benches, :declined)

    expect bo.send(from_an_old_screen) fails e and e.message.contains("has been retired")
    expect card(benches).supporters == 1
    ann.send(Server.endorsing.take_back(benches))
    expect card(benches).supporters == 0
  })
}

test "a resident can't reply, retire or reopen, even on their own suggestion" {
  play(() => {
    ann = joined("ann")
    benches = posted(ann, "Benches")
    expect reply_as(anonymous(), benches) fails e and e.kind is :signed_out
    expect reply_as(ann, benches) fails e and e.message == "Only planners can do that."
    expect retire_as(ann, benches, :done) fails e and e.message == "Only planners can do that."
    retire_as(signed_in("admin"), benches, :declined)
    expect reopen_as(ann, benches) fails e and e.message == "Only planners can do that."
  })
}

test "a removed suggestion is shown only to planners and its author" {
  play(() => {
    (ann, bo, planner) = (joined("ann"), joined("bo"), signed_in("admin"))
    spam = posted(ann, "Buy my socks")
    retire_as(planner, spam, :removed)
    reading = Server.suggestions.detail(spam)
    for person in [ann, planner] { expect person.send(reading).replies.size == 1 }

    for person in [bo, anonymous()] { expect person.send(reading) fails e and e.kind is :not_found }
  })
}

test "of two planners who retire a suggestion at once, one is told that it's too late" {
  play(() => {
    simulate(only: [], () => {
      planners = [invited("pat", :planner).0, signed_in("admin")]
      benches = posted(joined("ann"), "Benches")
      retiring = Server.planning.retire(seen_by(planners[0], benches), :done, "They're in.")
      answers = tasks.map_index(2, i => planners[i].post_call(retiring))
      expect answers.count(answer => answer.status() == 200) == 1
      expect answers.any(answer => answer.contains("already been retired"))
      expect anonymous().send(Server.suggestions.detail(benches)).replies.size == 1
    })
  })
}

test "a planner can't undo a decision that they haven't seen" {
  play(() => {
    (benches, planner) = (posted(joined("ann"), "Benches"), signed_in("admin"))
    retire_as(planner, benches, :duplicate)
    late = Server.planning.reopen(seen_by(planner, benches), "It's not a duplicate.")
    reopen_as(planner, benches)
    expect planner.send(late) fails e and e.message == "This suggestion is already open."
    retire_as(planner, benches, :done)
    expect planner.send(late) fails e and e.message.contains("changed since you saw it")
  })
}
