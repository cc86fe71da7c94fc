import tasks
import test_tabs { BrowserTab, css, open_tab }
import server/scenarios { TestClient, anonymous, becomes_true, wait }
import ./account { joined, signed_in }
import ./endorsing { endorse_all, endorsement_of }
import ./main { play }
import ./people { invited }
import ./shown { front }
import ./suggestions { card, posted, rewording }
import ./town { settled_town }
import ./districts
import ./browsing

with scenarios

pub fn seen_by(person: TestClient, id: Str) -> Seen<Subject> {
  shown = person.send(Server.suggestions.detail(id)).card
  Seen.of(Subject {
    id,
    wording: shown.wording,
    status: shown.status,
    reply_count: shown.reply_count,
  })
}

pub fn retire_as(planner: TestClient, id: Str, reason: Reason) {
  planner.send(Server.planning.retire(seen_by(planner, id), reason, "Here's why."))
}

pub fn cover_as(planner: TestClient, id: Str, cover_id: Str, reason: Reason = :duplicate) {
  pick = pick_of(planner, cover_id)
  planner.send(Server.planning.retire(seen_by(planner, id), reason, "Here's why.", pick))
}

pub fn pick_of(planner: TestClient, id: Str) -> Pick {
  detail = planner.send(Server.suggestions.detail(id)) catch e {
    expect e.kind is :not_found
    return Pick { id, title: "Made up", district: "Citywide" }
  }

  wording = detail.card.wording
  Pick { id, title: wording.title, district: district_name(wording.district) }
}

pub fn follow_up_as(planner: TestClient, id: Str, outcome: Outcome) {
  planner.send(Server.planning.follow_up(seen_by(planner, id), outcome, "Here's the news."))
}

pub fn reply_as(planner: TestClient, id: Str, message: Message = "Thank you.") {
  planner.send(Server.planning.reply(seen_by(planner, id), message))
}

pub fn reopen_as(planner: TestClient, id: Str) {
  planner.send(Server.planning.reopen(seen_by(planner, id), "That was a mistake."))
}

test "declining a suggestion gives its supporters their weight back, and reopening undoes that" {
  play(() => {
    (town, planner) = (settled_town(), signed_in("admin"))
    (flood_wall, towpath) = (town.riverside.ids[0], town.riverside.ids[1])
    at_first = front().places.map(it => it.card.id)
    expect at_first[1] == flood_wall and at_first[5] == towpath

    retire_as(planner, flood_wall, :declined)
    meanwhile = front().places.map(it => it.card.id)
    expect meanwhile[1] == towpath and not meanwhile.has(flood_wall)

    reopen_as(planner, flood_wall)
    expect front().places.map(it => it.card.id) == at_first
  })
}

test "a retired suggestion can't be endorsed, though an endorsement can be taken back" {
  play(() => {
    (ann, bo) = (joined("ann"), joined("bo"))
    benches = posted(ann, "Benches")
    endorse_all(ann, [benches])
    from_an_old_screen = endorsement_of(benches)
    retire_as(signed_in("admin"), benches, :declined)

    expect bo.send(from_an_old_screen) fails e and e.message.contains("has been retired")
    expect card(benches).supporters == 1
    ann.send(Server.endorsing.take_back(benches))
    expect card(benches).supporters == 0
  })
}

test "a resident can't reply, retire or reopen, even on their own suggestion" {
  play(() => {
    ann = joined("ann")
    benches = posted(ann, "Benches")
    expect reply_as(anonymous(), benches) fails e and e.kind is :signed_out
    expect reply_as(ann, benches) fails e and e.message == "Only planners can do that."
    expect retire_as(ann, benches, :done) fails e and e.message == "Only planners can do that."
    retire_as(signed_in("admin"), benches, :declined)
    expect reopen_as(ann, benches) fails e and e.message == "Only planners can do that."
  })
}

test "a removed suggestion is shown only to planners and its author" {
  play(() => {
    (ann, bo, planner) = (joined("ann"), joined("bo"), signed_in("admin"))
    spam = posted(ann, "Buy my socks", "Sock Shop")
    retire_as(planner, spam, :removed)
    expect bo.send(Server.districts.all()).is_empty()
    expect bo.send(Server.districts.with_spellings()).is_empty()
    expect bo.send(Server.browsing.similar("socks")).is_empty()

    reading = Server.suggestions.detail(spam)
    for person in [ann, planner] { expect person.send(reading).replies.size == 1 }

    for person in [bo, anonymous()] { expect person.send(reading) fails e and e.kind is :not_found }
  })
}

test "of two planners who retire a suggestion at once, one is told that it's too late" {
  play(() => {
    simulate(only: [], () => {
      planners = [invited("pat", :planner).0, signed_in("admin")]
      benches = posted(joined("ann"), "Benches")
      retiring = Server.planning.retire(seen_by(planners[0], benches), :done, "They're in.")
      answers = tasks.map_index(2, i => planners[i].post_call(retiring))
      expect answers.count(answer => answer.status() == 200) == 1
      expect answers.any(answer => answer.contains("already been retired"))
      expect anonymous().send(Server.suggestions.detail(benches)).replies.size == 1
    })
  })
}

test "a planner can't undo a decision that they haven't seen" {
  play(() => {
    (benches, planner) = (posted(joined("ann"), "Benches"), signed_in("admin"))
    retire_as(planner, benches, :duplicate)
    late = Server.planning.reopen(seen_by(planner, benches), "It's not a duplicate.")
    reopen_as(planner, benches)
    expect planner.send(late) fails e and e.message == "This suggestion is already open."
    retire_as(planner, benches, :done)
    expect planner.send(late) fails e and e.message.contains("changed since you saw it")
  })
}

test "a late decision to retire doesn't undo a colleague's reopening" {
  play(() => {
    (benches, colleague) = (posted(joined("ann"), "Benches"), signed_in("admin"))
    (pat, _) = invited("pat", :planner)
    late = Server.planning.retire(seen_by(pat, benches), :duplicate, "It's a duplicate.")
    retire_as(colleague, benches, :duplicate)
    reopen_as(colleague, benches)
    expect pat.send(late) fails e and e.message.contains("changed since you saw it")
  })
}

test "an author can't keep abuse on the board by rewording it over and over" {
  play(() => {
    (ann, planner) = (joined("ann"), signed_in("admin"))
    abuse = posted(ann, "Abuse")
    for second in 0..60 {
      removing = Server.planning.retire(seen_by(planner, abuse), :removed, "That's abuse.")
      _ = ann.post_call(rewording(abuse, if second % 2 == 0 { "More abuse" } else { "Abuse" }))
      wait(1s)
      if planner.post_call(removing).status() == 200 { break }
    }

    expect front().places.is_empty()
  })
}

type Dodge = reword | delete_and_repost
type Seconds = Int where 0 <= it <= 30

// The author always moves between the planner's looking and their pressing.
test "however an author dodges, a planner removes their suggestion within 30 tries" (
  tries: [(Dodge, Seconds); 30],
) {
  set_time_limit(2m)
  play(() => {
    (ann, planner) = (joined("ann"), signed_in("admin"))
    var id = posted(ann, "Abuse")
    for (dodge, seconds) in tries {
      seen = seen_by(planner, id)
      wording = seen.value.wording
      if dodge is :reword {
        _ = ann.post_call(rewording(id, if wording.title == "Abuse" { "More" } else { "Abuse" }))
      } else if ann.post_call(Server.suggestions.delete(id, Seen.of(wording))).status() == 200 {
        id = posted(ann, "Abuse")
      }

      wait(1s * seconds)
      if planner.post_call(Server.planning.retire(seen, :removed, "No.")).status() == 200 { break }
    }

    expect front().places.is_empty()
  })
}

// ## Following up

test "“Going ahead” changes straight to “Done” or “Not going ahead”, and the record has both" {
  outcome: Outcome = each(:done, :declined)
  play(() => {
    (benches, planner) = (posted(joined("ann"), "Benches"), signed_in("admin"))
    retire_as(planner, benches, :adopted)
    follow_up_as(planner, benches, outcome)
    detail = anonymous().send(Server.suggestions.detail(benches))
    expect detail.card.status == :retired(outcome)
    expect detail.replies.map(it => (it.new_status, it.message))
      == [(some(:retired(:adopted)), "Here's why."), (some(:retired(outcome)), "Here's the news.")]
  })
}

// Sends what the page's types wouldn't let it, and returns the reply's status.
fn post_follow_up(planner: TestClient, id: Str, reason: Reason, message: Str) -> Int {
  var call = Server.planning.follow_up(seen_by(planner, id), :done, "MESSAGE")
  call.body = call.body.replace(`"reason":"done"`, "\"reason\":\"{reason.name}\"")
  call.body = call.body.replace("MESSAGE", message)
  planner.post_call(call).status()
}

test "any other change of reason takes a reopening" {
  (from, to) = (each(Reason.all), each(Reason.all))
  play(() => {
    (benches, planner) = (posted(joined("ann"), "Benches"), signed_in("admin"))
    expect post_follow_up(planner, benches, to, "It's still open.") != 200
    retire_as(planner, benches, from)
    is_allowed = from is :adopted and to is :done | :declined
    expect (post_follow_up(planner, benches, to, "Here's the news.") == 200) == is_allowed
    expect seen_by(planner, benches).value.status == :retired(if is_allowed { to } else { from })
  })
}

test "a follow-up is refused from a resident, with no explanation, or from a stale screen" {
  play(() => {
    (ann, colleague, (pat, _)) = (joined("ann"), signed_in("admin"), invited("pat", :planner))
    park = posted(ann, "Park")
    retire_as(pat, park, :adopted)
    expect follow_up_as(ann, park, :done) fails e and e.message == "Only planners can do that."
    expect post_follow_up(pat, park, :done, " ") == 400

    late = Server.planning.follow_up(seen_by(pat, park), :done, "It's open.")
    reply_as(colleague, park)
    expect pat.send(late) fails e and e.message.contains("changed since you saw it")
    expect card(park).status == :retired(:adopted) and card(park).reply_count == 2
  })
}

// ## Through the page

test "a planner replies, retires and reopens, and a resident sees each step" with test_tabs {
  play(() => {
    ann = joined("ann")
    address = "/suggestions/{posted(ann, "Benches")}"
    (office, home) = (invited("pat", :planner).0.open_tab(address), ann.open_tab(address))
    expect home.is_visible("No planner has replied yet.")
    expect not home.is_visible("Publish reply") and not home.is_visible("Retire…")

    office.type("Your reply", " ")
    office.click("Publish reply")
    expect office.is_visible("Write a message of up to 2,000 characters.")
    office.type("Your reply", "We're getting a quote.")
    office.click("Publish reply")
    expect becomes_true(2s, () => home.is_visible("Planners replied"))

    office.click("Retire…")
    office.click("Going ahead")
    office.type("Explanation", "They're ordered.")
    office.click("Retire it")
    expect becomes_true(2s, () => home.is_visible("A recent win"))
    expect not home.is_visible("Endorse Benches")

    office.click("Reopen…")
    office.type("Explanation", "The supplier has closed.")
    office.click("Reopen it")
    expect becomes_true(2s, () => home.is_visible("Endorse Benches"))
    expect home.texts(css(".reply p"))
      == ["We're getting a quote.", "They're ordered.", "The supplier has closed."]
    expect home.texts(css(".reply strong")) == ["pat", "pat", "pat"]
    expect home.texts(css(".reply .badge")) == ["Going ahead", "Reopened"]
  })
}

test "a planner is offered a follow-up only while a suggestion is going ahead" with test_tabs {
  play(() => {
    (ann, planner) = (joined("ann"), signed_in("admin"))
    benches = posted(ann, "Benches")
    office = planner.open_tab("/suggestions/{benches}")
    expect not office.is_visible("Follow up…")
    retire_as(planner, benches, :adopted)
    expect not ann.open_tab("/suggestions/{benches}").is_visible("Follow up…")

    office.reload()
    office.click("Follow up…")
    expect office.texts(css("dialog fieldset strong")) == ["Done.", "Not going ahead."]
    office.click("Done")
    office.type("Explanation", "They're in.")
    office.click("Change it")
    expect office.texts(css(".reply .badge")) == ["Going ahead", "Done"]
    expect office.is_visible("Reopen…") and not office.is_visible("Follow up…")
  })
}

test "a reply is published once, even if the server's answer is lost" with test_tabs {
  play(() => {
    office = signed_in("admin").open_tab("/suggestions/{posted(joined("ann"), "Benches")}")
    office.type("Your reply", "Thank you.")
    office.set_network(:lost_reply(1))
    office.click("Publish reply")
    expect becomes_true(45s, () => office.value("Your reply") == "")
    expect office.texts(css(".reply p")) == ["Thank you."]
  })
}

test "a suggestion's screen gives its place, and names its author only to planners" with test_tabs {
  play(() => {
    town = settled_town()
    towpath = "/suggestions/{town.riverside.ids[1]}"
    neighbor = town.riverside.residents[0].open_tab(towpath)
    expect neighbor.is_visible("Place 6 on the front page")
    expect neighbor.texts(css(".standing > *")) == ["Where it stands", "Place 6 on the front page"]
    expect not neighbor.has_text(css(".byline"), " by ")
    expect town.riverside.residents[1].open_tab(towpath).has_text(css(".byline"), "by you")
    expect signed_in("admin").open_tab(towpath).has_text(css(".byline"), "by gus")
    expect open_tab("/suggestions/{town.northgate.ids[5]}").is_visible("Not on the front page yet")
  })
}

test "a planner who is still typing is told that a colleague decided first" with test_tabs {
  play(() => {
    benches = posted(joined("ann"), "Benches")
    office = invited("pat", :planner).0.open_tab("/suggestions/{benches}")
    office.click("Retire…")
    office.click("Not going ahead")
    office.type("Explanation", "There's no money.")
    retire_as(signed_in("admin"), benches, :done)
    expect becomes_true(2s, () => office.count(css(".reply")) == 1)

    office.click("Retire it")
    expect office.has_text(css("dialog"), "changed since")
    office.click("Retire it")
    expect office.has_text(css("dialog"), "already been retired")
    expect office.value("Explanation") == "There's no money."
    expect card(benches).status == :retired(:done)
  })
}

test "a planner doesn't adopt words that changed just before they pressed Retire" with test_tabs {
  play(() => {
    ann = joined("ann")
    benches = posted(ann, "Benches")
    office = signed_in("admin").open_tab("/suggestions/{benches}")
    _ = ann.send(rewording(benches, "Benches and a casino"))
    wait(2s)

    office.click("Retire…")
    office.click("Going ahead")
    office.type("Explanation", "We'll do just that.")
    office.click("Retire it")
    expect card(benches).status == :open and office.has_text(css("dialog"), "changed since")
  })
}

test "Escape doesn't throw away a planner's explanation" with test_tabs {
  play(() => {
    office = signed_in("admin").open_tab("/suggestions/{posted(joined("ann"), "Benches")}")
    office.click("Retire…")
    office.type("Explanation", "The whole story.")
    office.press("escape")
    expect office.is_visible("Retire it") and office.value("Explanation") == "The whole story."
  })
}

// ## Any news, at any moment, for any of a planner's forms

table Form  | button: Str {
  reply     | "Publish reply"
  retire    | "Retire it"
  follow_up | "Change it"
  reopen    | "Reopen it"
}

fn Form.fill_in(self, office: BrowserTab) {
  match self {
    :reply => return office.type("Your reply", "From Pat.")
    :retire => {
      office.click("Retire…")
      office.click("Going ahead")
    }
    :follow_up => {
      office.click("Follow up…")
      office.click("Done")
    }
    :reopen => office.click("Reopen…")
  }

  office.type("Explanation", "From Pat.")
}

type News = reworded | answered | decided_and_undone | endorsed
type Arrival = while_reading | while_typing | while_sending

fn News.happen(self, author: TestClient, colleague: TestClient, id: Str) {
  match self {
    :reworded => _ = author.send(rewording(id, "A casino"))
    :answered => reply_as(colleague, id)
    :decided_and_undone => if card(id).status is :retired(reason) {
      reopen_as(colleague, id)
      retire_as(colleague, id, reason)
    } else {
      retire_as(colleague, id, :done)
      reopen_as(colleague, id)
    }
    :endorsed => endorse_all(author, [id])
  }

  wait(2s)
}

test "any news but an endorsement stops a planner just once" with test_tabs {
  set_time_limit(2m)
  (form, news, arrival) = (each(Form.all), each(News.all), each(Arrival.all))

  // What's retired can't be reworded or endorsed.
  if form is :follow_up | :reopen and news is :reworded | :endorsed { return }

  play(() => {
    (ann, colleague) = (joined("ann"), signed_in("admin"))
    id = posted(ann, "Benches")
    if form is :follow_up { retire_as(colleague, id, :adopted) }
    if form is :reopen { retire_as(colleague, id, :done) }
    office = invited("pat", :planner).0.open_tab("/suggestions/{id}")

    if arrival is :while_reading { news.happen(ann, colleague, id) }
    form.fill_in(office)
    if arrival is :while_typing { news.happen(ann, colleague, id) }
    office.set_network(:late_request(1s))
    office.click(form.button)
    if arrival is :while_sending { news.happen(ann, colleague, id) }
    wait(10s)

    if news is not :endorsed {
      expect replies_from_pat(id) == 0 and office.has_text(css("body"), "changed since")
      office.click(form.button)
      wait(10s)
    }

    expect replies_from_pat(id) == 1
  })
}

fn replies_from_pat(id: Str) -> Int {
  anonymous().send(Server.suggestions.detail(id)).replies.count(reply => reply.planner == "pat")
}
