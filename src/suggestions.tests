import tasks
import test_tabs { BrowserTab, css }
import server/backend { fake_user }
import server/scenarios { Reply, TestClient, anonymous, kill, move_clock, start, wait }
import ./account { joined, signed_in }
import ./endorsing { endorse_all, endorsement_of }
import ./main { play }
import ./planning { reply_as, retire_as }
import ./wording { District, Title }

// Returns the new suggestion's id.
pub fn posted(author: TestClient, title: Title, district: District = "") -> Text {
  author.send(Server.suggestions.post(Wording { title, district }))
}

// The suggestion as a visitor sees it.
pub fn card(id: Str) -> Card { anonymous().send(Server.suggestions.detail(id)).card }

test "a suggestion is posted once, even if it's sent again after a crash" with scenarios {
  play(() => {
    same_call = joined("ann").with_header("idempotency-key", "k1")
    id = posted(same_call, "More benches")
    kill()
    start([])
    expect posted(same_call, "More benches") == id
    expect card(id).wording.title == "More benches"
  })
}

test "visitors and planners can't post" with scenarios {
  play(() => {
    expect posted(anonymous(), "More benches") fails e and e.kind is :signed_out
    expect posted(signed_in("admin"), "More benches") fails e
      and e.message == "Only residents can post suggestions."
  })
}

test "a resident's sixth suggestion has to wait until their first is a day old"
    with scenarios, test_tabs {
  play(() => {
    ann = joined("ann")
    _ = posted(ann, "The first")
    wait(23h)
    for _ in 0..4 { _ = posted(ann, "Another") }
    expect posted(ann, "The sixth") fails e and e.message.contains("five suggestions")
    tab = ann.open_tab("/new")
    expect tab.has_text(css(".alert"), "five suggestions") and tab.is_disabled("Post suggestion")
    tab.close()
    _ = posted(joined("bo"), "Someone else's")

    wait(61m)
    _ = posted(ann, "The sixth")
    expect posted(ann, "The seventh") fails e and e.message.contains("five suggestions")
  })
}

test "deleting a suggestion makes room under the daily limit, but having one removed doesn't"
    with scenarios {
  play(() => {
    ann = joined("ann")
    ids = List.filled_by(5, _ => posted(ann, "An idea"))
    expect posted(ann, "The sixth") fails e and e.message.contains("five suggestions")
    retire_as(signed_in("admin"), ids[0], :removed)
    expect posted(ann, "The sixth") fails e and e.message.contains("five suggestions")

    ann.send(deletion_of(ids[1]))
    _ = posted(ann, "The sixth")
    expect posted(ann, "The seventh") fails e and e.message.contains("five suggestions")
  })
}

test "posts from when the clock was months ahead don't use up today's limit" with scenarios {
  play(() => {
    move_clock(2400h)
    ann = joined("ann")
    for _ in 0..5 { _ = posted(ann, "An idea") }
    move_clock(-2400h)
    wait(25h)
    _ = posted(signed_in("ann"), "The next day's")
  })
}

type Hours = Int where -60 <= it <= 60

test "the daily limit counts just the posts that are dated within a day of now" (
  dates: List<Hours>,
) {
  now = Moment.epoch() + 100h
  var db = State {}
  for i, hours in dates {
    db.suggestions.insert("{i}", Suggestion {
      wording: Wording { title: "An idea" },
      author_id: "ann",
      posted_at: now + 1h * hours,
    })
  }

  may_post = access.posting_refusal(db, fake_user("ann"), now) is none
  expect may_post == (dates.count(hours => hours.abs() < 24) < 5)
}

pub fn rewording(id: Str, title: Title) -> calls.ExportCall<Wording> {
  Server.suggestions.reword(id, Edit.of(card(id).wording, Wording { title }))
}

pub fn deletion_of(id: Str) -> calls.ExportCall<()> {
  Server.suggestions.delete(id, Seen.of(card(id).wording))
}

fn expect_no_revising(person: TestClient, id: Str, reason: Str) {
  expect person.send(deletion_of(id)) fails e and e.message.contains(reason)
  expect person.send(rewording(id, "A casino")) fails e and e.message.contains(reason)
  expect not person.send(Server.suggestions.detail(id)).allowed.has(:revise)
}

test "only its author can revise a suggestion, until it's endorsed or answered" with scenarios {
  play(() => {
    (ann, bo, planner) = (joined("ann"), joined("bo"), signed_in("admin"))
    (benches, trees) = (posted(ann, "Benches"), posted(ann, "Trees"))
    expect_no_revising(bo, benches, "Only its author")
    expect_no_revising(planner, benches, "Only its author")
    endorse_all(bo, [benches])
    expect_no_revising(ann, benches, "has been endorsed")
    reply_as(planner, trees)
    expect_no_revising(ann, trees, "A planner has replied")
  })
}

test "a suggestion can't be revised until its last supporter has left" with scenarios {
  play(() => {
    (ann, bo, cy) = (joined("ann"), joined("bo"), joined("cy"))
    (benches, trees) = (posted(ann, "Benches"), posted(ann, "Trees"))
    for supporter in [bo, cy] { endorse_all(supporter, [benches, trees]) }

    // A total comes from an index, which a restart has to build again.
    bo.send(Server.endorsing.take_back(benches))
    kill()
    start([])
    expect_no_revising(ann, benches, "has been endorsed")

    cy.send(Server.endorsing.take_back(benches))
    expect ann.send(rewording(benches, "A casino")).title == "A casino"
  })
}

test "an author can revise 20 times at once, and then every two minutes" with scenarios {
  play(() => {
    (ann, bo) = (joined("ann"), joined("bo"))
    id = posted(ann, "Benches")
    for _ in 0..20 { _ = ann.send(rewording(id, "More benches")) }
    expect ann.send(rewording(id, "Trees")) fails e and e.message.contains("in two minutes")
    _ = bo.send(rewording(posted(bo, "Buses"), "Night buses"))

    wait(2m)
    expect ann.send(rewording(id, "Trees")).title == "Trees"
  })
}

test "rewording and deleting share one limit, which a restart resets" with scenarios {
  play(() => {
    ann = joined("ann")
    (a, b) = (posted(ann, "A"), posted(ann, "B"))
    for _ in 0..20 { _ = ann.send(rewording(a, "A again")) }
    expect ann.send(deletion_of(b)) fails e and e.message.ends_with("Try again in two minutes.")

    start([])
    ann.send(deletion_of(b))
    expect card(b) fails e and e.kind is :not_found
  })
}

test "if an endorsement races a rewording, nobody ends up endorsing the new words" with scenarios {
  play(() => {
    simulate(only: [], () => {
      (ann, bo) = (joined("ann"), joined("bo"))
      id = posted(ann, "Benches")
      (changing, endorsing) = (rewording(id, "A casino"), endorsement_of(id))
      _ = tasks.map_index(2, i => if i == 0 {
        ann.post_call(changing)
      } else {
        bo.post_call(endorsing)
      })

      outcome = (card(id).wording.title, card(id).supporters)
      expect outcome == ("Benches", 1) or outcome == ("A casino", 0)
    })
  })
}

test "a district keeps one spelling, which its first author can correct" with scenarios {
  play(() => {
    ann = joined("ann")
    first = card(posted(ann, "Benches", "old mill "))
    corrected = Wording { ..first.wording, district: "Old Mill" }
    _ = ann.send(Server.suggestions.reword(first.id, Edit.of(first.wording, corrected)))
    _ = (posted(ann, "Trees", " OLD MILL"), posted(ann, "Buses", "  "))
    expect ann.send(Server.districts.all()) == ["Old Mill"]
  })
}

test "an invisible district, or one called Citywide, means the whole city" with scenarios {
  play(() => {
    id = posted(joined("ann"), "Benches", each("citywide", "\u{200B}"))
    expect card(id).wording.district == ""
  })
}

// ## Through the page

fn post_by_form(author: TestClient, title: Str, district: Str) -> BrowserTab {
  tab = author.open_tab("/new")
  tab.type("Title", title)
  tab.type("District", district)
  tab.click("Post suggestion")
  tab
}

// Sends what the page's types wouldn't let it.
fn post_unchecked(author: TestClient, title: Str, district: Str) -> Reply {
  var call = Server.suggestions.post(Wording { title: "TITLE", district: "DISTRICT" })
  call.body = call.body.replace("TITLE", title).replace("DISTRICT", district)
  author.post_call(call)
}

test "a title has up to 100 characters that show something, and a district up to 40"
    with scenarios, test_tabs {
  (title, district, refusal) = each(
    ("é".repeat(101), "é".repeat(40), "Enter a title of up to 100 characters."),
    ("é".repeat(100), "é".repeat(41), "Keep the district to 40 characters."),
    ("\u{202E}\u{200B}", "", "Enter a title of up to 100 characters."),
  )

  play(() => {
    ann = joined("ann")
    expect post_unchecked(ann, "é".repeat(100), "é".repeat(40)).status() == 200
    reply = post_unchecked(ann, title, district)
    expect reply.status() == 400 and reply.contains(refusal)
    expect post_by_form(ann, title, district).is_visible(refusal)
  })
}

test "Citywide with hidden characters is saved as no district" with scenarios, test_tabs {
  play(() => {
    ann = joined("ann")
    id = posted(ann, "Benches", " CITY\u{200B}wide\t")
    expect card(id).wording.district == ""
    expect ann.open_tab("/suggestions/{id}").texts(css(".district")) == ["Citywide"]
  })
}

test "a resident posts a suggestion, but not without a title" with scenarios, test_tabs {
  play(() => {
    tab = joined("ann").open_tab("/new")
    tab.type("Title", " ")
    tab.type("Details", "There's nowhere to sit.")
    tab.click("Post suggestion")
    expect tab.is_visible("Enter a title of up to 100 characters.")

    tab.type("Title", "More benches")
    tab.click("Post suggestion")
    expect tab.texts(css("h1")) == ["More benches"] and tab.is_visible("There's nowhere to sit.")
  })
}

test "the form offers known districts, and similar suggestions to endorse"
    with scenarios, test_tabs {
  play(() => {
    bo = joined("bo")
    _ = (posted(bo, "Clean the canal"), posted(bo, "Light the park"))
    towpath = posted(bo, "Light the towpath", "Riverside")

    tab = joined("ann").open_tab("/new")
    tab.type("Title", "Light up the Towpath")
    expect tab.texts(css(".similar h2")) == ["Light the towpath", "Light the park"]
    tab.click("Endorse Light the towpath")
    expect card(towpath).supporters == 1

    tab.type("District", "riv")
    tab.click(css("[role=option]"))
    tab.click("Post suggestion")
    expect tab.texts(css(".district")) == ["Riverside"] and tab.is_visible("0 supporters")
  })
}

test "an author rewords a suggestion, and then deletes it" with scenarios, test_tabs {
  play(() => {
    ann = joined("ann")
    id = posted(ann, "Bences")
    tab = ann.open_tab("/suggestions/{id}")
    tab.click("Edit")
    tab.type("Title", "Benches")
    tab.click("Save")
    expect tab.texts(css("h1")) == ["Benches"]

    tab.click("Delete")
    tab.click("Delete it")
    expect tab.address() == "/" and tab.is_visible("Your suggestion has been deleted.")
    tab.visit("/suggestions/{id}")
    expect tab.is_visible("That suggestion isn't on the board.")
  })
}

test "an endorsement that's overtaken by a rewording is refused once" with scenarios, test_tabs {
  play(() => {
    ann = joined("ann")
    id = posted(ann, "Benches")
    tab = joined("bo").open_tab("/")
    tab.set_network(:late_request(2s))
    tab.click("Endorse Benches")
    _ = ann.send(rewording(id, "A casino"))
    wait(10s)
    expect tab.has_text(css("body"), "changed since") and card(id).supporters == 0

    tab.set_network(:ok)
    tab.click("Endorse A casino")
    expect card(id).supporters == 1
  })
}

test "an author who is still typing is told that an endorsement came first"
    with scenarios, test_tabs {
  play(() => {
    ann = joined("ann")
    id = posted(ann, "Benches")
    tab = ann.open_tab("/suggestions/{id}")
    tab.click("Edit")
    tab.type("Title", "A casino")
    endorse_all(joined("bo"), [id])
    wait(2s)
    tab.click("Save")
    expect tab.is_visible("This suggestion has been endorsed, so it can't be changed.")
    expect card(id).wording.title == "Benches"
  })
}
