// Covering a duplicate with another suggestion, and moving an endorsement across.
import calls { Seen }
import tasks
import test_tabs { BrowserTab, css }
import server/scenarios { TestClient, anonymous, becomes_true, kill, move_clock, start, wait }
import ../share/city { district_name }
import ../share/status { Reason }
import ./account { joined, signed_in }
import ./board { Board }
import ./endorsing { endorse_all, move_between }
import ./main { play }
import ./people { id_of, invited }
import ./planning { cover_as, reopen_as, retire_as, seen_by }
import ./shown { note_lines, order }
import ./suggestions { card, posted, rewording }
import ./wording { Title, Wording }

with scenarios

// Seven residents endorse Park and Bus, two others Pool, and Ann and Bo endorse Swim.
data Baths { board: Board, ann: TestClient, bo: TestClient, park_supporter: TestClient }

fn Baths.new() -> Baths {
  board = Board("Park Bus Pool Swim")
  (seven, _) = (board.group("many", 7, "Park Bus"), board.group("few", 2, "Pool"))
  (ann, bo) = (joined("ann"), joined("bo"))
  for resident in [copy ann, copy bo] { endorse_all(resident, [board.ids["Swim"]]) }
  Baths { board, ann, bo, park_supporter: seven[0] }
}

fn Baths.id(self, title: Str) -> Text { @board.ids[title] }

fn Baths.cover_swim_with(self, title: Str) { cover_as(@board.planner, @id("Swim"), @id(title)) }

// Returns Cy, whose suggestion nobody endorses.
fn Baths.post_lido(edit self) -> TestClient {
  cy = joined("cy")
  @board.ids["Lido"] = posted(cy, "Lido")
  cy
}

fn Baths.totals(self, titles: Str) -> List<Int> {
  titles.words().list().map(title => card(@id(title)).supporters)
}

// The title of Swim's cover, as this person is sent it.
fn Baths.link(self, person: TestClient = anonymous()) -> Text? {
  person.send(Server.suggestions.detail(@id("Swim"))).cover.map(it => Text(it.wording.title))
}

// ## Picking a cover

test "a pick links the duplicate to its cover, moves nobody, and lasts through a crash" {
  play(() => {
    baths = Baths()
    baths.cover_swim_with("Pool")
    kill()
    start([])
    expect anonymous().send(Server.suggestions.detail(baths.id("Swim"))).cover
      == card(baths.id("Pool"))
    expect baths.totals("Swim Pool") == [2, 2] and order() == "Park Bus Pool"
    expect baths.ann.send(Server.endorsing.mine()) == [baths.id("Swim")]
  })
}

test "a pick has to be another open suggestion, and only a duplicate takes one" {
  play(() => {
    baths = Baths()
    (planner, swim) = (copy baths.board.planner, baths.id("Swim"))
    expect baths.cover_swim_with("Swim") fails e and e.message.contains("can't cover itself")
    for reason in Reason.all.filter(it => it is not :duplicate) {
      expect cover_as(planner, swim, baths.id("Pool"), reason) fails e
        and e.message.contains("Only a duplicate")
    }

    retire_as(invited("pat", :planner).0, baths.id("Bus"), :declined)
    expect baths.cover_swim_with("Bus") fails e and e.message.contains("no longer open")
    expect cover_as(planner, swim, "made-up") fails e and e.message.contains("no longer open")
    expect cover_as(baths.ann, swim, baths.id("Pool")) fails e and e.kind is :forbidden
    expect card(swim).status == :open and card(swim).reply_count == 0

    retire_as(planner, swim, :duplicate)
    expect card(swim).status == :retired(:duplicate) and baths.link() == none
  })
}

test "reopening a duplicate drops its cover for good" {
  play(() => {
    baths = Baths()
    baths.cover_swim_with("Pool")
    reopen_as(baths.board.planner, baths.id("Swim"))
    expect baths.link() == none
    retire_as(baths.board.planner, baths.id("Swim"), :duplicate)
    expect baths.link() == none
  })
}

test "a cover's author can still delete it, which takes away the link" {
  play(() => {
    var baths = Baths()
    cy = baths.post_lido()
    baths.cover_swim_with("Lido")
    cy.send(Server.suggestions.delete(baths.id("Lido"), Seen.of(card(baths.id("Lido")).wording)))
    expect baths.link() == none and baths.totals("Swim") == [2]
  })
}

test "a cover that's been removed is shown only to planners and its author, until it's reopened" {
  play(() => {
    var baths = Baths()
    cy = baths.post_lido()
    baths.cover_swim_with("Lido")
    retire_as(baths.board.planner, baths.id("Lido"), :removed)
    expect baths.link() == none and baths.link(baths.ann) == none
    expect baths.link(cy) == "Lido" and baths.link(baths.board.planner) == "Lido"

    reopen_as(baths.board.planner, baths.id("Lido"))
    expect baths.link() == "Lido"
  })
}

// ## Moving

fn Baths.move_to(self, title: Str) -> calls.ExportCall<Bool> {
  move_between(@id("Swim"), @id(title))
}

fn Baths.choices_of(self, resident: TestClient) -> Text {
  resident.send(Server.endorsing.mine()).map(id => card(id).wording.title).join(" ")
}

test "a duplicate's supporters move one at a time, even months later, and win a higher place"
    with test_tabs {
  play(() => {
    baths = Baths()
    baths.cover_swim_with("Pool")
    expect baths.ann.send(baths.move_to("Pool"))
    expect baths.totals("Swim Pool") == [1, 3] and order() == "Park Bus Pool"

    move_clock(24h * 400)
    expect signed_in("bo").send(baths.move_to("Pool"))
    for _ in 0..2 {
      expect baths.totals("Swim Pool") == [0, 4] and order() == "Park Pool* Bus"
      expect baths.link() == "Pool"
      expect note_lines(signed_in("ann").open_tab("/")) == ["2. Pool: You counted in full"]
      kill()
      start([])
    }
  })
}

test "a move only takes back if the cover is already endorsed, and repeating it changes nothing" {
  play(() => {
    baths = Baths()
    endorse_all(baths.ann, [baths.id("Park"), baths.id("Pool")])
    baths.cover_swim_with("Pool")
    for is_first in [true, false] {
      expect baths.ann.send(baths.move_to("Pool")) == is_first
      expect baths.totals("Swim Pool") == [1, 3] and baths.choices_of(baths.ann) == "Park Pool"
    }

    // Nor does a repeat bring back an endorsement that she has since taken back.
    baths.ann.send(Server.endorsing.take_back(baths.id("Pool")))
    expect not baths.ann.send(baths.move_to("Pool")) and baths.choices_of(baths.ann) == "Park"
  })
}

test "a move changes nothing for someone who doesn't endorse the duplicate" {
  play(() => {
    baths = Baths()
    baths.cover_swim_with("Pool")
    expect anonymous().send(baths.move_to("Pool")) fails e and e.kind is :signed_out
    for person in [copy baths.board.planner, copy baths.park_supporter] {
      expect not person.send(baths.move_to("Pool"))
    }

    expect baths.totals("Park Bus Pool Swim") == [7, 7, 2, 2]
  })
}

test "a move changes nothing unless a planner has picked a cover" {
  play(() => {
    baths = Baths()
    expect not baths.ann.send(baths.move_to("Pool"))
    retire_as(baths.board.planner, baths.id("Swim"), :duplicate)
    expect not baths.ann.send(baths.move_to("Pool"))
    expect not baths.ann.send(move_between("made-up", baths.id("Pool")))
    expect baths.totals("Swim Pool") == [2, 2]
  })
}

test "whoever has moved stays moved after a reopening, and the rest can move to a new cover" {
  play(() => {
    baths = Baths()
    baths.cover_swim_with("Pool")
    from_an_old_screen = baths.move_to("Pool")
    expect baths.ann.send(from_an_old_screen)
    reopen_as(baths.board.planner, baths.id("Swim"))
    expect baths.link() == none and not baths.bo.send(from_an_old_screen)
    expect baths.totals("Swim Pool") == [1, 3] and order() == "Park Bus Pool Swim"

    baths.cover_swim_with("Bus")
    expect baths.bo.send(from_an_old_screen) fails e and e.message.contains("changed since")
    expect baths.bo.send(baths.move_to("Bus"))
    expect baths.totals("Swim Bus Pool") == [0, 8, 3] and order() == "Bus Park Pool"
  })
}

test "a move doesn't go to a new cover that happens to have the old one's words" {
  play(() => {
    baths = Baths()
    baths.cover_swim_with("Pool")
    reopen_as(baths.board.planner, baths.id("Swim"))
    cover_as(baths.board.planner, baths.id("Swim"), posted(baths.bo, "Pool"))
    expect baths.ann.send(baths.move_to("Pool")) fails e and e.message.contains("changed since")
    expect baths.choices_of(baths.ann) == "Swim"
  })
}

test "a move changes nothing if the cover has been deleted or removed" {
  play(() => {
    var baths = Baths()
    cy = baths.post_lido()
    baths.cover_swim_with("Lido")
    (lido, from_an_old_screen) = (baths.id("Lido"), baths.move_to("Lido"))
    if each(false, true) {
      cy.send(Server.suggestions.delete(lido, Seen.of(card(lido).wording)))
    } else {
      retire_as(baths.board.planner, lido, :removed)
    }

    expect not baths.ann.send(from_an_old_screen) and baths.choices_of(baths.ann) == "Swim"
  })
}

// Agreeing to Pool makes a win, whose supporters mustn't change.
test "once the cover is retired, a move is refused unless it only takes back" {
  reason = each(Reason.all.filter(it => it is not :removed))
  play(() => {
    baths = Baths()
    endorse_all(baths.bo, [baths.id("Pool")])
    baths.cover_swim_with("Pool")
    retire_as(baths.board.planner, baths.id("Pool"), reason)
    expect baths.ann.send(baths.move_to("Pool")) fails e and e.message.contains("has been retired")
    expect baths.bo.send(baths.move_to("Pool"))
    expect baths.totals("Swim Pool") == [1, 3] and baths.choices_of(baths.ann) == "Swim"

    reopen_as(baths.board.planner, baths.id("Pool"))
    expect baths.ann.send(baths.move_to("Pool")) and baths.totals("Swim Pool") == [0, 4]
  })
}

test "a move never goes on to the cover's own cover" with test_tabs {
  play(() => {
    (ann, bo, planner) = (joined("ann"), joined("bo"), signed_in("admin"))
    (swim, pool, lido) = (posted(bo, "Swim"), posted(bo, "Pool"), posted(bo, "Lido"))
    endorse_all(ann, [swim])
    cover_as(planner, swim, pool)
    cover_as(planner, pool, lido)
    expect shown_cover(ann.open_tab("/suggestions/{swim}")) == ["Pool", "0 supporters"]
    expect ann.send(move_between(swim, pool)) fails e and e.message.contains("has been retired")
    expect [swim, pool, lido].map(id => card(id).supporters) == [1, 0, 0]
  })
}

fn Baths.promote(self, name: Str) {
  @board.planner.send(Server.people.set_role(id_of(@board.planner, name), :planner))
}

test "a supporter who has been made a planner is refused a move unless it only takes back" {
  play(() => {
    baths = Baths()
    endorse_all(baths.bo, [baths.id("Pool")])
    baths.cover_swim_with("Pool")
    for name in ["ann", "bo"] { baths.promote(name) }
    expect signed_in("ann").send(baths.move_to("Pool")) fails e
      and e.message == "Only residents can endorse suggestions."
    expect signed_in("bo").send(baths.move_to("Pool"))
    expect baths.totals("Swim Pool") == [1, 3]
  })
}

type Rival = rewording | deleting | retiring | reopening

test "moves from several devices are whole or nothing, whatever happens at the same time" {
  set_time_limit(5m)
  rival = each(Rival.all)
  play(() => {
    (ann, bo, cy, planner) = (joined("ann"), joined("bo"), joined("cy"), signed_in("admin"))
    (swim, lido) = (posted(cy, "Swim"), posted(cy, "Lido"))
    for resident in [copy ann, copy bo] { endorse_all(resident, [swim]) }
    cover_as(planner, swim, lido)
    (moving, wording) = (move_between(swim, lido), card(lido).wording)
    (reword, seen_swim, seen_lido) =
      (rewording(lido, "A casino"), seen_by(planner, swim), seen_by(planner, lido))

    simulate(only: [], () => {
      replies = tasks.map_index(5, i => match (i, rival) {
        (0 | 1, _) => ann.post_call(moving)
        (3 | 4, _) => bo.post_call(moving)
        (_, :rewording) => cy.post_call(reword)
        (_, :deleting) => cy.post_call(Server.suggestions.delete(lido, Seen.of(wording)))
        (_, :retiring) => planner.post_call(Server.planning.retire(seen_lido, :done, "It's open."))
        (_, :reopening) => planner.post_call(Server.planning.reopen(seen_swim, "It's different."))
      })

      expect replies.all(reply => reply.status() < 500)
      for (resident, own) in [(copy ann, replies[..2]), (copy bo, replies[3..])] {
        moves = own.count(reply => reply.status() == 200 and reply.contains("true"))
        expect moves <= 1
        expect resident.send(Server.endorsing.mine()) == [if moves == 1 { lido } else { swim }]
        if moves == 1 { expect card(lido).wording == wording }
      }
    })
  })
}

// ## Picking through the page

fn Baths.open_swim(self, person: TestClient) -> BrowserTab {
  person.open_tab("/suggestions/{@id("Swim")}")
}

// Returns a planner's tab, with all but the pick filled in.
fn Baths.retiring_swim(self) -> BrowserTab {
  office = @open_swim(@board.planner)
  office.click("Retire…")
  office.click("Duplicate")
  office.type("Explanation", "It's the same idea.")
  office
}

fn pick(office: BrowserTab, title: Str) {
  office.type("Covered by", title)
  office.click(css("[role=option]"))
}

test "a planner finds a cover, and everyone sees its linked title, details and total"
    with test_tabs {
  play(() => {
    baths = Baths()
    lido = baths.ann.send(Server.suggestions.post(Wording {
      title: "Lido",
      details: "Heated.",
      district: "Weir",
    }))

    endorse_all(baths.park_supporter, [lido])
    retire_as(baths.board.planner, baths.id("Bus"), :declined)
    office = baths.retiring_swim()
    office.press_in("Covered by", "down")
    expect office.texts(css("[role=option]"))
      == ["Park (Citywide, by author0)", "Pool (Citywide, by author0)", "Lido (Weir, by ann)"]
    pick(office, "lido")
    office.click("Retire it")

    for tab in [office, baths.open_swim(anonymous()), baths.open_swim(baths.bo)] {
      expect tab.texts(css(".cover :is(.eyebrow, h2, .details, .supporters)"))
        == ["Covered by", "Lido", "Heated.", "1 supporter"]
      tab.click("Lido")
      expect tab.address() == "/suggestions/{lido}" and not tab.is_visible("Covered by")
    }
  })
}

test "the page sends no pick if it's left blank, or the reason is changed" with test_tabs {
  reason = each(Reason.duplicate, Reason.declined)
  play(() => {
    baths = Baths()
    office = baths.retiring_swim()
    if reason is :declined {
      pick(office, "Pool")
      office.click("Not going ahead")
      expect not office.is_visible("Covered by")
    }

    office.click("Retire it")
    expect card(baths.id("Swim")).status == :retired(reason)
    expect not baths.open_swim(baths.ann).is_visible("Covered by")
  })
}

test "a planner is told if a colleague has just retired their pick" with test_tabs {
  play(() => {
    baths = Baths()
    office = baths.retiring_swim()
    pick(office, "Bus")
    retire_as(invited("pat", :planner).0, baths.id("Bus"), :declined)
    wait(each(0s, 5s))
    office.click("Retire it")
    expect office.has_text(css("dialog"), "no longer open")
    expect card(baths.id("Swim")).status == :open and card(baths.id("Swim")).reply_count == 0
  })
}

test "a planner is refused once if their pick has been reworded, and is shown its new words"
    with test_tabs {
  play(() => {
    var baths = Baths()
    cy = baths.post_lido()
    office = baths.retiring_swim()
    pick(office, "Lido")
    _ = cy.send(rewording(baths.id("Lido"), "Casino"))
    wait(5s)

    office.click("Retire it")
    expect card(baths.id("Swim")).status == :open and card(baths.id("Swim")).reply_count == 0
    expect office.has_text(css("dialog"), "Your pick has been reworded")
    expect office.is_visible("It now says “Casino” (Citywide).")
    expect office.value("Covered by") == "Casino (Citywide, by cy)"
    expect office.value("Explanation") == "It's the same idea."

    office.click("Retire it")
    expect baths.link() == "Casino" and card(baths.id("Swim")).reply_count == 1
  })
}

test "the note of a pick's new words goes once the planner picks again, or changes the reason"
    with test_tabs {
  next = each("Casino", "Pool", "")
  play(() => {
    var baths = Baths()
    cy = baths.post_lido()
    office = baths.retiring_swim()
    pick(office, "Lido")
    _ = cy.send(rewording(baths.id("Lido"), "Casino"))
    wait(5s)
    expect not baths.press_retire(office) and office.has_text(css("dialog"), "It now says")

    if next == "" {
      for reason in ["Done", "Duplicate"] { office.click(reason) }
    } else {
      pick(office, next)
    }

    expect not office.has_text(css("dialog"), "It now says")
    office.click("Retire it")
    expect card(baths.id("Swim")).status == :retired(:duplicate) and (baths.link() else "") == next
  })
}

table Meanwhile | is_stopped: Bool {
  new_title     | true
  new_district  | true
  no_district   | true
  new_details   | false
  new_supporter | false
}

fn Meanwhile.happen(self, author: TestClient, id: Str) {
  before = card(id).wording
  after = match self {
    :new_title => Wording { ..before, title: Title.of("{before.title}!") else panic("it fits") }
    :new_district => Wording { ..before, district: "Old Mill" }
    :no_district => Wording { ..before, district: "" }
    :new_details => Wording { ..before, details: "Heated." }
    :new_supporter => return endorse_all(author, [id])
  }

  _ = author.send(Server.suggestions.reword(id, calls.Edit.of(before, after)))
}

// Presses, and returns whether Swim was retired.
fn Baths.press_retire(self, office: BrowserTab) -> Bool {
  (shown, typed) = (office.value("Covered by"), office.value("Explanation"))
  office.click("Retire it")
  wait(2s)
  swim = anonymous().send(Server.suggestions.detail(@id("Swim")))
  if swim.cover is some(cover) {
    expect shown == label_of(cover.id) and swim.replies.map(it => Text(it.message)) == [typed]
    return true
  }

  expect swim.card.status == :open and swim.replies.is_empty()
  expect office.value("Explanation") == typed
  false
}

fn label_of(id: Str) -> Text {
  wording = card(id).wording
  "{wording.title} ({district_name(wording.district)}, by cy)"
}

test "a cover is published only with the title and district that the planner had in the field"
    with test_tabs {
  set_time_limit(5m)
  (change, delay, has_twin) = (each(Meanwhile.all), each(0s, 5s), each(false, true))
  play(() => {
    (baths, cy) = (Baths(), joined("cy"))
    lido = posted(cy, "Lido", "Weir")
    if has_twin { _ = posted(cy, "Lido", "Weir") }
    office = baths.retiring_swim()
    office.type("Covered by", "Lido")
    office.click(css("[role=option]:first-child"))
    change.happen(cy, lido)
    wait(delay)

    if change.is_stopped {
      expect not baths.press_retire(office) and office.value("Covered by") == label_of(lido)

      // Having been told once doesn't let the next change through.
      Meanwhile.new_title.happen(cy, lido)
      wait(delay)
      expect not baths.press_retire(office) and office.value("Covered by") == label_of(lido)
    }

    expect baths.press_retire(office)
    expect anonymous().send(Server.suggestions.detail(baths.id("Swim"))).cover?.id == lido
  })
}

test "a double click doesn't get past the refusal of a reworded pick" with test_tabs {
  play(() => {
    var baths = Baths()
    cy = baths.post_lido()
    office = baths.retiring_swim()
    pick(office, "Lido")
    _ = cy.send(rewording(baths.id("Lido"), "Casino"))
    wait(5s)
    office.double_click("Retire it")
    wait(2s)
    expect card(baths.id("Swim")).status == :open
    expect baths.press_retire(office) and baths.link() == "Casino"
  })
}

test "the warning is there just while a win is possible, and the buttons are always whole"
    with test_tabs {
  set_time_limit(2m)
  play(() => {
    baths = Baths()
    long = posted(baths.ann, Title.of("A very long title ".repeat(5)) else panic("it fits"))
    office = baths.board.planner.open_tab("/suggestions/{long}")
    office.resize(1280, 800)
    office.click("Retire…")
    expect office.count(css(".win-notice")) == 1
    for reason in Reason.all {
      office.click(reason.label)
      expect (office.count(css(".win-notice")) == 1) == (reason is :adopted | :done)
      expect_whole_buttons(office)
    }
  })
}

test "choosing “Duplicate” leaves out the warning about wins, and room for the buttons"
    with test_tabs {
  set_time_limit(2m)
  play(() => {
    office = Baths().retiring_swim()
    office.resize(1280, 800)
    expect office.count(css(".win-notice")) == 0
    expect_whole_buttons(office)
    office.click("Going ahead")
    expect office.has_text(css(".win-notice"), "This holds a place")
  })
}

fn expect_whole_buttons(office: BrowserTab) {
  frame = office.bounding_box(css("dialog"))
  for label in ["Cancel", "Retire it"] {
    box = office.bounding_box(label)
    expect frame.y <= box.y and box.y + box.height <= min(frame.y + frame.height, 800.0)
  }
}

test "of two suggestions with the same words, the one that's clicked is picked" with test_tabs {
  chosen = each(0, 1)
  play(() => {
    baths = Baths()
    twins = [posted(baths.ann, "Lido"), posted(baths.ann, "Lido")]
    office = baths.retiring_swim()
    office.type("Covered by", "Lido")
    office.click(
      css(if chosen == 0 { "[role=option]:first-child" } else { "[role=option]:last-child" })
    )
    wait(5s)
    office.click("Retire it")
    expect anonymous().send(Server.suggestions.detail(baths.id("Swim"))).cover?.id == twins[chosen]
  })
}

// ## Moving through the page

const button = "Move my endorsement"

fn shown_cover(tab: BrowserTab) -> List<Text> { tab.texts(css(".cover :is(h2, .supporters)")) }

test "one press moves an endorsement, and leaves the link with no button" with test_tabs {
  (is_endorsed, is_reply_lost) = (each(false, true), each(false, true))
  play(() => {
    baths = Baths()
    if is_endorsed { endorse_all(baths.ann, [baths.id("Pool")]) }
    tab = baths.open_swim(baths.ann)
    baths.cover_swim_with("Pool")
    wait(5s)
    expect tab.has_text(css(".cover"), "You already endorse it") == is_endorsed

    if is_reply_lost { tab.set_network(:lost_reply(1)) }
    tab.click(button)
    expect becomes_true(45s, () => tab.is_visible("Your endorsement has moved."))
    expect shown_cover(tab) == ["Pool", "3 supporters"]
    expect not tab.is_visible(button) and not tab.is_visible("Endorse Swim")
    expect baths.totals("Swim Pool") == [1, 3]
  })
}

test "only the duplicate's supporters see the button" with test_tabs {
  play(() => {
    baths = Baths()
    baths.cover_swim_with("Pool")
    for person in [anonymous(), copy baths.board.planner, copy baths.park_supporter] {
      tab = baths.open_swim(person)
      expect shown_cover(tab) == ["Pool", "2 supporters"] and not tab.is_visible(button)
    }
  })
}

test "a rewording stops a move just once, whether or not the page has had it" with test_tabs {
  delay = each(0s, 5s)
  play(() => {
    var baths = Baths()
    cy = baths.post_lido()
    baths.cover_swim_with("Lido")
    tab = baths.open_swim(baths.ann)
    _ = cy.send(rewording(baths.id("Lido"), "Heated lido"))
    wait(delay)

    tab.click(button)
    expect tab.has_text(css("body"), "changed since") and baths.totals("Swim Lido") == [2, 0]
    wait(2s)
    expect shown_cover(tab) == ["Heated lido", "0 supporters"]
    tab.click(button)
    expect baths.totals("Swim Lido") == [1, 1]
  })
}

test "a new cover stops a move just once, and someone else's move doesn't" with test_tabs {
  delay = each(0s, 5s)
  play(() => {
    baths = Baths()
    baths.cover_swim_with("Pool")
    tab = baths.open_swim(baths.bo)
    reopen_as(baths.board.planner, baths.id("Swim"))
    wait(delay)
    baths.cover_swim_with("Bus")
    wait(delay)

    tab.click(button)
    expect tab.has_text(css("body"), "changed since") and baths.totals("Swim Bus") == [2, 7]
    expect baths.ann.send(baths.move_to("Bus"))
    wait(5s)
    tab.click(button)
    expect baths.totals("Swim Bus") == [0, 9]
  })
}

test "the link and the button go with a reopening or a deletion, and a late press says so"
    with test_tabs {
  (is_deleted, is_pressed) = (each(false, true), each(false, true))
  play(() => {
    var baths = Baths()
    cy = baths.post_lido()
    baths.cover_swim_with("Lido")
    (tab, lido) = (baths.open_swim(baths.ann), baths.id("Lido"))
    if is_pressed {
      tab.set_network(:late_request(1s))
      tab.click(button)
    }

    if is_deleted {
      cy.send(Server.suggestions.delete(lido, Seen.of(card(lido).wording)))
    } else {
      reopen_as(baths.board.planner, baths.id("Swim"))
    }

    wait(3s)
    expect tab.has_text(css("body"), "Nothing was moved") == is_pressed
    expect not tab.is_visible("Covered by") and not tab.is_visible(button)
    expect baths.totals("Swim") == [2] and baths.choices_of(baths.ann) == "Swim"
  })
}

test "the button is disabled just where the move would be refused, and says why" with test_tabs {
  is_retired = each(false, true)
  play(() => {
    baths = Baths()
    endorse_all(baths.bo, [baths.id("Pool")])
    baths.cover_swim_with("Pool")
    if is_retired {
      baths.board.agree_to("Pool")
    } else {
      for name in ["ann", "bo"] { baths.promote(name) }
    }

    tab = baths.open_swim(signed_in("ann"))
    expect tab.is_disabled(button)
    expect tab.has_text(css(".cover"), if is_retired { "retired too" } else { "Only residents" })
    baths.open_swim(signed_in("bo")).click(button)
    expect baths.totals("Swim Pool") == [1, 3]
  })
}
