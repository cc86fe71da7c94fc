// Covering a duplicate with another suggestion, and moving an endorsement across.
import calls { Seen }
import test_tabs { BrowserTab, css }
import server/scenarios { TestClient, anonymous, kill, start, wait }
import ../share/status { Reason }
import ./account { joined }
import ./endorsing { endorse_all }
import ./main { play }
import ./people { invited }
import ./planning { cover_as, reopen_as, retire_as }
import ./suggestions { card, posted }
import ./wins { Board, order }
import ./wording { Wording }

with scenarios

// Seven residents endorse Park and Bus, two others Pool, and Ann and Bo endorse Swim.
data Baths { board: Board, ann: TestClient, bo: TestClient, park_supporter: TestClient }

fn Baths.new() -> Baths {
  board = Board("Park Bus Pool Swim")
  (seven, _) = (board.group("many", 7, "Park Bus"), board.group("few", 2, "Pool"))
  (ann, bo) = (joined("ann"), joined("bo"))
  for resident in [copy ann, copy bo] { endorse_all(resident, [board.ids["Swim"]]) }
  Baths { board, ann, bo, park_supporter: seven[0] }
}

fn Baths.id(self, title: Str) -> Text { @board.ids[title] }

fn Baths.cover_swim_with(self, title: Str) { cover_as(@board.planner, @id("Swim"), @id(title)) }

// Returns Cy, whose suggestion nobody endorses.
fn Baths.post_lido(edit self) -> TestClient {
  cy = joined("cy")
  @board.ids["Lido"] = posted(cy, "Lido")
  cy
}

fn Baths.totals(self, titles: Str) -> List<Int> {
  titles.words().list().map(title => card(@id(title)).supporters)
}

// The title of Swim's cover, as this person is sent it.
fn Baths.link(self, person: TestClient = anonymous()) -> Text? {
  person.send(Server.suggestions.detail(@id("Swim"))).cover.map(it => Text(it.wording.title))
}

// ## Picking a cover

test "a pick links the duplicate to its cover, moves nobody, and lasts through a crash" {
  play(() => {
    baths = Baths()
    baths.cover_swim_with("Pool")
    kill()
    start([])
    expect anonymous().send(Server.suggestions.detail(baths.id("Swim"))).cover
      == card(baths.id("Pool"))
    expect baths.totals("Swim Pool") == [2, 2] and order() == "Park Bus Pool"
    expect baths.ann.send(Server.endorsing.mine()) == [baths.id("Swim")]
  })
}

test "a pick has to be another open suggestion, and only a duplicate takes one" {
  play(() => {
    baths = Baths()
    (planner, swim) = (copy baths.board.planner, baths.id("Swim"))
    expect baths.cover_swim_with("Swim") fails e and e.message.contains("can't cover itself")
    for reason in Reason.all.filter(it => it is not :duplicate) {
      expect cover_as(planner, swim, baths.id("Pool"), reason) fails e
        and e.message.contains("Only a duplicate")
    }

    retire_as(invited("pat", :planner).0, baths.id("Bus"), :declined)
    expect baths.cover_swim_with("Bus") fails e and e.message.contains("no longer open")
    expect cover_as(planner, swim, "made-up") fails e and e.message.contains("no longer open")
    expect cover_as(baths.ann, swim, baths.id("Pool")) fails e and e.kind is :forbidden
    expect card(swim).status == :open and card(swim).reply_count == 0

    retire_as(planner, swim, :duplicate)
    expect card(swim).status == :retired(:duplicate) and baths.link() == none
  })
}

test "reopening a duplicate drops its cover for good" {
  play(() => {
    baths = Baths()
    baths.cover_swim_with("Pool")
    reopen_as(baths.board.planner, baths.id("Swim"))
    expect baths.link() == none
    retire_as(baths.board.planner, baths.id("Swim"), :duplicate)
    expect baths.link() == none
  })
}

test "a cover's author can still delete it, which takes away the link" {
  play(() => {
    var baths = Baths()
    cy = baths.post_lido()
    baths.cover_swim_with("Lido")
    cy.send(Server.suggestions.delete(baths.id("Lido"), Seen.of(card(baths.id("Lido")).wording)))
    expect baths.link() == none and baths.totals("Swim") == [2]
  })
}

test "a cover that's been removed is shown only to planners and its author, until it's reopened" {
  play(() => {
    var baths = Baths()
    cy = baths.post_lido()
    baths.cover_swim_with("Lido")
    retire_as(baths.board.planner, baths.id("Lido"), :removed)
    expect baths.link() == none and baths.link(baths.ann) == none
    expect baths.link(cy) == "Lido" and baths.link(baths.board.planner) == "Lido"

    reopen_as(baths.board.planner, baths.id("Lido"))
    expect baths.link() == "Lido"
  })
}

// ## Picking through the page

fn Baths.open_swim(self, person: TestClient) -> BrowserTab {
  person.open_tab("/suggestions/{@id("Swim")}")
}

// Returns a planner's tab, with all but the pick filled in.
fn Baths.retiring_swim(self) -> BrowserTab {
  office = @open_swim(@board.planner)
  office.click("Retire…")
  office.click("Duplicate")
  office.type("Explanation", "It's the same idea.")
  office
}

fn pick(office: BrowserTab, title: Str) {
  office.type("Covered by", title)
  office.click(css("[role=option]"))
}

test "a planner finds a cover, and everyone sees its linked title, details and total"
    with test_tabs {
  play(() => {
    baths = Baths()
    lido = baths.ann.send(Server.suggestions.post(Wording {
      title: "Lido",
      details: "Heated.",
      district: "Weir",
    }))

    endorse_all(baths.park_supporter, [lido])
    retire_as(baths.board.planner, baths.id("Bus"), :declined)
    office = baths.retiring_swim()
    office.press_in("Covered by", "down")
    expect office.texts(css("[role=option]"))
      == ["Park (Citywide, by author0)", "Pool (Citywide, by author0)", "Lido (Weir, by ann)"]
    pick(office, "lido")
    office.click("Retire it")

    for tab in [office, baths.open_swim(anonymous()), baths.open_swim(baths.bo)] {
      expect tab.texts(css(".cover :is(.eyebrow, h2, .details, .supporters)"))
        == ["Covered by", "Lido", "Heated.", "1 supporter"]
      tab.click("Lido")
      expect tab.address() == "/suggestions/{lido}" and not tab.is_visible("Covered by")
    }
  })
}

test "the page sends no pick if it's left blank, or the reason is changed" with test_tabs {
  reason = each(Reason.duplicate, Reason.declined)
  play(() => {
    baths = Baths()
    office = baths.retiring_swim()
    if reason is :declined {
      pick(office, "Pool")
      office.click("Not going ahead")
      expect not office.is_visible("Covered by")
    }

    office.click("Retire it")
    expect card(baths.id("Swim")).status == :retired(reason)
    expect not baths.open_swim(baths.ann).is_visible("Covered by")
  })
}

test "a planner is told if a colleague has just retired their pick" with test_tabs {
  play(() => {
    baths = Baths()
    office = baths.retiring_swim()
    pick(office, "Bus")
    retire_as(invited("pat", :planner).0, baths.id("Bus"), :declined)
    wait(each(0s, 5s))
    office.click("Retire it")
    expect office.has_text(css("dialog"), "no longer open")
    expect card(baths.id("Swim")).status == :open and card(baths.id("Swim")).reply_count == 0
  })
}

test "of two suggestions with the same words, the one that's clicked is picked" with test_tabs {
  chosen = each(0, 1)
  play(() => {
    baths = Baths()
    twins = [posted(baths.ann, "Lido"), posted(baths.ann, "Lido")]
    office = baths.retiring_swim()
    office.type("Covered by", "Lido")
    office.click(
      css(if chosen == 0 { "[role=option]:first-child" } else { "[role=option]:last-child" })
    )
    wait(5s)
    office.click("Retire it")
    expect anonymous().send(Server.suggestions.detail(baths.id("Swim"))).cover?.id == twins[chosen]
  })
}
