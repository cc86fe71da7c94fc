// A planner picks the suggestion that covers a duplicate.
import calls
import test_tabs { BrowserTab, css }
import server/scenarios { TestClient, anonymous, kill, start, wait }
import ../share/city { district_name }
import ../share/status { Reason }
import ./account { joined }
import ./baths { Baths }
import ./endorsing { endorse_all }
import ./main { play }
import ./people { invited }
import ./planning { cover_as, reopen_as, retire_as }
import ./shown { order }
import ./suggestions { card, deletion_of, posted, rewording }
import ./wording { Title, Wording }

with scenarios

test "a pick links the duplicate to its cover, moves nobody, and lasts through a crash" {
  play(() => {
    baths = Baths()
    baths.cover_swim_with("Pool")
    kill()
    start([])
    expect anonymous().send(Server.suggestions.detail(baths.id("Swim"))).cover
      == card(baths.id("Pool"))
    expect baths.totals("Swim Pool") == [2, 2] and order() == "Park Bus Pool"
    expect baths.ann.send(Server.endorsing.mine()) == [baths.id("Swim")]
  })
}

test "a pick has to be another open suggestion, and only a duplicate takes one" {
  play(() => {
    baths = Baths()
    (planner, swim) = (copy baths.board.planner, baths.id("Swim"))
    expect baths.cover_swim_with("Swim") fails e and e.message.contains("can't cover itself")
    for reason in Reason.all.filter(it => it is not :duplicate) {
      expect cover_as(planner, swim, baths.id("Pool"), reason) fails e
        and e.message.contains("Only a duplicate")
    }

    retire_as(invited("pat", :planner).0, baths.id("Bus"), :declined)
    expect baths.cover_swim_with("Bus") fails e and e.message.contains("no longer open")
    expect cover_as(planner, swim, "made-up") fails e and e.message.contains("no longer open")
    expect cover_as(baths.ann, swim, baths.id("Pool")) fails e and e.kind is :forbidden
    expect card(swim).status == :open and card(swim).reply_count == 0

    retire_as(planner, swim, :duplicate)
    expect card(swim).status == :retired(:duplicate) and baths.link() == none
  })
}

test "reopening a duplicate drops its cover for good" {
  play(() => {
    baths = Baths()
    baths.cover_swim_with("Pool")
    reopen_as(baths.board.planner, baths.id("Swim"))
    expect baths.link() == none
    retire_as(baths.board.planner, baths.id("Swim"), :duplicate)
    expect baths.link() == none
  })
}

test "a cover's author can still delete it, which takes away the link" {
  play(() => {
    var baths = Baths()
    cy = baths.post_lido()
    baths.cover_swim_with("Lido")
    cy.send(deletion_of(baths.id("Lido")))
    expect baths.link() == none and baths.totals("Swim") == [2]
  })
}

test "a cover that's been removed is shown only to planners and its author, until it's reopened" {
  play(() => {
    var baths = Baths()
    cy = baths.post_lido()
    baths.cover_swim_with("Lido")
    retire_as(baths.board.planner, baths.id("Lido"), :removed)
    expect baths.link() == none and baths.link(baths.ann) == none
    expect baths.link(cy) == "Lido" and baths.link(baths.board.planner) == "Lido"

    reopen_as(baths.board.planner, baths.id("Lido"))
    expect baths.link() == "Lido"
  })
}

// ## Through the page

// Returns a planner's tab, with all but the pick filled in.
fn Baths.retiring_swim(self) -> BrowserTab {
  office = @open_swim(@board.planner)
  office.click("Retire…")
  office.click("Duplicate")
  office.type("Explanation", "It's the same idea.")
  office
}

fn pick(office: BrowserTab, title: Str) {
  office.type("Covered by", title)
  office.click(css("[role=option]"))
}

test "a planner finds a cover, and everyone sees its linked title, details and total"
    with test_tabs {
  play(() => {
    baths = Baths()
    lido = baths.ann.send(Server.suggestions.post(Wording {
      title: "Lido",
      details: "Heated.",
      district: "Weir",
    }))

    endorse_all(baths.park_supporter, [lido])
    retire_as(baths.board.planner, baths.id("Bus"), :declined)
    office = baths.retiring_swim()
    office.press_in("Covered by", "down")
    expect office.texts(css("[role=option]"))
      == ["Park (Citywide, by author0)", "Pool (Citywide, by author0)", "Lido (Weir, by ann)"]
    pick(office, "lido")
    office.click("Retire it")

    for tab in [office, baths.open_swim(anonymous()), baths.open_swim(baths.bo)] {
      expect tab.texts(css(".cover :is(.eyebrow, h2, .details, .supporters)"))
        == ["Covered by", "Lido", "Heated.", "1 supporter"]
      tab.click("Lido")
      expect tab.address() == "/suggestions/{lido}" and not tab.is_visible("Covered by")
    }
  })
}

test "the page sends no pick if it's left blank, or the reason is changed" with test_tabs {
  reason = each(Reason.duplicate, Reason.declined)
  play(() => {
    baths = Baths()
    office = baths.retiring_swim()
    if reason is :declined {
      pick(office, "Pool")
      office.click("Not going ahead")
      expect not office.is_visible("Covered by")
    }

    office.click("Retire it")
    expect card(baths.id("Swim")).status == :retired(reason)
    expect not baths.open_swim(baths.ann).is_visible("Covered by")
  })
}

test "a planner is told if a colleague has just retired their pick" with test_tabs {
  play(() => {
    baths = Baths()
    office = baths.retiring_swim()
    pick(office, "Bus")
    retire_as(invited("pat", :planner).0, baths.id("Bus"), :declined)
    wait(each(0s, 5s))
    office.click("Retire it")
    expect office.has_text(css("dialog"), "no longer open")
    expect card(baths.id("Swim")).status == :open and card(baths.id("Swim")).reply_count == 0
  })
}

test "a planner is refused once if their pick has been reworded, and is shown its new words"
    with test_tabs {
  play(() => {
    var baths = Baths()
    cy = baths.post_lido()
    office = baths.retiring_swim()
    pick(office, "Lido")
    _ = cy.send(rewording(baths.id("Lido"), "Casino"))
    wait(5s)

    office.click("Retire it")
    expect card(baths.id("Swim")).status == :open and card(baths.id("Swim")).reply_count == 0
    expect office.has_text(css("dialog"), "Your pick has been reworded")
    expect office.is_visible("It now says “Casino” (Citywide).")
    expect office.value("Covered by") == "Casino (Citywide, by cy)"
    expect office.value("Explanation") == "It's the same idea."

    office.click("Retire it")
    expect baths.link() == "Casino" and card(baths.id("Swim")).reply_count == 1
  })
}

test "the note of a pick's new words goes once the planner picks again, or changes the reason"
    with test_tabs {
  next = each("Casino", "Pool", "")
  play(() => {
    var baths = Baths()
    cy = baths.post_lido()
    office = baths.retiring_swim()
    pick(office, "Lido")
    _ = cy.send(rewording(baths.id("Lido"), "Casino"))
    wait(5s)
    expect not baths.press_retire(office) and office.has_text(css("dialog"), "It now says")

    if next == "" {
      for reason in ["Done", "Duplicate"] { office.click(reason) }
    } else {
      pick(office, next)
    }

    expect not office.has_text(css("dialog"), "It now says")
    office.click("Retire it")
    expect card(baths.id("Swim")).status == :retired(:duplicate) and (baths.link() else "") == next
  })
}

table Meanwhile | is_stopped: Bool {
  new_title     | true
  new_district  | true
  no_district   | true
  new_details   | false
  new_supporter | false
}

fn Meanwhile.happen(self, author: TestClient, id: Str) {
  before = card(id).wording
  after = match self {
    :new_title => Wording { ..before, title: Title.of("{before.title}!") else panic("it fits") }
    :new_district => Wording { ..before, district: "Old Mill" }
    :no_district => Wording { ..before, district: "" }
    :new_details => Wording { ..before, details: "Heated." }
    :new_supporter => return endorse_all(author, [id])
  }

  _ = author.send(Server.suggestions.reword(id, calls.Edit.of(before, after)))
}

// Presses, and returns whether Swim was retired.
fn Baths.press_retire(self, office: BrowserTab) -> Bool {
  (shown, typed) = (office.value("Covered by"), office.value("Explanation"))
  office.click("Retire it")
  wait(2s)
  swim = anonymous().send(Server.suggestions.detail(@id("Swim")))
  if swim.cover is some(cover) {
    expect shown == label_of(cover.id) and swim.replies.map(it => Text(it.message)) == [typed]
    return true
  }

  expect swim.card.status == :open and swim.replies.is_empty()
  expect office.value("Explanation") == typed
  false
}

fn label_of(id: Str) -> Text {
  wording = card(id).wording
  "{wording.title} ({district_name(wording.district)}, by cy)"
}

test "a cover is published only with the title and district that the planner had in the field"
    with test_tabs {
  set_time_limit(5m)
  (change, delay, has_twin) = (each(Meanwhile.all), each(0s, 5s), each(false, true))
  play(() => {
    (baths, cy) = (Baths(), joined("cy"))
    lido = posted(cy, "Lido", "Weir")
    if has_twin { _ = posted(cy, "Lido", "Weir") }
    office = baths.retiring_swim()
    office.type("Covered by", "Lido")
    office.click(css("[role=option]:first-child"))
    change.happen(cy, lido)
    wait(delay)

    if change.is_stopped {
      expect not baths.press_retire(office) and office.value("Covered by") == label_of(lido)

      // Having been told once doesn't let the next change through.
      Meanwhile.new_title.happen(cy, lido)
      wait(delay)
      expect not baths.press_retire(office) and office.value("Covered by") == label_of(lido)
    }

    expect baths.press_retire(office)
    expect anonymous().send(Server.suggestions.detail(baths.id("Swim"))).cover?.id == lido
  })
}

test "a double click doesn't get past the refusal of a reworded pick" with test_tabs {
  play(() => {
    var baths = Baths()
    cy = baths.post_lido()
    office = baths.retiring_swim()
    pick(office, "Lido")
    _ = cy.send(rewording(baths.id("Lido"), "Casino"))
    wait(5s)
    office.double_click("Retire it")
    wait(2s)
    expect card(baths.id("Swim")).status == :open
    expect baths.press_retire(office) and baths.link() == "Casino"
  })
}

test "of two suggestions with the same words, the one that's clicked is picked" with test_tabs {
  chosen = each(0, 1)
  play(() => {
    baths = Baths()
    twins = [posted(baths.ann, "Lido"), posted(baths.ann, "Lido")]
    office = baths.retiring_swim()
    office.type("Covered by", "Lido")
    office.click(
      css(if chosen == 0 { "[role=option]:first-child" } else { "[role=option]:last-child" })
    )
    wait(5s)
    office.click("Retire it")
    expect anonymous().send(Server.suggestions.detail(baths.id("Swim"))).cover?.id == twins[chosen]
  })
}
