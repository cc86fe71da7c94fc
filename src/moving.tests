// A supporter moves their endorsement from a duplicate to its cover.
import calls { Seen }
import tasks
import test_tabs { BrowserTab, css }
import server/scenarios { TestClient, anonymous, becomes_true, kill, move_clock, start, wait }
import ../share/status { Reason }
import ./account { joined, signed_in }
import ./baths { Baths }
import ./endorsing { endorse_all, move_between }
import ./main { play }
import ./people { id_of }
import ./planning { cover_as, reopen_as, retire_as, seen_by }
import ./shown { note_lines, order }
import ./suggestions { card, deletion_of, posted, rewording }

with scenarios

fn Baths.move_to(self, title: Str) -> calls.ExportCall<Bool> {
  move_between(@id("Swim"), @id(title))
}

fn Baths.choices_of(self, resident: TestClient) -> Text {
  resident.send(Server.endorsing.mine()).map(id => card(id).wording.title).join(" ")
}

test "a duplicate's supporters move one at a time, even months later, and win a higher place"
    with test_tabs {
  play(() => {
    baths = Baths()
    baths.cover_swim_with("Pool")
    expect baths.ann.send(baths.move_to("Pool"))
    expect baths.totals("Swim Pool") == [1, 3] and order() == "Park Bus Pool"

    move_clock(24h * 400)
    expect signed_in("bo").send(baths.move_to("Pool"))
    for _ in 0..2 {
      expect baths.totals("Swim Pool") == [0, 4] and order() == "Park Pool* Bus"
      expect baths.link() == "Pool"
      expect note_lines(signed_in("ann").open_tab("/")) == ["2. Pool: You counted in full"]
      kill()
      start([])
    }
  })
}

test "a move only takes back if the cover is already endorsed, and repeating it changes nothing" {
  play(() => {
    baths = Baths()
    endorse_all(baths.ann, [baths.id("Park"), baths.id("Pool")])
    baths.cover_swim_with("Pool")
    for is_first in [true, false] {
      expect baths.ann.send(baths.move_to("Pool")) == is_first
      expect baths.totals("Swim Pool") == [1, 3] and baths.choices_of(baths.ann) == "Park Pool"
    }

    // Nor does a repeat bring back an endorsement that she has since taken back.
    baths.ann.send(Server.endorsing.take_back(baths.id("Pool")))
    expect not baths.ann.send(baths.move_to("Pool")) and baths.choices_of(baths.ann) == "Park"
  })
}

test "a move changes nothing for someone who doesn't endorse the duplicate" {
  play(() => {
    baths = Baths()
    baths.cover_swim_with("Pool")
    expect anonymous().send(baths.move_to("Pool")) fails e and e.kind is :signed_out
    for person in [copy baths.board.planner, copy baths.park_supporter] {
      expect not person.send(baths.move_to("Pool"))
    }

    expect baths.totals("Park Bus Pool Swim") == [7, 7, 2, 2]
  })
}

test "a move changes nothing unless a planner has picked a cover" {
  play(() => {
    baths = Baths()
    expect not baths.ann.send(baths.move_to("Pool"))
    retire_as(baths.board.planner, baths.id("Swim"), :duplicate)
    expect not baths.ann.send(baths.move_to("Pool"))
    expect not baths.ann.send(move_between("made-up", baths.id("Pool")))
    expect baths.totals("Swim Pool") == [2, 2]
  })
}

test "whoever has moved stays moved after a reopening, and the rest can move to a new cover" {
  play(() => {
    baths = Baths()
    baths.cover_swim_with("Pool")
    from_an_old_screen = baths.move_to("Pool")
    expect baths.ann.send(from_an_old_screen)
    reopen_as(baths.board.planner, baths.id("Swim"))
    expect baths.link() == none and not baths.bo.send(from_an_old_screen)
    expect baths.totals("Swim Pool") == [1, 3] and order() == "Park Bus Pool Swim"

    baths.cover_swim_with("Bus")
    expect baths.bo.send(from_an_old_screen) fails e and e.message.contains("changed since")
    expect baths.bo.send(baths.move_to("Bus"))
    expect baths.totals("Swim Bus Pool") == [0, 8, 3] and order() == "Bus Park Pool"
  })
}

test "a move doesn't go to a new cover that happens to have the old one's words" {
  play(() => {
    baths = Baths()
    baths.cover_swim_with("Pool")
    reopen_as(baths.board.planner, baths.id("Swim"))
    cover_as(baths.board.planner, baths.id("Swim"), posted(baths.bo, "Pool"))
    expect baths.ann.send(baths.move_to("Pool")) fails e and e.message.contains("changed since")
    expect baths.choices_of(baths.ann) == "Swim"
  })
}

test "a move changes nothing if the cover has been deleted or removed" {
  play(() => {
    var baths = Baths()
    cy = baths.post_lido()
    baths.cover_swim_with("Lido")
    (lido, from_an_old_screen) = (baths.id("Lido"), baths.move_to("Lido"))
    if each(false, true) {
      cy.send(deletion_of(lido))
    } else {
      retire_as(baths.board.planner, lido, :removed)
    }

    expect not baths.ann.send(from_an_old_screen) and baths.choices_of(baths.ann) == "Swim"
  })
}

// Agreeing to Pool makes a win, whose supporters mustn't change.
test "once the cover is retired, a move is refused unless it only takes back" {
  reason = each(Reason.all.filter(it => it is not :removed))
  play(() => {
    baths = Baths()
    endorse_all(baths.bo, [baths.id("Pool")])
    baths.cover_swim_with("Pool")
    retire_as(baths.board.planner, baths.id("Pool"), reason)
    expect baths.ann.send(baths.move_to("Pool")) fails e and e.message.contains("has been retired")
    expect baths.bo.send(baths.move_to("Pool"))
    expect baths.totals("Swim Pool") == [1, 3] and baths.choices_of(baths.ann) == "Swim"

    reopen_as(baths.board.planner, baths.id("Pool"))
    expect baths.ann.send(baths.move_to("Pool")) and baths.totals("Swim Pool") == [0, 4]
  })
}

test "a move never goes on to the cover's own cover" with test_tabs {
  play(() => {
    (ann, bo, planner) = (joined("ann"), joined("bo"), signed_in("admin"))
    (swim, pool, lido) = (posted(bo, "Swim"), posted(bo, "Pool"), posted(bo, "Lido"))
    endorse_all(ann, [swim])
    cover_as(planner, swim, pool)
    cover_as(planner, pool, lido)
    expect shown_cover(ann.open_tab("/suggestions/{swim}")) == ["Pool", "0 supporters"]
    expect ann.send(move_between(swim, pool)) fails e and e.message.contains("has been retired")
    expect [swim, pool, lido].map(id => card(id).supporters) == [1, 0, 0]
  })
}

fn Baths.promote(self, name: Str) {
  @board.planner.send(Server.people.set_role(id_of(@board.planner, name), :planner))
}

test "a supporter who has been made a planner is refused a move unless it only takes back" {
  play(() => {
    baths = Baths()
    endorse_all(baths.bo, [baths.id("Pool")])
    baths.cover_swim_with("Pool")
    for name in ["ann", "bo"] { baths.promote(name) }
    expect signed_in("ann").send(baths.move_to("Pool")) fails e
      and e.message == "Only residents can endorse suggestions."
    expect signed_in("bo").send(baths.move_to("Pool"))
    expect baths.totals("Swim Pool") == [1, 3]
  })
}

type Rival = rewording | deleting | retiring | reopening

test "moves from several devices are whole or nothing, whatever happens at the same time" {
  set_time_limit(5m)
  rival = each(Rival.all)
  play(() => {
    (ann, bo, cy, planner) = (joined("ann"), joined("bo"), joined("cy"), signed_in("admin"))
    (swim, lido) = (posted(cy, "Swim"), posted(cy, "Lido"))
    for resident in [copy ann, copy bo] { endorse_all(resident, [swim]) }
    cover_as(planner, swim, lido)
    (moving, wording) = (move_between(swim, lido), card(lido).wording)
    (reword, seen_swim, seen_lido) =
      (rewording(lido, "A casino"), seen_by(planner, swim), seen_by(planner, lido))

    simulate(only: [], () => {
      replies = tasks.map_index(5, i => match (i, rival) {
        (0 | 1, _) => ann.post_call(moving)
        (3 | 4, _) => bo.post_call(moving)
        (_, :rewording) => cy.post_call(reword)
        (_, :deleting) => cy.post_call(Server.suggestions.delete(lido, Seen.of(wording)))
        (_, :retiring) => planner.post_call(Server.planning.retire(seen_lido, :done, "It's open."))
        (_, :reopening) => planner.post_call(Server.planning.reopen(seen_swim, "It's different."))
      })

      expect replies.all(reply => reply.status() < 500)
      for (resident, own) in [(copy ann, replies[..2]), (copy bo, replies[3..])] {
        moves = own.count(reply => reply.status() == 200 and reply.contains("true"))
        expect moves <= 1
        expect resident.send(Server.endorsing.mine()) == [if moves == 1 { lido } else { swim }]
        if moves == 1 { expect card(lido).wording == wording }
      }
    })
  })
}

// ## Through the page

const button = "Move my endorsement"

fn shown_cover(tab: BrowserTab) -> List<Text> { tab.texts(css(".cover :is(h2, .supporters)")) }

test "one press moves an endorsement, and leaves the link with no button" with test_tabs {
  (is_endorsed, is_reply_lost) = (each(false, true), each(false, true))
  play(() => {
    baths = Baths()
    if is_endorsed { endorse_all(baths.ann, [baths.id("Pool")]) }
    tab = baths.open_swim(baths.ann)
    baths.cover_swim_with("Pool")
    wait(5s)
    expect tab.has_text(css(".cover"), "You already endorse it") == is_endorsed

    if is_reply_lost { tab.set_network(:lost_reply(1)) }
    tab.click(button)
    expect becomes_true(45s, () => tab.is_visible("Your endorsement has moved."))
    expect shown_cover(tab) == ["Pool", "3 supporters"]
    expect not tab.is_visible(button) and not tab.is_visible("Endorse Swim")
    expect baths.totals("Swim Pool") == [1, 3]
  })
}

test "only the duplicate's supporters see the button" with test_tabs {
  play(() => {
    baths = Baths()
    baths.cover_swim_with("Pool")
    for person in [anonymous(), copy baths.board.planner, copy baths.park_supporter] {
      tab = baths.open_swim(person)
      expect shown_cover(tab) == ["Pool", "2 supporters"] and not tab.is_visible(button)
    }
  })
}

test "a rewording stops a move just once, whether or not the page has had it" with test_tabs {
  delay = each(0s, 5s)
  play(() => {
    var baths = Baths()
    cy = baths.post_lido()
    baths.cover_swim_with("Lido")
    tab = baths.open_swim(baths.ann)
    _ = cy.send(rewording(baths.id("Lido"), "Heated lido"))
    wait(delay)

    tab.click(button)
    expect tab.has_text(css("body"), "changed since") and baths.totals("Swim Lido") == [2, 0]
    wait(2s)
    expect shown_cover(tab) == ["Heated lido", "0 supporters"]
    tab.click(button)
    expect baths.totals("Swim Lido") == [1, 1]
  })
}

test "a new cover stops a move just once, and someone else's move doesn't" with test_tabs {
  delay = each(0s, 5s)
  play(() => {
    baths = Baths()
    baths.cover_swim_with("Pool")
    tab = baths.open_swim(baths.bo)
    reopen_as(baths.board.planner, baths.id("Swim"))
    wait(delay)
    baths.cover_swim_with("Bus")
    wait(delay)

    tab.click(button)
    expect tab.has_text(css("body"), "changed since") and baths.totals("Swim Bus") == [2, 7]
    expect baths.ann.send(baths.move_to("Bus"))
    wait(5s)
    tab.click(button)
    expect baths.totals("Swim Bus") == [0, 9]
  })
}

test "the link and the button go with a reopening or a deletion, and a late press says so"
    with test_tabs {
  (is_deleted, is_pressed) = (each(false, true), each(false, true))
  play(() => {
    var baths = Baths()
    cy = baths.post_lido()
    baths.cover_swim_with("Lido")
    (tab, lido) = (baths.open_swim(baths.ann), baths.id("Lido"))
    if is_pressed {
      tab.set_network(:late_request(1s))
      tab.click(button)
    }

    if is_deleted {
      cy.send(deletion_of(lido))
    } else {
      reopen_as(baths.board.planner, baths.id("Swim"))
    }

    wait(3s)
    expect tab.has_text(css("body"), "Nothing was moved") == is_pressed
    expect not tab.is_visible("Covered by") and not tab.is_visible(button)
    expect baths.totals("Swim") == [2] and baths.choices_of(baths.ann) == "Swim"
  })
}

test "the button is disabled just where the move would be refused, and says why" with test_tabs {
  is_retired = each(false, true)
  play(() => {
    baths = Baths()
    endorse_all(baths.bo, [baths.id("Pool")])
    baths.cover_swim_with("Pool")
    if is_retired {
      baths.board.agree_to("Pool")
    } else {
      for name in ["ann", "bo"] { baths.promote(name) }
    }

    tab = baths.open_swim(signed_in("ann"))
    expect tab.is_disabled(button)
    expect tab.has_text(css(".cover"), if is_retired { "retired too" } else { "Only residents" })
    baths.open_swim(signed_in("bo")).click(button)
    expect baths.totals("Swim Pool") == [1, 3]
  })
}
