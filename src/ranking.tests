import test_tabs { BrowserTab, css, open_tab }
import server/scenarios { becomes_true, kill, move_clock, served_routes, start, wait }
import ./account { joined, signed_in }
import ./endorsing { endorse_all, new_supporters }
import ./main { play }
import ./planning { reopen_as, retire_as }
import ./shown { front, note_lines, titles }
import ./suggestions { card, posted, rewording }
import ./town { settled_town }

test "five, three and two residents get five, three and two places" with scenarios, test_tabs {
  play(() => {
    // The screen is open while the endorsements come in, so it has to follow them all.
    tab = open_tab("/")
    _ = settled_town()
    wait(2s)
    expect titles(tab) == [
      "Protected bike lanes on High Street",
      "Repair the flood wall",
      "Shade trees for Market Square",
      "Reopen the branch library",
      "A crossing by the primary school",
      "Light the towpath",
      "Longer hours at the pool",
      // These three tie, so they go by age.
      "A night bus to the hospital",
      "A footbridge at the weir",
      "Benches along Station Hill",
    ]
    expect tab.texts(css(".place-number")) == List.filled_by(10, i => "{i + 1}")
    expect tab.texts(css(".sheet .supporters"))
      == [5, 3, 5, 2, 5, 3, 5, 2, 3, 5].map(total => "{total} supporters")
  })
}

test "an endorsement reorders other people's screens, until it's taken back"
    with scenarios, test_tabs {
  play(() => {
    (ann, visitor) = (joined("ann"), open_tab("/"))
    expect visitor.has_text(css("main"), "There are no open suggestions.")
    _ = (posted(ann, "Benches"), posted(ann, "Trees"))

    tab = ann.open_tab("/")
    tab.click("Endorse Trees")
    expect tab.attribute("Endorse Trees", "aria-pressed") == "true"
    expect becomes_true(2s, () => titles(visitor) == ["Trees", "Benches"])
    expect visitor.attribute("Endorse Trees", "aria-pressed") == "false"

    wait(1s)
    tab.click("Endorse Trees")
    expect becomes_true(2s, () => titles(visitor) == ["Benches", "Trees"])
  })
}

test "a tie goes to what was posted first, whatever happens to it or to the clock" with scenarios {
  play(() => {
    (ann, planner) = (joined("ann"), signed_in("admin"))
    (first, second) = (card(posted(ann, "Trees")), card(posted(ann, "Buses")))
    wait(1m)
    _ = ann.send(rewording(first.id, "Shade trees"))
    retire_as(planner, first.id, :duplicate)
    reopen_as(planner, first.id)

    move_clock(-2h)
    if each(false, true) {
      kill()
      start([])
    }

    third = card(posted(ann, "Benches"))
    expect third.posted_at < first.posted_at and card(first.id).posted_at == first.posted_at
    places = front().places
    expect places.map(place => place.card.id) == [first.id, second.id, third.id]
  })
}

test "an endorsement counts once, whatever the network does" with scenarios, test_tabs {
  play(() => {
    ann = joined("ann")
    (benches, tab) = (posted(ann, "Benches"), ann.open_tab("/"))
    tab.set_network(each(:lost_request(1), :lost_reply(1), :repeat(5s)))
    tab.click("Endorse Benches")
    wait(45s)
    expect card(benches).supporters == 1 and tab.is_visible("1 supporter")
  })
}

test "Endorse asks a visitor to sign in, and isn't offered to a planner" with scenarios, test_tabs {
  play(() => {
    _ = posted(joined("ann"), "Benches")
    visitor = open_tab("/")
    visitor.click("Endorse Benches")
    expect visitor.is_visible("Create an account")

    planner = signed_in("admin").open_tab("/")
    expect not planner.is_visible("Endorse Benches") and not planner.is_visible("Make a suggestion")
  })
}

test "the front page is compared with a ranking by totals" with scenarios, test_tabs {
  play(() => {
    (_, kim, _) = (settled_town(), joined("kim"), joined("onlooker"))
    endorse_all(kim, [posted(kim, "A skate park")])
    tab = open_tab("/")
    expect tab.is_visible("Places by district")
    expect tab.texts(css(".lineup figcaption")) == ["On this front page", "If only totals counted"]

    // Old Mill was named first, so it has the first color, and Northgate has the third.
    squares = [".tint-1", ".tint-2", ".tint-3"]
    expect squares.map(it => tab.count(css(".lineup:first-of-type {it}"))) == [2, 3, 5]
    expect squares.map(it => tab.count(css(".lineup:last-of-type {it}"))) == [0, 0, 10]
  })
}

test "the districts' squares appear once something is endorsed" with scenarios, test_tabs {
  play(() => {
    ann = joined("ann")
    (benches, tab) = (posted(ann, "Benches"), open_tab("/"))
    expect titles(tab) == ["Benches"] and not tab.is_visible("Places by district")
    endorse_all(ann, [benches])
    expect becomes_true(2s, () => tab.is_visible("Places by district"))
  })
}

test "the count has no screen, link or call" with scenarios, test_tabs {
  play(() => {
    _ = posted(joined("ann"), "Benches")
    expect open_tab("/").texts(css("nav a")) == ["Top ten", "Suggestions", "How it works"]
    expect open_tab("/count").is_visible("Go to the front page")
    expect served_routes().map(route => route.1).filter(path => path.contains("/ranking/"))
      == ["/_calls/ranking/front_page"]
  })
}

// ## The mark on a place that beats a bigger suggestion

fn marked_titles(tab: BrowserTab) -> List<Text> { tab.texts(css(".sheet li:has(.mark) h2")) }

test "three supporters who beat five are marked, until the bigger suggestion is retired"
    with scenarios, test_tabs {
  play(() => {
    ann = joined("ann")
    (park, bus, shelter) = (posted(ann, "Park"), posted(ann, "Bus"), posted(ann, "Shelter"))
    _ = new_supporters("many", 5, [park, bus])
    _ = new_supporters("few", 3, [shelter])
    tab = open_tab("/")
    expect titles(tab) == ["Park", "Shelter", "Bus"] and marked_titles(tab) == ["Shelter"]
    expect tab.texts(css(".supporters")) == ["5 supporters", "3 supporters", "5 supporters"]
    expect tab.has_text(
      css(".mark"),
      "bigger suggestion, some of whose supporters already hold a place or a recent win",
    )
    expect tab.attribute(css(".mark a"), "href") == "/how"
    expect not tab.screen().contains("weight") and not tab.screen().contains("residents")

    retire_as(signed_in("admin"), bus, :declined)
    wait(2s)
    expect titles(tab) == ["Park", "Shelter"] and marked_titles(tab).is_empty()
  })
}

test "the winner of a tie is marked only if it has fewer supporters" with scenarios, test_tabs {
  play(() => {
    ann = joined("ann")
    park = posted(ann, "Park")
    is_bus_older = each(true, false)
    (bus, shelter) = if is_bus_older {
      (posted(ann, "Bus"), posted(ann, "Shelter"))
    } else {
      older = posted(ann, "Shelter")
      (posted(ann, "Bus"), older)
    }

    _ = new_supporters("many", 4, [park, bus])
    _ = new_supporters("few", 2, [shelter])
    tab = open_tab("/")
    if is_bus_older {
      expect titles(tab) == ["Park", "Bus", "Shelter"] and marked_titles(tab).is_empty()
    } else {
      expect titles(tab) == ["Park", "Shelter", "Bus"] and marked_titles(tab) == ["Shelter"]
    }
  })
}

// The districts in the first and second rows of squares.
fn squares(tab: BrowserTab) -> List<List<Text>> {
  ["first", "last"].map(row => List.filled_by(10, i => {
    label = tab.attribute(css(".lineup:{row}-of-type li:nth-child({i + 1})"), "aria-label")
    Text(label?.strip_prefix("Place {i + 1}: ") else panic("each square has its place"))
  }))
}

test "two residents win sixth place from eleven, and only that place is marked"
    with scenarios, test_tabs {
  play(() => {
    authors = ["ann", "bo", "cy"].map(name => joined(name))
    northgate = List.filled_by(10, i => posted(authors[i % 3], "An idea", "Northgate"))
    pond = posted(authors[1], "Pond", "Riverside")
    _ = new_supporters("many", 11, northgate)
    endorse_all(joined("di"), [pond])
    tab = open_tab("/")
    all_northgate = List.filled(10, Text("Northgate"))
    expect titles(tab) == List.filled(10, Text("An idea")) and marked_titles(tab).is_empty()
    expect squares(tab) == [all_northgate, all_northgate]

    endorse_all(joined("ed"), [pond])
    wait(2s)
    expect titles(tab)[5] == "Pond" and marked_titles(tab) == ["Pond"]
    expect squares(tab) == [all_northgate[..5] + ["Riverside"] + all_northgate[6..], all_northgate]
  })
}

test "last place is marked if the bigger suggestion has no place" with scenarios, test_tabs {
  play(() => {
    authors = ["ann", "bo", "cy"].map(name => joined(name))
    _ = new_supporters("many", 9, List.filled_by(10, i => posted(authors[i % 3], "An idea")))
    endorse_all(authors[1], [posted(authors[1], "Pond")])
    tab = open_tab("/")
    expect titles(tab)[9] == "Pond" and marked_titles(tab) == ["Pond"]
  })
}

// ## The private note

test "each resident's note has their own places, and what they counted for"
    with scenarios, test_tabs {
  play(() => {
    town = settled_town()
    flo = town.riverside.residents[0].open_tab("/")
    expect flo.is_visible("You're represented in 3 places")
    expect flo.texts(css(".private-note b")) == ["2", "6", "9"]
    expect flo.texts(css(".private-note a"))
      == ["Repair the flood wall", "Light the towpath", "A footbridge at the weir"]
    expect flo.texts(css(".private-note small"))
      == ["You counted in full", "You counted as a half", "You counted as a third"]

    expect town.old_mill.residents[0].open_tab("/").texts(css(".private-note b")) == ["4", "8"]
    expect open_tab("/").is_visible("Where are you represented?")
    expect signed_in("admin").open_tab("/").count(css(".private-note")) == 0
  })
}

test "a shared supporter's note gives the half that nobody else is shown"
    with scenarios, test_tabs {
  play(() => {
    (ann, bo, cy) = (joined("ann"), joined("bo"), joined("cy"))
    (park, pond) = (posted(bo, "Park"), posted(bo, "Pond"))
    endorse_all(ann, [park, pond])
    endorse_all(bo, [park])
    expect note_lines(ann.open_tab("/"))
      == ["1. Park: You counted in full", "2. Pond: You counted as a half"]

    ann.send(Server.endorsing.take_back(park))
    endorse_all(cy, [park])
    expect note_lines(ann.open_tab("/")) == ["2. Pond: You counted in full"]
  })
}

test "a resident who holds all ten places is told each share, down to a tenth"
    with scenarios, test_tabs {
  play(() => {
    authors = ["ann", "bo", "cy"].map(name => joined(name))
    ann = authors[0]
    endorse_all(ann, List.filled_by(11, i => posted(authors[i % 3], "An idea")))
    tab = ann.open_tab("/")
    expect tab.is_visible("You're represented in 10 places")
    expect tab.texts(css(".private-note b")) == List.filled_by(10, i => "{i + 1}")
    expect tab.texts(css(".private-note small")) == [
      "You counted in full",
      "You counted as a half",
      "You counted as a third",
      "You counted as a quarter",
      "You counted as a fifth",
      "You counted as a sixth",
      "You counted as a seventh",
      "You counted as an eighth",
      "You counted as a ninth",
      "You counted as a tenth",
    ]
  })
}

test "an open note follows the count as choices move, are retired and are taken back"
    with scenarios, test_tabs {
  play(() => {
    (ann, bo, planner) = (joined("ann"), joined("bo"), signed_in("admin"))
    (benches, trees) = (posted(bo, "Benches"), posted(bo, "Trees"))
    endorse_all(ann, [benches, trees])
    tab = ann.open_tab("/")
    expect note_lines(tab) == ["1. Benches: You counted in full", "2. Trees: You counted as a half"]

    endorse_all(bo, [trees])
    wait(2s)
    expect note_lines(tab) == ["1. Trees: You counted in full", "2. Benches: You counted as a half"]

    retire_as(planner, trees, each(:declined, :removed))
    wait(2s)
    expect note_lines(tab) == ["1. Benches: You counted in full"]

    ann.send(Server.endorsing.take_back(benches))
    wait(2s)
    expect note_lines(tab).is_empty() and tab.is_visible("None of your choices has a place yet")

    reopen_as(planner, trees)
    wait(2s)
    expect note_lines(tab) == ["1. Trees: You counted in full"]
  })
}

test "a resident who has no place is told so" with scenarios, test_tabs {
  play(() => {
    (_, kim) = (settled_town(), joined("kim"))
    tab = kim.open_tab("/")
    expect tab.is_visible("You haven't endorsed anything yet")

    // This ties for the last place, and loses it to an older suggestion.
    endorse_all(kim, [posted(kim, "A skate park")])
    expect becomes_true(2s, () => tab.is_visible("None of your choices has a place yet"))
  })
}

// ## How it works

test "the answer on privacy says what can still be given away" with scenarios, test_tabs {
  play(() => {
    tab = open_tab("/how")
    tab.click("Who can see what I endorse?")
    expect tab.has_text(css("main"), "that can give something away, above all on a small board")
  })
}

test "the made-up city's places follow its sliders" with scenarios, test_tabs {
  play(() => {
    tab = open_tab("/how")
    expect tab.texts(css("label b")) == ["5 places", "3 places", "2 places"]
    expect tab.texts(css(".lineup strong")) == ["100 of 100 residents", "50 of 100 residents"]

    // Harbor's 30/2 ties with this group's 90/6 for the last place, and Harbor's is older.
    tab.type("The Hills", "90")
    expect tab.texts(css("label b")) == ["3 places", "2 places", "5 places"]
    expect tab.count(css(".lineup:last-of-type .tint-3")) == 10
  })
}
