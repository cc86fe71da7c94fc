// The boards here were worked out by hand, and name each suggestion by its title.
import tasks
import test_tabs { BrowserTab, css, open_tab }
import server/scenarios { TestClient, kill, move_clock, start, wait }
import ../share/status { Reason, Status }
import ./account { joined, signed_in }
import ./board { Board, series }
import ./endorsing { endorse_all, endorsement_of }
import ./main { play }
import ./people { invited }
import ./planning { follow_up_as, reopen_as, retire_as, seen_by }
import ./shown { front, listed_wins, note_lines, order }
import ./suggestions { card, posted }

// This lets other tests misnumber a win, as no mutation can.
pub fn forge(edit all: Wins, id: Str, number: Int) { all.rows.put(id, Win { number }) }

// Returns the board and one of the five.
fn five_three_and_two() -> (Board, TestClient) {
  board = Board("{series("N")} {series("R")} {series("O")}")
  five = board.group("n", 5, series("N"))
  _ = (board.group("r", 3, series("R")), board.group("o", 2, series("O")))
  (board, five[0])
}

// Returns the board and one of the five, once Park has been agreed to.
fn park_has_won() -> (Board, TestClient) {
  board = Board("Park Bus Shelter")
  five = board.group("many", 5, "Park Bus")
  _ = board.group("few", 3, "Shelter")
  board.agree_to("Park")
  (board, five[0])
}

fn noted_wins(tab: BrowserTab) -> Text { tab.texts(css(".private-note ul a")).join(" ") }

// ## Making a win

test "agreeing to first place ten times gives five, three and two wins" with scenarios, test_tabs {
  play(() => {
    (board, supporter) = five_three_and_two()
    for _ in 0..10 {
      first = front().places[0]
      board.agree_to(first.card.wording.title)
    }

    if each(false, true) {
      kill()
      start([])
    }

    expect listed_wins() == "O2 R3 N5 N4 R2 N3 O1 N2 R1 N1"
    expect order() == "N6 R4* N7 O3* N8 R5* N9 N10 R6 O4*"
    tab = supporter.open_tab("/")
    expect tab.texts(css(".recent-wins li > a")).join(" ") == listed_wins()
    expect noted_wins(tab) == "N5 N4 N3 N2 N1" and tab.is_visible("You have 5 recent wins")
    expect note_lines(tab)[0] == "1. N6: You counted as a sixth"
  })
}

test "agreeing to a suggestion that has no place makes no win" with scenarios {
  play(() => {
    (board, supporter) = five_three_and_two()
    at_first = order()
    retire_as(board.planner, board.ids["N10"], each(:done, :adopted))
    expect listed_wins() == "" and order() == at_first
    supporter.send(Server.endorsing.take_back(board.ids["N10"]))
    expect card(board.ids["N10"]).supporters == 4
  })
}

test "first place becomes a win only if it's going ahead or done" with scenarios {
  reason = each(Reason.all)
  play(() => {
    (board, _) = five_three_and_two()
    retire_as(board.planner, board.ids["N1"], reason)
    expect listed_wins() == if reason is :adopted | :done { "N1" } else { "" }
  })
}

test "tenth place can win, and eleventh can't until it has moved up" with scenarios {
  play(() => {
    board = Board(series("N", 13))
    board.agree_to("N11 N10 N12")
    expect listed_wins() == "N12 N10"
  })
}

test "eleven elevenths tie with one, and the older suggestion comes first"
    with scenarios, test_tabs {
  (last_two, expected, place) = each(("Bus Pond", "Bus Pond", 1), ("Pond Bus", "Pond* Bus", 2))
  play(() => {
    board = Board("{series("N")} {last_two}")
    (eleven, _) = (board.group("many", 11, "{series("N")} Bus"), board.group("few", 1, "Pond"))
    board.agree_to(series("N"))
    expect order() == expected
    expect note_lines(eleven[0].open_tab("/")) == ["{place}. Bus: You counted as an eleventh"]
  })
}

test "wins keep the order that they were made in, whatever the clock says" with scenarios {
  play(() => {
    board = Board("Park Bus Shelter")
    board.agree_to("Bus")
    move_clock(-2h)
    if each(false, true) {
      kill()
      start([])
    }

    board.agree_to("Shelter Park")
    expect listed_wins() == "Park Shelter Bus"
  })
}

// N11 has no place until N10 has gone, so it can't be the older win.
test "two planners who agree at once are judged one after the other" with scenarios {
  play(() => {
    simulate(only: [], () => {
      board = Board(series("N", 11))
      planners = [invited("pat", :planner).0, copy board.planner]
      calls = ["N10", "N11"].map(title => {
        Server.planning.retire(seen_by(board.planner, board.ids[title]), :adopted, "Yes.")
      })

      answers = tasks.map_index(2, i => planners[i].post_call(calls[i]))
      expect answers.all(answer => answer.status() == 200)
      expect listed_wins() is "N11 N10" | "N10"
    })
  })
}

// ## What becomes of one

test "a win lasts through “Done”, and ends with “Not going ahead” or a reopening" with scenarios {
  (status, wins, places) = each(
    (Status.retired(:done), "Park", "Shelter* Bus"),
    (Status.retired(:declined), "", "Bus Shelter"),
    (Status.open, "", "Park Shelter* Bus"),
  )

  play(() => {
    (board, ann) = park_has_won()
    expect listed_wins() == "Park" and order() == "Shelter* Bus"
    if status is :retired(reason) {
      follow_up_as(board.planner, board.ids["Park"], reason)
    } else {
      reopen_as(board.planner, board.ids["Park"])
    }

    expect listed_wins() == wins and order() == places
    _ = ann.post_call(Server.endorsing.take_back(board.ids["Park"]))
    expect card(board.ids["Park"]).supporters == if wins == "Park" { 5 } else { 4 }
  })
}

test "a reopened win that's agreed to again is judged afresh" with scenarios {
  play(() => {
    board = Board(series("N", 12))
    board.agree_to("N10 N1")
    reopen_as(board.planner, board.ids["N10"])
    board.agree_to("N10")
    expect listed_wins() == "N10 N1"

    reopen_as(board.planner, board.ids["N10"])
    _ = board.group("late", 1, "N11 N12")
    board.agree_to("N10")
    expect listed_wins() == "N1"
  })
}

test "an eleventh win pushes out the oldest, which comes back if another ends" with scenarios {
  (takes_park_back, last_order) = each((false, "Shelter* Bus"), (true, "Bus Shelter"))
  play(() => {
    board = Board("Park Bus Shelter {series("N")}")
    five = board.group("many", 5, "Park Bus")
    _ = (board.group("few", 3, "Shelter"), board.group("one", 1, series("N")))
    board.agree_to("Park {series("N", 9)}")
    follow_up_as(board.planner, board.ids["Park"], :done)
    expect order() == "Shelter* Bus N10"

    board.agree_to("N10")
    expect listed_wins() == "N10 N9 N8 N7 N6 N5 N4 N3 N2 N1" and order() == "Bus Shelter"
    if takes_park_back { five[0].send(Server.endorsing.take_back(board.ids["Park"])) }

    follow_up_as(board.planner, board.ids["N10"], :declined)
    expect listed_wins() == "N9 N8 N7 N6 N5 N4 N3 N2 N1 Park" and order() == last_order
  })
}

// ## Its supporters

test "a recent win can't be taken back or endorsed, though any other choice can" with scenarios {
  play(() => {
    ((board, ann), newcomer) = (park_has_won(), joined("newcomer"))
    (park, bus) = (board.ids["Park"], board.ids["Bus"])
    expect ann.send(Server.endorsing.take_back(park)) fails e and e.message.contains("recent win")
    expect newcomer.send(endorsement_of(park)) fails e and e.message.contains("has been retired")
    newcomer.send(Server.endorsing.take_back(park))
    expect card(park).supporters == 5

    endorse_all(newcomer, [bus])
    expect order() == "Bus Shelter"
    ann.send(Server.endorsing.take_back(bus))
    expect order() == "Bus Shelter" and card(bus).supporters == 5
  })
}

test "supporters who race a planner either get out first or stay in the win" with scenarios {
  play(() => {
    simulate(only: [], () => {
      board = Board("Park")
      (park, residents) = (board.ids["Park"], board.group("many", 3, "Park"))
      agreeing = Server.planning.retire(seen_by(board.planner, park), :adopted, "Yes.")
      answers = tasks.map_index(4, i => if i == 1 {
        board.planner.post_call(agreeing)
      } else {
        residents[max(0, i - 1)].post_call(Server.endorsing.take_back(park))
      })

      expect listed_wins() == "Park"
      expect card(park).supporters == answers.count(answer => answer.contains("recent win"))
    })
  })
}

// ## On the front page

test "everyone sees each recent win's link, district, total and status" with scenarios, test_tabs {
  play(() => {
    (ann, planner) = (joined("ann"), signed_in("admin"))
    (park, bus) = (posted(ann, "Park", "Riverside"), posted(ann, "Bus"))
    endorse_all(ann, [park])
    tabs = [open_tab("/"), ann.open_tab("/"), planner.open_tab("/")]
    expect tabs.all(tab => not tab.screen().contains("Recent wins"))

    retire_as(planner, park, :adopted)
    retire_as(planner, bus, :adopted)
    follow_up_as(planner, park, :done)
    wait(2s)
    for tab in tabs {
      expect tab.texts(css(".recent-wins li > a, .recent-wins .facts > *")) == [
        "Bus", "Citywide", "0 supporters", "Going ahead", "Park", "Riverside", "1 supporter",
        "Done",
      ]
      expect tab.attribute(css(".recent-wins li:last-child a"), "href") == "/suggestions/{park}"
    }
  })
}

test "a note allows for its reader's win, even once they hold no place" with scenarios, test_tabs {
  play(() => {
    ((board, ann), newcomer) = (park_has_won(), joined("newcomer"))
    tab = ann.open_tab("/")
    expect noted_wins(tab) == "Park" and note_lines(tab) == ["2. Bus: You counted as a half"]
    expect tab.has_text(css(".private-note"), "Recent wins reduce your weight.")

    endorse_all(newcomer, [board.ids["Bus"]])
    theirs = newcomer.open_tab("/")
    expect note_lines(theirs) == ["1. Bus: You counted in full"]
    expect not theirs.has_text(css(".private-note"), "win")

    ann.send(Server.endorsing.take_back(board.ids["Bus"]))
    wait(2s)
    expect tab.is_visible("None of your choices has a place now") and noted_wins(tab) == "Park"
    expect tab.has_text(css(".private-note"), "counted as a half for every place")
    expect not tab.has_text(css(".private-note"), "in full")
  })
}

test "a note lists a win only to someone who endorses it" with scenarios, test_tabs {
  (is_anns, wins, share) = each((true, "Park", "as a half"), (false, "", "in full"))
  play(() => {
    board = Board("Park Pond")
    (ann, _) = (board.group("ann", 1, "Pond")[0], board.group("bo", 1, "Park"))
    endorse_all(if is_anns { ann } else { joined("cy") }, [board.ids["Park"]])
    board.agree_to("Park")
    tab = ann.open_tab("/")
    expect noted_wins(tab) == wins and note_lines(tab) == ["1. Pond: You counted {share}"]
  })
}

test "ten wins and ten places take a resident down to a twentieth" with scenarios, test_tabs {
  play(() => {
    board = Board(series("N", 21))
    ann = board.group("ann", 1, series("N", 21))[0]
    board.agree_to(series("N", 11))
    shares = ann.open_tab("/").texts(css(".private-note small"))
    expect shares.map(it => it.replace("You counted as ", "")) == [
      "an eleventh", "a twelfth", "a thirteenth", "a fourteenth", "a fifteenth", "a sixteenth",
      "a seventeenth", "an eighteenth", "a nineteenth", "a twentieth",
    ]
  })
}

// ## On other screens

test "a recent win's page says that it is one, until it's too old" with scenarios, test_tabs {
  play(() => {
    board = Board("Park {series("N")}")
    ann = board.group("ann", 1, "Park")[0]
    board.agree_to("Park {series("N", 9)}")
    address = "/suggestions/{board.ids["Park"]}"
    (tab, visitor) = (ann.open_tab(address), open_tab(address))
    for it in [tab, visitor] {
      expect it.is_visible("A recent win") and not it.screen().contains("no longer uses")
    }

    expect visitor.count(css(".tied, .endorse")) == 0

    board.agree_to("N10")
    wait(2s)
    expect tab.texts(css(".standing h2")) == ["Retired"] and tab.count(css(".tied")) == 0
    tab.click("Endorse Park")
    expect card(board.ids["Park"]).supporters == 0
  })
}

test "wherever a supporter sees a recent win's button, it says why it's off"
    with scenarios, test_tabs {
  play(() => {
    (board, ann) = park_has_won()
    for address in ["/{board.ids["Park"]}", "?shelf=retired", "?shelf=endorsed"] {
      tab = ann.open_tab("/suggestions{address}")
      expect tab.is_disabled("Endorse Park") and tab.count(css(".tied")) == 1
      expect tab.has_text(css(".tied"), "can't take this back while it's a recent win")
    }
  })
}

test "a planner is told whether agreeing makes a win, and what that costs"
    with scenarios, test_tabs {
  play(() => {
    board = Board(series("N", 11))
    office = board.planner.open_tab("/suggestions/{board.ids["N11"]}")
    office.click("Retire…")
    expect office.has_text(css(".win-notice"), "makes a win only if it holds a place")

    _ = board.group("ann", 1, "N11")
    wait(2s)
    expect office.has_text(css(".win-notice"), "This holds a place, so agreeing to it")
    expect office.has_text(css(".win-notice"), "reduces its supporters' weight")
    expect office.has_text(css(".win-notice"), "can't take back")

    office.click("Going ahead")
    office.type("Explanation", "It's funded.")
    office.click("Retire it")
    expect office.is_visible("A recent win")
  })
}

test "“How it works” says that endorsing can tie you to a win" with scenarios, test_tabs {
  play(() => {
    tab = open_tab("/how")
    tab.click("What's a win?")
    expect tab.has_text(css("main"), "endorsing can tie you to a win")
    tab.click("What happens when a suggestion is retired?")
    expect tab.has_text(css("main"), "Unless it's a recent win")
    expect not tab.screen().contains("weight back") and not tab.screen().contains("at any time")
  })
}
