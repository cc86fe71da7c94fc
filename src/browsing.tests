import test_tabs { css, open_tab }
import server/scenarios { anonymous }
import ./account { joined, signed_in }
import ./main { play }
import ./planning { reopen_as, retire_as }
import ./shown { titles }
import ./suggestions { posted }
import ./town { settled_town }

with scenarios, test_tabs

test "a visitor searches, filters and sorts the open suggestions" {
  play(() => {
    _ = settled_town()
    tab = open_tab("/suggestions")
    expect tab.is_visible("15 suggestions") and not tab.is_visible("You endorsed")

    tab.type("Search", "SCHOOL")
    expect titles(tab) == ["A crossing by the primary school", "A footbridge at the weir"]
    expect tab.texts(css(".placed")) == ["Place 5", "Place 9"]
    tab.type("Order", "fewest_supporters")
    expect titles(tab) == ["A footbridge at the weir", "A crossing by the primary school"]
    tab.type("Search", "weir school")
    expect titles(tab) == ["A footbridge at the weir"]

    tab.type("District", "Old Mill")
    expect tab.has_text(css("main"), "Nothing here matches.")
    tab.type("Search", "")
    expect titles(tab) == ["A night bus to the hospital", "Reopen the branch library"]
  })
}

test "the newest suggestion comes last by supporters if it has none" {
  play(() => {
    _ = (settled_town(), posted(joined("kim"), "A skate park"))
    expect titles(open_tab("/suggestions"))[0] == "A skate park"
    expect titles(open_tab("/suggestions?order=most_supporters"))[15] == "A skate park"
  })
}

test "each tab has its own suggestions, and a removed one is listed only for its author" {
  play(() => {
    (riverside, planner) = (settled_town().riverside, signed_in("admin"))
    retire_as(planner, riverside.ids[0], :done)
    retire_as(planner, riverside.ids[1], :removed)

    flo = riverside.residents[0].open_tab("/suggestions")
    expect flo.is_visible("13 suggestions")
    flo.click("Retired")
    expect titles(flo) == ["Repair the flood wall"] and flo.is_visible("Done")
    flo.click("You endorsed")
    expect titles(flo) == ["A footbridge at the weir", "Repair the flood wall"]

    gus = riverside.residents[1].open_tab("/suggestions?shelf=posted")
    expect titles(gus) == ["Light the towpath"] and gus.is_visible("Removed")
    expect anonymous().send(Server.browsing.list(Filter { shelf: :endorsed })).total == 0
  })
}

test "the second page starts where the first one ends" {
  play(() => {
    authors = ["ann", "bo", "cy", "di", "ed"].map(name => joined(name))
    for number in 1..=22 { _ = posted(authors[number % 5], "Idea {number}") }

    tab = open_tab("/suggestions")
    expect titles(tab).size == 20 and titles(tab)[19] == "Idea 3"
    tab.click("Next page")
    expect titles(tab) == ["Idea 2", "Idea 1"]
    tab.type("Search", "idea")
    expect titles(tab)[0] == "Idea 22"
    expect titles(open_tab("/suggestions?page=99")) == ["Idea 2", "Idea 1"]
    expect titles(open_tab("/suggestions?page=-1"))[0] == "Idea 22"
  })
}

test "a district's list has suggestions with a stray space, or that came back from being removed" {
  play(() => {
    (ann, planner) = (joined("ann"), signed_in("admin"))
    benches = posted(ann, "Benches", "old mill")
    retire_as(planner, benches, :removed)
    _ = (posted(ann, "Trees", "Old Mill"), posted(ann, "Buses", "Old  Mill"))
    reopen_as(planner, benches)

    tab = open_tab("/suggestions?district=Old%20Mill")
    expect titles(tab) == ["Buses", "Trees", "Benches"] and tab.count(css(".tint-1")) == 3
    expect tab.value("District") == "Old Mill"
  })
}

test "searching for Citywide finds what's labeled that" {
  play(() => {
    ann = joined("ann")
    _ = (posted(ann, "Benches"), posted(ann, "Trees", "Old Mill"))
    expect titles(open_tab("/suggestions?search=citywide")) == ["Benches"]
  })
}

test "a search ignores accents and line breaks, but the district filter tells accents apart" {
  play(() => {
    ann = joined("ann")
    tables = Wording { title: "Café tables", details: "Outside the\nlibrary", district: "Bär" }
    _ = (ann.send(Server.suggestions.post(tables)), posted(ann, "Cafeteria", "Bar"))

    tab = open_tab("/suggestions")
    for search in ["cafe", "bar"] {
      tab.type("Search", search)
      expect titles(tab) == ["Cafeteria", "Café tables"]
    }

    tab.type("Search", "CAFÉ library")
    expect titles(tab) == ["Café tables"]
    tab.type("Search", "cafe zoo")
    expect titles(tab).is_empty()
    expect titles(open_tab("/suggestions?district=Bar")) == ["Cafeteria"]
  })
}
