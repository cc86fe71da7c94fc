// Characters that can't be seen, in titles, districts and searches.
import test_tabs { css, open_tab }
import server/scenarios
import ./account { joined }
import ./main { play }
import ./ranking { titles }
import ./suggestions { card, posted, rewording }
import ./wording { Title, Wording }

with scenarios

test "a district doesn't take on someone else's hidden characters" with test_tabs {
  play(() => {
    (ann, bo, ed) = (joined("ann"), joined("bo"), joined("ed"))
    ids = [
      posted(
        ed,
        "Mill race",
        "\u{202B}O\u{200F}l\u{200F}d\u{200F} \u{200F}M\u{200F}i\u{200F}l\u{200F}l",
      ),
      posted(bo, "Library", "Old Mill"),
      posted(ann, "Towpath", "River\u{200B}side"),
      posted(bo, "Ferry", "Riverside"),
    ]

    expect ids.map(id => Text(card(id).wording.district))
      == ["Old Mill", "Old Mill", "River\u{200B}side", "Riverside"]

    tab = open_tab("/suggestions")
    expect tab.texts(css("[aria-label=District] option"))
      == ["All districts", "Old Mill", "Riverside"]
    tab.type("District", "Old Mill")
    expect titles(tab) == ["Library", "Mill race"]
    tab.type("District", "Riverside")
    expect titles(tab) == ["Ferry", "Towpath"]
    expect titles(open_tab("/suggestions?search=riverside")) == ["Ferry", "Towpath"]
  })
}

const typed_and_saved: List<(Title, Title)> = [
  ("\u{202E}New library", "New library"),
  ("New\nlibrary", "New library"),
  ("New\r\nlibrary", "New library"),
  ("New\u{0} library", "New library"),
  ("کتاب\u{200C}خانه", "کتاب\u{200C}خانه"),
  ("👨\u{200D}👩\u{200D}👧 park", "👨\u{200D}👩\u{200D}👧 park"),
]

test "a title is saved on one line, with no controls, and details keep their line breaks" {
  (title, saved) = each(typed_and_saved)
  play(() => {
    ann = joined("ann")
    id = ann.send(Server.suggestions.post(Wording { title, details: "One.\nTwo." }))
    expect card(id).wording == Wording { title: saved, details: "One.\nTwo." }

    other = posted(ann, "Benches")
    _ = ann.send(rewording(other, title))
    expect card(other).wording.title == saved
  })
}

test "a search finds a word that has an invisible character in it" with test_tabs {
  play(() => {
    _ = posted(joined("ann"), "New lib\u{200B}rary")
    expect titles(open_tab("/suggestions?search=library")).size == 1
  })
}
