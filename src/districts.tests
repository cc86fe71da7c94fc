import test_tabs { css, open_tab }
import server/scenarios
import ../share/visible { without_invisibles }
import ./account { joined }
import ./browsing { Filter }
import ./main { play }
import ./model { Idea }
import ./shown { titles }
import ./suggestions { card, posted, wording_to_save }
import ./wording { District, Wording }

// Each row is one district, in spellings that a reader would take to be the same.
const spellings: List<List<District>> = [
  ["Old Mill", "OLD  MILL", "old\u{A0}mill", "Old\tMill", "Old \u{200B} Mill\u{200E}"],
  ["Oldmill", "Old\u{AD}mill"],
  ["Côte", "CO\u{302}TE"],
  ["Cote"],
  ["Kadıköy", "KADIKÖY", "kadiköy", "KADİKÖY"],
  ["Κυψέλη", "ΚΥΨΕΛΗ"],
  ["King's Cross", "King’s Cross"],
  ["\u{202E}Old Mill"],  // This is drawn backward.
]

type Row = Int where 0 <= it < 8

// Old rows and reopened ones can have any spelling, so these are saved just as they are.
test "whatever spellings are saved, a district is offered once and lists all of its own" (
  picks: List<(Row, u8)>,
) {
  board = List.filled_by(picks.size, i => {
    (row, choice) = picks[i]
    Idea { id: i.zero_pad(6), district: spellings[row][Int(choice) % spellings[row].size] }
  })

  db = model.saved(board)
  for row in spellings {
    own = board.filter(idea => row.has(idea.district))
    offered = all(db).filter(name => row.any(spelling => spelling == name))
    expect offered.size == min(own.size, 1)
    expect with_spellings(db).count(names => row.any(it => names.has(it))) == offered.size
    for district in row {
      listing = browsing.list(none, db, Filter { district })
      expect listing.total == own.size and listing.cards.all(card => row.has(card.wording.district))
      if offered.first() is some(name) and not name.contains("\u{202E}") {
        saved = wording_to_save(db, Wording { title: "Benches", district }).district
        plain = unicode.words(without_invisibles(name)).join(" ")
        expect saved == plain or (saved == name and unicode.equals_no_case(district, name))
      }
    }
  }
}

const first_and_second: List<(District, District)> = [
  ("Kadıköy", "KADIKÖY"),
  ("Κυψέλη", "ΚΥΨΕΛΗ"),
  ("King's Cross", "King’s Cross"),
  ("İzmit", "izmit"),
  ("Bär", "Bar"),
]

test "Turkish and Greek capitals and a curly apostrophe don't split a district, but an umlaut does"
    with scenarios, test_tabs {
  play(() => {
    (bo, cy) = (joined("bo"), joined("cy"))
    for (first, _) in first_and_second { _ = posted(bo, "Bo's", first) }
    saved = first_and_second.map(pair => Text(card(posted(cy, "Cy's", pair.1)).wording.district))
    expect saved == ["Kadıköy", "Κυψέλη", "King's Cross", "İzmit", "Bar"]

    tab = open_tab("/suggestions")
    expect tab.texts(css("[aria-label=District] option"))[1..]
      == ["Bar", "Bär", "Kadıköy", "King's Cross", "İzmit", "Κυψέλη"]
    for (first, _) in first_and_second[..4] {
      tab.type("District", first)
      expect titles(tab) == ["Cy's", "Bo's"]
    }
  })
}

test "districts take eight colors in turn, and the whole city is gray" with scenarios, test_tabs {
  play(() => {
    authors = [joined("ann"), joined("bo")]
    for ward in 1..=9 { _ = posted(authors[ward % 2], "An idea", "Ward {ward}") }
    _ = posted(authors[0], "An idea")

    tab = open_tab("/")
    swatches = List.filled_by(10, i => css(".sheet > li:nth-child({i + 1}) .swatch"))
    expect swatches.map(swatch => tab.attribute(swatch, "class"))
      == [1, 2, 3, 4, 5, 6, 7, 8, 1, 0].map(tint => some("swatch tint-{tint}"))
  })
}
