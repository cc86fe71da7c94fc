import ./browsing { Filter }
import ./model { Idea }

// Each row is one district, in spellings that a reader would take to be the same.
const spellings: List<List<District>> = [
  ["Old Mill", "OLD  MILL", "old\u{A0}mill", "Old\tMill", "Old \u{200B} Mill\u{200E}"],
  ["Oldmill", "Old\u{AD}mill"],
  ["Côte", "CO\u{302}TE"],
  ["Cote"],
  ["\u{202E}Old Mill"],  // This is drawn backward.
]

type Row = Int where 0 <= it < 5

// Old rows and reopened ones can have any spelling, so these are saved just as they are.
test "whatever spellings are saved, a district is offered once and lists all of its own" (
  picks: List<(Row, u8)>,
) {
  board = List.filled_by(picks.size, i => {
    (row, choice) = picks[i]
    Idea { id: i.zero_pad(6), district: spellings[row][Int(choice) % spellings[row].size] }
  })

  db = model.saved(board)
  for row in spellings {
    own = board.filter(idea => row.has(idea.district))
    offered = all(db).filter(name => row.any(spelling => spelling == name))
    expect offered.size == min(own.size, 1)
    for district in row {
      listing = browsing.list(none, db, Filter { district })
      expect listing.total == own.size and listing.cards.all(card => row.has(card.wording.district))
      if offered.first() is some(name) and not name.contains(draws_backward) {
        saved = respelled(db, Wording { title: "Benches", district }).district
        expect saved == bare(name) or (saved == name and unicode.equals_no_case(district, name))
      }
    }
  }
}
