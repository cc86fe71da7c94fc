// The board that picking.tests and moving.tests start from, on which Swim is the duplicate.
import test_tabs { BrowserTab }
import server/scenarios { TestClient, anonymous }
import ./account { joined }
import ./board { Board }
import ./endorsing { endorse_all }
import ./planning { cover_as }
import ./suggestions { card, posted }

// Seven residents endorse Park and Bus, two others Pool, and Ann and Bo endorse Swim.
pub data Baths { board: Board, ann: TestClient, bo: TestClient, park_supporter: TestClient }

pub fn Baths.new() -> Baths {
  board = Board("Park Bus Pool Swim")
  (seven, _) = (board.group("many", 7, "Park Bus"), board.group("few", 2, "Pool"))
  (ann, bo) = (joined("ann"), joined("bo"))
  for resident in [copy ann, copy bo] { endorse_all(resident, [board.ids["Swim"]]) }
  Baths { board, ann, bo, park_supporter: seven[0] }
}

pub fn Baths.id(self, title: Str) -> Text { @board.ids[title] }

pub fn Baths.cover_swim_with(self, title: Str) { cover_as(@board.planner, @id("Swim"), @id(title)) }

// Returns Cy, whose suggestion nobody endorses.
pub fn Baths.post_lido(edit self) -> TestClient {
  cy = joined("cy")
  @board.ids["Lido"] = posted(cy, "Lido")
  cy
}

pub fn Baths.totals(self, titles: Str) -> List<Int> {
  titles.words().list().map(title => card(@id(title)).supporters)
}

// The title of Swim's cover, as this person is sent it.
pub fn Baths.link(self, person: TestClient = anonymous()) -> Text? {
  person.send(Server.suggestions.detail(@id("Swim"))).cover.map(it => Text(it.wording.title))
}

pub fn Baths.open_swim(self, person: TestClient) -> BrowserTab {
  person.open_tab("/suggestions/{@id("Swim")}")
}
