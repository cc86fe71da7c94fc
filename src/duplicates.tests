// Covering a duplicate with another suggestion, and moving an endorsement across.
import calls { Seen }
import server/scenarios { TestClient, anonymous, kill, start }
import ../share/status { Reason }
import ./account { joined }
import ./endorsing { endorse_all }
import ./main { play }
import ./people { invited }
import ./planning { cover_as, reopen_as, retire_as }
import ./suggestions { card, posted }
import ./wins { Board, order }

with scenarios

// Seven residents endorse Park and Bus, two others Pool, and Ann and Bo endorse Swim.
data Baths { board: Board, ann: TestClient, bo: TestClient, park_supporter: TestClient }

fn Baths.new() -> Baths {
  board = Board("Park Bus Pool Swim")
  (seven, _) = (board.group("many", 7, "Park Bus"), board.group("few", 2, "Pool"))
  (ann, bo) = (joined("ann"), joined("bo"))
  for resident in [copy ann, copy bo] { endorse_all(resident, [board.ids["Swim"]]) }
  Baths { board, ann, bo, park_supporter: seven[0] }
}

fn Baths.id(self, title: Str) -> Text { @board.ids[title] }

fn Baths.cover_swim_with(self, title: Str) { cover_as(@board.planner, @id("Swim"), @id(title)) }

// Returns Cy, whose suggestion nobody endorses.
fn Baths.post_lido(edit self) -> TestClient {
  cy = joined("cy")
  @board.ids["Lido"] = posted(cy, "Lido")
  cy
}

fn Baths.totals(self, titles: Str) -> List<Int> {
  titles.words().list().map(title => card(@id(title)).supporters)
}

// The title of Swim's cover, as this person is sent it.
fn Baths.link(self, person: TestClient = anonymous()) -> Text? {
  person.send(Server.suggestions.detail(@id("Swim"))).cover.map(it => Text(it.wording.title))
}

// ## Picking a cover

test "a pick links the duplicate to its cover, moves nobody, and lasts through a crash" {
  play(() => {
    baths = Baths()
    baths.cover_swim_with("Pool")
    kill()
    start([])
    expect anonymous().send(Server.suggestions.detail(baths.id("Swim"))).cover
      == card(baths.id("Pool"))
    expect baths.totals("Swim Pool") == [2, 2] and order() == "Park Bus Pool"
    expect baths.ann.send(Server.endorsing.mine()) == [baths.id("Swim")]
  })
}

test "a pick has to be another open suggestion, and only a duplicate takes one" {
  play(() => {
    baths = Baths()
    (planner, swim) = (copy baths.board.planner, baths.id("Swim"))
    expect baths.cover_swim_with("Swim") fails e and e.message.contains("can't cover itself")
    for reason in Reason.all.filter(it => it is not :duplicate) {
      expect cover_as(planner, swim, baths.id("Pool"), reason) fails e
        and e.message.contains("Only a duplicate")
    }

    retire_as(invited("pat", :planner).0, baths.id("Bus"), :declined)
    expect baths.cover_swim_with("Bus") fails e and e.message.contains("no longer open")
    expect cover_as(planner, swim, "made-up") fails e and e.message.contains("no longer open")
    expect cover_as(baths.ann, swim, baths.id("Pool")) fails e and e.kind is :forbidden
    expect card(swim).status == :open and card(swim).reply_count == 0

    retire_as(planner, swim, :duplicate)
    expect card(swim).status == :retired(:duplicate) and baths.link() == none
  })
}

test "reopening a duplicate drops its cover for good" {
  play(() => {
    baths = Baths()
    baths.cover_swim_with("Pool")
    reopen_as(baths.board.planner, baths.id("Swim"))
    expect baths.link() == none
    retire_as(baths.board.planner, baths.id("Swim"), :duplicate)
    expect baths.link() == none
  })
}

test "a cover's author can still delete it, which takes away the link" {
  play(() => {
    var baths = Baths()
    cy = baths.post_lido()
    baths.cover_swim_with("Lido")
    cy.send(Server.suggestions.delete(baths.id("Lido"), Seen.of(card(baths.id("Lido")).wording)))
    expect baths.link() == none and baths.totals("Swim") == [2]
  })
}

test "a cover that's been removed is shown only to planners and its author, until it's reopened" {
  play(() => {
    var baths = Baths()
    cy = baths.post_lido()
    baths.cover_swim_with("Lido")
    retire_as(baths.board.planner, baths.id("Lido"), :removed)
    expect baths.link() == none and baths.link(baths.ann) == none
    expect baths.link(cy) == "Lido" and baths.link(baths.board.planner) == "Lido"

    reopen_as(baths.board.planner, baths.id("Lido"))
    expect baths.link() == "Lido"
  })
}
