// Sets up a board for a scene, which then names each suggestion by its one-word title.
import server/scenarios { TestClient }
import ./account { joined, signed_in }
import ./endorsing { new_supporters }
import ./planning { retire_as }
import ./suggestions { posted }

pub data Board { planner: TestClient, ids: Map<Text, Text> }

// Posts these in order. It takes several authors to stay within the daily limit.
pub fn Board.new(titles: Str) -> Board {
  var ids = Map<Text, Text>()
  for number, batch in titles.words().list().chunks(5) {
    author = joined("author{number}")
    for title in batch { ids[title] = posted(author, title) }
  }

  Board { planner: signed_in("admin"), ids }
}

pub fn Board.group(self, name: Str, size: Size, titles: Str) -> List<TestClient> {
  new_supporters(name, size, titles.words().list().map(it => @ids[it]))
}

pub fn Board.agree_to(self, titles: Str) {
  for title in titles.words() { retire_as(@planner, @ids[title], :adopted) }
}

// As in "N1 N2 N3".
pub fn series(letter: Str, last: Size = 10) -> Text {
  List.filled_by(last, i => "{letter}{i + 1}").join(" ")
}
