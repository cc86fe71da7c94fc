// Compares all that the front page's query sends with a slow model, which is written from the brief
// and shares no code with it.
import calls { Seen }
import server/scenarios { TestClient, kill, start, wait }
import ../share/status { Outcome, Reason, Status }
import ./account { joined, signed_in }
import ./cards { Card }
import ./endorsements { forge }
import ./endorsing { Cover, endorse_all }
import ./main { play }
import ./planning { cover_as, follow_up_as, reopen_as, retire_as }
import ./ranking { FrontPage }
import ./state { State, Suggestion }
import ./suggestions { posted }
import ./wording { District, Wording }

// ## The model
// A board is a list of these, oldest first. A win that stands has the step at which it was made.
pub data Idea {
  id: Text,
  district: District,
  author: Int = 0,
  status: Status = :open,
  supporters: List<Int> = [],
  won_at: Int? = none,
  covered_by: Text? = none,
}

const resident_count = 6

// The model has a common denominator of its own, which is 20 factorial.
const one: i128 = 2_432_902_008_176_640_000

fn places_held(resident: Int, placed: [Idea]) -> Int {
  placed.count(idea => idea.supporters.has(resident))
}

fn weight(idea: Idea, placed: [Idea]) -> i128 {
  idea.supporters.sum(resident => one / i128(1 + places_held(resident, placed)))
}

// Oldest first.
fn standing_wins(board: [Idea]) -> List<Idea> {
  board.filter(idea => idea.won_at is not none).sorted_by(idea => idea.won_at else 0)
}

fn recent_wins(board: [Idea]) -> List<Idea> { top(standing_wins(board).reversed(), 10) }

pub fn winners(board: [Idea]) -> List<Idea> {
  open = board.filter(idea => idea.status is :open)
  var placed = List<Idea>()
  for _ in 0..min(open.size, 10) {
    held = recent_wins(board) + placed

    // The sort is stable, so a tie stays with the older one.
    waiting = open.filter(idea => not placed.has(idea)).sorted_by(idea => -weight(idea, held))
    placed.push(waiting[0])
  }

  placed
}

fn top(ideas: [Idea], size: Size) -> List<Idea> { ideas[..min(size, ideas.size)] }

fn expect_card(card: Card, idea: Idea, is_recent_win: Bool) {
  expect (card.id, card.wording.district, card.status) == (idea.id, idea.district, idea.status)
  expect card.supporters == idea.supporters.size and card.is_recent_win == is_recent_win
}

fn expect_count(board: [Idea], front: FrontPage) {
  (open, placed) = (board.filter(idea => idea.status is :open), winners(board))
  wins = recent_wins(board)
  expect front.recent_wins.size == wins.size
  for i, card in front.recent_wins { expect_card(card, wins[i], is_recent_win: true) }

  expect front.places.size == placed.size
  for i, place in front.places {
    expect_card(place.card, placed[i], is_recent_win: false)
    lower_or_unplaced = open.filter(idea => not placed[..=i].has(idea))
    bigger = lower_or_unplaced.filter(idea => idea.supporters.size > placed[i].supporters.size)
    expect place.beats_a_bigger_one == not bigger.is_empty()

    // The mark gives this as the reason, so it has to be true.
    expect bigger.all(
      idea => idea.supporters.any(resident => places_held(resident, wins + placed[..i]) > 0)
    )
  }

  by_totals = top(open.sorted_by(idea => -Int(idea.supporters.size)), 10)
  expect front.districts_by_totals == by_totals.map(idea => Text(idea.district))
}

// ## Any saved rows

// There are more suggestions than places, unless several are retired.
pub type Number = Int where 0 <= it < 14
type Ticks = [Bool; resident_count]

// The wins are further suggestions, of which the first `win_count` are used.
pub data Sketch {
  endorsed_by: [Ticks; 14],
  retired: List<(Number, Reason)>,
  wins: [Ticks; 13],
  win_count: Number,
}

fn district(number: Int) -> District { District.of("Ward {number}") else panic("it's short") }

pub fn Sketch.board(self) -> List<Idea> {
  var board =
    List.filled_by(14, number => Idea { id: number.zero_pad(2), district: district(number) })

  // They were made in a different order from the one that they were posted in.
  for i in 0..@win_count {
    board.push(Idea {
      id: "{14 + i}",
      district: district(14 + i),
      status: :retired(:adopted),
      won_at: i * 5 % 13,
    })
  }

  for number, ticks in @endorsed_by + @wins[..@win_count] {
    for resident, is_ticked in ticks {
      if is_ticked { board[number].supporters.push(resident) }
    }
  }

  for (number, reason) in @retired { board[number].status = :retired(reason) }

  board
}

pub fn saved(board: [Idea]) -> State {
  var db = State {}
  for idea in board {
    db.suggestions.insert(idea.id, Suggestion {
      wording: Wording { title: "An idea", district: idea.district },
      author_id: "0",
      posted_at: Moment.epoch(),
      status: idea.status,
    })

    for resident in idea.supporters { forge(edit db.endorsements, "{resident}", idea.id) }
  }

  for idea in standing_wins(board) { db.wins.add(idea.id) }

  db
}

test "any saved rows give the count that the brief describes" (sketch: Sketch) {
  db = saved(sketch.board())
  expect_count(sketch.board(), ranking.front_page(db))
}

// ## Any history, on the whole server

type Resident = Int where 0 <= it < 3

type Action =
  | endorse
  | take_back
  | post
  | delete
  | retire(Reason)
  | agree
  | cover_with(Number)
  | move
  | follow_up(Outcome)
  | reopen
  | crash

type Steps = [(Resident, Action, Number); 12]

test "any history gives the count that the brief describes" (steps: Steps) with scenarios {
  set_time_limit(5m)
  play(() => {
    (residents, planner) = (["ann", "bo", "cy"].map(name => joined(name)), signed_in("admin"))

    // Each resident begins with a suggestion of their own, and they all endorse the last of those.
    var board = List<Idea>()
    for resident in 0..3 { act(edit board, residents, planner, resident, :post, 0) }
    for resident in 0..3 { act(edit board, residents, planner, resident, :endorse, 2) }

    // There's also a duplicate that two of them endorse, which the first suggestion covers.
    act(edit board, residents, planner, 0, :post, 0)
    for resident in 0..2 { act(edit board, residents, planner, resident, :endorse, 3) }
    act(edit board, residents, planner, 0, :cover_with(0), 3)

    for (resident, action, number) in steps {
      act(edit board, residents, planner, resident, action, number)
      reader = residents[resident]
      expect_count(board, reader.send(Server.ranking.front_page()))
      expect reader.send(Server.endorsing.mine())
        == board.filter(idea => idea.supporters.has(resident)).map(idea => idea.id)
    }
  })
}

// Takes a step on both the server and the model.
fn act(
  edit board: List<Idea>,
  residents: [TestClient],
  planner: TestClient,
  resident: Int,
  action: Action,
  number: Int,
) {
  client = residents[resident]
  if action is :post or board.is_empty() {
    wait(5h)  // to stay within the daily limit
    label = district(board.size)
    return board.push(Idea {
      id: posted(client, "An idea", label),
      district: label,
      author: resident,
    })
  }

  at = number % board.size
  idea = copy board[at]
  seen = Seen.of(Wording { title: "An idea", district: idea.district })
  match action {
    :endorse => {
      is_accepted = client.post_call(Server.endorsing.endorse(idea.id, seen)).status() == 200
      expect is_accepted == (idea.status is :open)
      if is_accepted and not idea.supporters.has(resident) { board[at].supporters.push(resident) }
    }
    :take_back => {
      is_accepted = client.post_call(Server.endorsing.take_back(idea.id)).status() == 200
      expect is_accepted != (recent_wins(board).has(idea) and idea.supporters.has(resident))
      if is_accepted { board[at].supporters.retain(other => other != resident) }
    }
    :delete => {
      replies = residents.map(it => it.post_call(Server.suggestions.delete(idea.id, seen)))
      if replies.any(reply => reply.status() == 200) {
        expect idea.supporters.is_empty() and idea.status is :open
        _ = board.remove(at)
      }
    }
    :retire(reason) => if idea.status is :open {
      retire_as(planner, idea.id, reason)
      if reason is :adopted | :done and winners(board).has(idea) {
        board[at].won_at = 1 + (board.filter_map(it => it.won_at).max() else 0)
      }

      board[at].status = :retired(reason)
    }
    :agree => act(edit board, residents, planner, resident, :retire(:adopted), number)
    :cover_with(other) => if idea.status is :open {
      cover = copy board[other % board.size]
      if cover.id != idea.id and cover.status is :open {
        cover_as(planner, idea.id, cover.id)
        board[at].status = :retired(:duplicate)
        board[at].covered_by = cover.id
      } else {
        expect cover_as(planner, idea.id, cover.id) fails e and e.kind is :invalid
      }
    }
    // Few would have a cover by chance, so they try to move from every suggestion.
    :move => for from in 0..board.size { move(edit board, client, resident, from) }
    :follow_up(outcome) => if idea.status is :retired(:adopted) {
      follow_up_as(planner, idea.id, outcome)
      board[at].status = :retired(outcome)
      if outcome is :declined { board[at].won_at = none }
    }
    :reopen => if idea.status is not :open {
      reopen_as(planner, idea.id)
      board[at].status = :open
      board[at].won_at = none
      board[at].covered_by = none
    }
    :crash => {
      kill()
      start([])
    }
    :post => {}
  }
}

fn move(edit board: List<Idea>, client: TestClient, resident: Int, from: Int) {
  found = board.find_where(idea => board[from].covered_by == idea.id)
  to = found else 0
  cover = copy board[to]
  seen = Cover { id: cover.id, wording: Wording { title: "An idea", district: cover.district } }
  reply = client.post_call(Server.endorsing.move(board[from].id, Seen.of(some(seen))))

  is_hidden = cover.status is :retired(:removed) and cover.author != resident
  if found is none or is_hidden or not board[from].supporters.has(resident) {
    expect reply.status() == 200
  } else if cover.status is :open or cover.supporters.has(resident) {
    expect reply.status() == 200
    board[from].supporters.retain(other => other != resident)
    if not cover.supporters.has(resident) { board[to].supporters.push(resident) }
  } else {
    expect reply.status() == 403
  }
}
