// The wins that still stand. A win is a suggestion that held a place when a planner agreed to it.
// planning.stet makes and ends them, and rules.stet says when it may.
import server/store
import ../share/count { max_recent_wins }

// A newer win has a higher number. A time wouldn't do, since the clock can be set back.
data Win { number: Int }

data Indexes { number: store.Index<Int> }

Indexes is store.Indexes<Text, Win> {
  fn add_keys(edit self, _id: Text, win: Win) { @number.add(win.number) }
}

pub type Wins {
  // By the suggestion's id.
  rows: store.Table<Text, Win, store.InMemory, Indexes> = store.Table(),
}

pub Wins is store.Tables

pub fn Wins.new() -> Wins { Wins {} }

// Returns the suggestions' ids, newest first.
pub fn Wins.recent(self) -> List<Text> {
  claim result.size <= 10 and every id in result { @has(id) }
  claim every j in 0..result.size {
    every i in 0..j { @number_of(result[i]) >= @number_of(result[j]) }
  }

  claim every id: Text {
    if @has(id) and not result.has(id) {
      result.size == 10 and every newer in result { @number_of(newer) >= @number_of(id) }
    }
  }

  @rows.all_by(it => it.number).reversed().limit(max_recent_wins).keys()
}

pub fn Wins.has(self, id: Str) -> Bool { @rows.has(id) }

pub fn Wins.is_recent(self, id: Str) -> Bool {
  claim result == @recent().has(id)

  @has(id) and @recent().has(id)
}

pub fn Wins.add(edit self, id: Str) { @rows.put(id, Win { number: @last_number() + 1 }) }

pub fn Wins.end(edit self, id: Str) { @rows.remove(id) }

fn Wins.last_number(self) -> Int {
  claim every id: Text { not @has(id) or @number_of(id) <= result }

  newest = @recent().first() else return 0
  @rows.get(newest)?.number else panic("the id came from this table")
}

// ## For State.rules

// Returns whether `rule` is true of the id of each win that was made, renumbered or ended.
pub fn Wins.all_changed(self, before: Wins, rule: fn(Str) -> Bool) -> Bool {
  @rows.all_changes(before.rows, (id, _, _) => rule(id))
}

pub fn Wins.is_newer_than_all(self, before: Wins, id: Str) -> Bool {
  @rows.get(id) is some(win) and win.number > before.last_number()
}

// ## For claims

spec fn Wins.number_of(self, id: Text) -> Int { @rows.row(id)?.number else 0 }
