// The count, a place at a time, with enough figures for anyone to check it.
import widgets/tabs
import ../../share/count { whole }
import ../../src/ranking { Contender, Round }
import ./district_tag { DistrictTag }
import ./layout { Shell }
import ./weight { Weight }

view CountScreen(edit place: Int = 1) at "/count" in Shell {
  live rounds = await Server.ranking.rounds()
  live shown = @place.clamp(1, max(1, @rounds.size))

  <title>"Follow the count"</title>
  <main class="flow">
    <hgroup>
      <h1>"Follow the count"</h1>
      <p>
        "Each place goes to the suggestion with the most weight left. Its supporters then count for less, which makes room for other people. Pick a place to see how it was won."
      </p>
    </hgroup>
    if @rounds.get(@shown - 1) is some(round) {
      <tabs.Tabs
        id="places"
        aria-label="Places"
        items={List.filled_by(@rounds.size, i => Int(i + 1))}
        selected={@shown}
        on.select={@place = value}
      >
        view label(number) {
          <span class="tab-label"><span class="wide-only">"Place "</span>"{number}"</span>
        }
      </tabs.Tabs>
      <tabs.Panel id="places" class="stack"><RoundResult round={round}/></tabs.Panel>
    } else {
      <p class="empty">"There's nothing to count until a suggestion is open."</p>
    }
  </main>
}

view RoundResult(round: Round) {
  live most_supporters = round.leaders.map(leader => leader.card.supporters).max() else 0

  <p class="verdict">{verdict(round)}</p>
  <ol class="sheet">
    for i, contender in round.leaders key contender.card.id {
      <ContenderRow contender={contender} has_won={i == 0} scale={max(1, @most_supporters)}/>
    }
  </ol>
  <p class="muted">
    <small>
      "These are the leaders among the suggestions that had no place yet. The solid bar is the weight that's left, and the striped part went to its supporters' earlier places."
    </small>
  </p>
}

fn verdict(round: Round) -> Text {
  [winner, runner_up, ..] = round.leaders else return "Only one suggestion was left."
  title = winner.card.wording.title
  if runner_up.weight == winner.weight {
    return "It's an exact tie, and “{title}” wins as the oldest."
  }

  if round.leaders.any(rival => rival.card.supporters > winner.card.supporters) {
    return "“{title}” wins with fewer supporters than a rival, because they hold fewer places so far."
  }

  "“{title}” has the most weight."
}

// A full bar stands for `scale` supporters.
view ContenderRow(contender: Contender, has_won: Bool, scale: Int) {
  live card = contender.card

  <li class.winner={has_won}>
    <div class="name">
      <h2><a href="/suggestions/{@card.id}">{@card.wording.title}</a></h2>
      <small><DistrictTag district={@card.wording.district}/></small>
    </div>
    <div class="measure">
      <div class="bars" aria-hidden="true">
        <div class="total" style.width="{@card.supporters * 100 / scale}%"></div>
        <div class="left" style.width="{contender.weight * 100 / (scale * whole)}%"></div>
      </div>
      <Arithmetic supporters_by_places={contender.supporters_by_places}/>
    </div>
    <strong class="result"><Weight weight={contender.weight}/></strong>
  </li>
}

// For example, "3 supporters × 1 + 2 supporters × 1/2".
view Arithmetic(supporters_by_places: [Int]) {
  <small class="arithmetic muted">
    first = supporters_by_places.find_where(supporters => supporters > 0)
    if first is none { "No supporters" }
    for places, supporters in supporters_by_places key places {
      if supporters == 0 { continue }
      if first != places { " + " }
      "{supporters.with_noun("supporter", "supporters")} × "
      <Weight weight={whole / (places + 1)}/>
    }
  </small>
}
