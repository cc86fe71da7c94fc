// Where the reader is represented. It's worked out here, from the public ranking and their own
// endorsements, so the ranking itself never needs to know who is reading.
import icons { Icon }
import ../../share/representation { first_denominator, places_held }
import ../../src/account
import ../../src/cards { Card }
import ../../src/endorsing
import ../../src/ranking { FrontPage }
import ./sign_in

pub view PrivateNote(front: FrontPage) {
  live me = Server.account.me()
  live mine = Server.endorsing.mine()

  standing = @me?.standing else return
  choices = @mine else return

  if standing is :planner and choices.is_empty() { return }

  <section class="card stack private-note" aria-label="Where you're represented">
    <p class="eyebrow"><Icon name={icons.lock}/>"Only you see this"</p>
    if standing is :visitor {
      <h2>"Where are you represented?"</h2>
      <p>"Endorse what you'd like to see happen, and this note shows which places are yours."</p>
      <button on.click={sign_in.ask()}>"Add your voice"</button>
    } else {
      <OwnPlaces front={front} choices={choices}/>
      <OwnWins wins={front.recent_wins.filter(card => choices.has(card.id))}/>
    }
  </section>
}

view OwnPlaces(front: FrontPage, choices: [Text]) {
  live wins = front.recent_wins.map(card => card.id)
  live held = places_held(front.places.map(place => place.card.id), @wins, choices)

  if choices.is_empty() {
    <h2>"You haven't endorsed anything yet"</h2>
    <p>
      "Endorse as many suggestions as you like. Each counts in full until one of them is placed."
    </p>
  } else if @held.is_empty() {
    denominator = first_denominator(@wins, choices)
    if denominator == 1 {
      <h2>"None of your choices has a place yet"</h2>
      <p>"So your endorsements of open suggestions counted in full for every place."</p>
    } else {
      <h2>"None of your choices has a place now"</h2>
      <p>
        "Your endorsements of open suggestions counted {share_in_words(denominator)} for every place."
      </p>
    }
  } else {
    <h2>"You're represented in {@held.size.with_noun("place", "places")}"</h2>
    <ol>
      for place in @held {
        card = front.places[place.position].card
        <li>
          <b>"{place.position + 1}"</b>
          <div>
            <a href="/suggestions/{card.id}">{card.wording.title}</a>
            <small>"You counted {share_in_words(place.denominator)}"</small>
          </div>
        </li>
      }
    </ol>
  }
}

view OwnWins(wins: [Card]) {
  if wins.is_empty() { return }

  <h3>"You have {wins.size.with_noun("recent win", "recent wins")}"</h3>
  <p>"Recent wins reduce your weight. Each counts as a place that you already hold."</p>
  <ul>
    for card in wins {
      <li><Icon name={icons.trophy}/><a href="/suggestions/{card.id}">{card.wording.title}</a></li>
    }
  </ul>
}

table share_in_words(denominator: Int) -> Str {
  1    => "in full"
  2    => "as a half"
  3    => "as a third"
  4    => "as a quarter"
  5    => "as a fifth"
  6    => "as a sixth"
  7    => "as a seventh"
  8    => "as an eighth"
  9    => "as a ninth"
  10   => "as a tenth"
  11   => "as an eleventh"
  12   => "as a twelfth"
  13   => "as a thirteenth"
  14   => "as a fourteenth"
  15   => "as a fifteenth"
  16   => "as a sixteenth"
  17   => "as a seventeenth"
  18   => "as an eighteenth"
  19   => "as a nineteenth"
  else => "as a twentieth"
}
