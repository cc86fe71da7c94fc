// Where the reader is represented. It's worked out here, from the public ranking and their own
// endorsements, so the ranking itself never needs to know who is reading.
import icons { Icon }
import ../../share/representation { places_held }
import ../../src/account
import ../../src/endorsing
import ../../src/ranking { Place }
import ./sign_in

pub view PrivateNote(places: [Place]) {
  live me = Server.account.me()
  live mine = Server.endorsing.mine()

  standing = @me?.standing else return
  choices = @mine else return

  if standing is :planner and choices.is_empty() { return }

  <section class="card stack private-note" aria-label="Where you're represented">
    <p class="eyebrow"><Icon name={icons.lock}/>"Only you see this"</p>
    if standing is :visitor {
      <h2>"Where are you represented?"</h2>
      <p>"Endorse what you'd like to see happen, and this note shows which places are yours."</p>
      <button on.click={sign_in.ask()}>"Add your voice"</button>
    } else {
      <OwnPlaces places={places} choices={choices}/>
    }
  </section>
}

view OwnPlaces(places: [Place], choices: [Text]) {
  live held = places_held(places.map(place => place.card.id), choices)

  if choices.is_empty() {
    <h2>"You haven't endorsed anything yet"</h2>
    <p>
      "Endorse as many suggestions as you like. Each counts in full until one of them is placed."
    </p>
  } else if @held.is_empty() {
    <h2>"None of your choices has a place yet"</h2>
    <p>"So your endorsements of open suggestions counted in full for every place."</p>
  } else {
    <h2>"You're represented in {@held.size.with_noun("place", "places")}"</h2>
    <ol>
      for place in @held {
        card = places[place.position].card
        <li>
          <b>"{place.position + 1}"</b>
          <div>
            <a href="/suggestions/{card.id}">{card.wording.title}</a>
            <small>"You counted {share_in_words(place.denominator)}"</small>
          </div>
        </li>
      }
    </ol>
  }
}

table share_in_words(denominator: Int) -> Str {
  1    => "in full"
  2    => "as a half"
  3    => "as a third"
  4    => "as a quarter"
  5    => "as a fifth"
  6    => "as a sixth"
  7    => "as a seventh"
  8    => "as an eighth"
  9    => "as a ninth"
  else => "as a tenth"
}
