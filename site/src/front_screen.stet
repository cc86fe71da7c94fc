// The ten places.
import icons { Icon }
import ../../src/ranking { Place }
import ./card_parts { EndorseButton, Summary }
import ./layout { Shell }
import ./lineups { DistrictLineups }
import ./post_screen { PostLink }
import ./private_note { PrivateNote }
import ./recent_wins { RecentWins }

view FrontScreen() at "/" in Shell {
  live front = await Server.ranking.front_page()

  <main class="flow">
    <header>
      <hgroup>
        <h1>"What the whole city is asking for"</h1>
        <p>"Ten places, shared among groups of supporters in proportion to their size."</p>
      </hgroup>
      <PostLink/>
    </header>
    <div class="with-aside">
      <Places places={@front.places}/>
      <aside>
        <PrivateNote front={@front}/>
        if not @front.recent_wins.is_empty() { <RecentWins wins={@front.recent_wins}/> }
        if @front.places.any(place => place.card.supporters > 0) {
          <DistrictLineups front={@front}/>
        }
      </aside>
    </div>
  </main>
}

view Places(places: [Place]) {
  if places.is_empty() {
    <div class="card empty">
      <Icon name={icons.newspaper}/>
      <h2>"All ten places are free"</h2>
      <p>"There are no open suggestions. The next one goes straight to the top."</p>
      <a href="/how">"See how the places are shared"</a>
    </div>
  } else {
    <ol class="sheet" aria-label="The front page">
      for i, place in places key place.card.id { <PlaceRow number={i + 1} place={place}/> }
    </ol>
  }
}

view PlaceRow(number: Int, place: Place) {
  <li>
    <span class="place-number">"{number}"</span>
    <Summary card={place.card}/>
    <EndorseButton card={place.card}/>
    if place.beats_a_bigger_one {
      <p class="mark muted">
        <Icon name={icons.scale}/>
        <span>
          "This beat a bigger suggestion, some of whose supporters already hold a place or a recent win. "
          <a href="/how">"How it works"</a>
        </span>
      </p>
    }
  </li>
}
