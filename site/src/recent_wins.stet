// The wins that count against their supporters' weight.
import ../../src/cards { Card }
import ./card_parts { Facts }

pub view RecentWins(wins: [Card]) {
  <section class="card stack recent-wins" aria-label="Recent wins">
    <h2>"Recent wins"</h2>
    <p class="muted">
      <small>
        "Each held a place when the city agreed to it, and counts as one for its supporters."
      </small>
    </p>
    <ol>
      for card in wins {
        <li>
          <a href="/suggestions/{card.id}">{card.wording.title}</a>
          <Facts card={card}/>
        </li>
      }
    </ol>
  </section>
}
