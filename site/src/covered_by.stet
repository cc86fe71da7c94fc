// The suggestion that covers a duplicate.
import ../../src/cards { Card }
import ./card_parts { Facts }

// The details aren't cut short, as they are in a list, since these are the words to decide on.
pub view CoveredBy(cover: Card) {
  <section class="card stack cover" aria-label="The suggestion that covers this one">
    <p class="eyebrow">"Covered by"</p>
    <h2><a href="/suggestions/{cover.id}">{cover.wording.title}</a></h2>
    if not cover.wording.details.is_blank() { <p class="details">{cover.wording.details}</p> }
    <Facts card={cover}/>
  </section>
}
