// The suggestion that covers a duplicate, and the button that moves an endorsement across.
import calls { Seen }
import widgets/toasts
import ../../src/account
import ../../src/cards { Card }
import ../../src/endorsing { Cover }
import ./card_parts { Facts }

// This is drawn even with no cover, so that it notices a reopening that ends in a different one.
pub view CoveredBy(duplicate_id: Text, cover: Card?) {
  live decision = calls.deciding_on(cover.map(it => Cover { id: it.id, wording: it.wording }))

  card = cover else return

  <section class="card stack cover" aria-label="The suggestion that covers this one">
    <p class="eyebrow">"Covered by"</p>
    <h2><a href="/suggestions/{card.id}">{card.wording.title}</a></h2>
    // These aren't cut short, as they are in a list, since they're the words to decide on.
    if not card.wording.details.is_blank() { <p class="details">{card.wording.details}</p> }
    <Facts card={card}/>
    <MoveButton duplicate_id={duplicate_id} cover={card} seen={@decision.seen}/>
  </section>
}

view MoveButton(duplicate_id: Text, cover: Card, seen: Seen<Cover?>) {
  live me = Server.account.me()
  live mine = Server.endorsing.mine()

  fn press() {
    if await Server.endorsing.move(duplicate_id, seen) {
      toasts.show("Your endorsement has moved.", kind: :success)
    } else {
      toasts.show("Nothing was moved, since the link or your endorsement has gone.")
    }
  }

  choices = @mine else return

  if not choices.has(duplicate_id) { return }

  (may_move, hint) = prospect(
    is_endorsed: choices.has(cover.id),
    is_open: cover.status is :open,
    by_planner: @me?.standing == :planner,
  )

  <div class="row">
    <button class="primary" disabled={not may_move} on.click={await press()}>
      "Move my endorsement"
    </button>
    <small class="muted">{hint}</small>
  </div>
}

table prospect(is_endorsed: Bool, is_open: Bool, by_planner: Bool) -> (Bool, Text) {
  true | _     | _    => (true, "You already endorse it, so this only takes back your endorsement of the duplicate.")
  _    | _     | true => (false, "Only residents can endorse suggestions.")
  _    | false | _    => (false, "It has been retired too, so it can't be endorsed.")
  _    | _     | _    => (true, "This endorses it, and takes back your endorsement of the duplicate.")
}
