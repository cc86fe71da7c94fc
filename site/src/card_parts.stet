// The pieces that show a suggestion, wherever it's listed.
import calls
import icons { Icon }
import ../../share/status { Reason }
import ../../src/account
import ../../src/cards { Card }
import ../../src/endorsing
import ./district_tag { DistrictTag }
import ./sign_in

// The title and a taste of the details. `children` go at the end of the line of facts.
pub view Summary(card: Card, children: view()) {
  <div class="summary">
    <h2><a href="/suggestions/{card.id}">{card.wording.title}</a></h2>
    if not card.wording.details.is_blank() { <p class="excerpt">{card.wording.details}</p> }
    <Facts card={card}>children()</Facts>
  </div>
}

pub view Facts(card: Card, children: view()) {
  <p class="facts">
    <DistrictTag district={card.wording.district}/>
    <span class="supporters">{card.supporters.with_noun("supporter", "supporters")}</span>
    children()
    if card.status is :retired(reason) {
      <StatusBadge reason={reason}/>
    } else if card.reply_count > 0 {
      <span class="badge primary"><Icon name={icons.message_square}/>"Planners replied"</span>
    }
  </p>
}

pub view StatusBadge(reason: Reason) {
  <span class="badge" class.success={reason is :adopted | :done} class.danger={reason is :removed}>
    {reason.label}
  </span>
}

pub view EndorseButton(card: Card) {
  live me = Server.account.me()
  live mine = Server.endorsing.mine()
  live is_mine = @mine?.has(card.id) else false
  live decision = calls.deciding_on(card.wording)

  fn press() {
    if @me?.standing == :visitor {
      sign_in.ask()
    } else if @is_mine {
      await Server.endorsing.take_back(card.id)
    } else {
      await Server.endorsing.endorse(card.id, @decision.seen)
    }
  }

  if @is_mine or (card.status is :open and @me is some(me) and me.standing != :planner) {
    <button
      type="button"
      class="endorse"
      aria-label="Endorse {card.wording.title}"
      aria-pressed={@is_mine}
      disabled={card.is_recent_win}
      on.click={await press()}
    >
      if @is_mine {
        <Icon name={icons.check}/>"Endorsed"
      } else {
        <Icon name={icons.hand}/>"Endorse"
      }
    </button>
    if card.is_recent_win {
      <p class="tied muted">
        "You can't take this back while it's a recent win. Otherwise everyone would, and the largest group would win every time."
      </p>
    }
  }
}
