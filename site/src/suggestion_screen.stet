// One suggestion in full, with the planners' replies.
import avatar { Avatar }
import widgets/relative_time { RelativeTime }
import ../../src/cards { Card }
import ../../src/planning { Subject }
import ../../src/ranking
import ../../src/suggestions { SignedReply }
import ./author_tools { AuthorTools }
import ./card_parts { EndorseButton, Facts, StatusBadge }
import ./covered_by { CoveredBy }
import ./layout { Shell }
import ./planner_forms { DecisionButton, ReplyForm }

view SuggestionScreen(id: Text) at "/suggestions/{id}" in Shell {
  live detail = await Server.suggestions.detail(id)
  live card = @detail.card
  live subject = Subject {
    id,
    wording: @card.wording,
    status: @card.status,
    reply_count: @card.reply_count,
  }

  <title>{@card.wording.title}</title>
  <main class="flow">
    <div class="with-aside">
      <article>
        <h1>{@card.wording.title}</h1>
        <Facts card={@card}>
          <span class="byline">
            "Posted " <RelativeTime at={@card.posted_at} is_past={true}/>
            if @detail.author is some(author) { " by {author}" }
          </span>
        </Facts>
        if not @card.wording.details.is_blank() { <p class="details">{@card.wording.details}</p> }
        <EndorseButton card={@card}/>
        <CoveredBy duplicate_id={id} cover={@detail.cover}/>

        <h2 class="replies-heading">"From the planning office"</h2>
        if @detail.replies.is_empty() { <p class="muted">"No planner has replied yet."</p> }
        for i, reply in @detail.replies key i { <ReplyCard reply={reply}/> }
        if @detail.allowed.has(:reply) { <ReplyForm subject={@subject}/> }
      </article>
      <aside>
        <section class="card stack standing">
          <p class="eyebrow">"Where it stands"</p>
          <Standing card={@card}/>
          <DecisionButton subject={@subject} allowed={@detail.allowed}/>
        </section>
        <AuthorTools card={@card} may_revise={@detail.allowed.has(:revise)}/>
      </aside>
    </div>
  </main>
}

view Standing(card: Card) {
  live front = Server.ranking.front_page()

  if card.is_recent_win {
    <h2>"A recent win"</h2>
    <p>
      "It held a place when the city agreed to it. While it's one of the ten newest wins, it counts as a place that its supporters already hold."
    </p>
    return
  }

  if card.status is not :open {
    <h2>"Retired"</h2>
    <p>"It's out of the count, and no longer uses any of its supporters' weight."</p>
    return
  }

  places = @front?.places else return

  if places.find_where(place => place.card.id == card.id) is some(position) {
    <h2>"Place {position + 1} on the front page"</h2>
  } else {
    <h2>"Not on the front page yet"</h2>
    <p>"Endorsements from people who have no place or recent win so far will help it the most."</p>
  }
}

view ReplyCard(reply: SignedReply) {
  <div class="card stack reply">
    <div class="row">
      <Avatar name={reply.planner}/>
      <strong>{reply.planner}</strong>
      <small class="muted"><RelativeTime at={reply.sent_at} is_past={true}/></small>
      match reply.new_status {
        some(:open) => <span class="badge end">"Reopened"</span>
        some(:retired(reason)) => <span class="end"><StatusBadge reason={reason}/></span>
        none => {}
      }
    </div>
    <p>{reply.message}</p>
  </div>
}
