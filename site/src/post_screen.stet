// The form for a new suggestion.
import calls
import editing { Draft }
import icons { Icon }
import router
import widgets/toasts
import ../../src/account
import ../../src/browsing
import ../../src/suggestions
import ../../src/wording { Wording }
import ./card_parts { EndorseButton, Summary }
import ./layout { Shell }
import ./wording_fields { WordingFields }

view PostScreen() at "/new" in Shell {
  live refusal = await Server.suggestions.why_not_post()

  <title>"Make a suggestion"</title>
  <main class="flow">
    <hgroup>
      <h1>"Make a suggestion"</h1>
      <p>"Everyone can read it, but only planners see who posted it."</p>
    </hgroup>
    if @refusal is some(reason) { <p class="alert warning">{reason}</p> }
    <PostForm may_post={@refusal is none}/>
  </main>
}

view PostForm(may_post: Bool) {
  var draft = Draft<Wording>.blank()

  <div class="with-aside">
    <form
      class="card"
      edits={edit @draft}
      key={1}
      on.submit={
        id = await Server.suggestions.post(form)
        form.reset()
        toasts.show("Posted. You can endorse it too.", kind: :success)
        router.push("/suggestions/{id}")
      }
    >
      <WordingFields wording={edit @draft}/>
      <footer><button class="primary" disabled={not may_post}>"Post suggestion"</button></footer>
    </form>
    <aside><Similar title={@draft.title.text()}/></aside>
  </div>
}

view Similar(title: Text) {
  live latest = Server.browsing.similar(title)
  live found = calls.keep_previous(@latest)

  <section class="card stack similar">
    <p class="eyebrow"><Icon name={icons.search}/>"Already suggested?"</p>
    <p class="muted">
      "Two versions of one idea can split its supporters. Similar titles show up here as you type."
    </p>
    for card in @found.value else [] {
      <div class="match"><Summary card={card}/><EndorseButton card={card}/></div>
    }
  </section>
}

pub view PostLink() {
  live me = Server.account.me()

  if @me is some(me) and me.standing != :planner {
    <a href="/new" class="button primary"><Icon name={icons.plus}/>"Make a suggestion"</a>
  }
}
