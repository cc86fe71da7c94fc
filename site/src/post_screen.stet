// The form for a new suggestion.
import editing { Draft }
import icons { Icon }
import router
import ../../src/account
import ../../src/suggestions
import ../../src/wording { Wording }
import ./layout { Shell }
import ./wording_fields { WordingFields }

view PostScreen() at "/new" in Shell {
  var draft = Draft<Wording>.blank()

  <title>"Make a suggestion"</title>
  <main class="flow narrow">
    <h1>"Make a suggestion"</h1>
    <form
      edits={edit @draft}
      key={1}
      on.submit={
        id = await Server.suggestions.post(form)
        form.reset()
        router.push("/suggestions/{id}")
      }
    >
      <WordingFields wording={edit @draft}/>
      <button class="primary">"Post suggestion"</button>
    </form>
  </main>
}

pub view PostLink() {
  live me = Server.account.me()

  if @me is some(me) and me.standing != :planner {
    <a href="/new" class="button primary"><Icon name={icons.plus}/>"Make a suggestion"</a>
  }
}
