// What an author can do to a suggestion that nobody has endorsed or answered.
import calls
import editing { Draft }
import router
import widgets/dialog
import widgets/toasts
import ../../src/cards { Card }
import ../../src/suggestions
import ./form_dialog { FormDialog }
import ./wording_fields { WordingFields }

pub view AuthorTools(card: Card, may_revise: Bool) {
  var is_editing = false
  live decision = calls.deciding_on(card.wording)

  fn delete() {
    if await dialog.confirm("Delete this suggestion?", accept: "Delete it", is_destructive: true) {
      await Server.suggestions.delete(card.id, @decision.seen)
      toasts.show("Your suggestion has been deleted.")
      router.replace("/")
    }
  }

  if may_revise {
    <section class="card stack">
      <p class="eyebrow">"Your suggestion"</p>
      <p>"You can change it until it's endorsed, even by you, or a planner replies."</p>
      <div class="row">
        <button on.click={@is_editing = true}>"Edit"</button>
        <button class="ghost danger" on.click={await delete()}>"Delete"</button>
      </div>
    </section>
  }

  // This stays open if the suggestion is endorsed meanwhile, so that Save can say what happened.
  if @is_editing { <Editor card={card} on.close={@is_editing = false}/> }
}

view Editor(card: Card, on.close) {
  var draft = Draft.of(card.wording)

  <FormDialog label="Edit your suggestion" form_id="reword" on.close={on.close()}>
    <h2>"Edit your suggestion"</h2>
    <form
      id="reword"
      edits={edit @draft}
      key={card.id}
      on.submit={
        await Server.suggestions.reword(card.id, form)
        on.close()
      }
    >
      <WordingFields wording={edit @draft}/>
      <footer>
        <button type="button" on.click={on.close()}>"Cancel"</button>
        <button class="primary">"Save"</button>
      </footer>
    </form>
  </FormDialog>
}
