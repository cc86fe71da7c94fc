// A planner's forms for replying to a suggestion, retiring it and reopening it.
import calls
import widgets/dialog
import ../../share/status { Reason }
import ../../src/planning { Subject }

pub view ReplyForm(subject: Subject) {
  live shown = calls.deciding_on(subject)

  <form
    on.submit={
      await Server.planning.reply(@shown.seen, form)
      form.reset()
    }
  >
    <MessageField label="Your reply"/>
    <footer><button class="primary">"Publish reply"</button></footer>
  </form>
}

pub table Decision | verb: Str {
  retire           | "Retire"
  reopen           | "Reopen"
}

pub view DecisionButton(subject: Subject, decision: Decision) {
  var is_asking = false
  live shown = calls.deciding_on(subject)

  <button on.click={@is_asking = true}>"{decision.verb}…"</button>
  if @is_asking {
    <dialog.Dialog aria-label="{decision.verb} this suggestion" on.close={@is_asking = false}>
      <h2>"{decision.verb} “{subject.wording.title}”"</h2>
      match decision {
        :retire => {
          <form on.submit={await Server.planning.retire(@shown.seen, form)}>
            <ReasonField/>
            <MessageField label="Explanation"/>
            <Buttons verb={decision.verb} on.cancel={@is_asking = false}/>
          </form>
        }
        :reopen => {
          <form on.submit={await Server.planning.reopen(@shown.seen, form)}>
            <p>"It goes back into the count, with the endorsements that it still has."</p>
            <MessageField label="Explanation"/>
            <Buttons verb={decision.verb} on.cancel={@is_asking = false}/>
          </form>
        }
      }
    </dialog.Dialog>
  }
}

view ReasonField() {
  <fieldset>
    <legend>"Why is it leaving the count?"</legend>
    for reason in Reason.all {
      <label>
        <input type="radio" name="reason" value={reason.name} aria-label={reason.label} required/>
        <span>
          <strong>"{reason.label}."</strong> " " <span class="muted">{reason.meaning}</span>
        </span>
      </label>
    }
  </fieldset>
}

view MessageField(label: Str) {
  <div>
    <label>
      {label}
      <textarea name="message" aria-label={label} required></textarea>
      <small>"This is published under your name, and can't be changed afterward."</small>
    </label>
  </div>
}

view Buttons(verb: Str, on.cancel) {
  <footer>
    <button type="button" on.click={on.cancel()}>"Cancel"</button>
    <button class="primary">"{verb} it"</button>
  </footer>
}
