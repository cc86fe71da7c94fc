// A planner's forms for replying to a suggestion, retiring it, following it up and reopening it.
import calls { Seen }
import ../../share/pick { Pick }
import ../../share/status { Outcome, Reason, Status }
import ../../src/access { Action }
import ../../src/planning { Subject }
import ../../src/ranking
import ../../src/wording { Message }
import ./cover_field { CoverField, cover_picker }
import ./form_dialog { FormDialog }

pub view ReplyForm(subject: Subject) {
  live shown = calls.deciding_on(subject)

  <form
    on.submit={
      await Server.planning.reply(@shown.seen, form)
      form.reset()
    }
  >
    <MessageField label="Your reply"/>
    <footer><button class="primary">"Publish reply"</button></footer>
  </form>
}

// A dialog stays open if another planner decides first, so that sending it can say what happened.
pub view DecisionButton(subject: Subject, allowed: [Action]) {
  var asking: Action? = none

  // If a dialog declared this, it would miss a change from just before it opened.
  live shown = calls.deciding_on(subject)

  if allowed.has(:retire) { <button on.click={@asking = :retire}>"Retire…"</button> }
  if allowed.has(:follow_up) {
    <button on.click={@asking = :follow_up}>"Follow up…"</button>
  }
  if allowed.has(:reopen) { <button on.click={@asking = :reopen}>"Reopen…"</button> }
  if @asking == :retire {
    <RetireDialog seen={@shown.seen} on.close={@asking = none}/>
  }
  if @asking == :follow_up {
    <FollowUpDialog seen={@shown.seen} on.close={@asking = none}/>
  }
  if @asking == :reopen {
    <ReopenDialog seen={@shown.seen} on.close={@asking = none}/>
  }
}

view RetireDialog(seen: Seen<Subject>, on.close) {
  var chosen: Reason? = none
  live picker = cover_picker()

  fn retire(reason: Reason, message: Message, covered_by: Pick?) {
    await Server.planning.retire(seen, reason, message, covered_by) catch e {
      if covered_by is some(pick) and e.code == "changed_elsewhere" {
        await @picker.read_again(pick)
      }

      fail e
    }

    await on.close()
  }

  // allow(unchecked-edit): only the pick has a first value, and the server checks its words.
  <DecisionDialog
    verb="Retire"
    button="Retire it"
    form_id="retire"
    subject={seen.value}
    on.submit={await retire(form)}
    on.close={on.close()}
  >
    <ReasonField
      question="Why is it leaving the count?"
      reasons={Reason.all}
      on.choose={
        @chosen = value
        @picker.forget()
      }
    />
    if @chosen == :duplicate {
      <CoverField duplicate_id={seen.value.id} picker={@picker}/>
    }
    if @chosen.map(reason => Status.retired(reason).is_agreed()) else true {
      <WinNotice id={seen.value.id}/>
    }
  </DecisionDialog>
}

// It may gain a place just before the planner presses, so they're given the rule either way.
view WinNotice(id: Str) {
  live front = Server.ranking.front_page()
  live has_place = @front?.places.any(place => place.card.id == id) else false

  <p
    class="win-notice"
    class.alert={@has_place}
    class.warning={@has_place}
    class.muted={not @has_place}
  >
    if @has_place {
      "This holds a place, so agreeing to it, with “Going ahead” or “Done”, makes a win. "
    } else {
      "Agreeing to a suggestion makes a win only if it holds a place at that moment. "
    }
    "A recent win reduces its supporters' weight as a place does, and they can't take back their endorsements of it."
  </p>
}

view FollowUpDialog(seen: Seen<Subject>, on.close) {
  <DecisionDialog
    verb="Follow up"
    button="Change it"
    form_id="follow-up"
    subject={seen.value}
    on.submit={
      await Server.planning.follow_up(seen, form)
      on.close()
    }
    on.close={on.close()}
  >
    <ReasonField
      question="What became of it?"
      reasons={Reason.all.filter(it => Outcome.of(it) is not none)}
    />
    <p class="muted">"If it's a win, “Done” leaves it as one, and “Not going ahead” ends it."</p>
  </DecisionDialog>
}

view ReopenDialog(seen: Seen<Subject>, on.close) {
  <DecisionDialog
    verb="Reopen"
    button="Reopen it"
    form_id="reopen"
    subject={seen.value}
    on.submit={
      await Server.planning.reopen(seen, form)
      on.close()
    }
    on.close={on.close()}
  >
    <p>
      "It goes back into the count, with the endorsements that it still has. If it's a win, that ends."
    </p>
  </DecisionDialog>
}

// What each decision's dialog has. `children` go between the heading and the explanation.
view DecisionDialog(
  verb: Str,
  button: Str,
  form_id: Literal,
  subject: Subject,
  on.close,
  children: view(),
  ...form,
) {
  <FormDialog label="{verb} this suggestion" form_id={form_id} on.close={on.close()}>
    <h2>"{verb} “{subject.wording.title}”"</h2>
    <form id={form_id} ...>
      children()
      <MessageField label="Explanation"/>
      <footer>
        <button type="button" on.click={on.close()}>"Cancel"</button>
        <button class="primary">{button}</button>
      </footer>
    </form>
  </FormDialog>
}

view ReasonField(question: Str, reasons: [Reason], on.choose: Reason) {
  <fieldset>
    <legend>{question}</legend>
    for reason in reasons {
      <label>
        <input
          type="radio"
          name="reason"
          value={reason.name}
          aria-label={reason.label}
          required
          on.change={on.choose(reason)}
        />
        <span>
          <strong>"{reason.label}."</strong> " " <span class="muted">{reason.meaning}</span>
        </span>
      </label>
    }
  </fieldset>
}

view MessageField(label: Str) {
  <div>
    <label>
      {label}
      <textarea name="message" aria-label={label} required></textarea>
      <small>"This is published under your name, and can't be changed afterward."</small>
    </label>
  </div>
}
