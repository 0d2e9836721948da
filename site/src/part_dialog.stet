// Where an engineer types the part of a sheet to accept, and sees what it would earn and take.
import calls { Seen }
import editing { Draft }
import widgets/dialog
import widgets/toasts
import ../../share/entry { Part }
import ../../share/stretch { Marker }
import ../../src/outcome { Effect }
import ../../src/preview
import ../../src/register { Listed }
import ../../src/review
import ./layout { Field }
import ./outcome_view { OutcomeView }
import ./previews { UntilLate }

pub view PartDialog(seen: Seen<Listed>, on.close) {
  live sheet = seen.value
  live title = "Accept part of sheet {@sheet.number}"
  var draft = Draft<Part>.blank()
  var effect: Seen<Effect>? = none  // The button sets this just before it sends the form.

  fn accept(typed: Part) {
    shown = @effect.take() else return
    notice = "Sheet {@sheet.number} is accepted in part."
    await Server.review.accept_part(seen, shown, typed)
    toasts.show(notice, kind: :success)
    await on.close()
  }

  <dialog.AlertDialog aria-label={@title} class="roomy" on.close={on.close()}>
    <h2>{@title}</h2>
    <form edits={edit @draft} key={@sheet.number} on.submit={await accept(form)}>
      <p class="muted">
        "{@sheet.crew.name} handed in {@sheet.stretch.label()}. The sheet keeps its place in line, and they'll see your reason."
      </p>
      <div class="fields markers">
        <Field
          label="From marker (km)"
          inputmode="decimal"
          value={edit @draft.from}
          required
          autofocus
        />
        <Field label="To marker (km)" inputmode="decimal" value={edit @draft.to} required/>
      </div>
      <div><label>"Reason" <textarea value={edit @draft.reason} required></textarea></label></div>
      if @draft.from.value() is some(from) and @draft.to.value() is some(to) {
        <PartOutcome
          number={@sheet.number}
          from={from}
          to={to}
          on.press={@effect = value}
          on.cancel={on.close()}
        />
      } else {
        <p class="muted" role="status">
          "Type two markers, to the meter, to see what that part would earn."
        </p>
        <Unready on.cancel={on.close()}/>
      }
    </form>
  </dialog.AlertDialog>
}

view PartOutcome(number: Int, from: Marker, to: Marker, on.press: Seen<Effect>, on.cancel) {
  live found = Server.preview.part(number, from, to)
  live shown = calls.keep_previous(@found)

  <UntilLate is_pending={@found is none}>
    match @shown.value {
      some(:ready(it)) => <OutcomeView stretch={it.stretch} outcome={it.outcome} is_part={true}/>
      some(:refused(reason)) => <p class="alert warning" role="status">{reason}</p>
      none => {}
    }
  </UntilLate>
  if @found is some(:ready(it)) {
    <Ready
      key={it.stretch}
      effect={it.outcome.effect}
      on.press={on.press(value)}
      on.cancel={on.cancel()}
    />
  } else {
    <Unready on.cancel={on.cancel()}/>
  }
}

// This starts over for each part, so only someone else's change to the figures stops a press.
view Ready(effect: Effect, on.press: Seen<Effect>, on.cancel) {
  live decision = calls.deciding_on(effect)

  <footer>
    <button type="button" on.click={on.cancel()}>"Cancel"</button>
    <button class="primary" on.click={on.press(@decision.seen)}>"Accept this part"</button>
  </footer>
}

view Unready(on.cancel) {
  <footer>
    <button type="button" on.click={on.cancel()}>"Cancel"</button>
    <button class="primary" disabled>"Accept this part"</button>
  </footer>
}
