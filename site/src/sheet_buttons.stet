// The buttons for whatever this person may do with a sheet.
import calls { Seen }
import widgets/dialog
import widgets/toasts
import ../../src/register { SheetPage }
import ../../src/review
import ../../src/sheets
import ./part_dialog { PartDialog }
import ./reason_dialog { ReasonDialog }
import ./strays

pub view SheetButtons(page: SheetPage) {
  live number = page.sheet.number
  live decision = calls.deciding_on(page.sheet)
  live effect = calls.deciding_on(page.outcome.effect)
  live is_excused = strays.excused.has(@number)

  // allow(unchecked-edit): the latest change to it has already stopped a press.
  live seen = if @is_excused { Seen.of(page.sheet) } else { @decision.seen }

  // allow(unchecked-edit): likewise.
  live seen_effect = if @is_excused { Seen.of(page.outcome.effect) } else { @effect.seen }
  var is_press_stopped = false
  var is_returning = false
  var is_accepting_part = false

  fn withdraw() {
    detail = "It loses its place in line, and can't be accepted."
    if await dialog.confirm(
      "Withdraw sheet {@number}?",
      detail: detail,
      accept: "Withdraw it",
      is_destructive: true,
    ) {
      await Server.sheets.withdraw(@decision.seen)
    }
  }

  fn accept() {
    notice = "Sheet {@number} is accepted."
    await Server.review.accept(@seen, @seen_effect)
    toasts.show(notice, kind: :success)
  }

  <div class="row">
    if page.may_become.has(:withdrawn) { <button on.click={await withdraw()}>"Withdraw"</button> }
    if page.may_become.has(:replaced) {
      <a
        class="button"
        class.primary={page.sheet.status is :returned}
        href="/sheets/{@number}/correct"
      >
        "Correct"
      </a>
    }
    if page.may_become.has(:returned) {
      <button aria-label="Return sheet {@number}" on.click={@is_returning = true}>"Return"</button>
    }
    if page.may_become.has(:accepted) {
      <button aria-label="Accept part of sheet {@number}" on.click={@is_accepting_part = true}>
        "Accept part"
      </button>

      // A pointer's press is judged as it begins. Stet drops some clicks by itself, and such a
      // press has to count as the first. A double click is one press.
      <button
        id="accept-{@number}"
        class="primary"
        aria-label="Accept sheet {@number}"
        on.mousedown={if event.click_count <= 1 { @is_press_stopped = strays.stop_press(@number) }}
        on.click={
          if event.click_count > 0 and @is_press_stopped { return }
          if not strays.stop_press(@number) { await accept() }
        }
      >
        if page.sheet.status is :returned { "Accept after all" } else { "Accept" }
      </button>
    }
  </div>
  if @is_accepting_part {
    <PartDialog seen={@seen} on.close={@is_accepting_part = false}/>
  }
  if @is_returning {
    <ReasonDialog
      title="Return sheet {@number}"
      verb="Return to the crew"
      on.give={await Server.review.send_back(@seen, value)}
      on.close={@is_returning = false}
    >
      <p class="muted">"{page.sheet.crew.name} will see your reason, and can correct the sheet."</p>
    </ReasonDialog>
  }
}
