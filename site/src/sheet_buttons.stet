// The buttons for whatever this person may do with a sheet. strays.stet says when a press on one is
// stopped.
import calls { Seen }
import widgets/dialog
import widgets/toasts
import ../../src/register { Listed, SheetPage }
import ../../src/review
import ../../src/sheets
import ./part_dialog { PartDialog }
import ./reason_dialog { ReasonDialog }
import ./strays

// The guard and the dialogs outlast the buttons, which come and go as the sheet changes.
pub view SheetButtons(page: SheetPage) {
  live number = page.sheet.number
  live guard = strays.guard(page)
  var is_returning = false
  var is_accepting_part = false

  <div class="row">
    if page.may_become.has(:withdrawn) { <WithdrawButton number={@number} guard={@guard}/> }
    if page.may_become.has(:replaced) { <CorrectLink sheet={page.sheet}/> }
    if page.may_become.has(:returned) {
      <button aria-label="Return sheet {@number}" on.click={@is_returning = true}>"Return"</button>
    }
    if page.may_become.has(:accepted) {
      <button aria-label="Accept part of sheet {@number}" on.click={@is_accepting_part = true}>
        "Accept part"
      </button>
      <AcceptButton sheet={page.sheet} guard={@guard}/>
    }
  </div>
  if @is_accepting_part {
    <PartDialog seen={@guard.sheet} on.close={@is_accepting_part = false}/>
  }
  if @is_returning {
    <ReturnDialog seen={@guard.sheet} on.close={@is_returning = false}/>
  }
}

view AcceptButton(sheet: Listed, guard: strays.guard) {
  fn accept() {
    notice = "Sheet {sheet.number} is accepted."
    await Server.review.accept(guard.sheet, guard.effect)
    toasts.show(notice, kind: :success)
  }

  // redraws.stet finds the button by its id.
  <button
    id="accept-{sheet.number}"
    class="primary"
    aria-label="Accept sheet {sheet.number}"
    on.mousedown={guard.begin_press(event.click_count)}
    on.click={if guard.lets_through(event.click_count) { await accept() }}
  >
    if sheet.status is :returned { "Accept after all" } else { "Accept" }
  </button>
}

view ReturnDialog(seen: Seen<Listed>, on.close) {
  live sheet = seen.value

  <ReasonDialog
    title="Return sheet {@sheet.number}"
    verb="Return to the crew"
    on.give={await Server.review.send_back(seen, value)}
    on.close={on.close()}
  >
    <p class="muted">"{@sheet.crew.name} will see your reason, and can correct the sheet."</p>
  </ReasonDialog>
}

view WithdrawButton(number: Int, guard: strays.guard) {
  fn withdraw() {
    if await dialog.confirm(
      "Withdraw sheet {number}?",
      detail: "It loses its place in line, and can't be accepted.",
      accept: "Withdraw it",
      is_destructive: true,
    ) {
      await Server.sheets.withdraw(guard.sheet_to_withdraw)
    }
  }

  <button on.click={await withdraw()}>"Withdraw"</button>
}

view CorrectLink(sheet: Listed) {
  <a class="button" class.primary={sheet.status is :returned} href="/sheets/{sheet.number}/correct">
    "Correct"
  </a>
}
