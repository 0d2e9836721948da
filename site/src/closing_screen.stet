// Where an engineer looks over the statement that a period would make, and closes it.
import calls
import locale
import router
import time
import widgets/dialog
import ../../src/closing { Proposal }
import ../../src/pass
import ./figures_view { FiguresView, days_label }
import ./layout { Field, Shell }

view ClosingScreen(edit through: time.Date? = none) at "/statements/close" in Shell {
  live last_closed = await Server.closing.last_day()
  live today = await Server.pass.today()

  <title>"Close a period"</title>
  <header>
    <hgroup>
      <h1>"Close a period"</h1>
      <p>
        if @last_closed is some(last) { "The last day closed is {locale.date(last)}. " }
        "Choose a day before today, to see the statement that it would make."
      </p>
    </hgroup>
  </header>
  <div class="row"><Field label="Close through" type="date" value={edit @through}/></div>
  if @through is some(day) { <Preview key={day} through={day} today={@today}/> }
}

view Preview(through: time.Date, today: time.Date) {
  live found = Server.closing.preview(through, today)

  match @found {
    none => <p class="muted" role="status">"Working out the statement…"</p>
    some(:refused(reason)) => <p class="alert warning" role="status">{reason}</p>
    some(:ready(proposal)) => <ProposalView proposal={proposal}/>
  }
}

view ProposalView(proposal: Proposal) {
  live next = proposal.statement
  live days = days_label(@next.from, @next.through)
  live decision = calls.deciding_on(proposal.shown)

  fn close() {
    if await dialog.confirm(
      "Close {@days}?",
      detail: "This can't be undone. Later changes will be carried forward to the next statement.",
      accept: "Close it",
    ) {
      number = await Server.closing.close(@decision.seen)
      router.push("/statements/{number}")
    }
  }

  <div class="card row proposal">
    <hgroup>
      <h2>"This would be statement {@next.number}"</h2>
      <p>{@days}</p>
    </hgroup>
    <button class="primary end" on.click={await close()}>"Close this period"</button>
  </div>
  <p class={if proposal.waiting > 0 { "alert warning" } else { "muted" }} role="status">
    {waiting_notice(proposal.waiting)}
  </p>
  <FiguresView figures={@next.figures}/>
}

fn waiting_notice(count: Int) -> Text {
  match count {
    0 => "No sheet dated through that day is waiting."
    1 => "1 sheet dated through that day is still waiting. You can close without it."
    else => "{locale.number(count)} sheets dated through that day are still waiting. You can close without them."
  }
}
