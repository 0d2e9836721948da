// The engineer's queue, which shows what each waiting sheet would earn before it's accepted.
import icons { Icon }
import locale
import ../../src/register { SheetPage }
import ../../src/review
import ./labels { CrewBadge }
import ./layout { Shell }
import ./outcome_view { OutcomeView }
import ./sheet_buttons { SheetButtons }
import ./strays

view ReviewScreen() at "/review" in Shell {
  live queue = await Server.review.queue()
  live _ = strays.watch(:review(@queue))
  live unshown = @queue.order.size - @queue.pages.size

  <title>"Review"</title>
  <header>
    <hgroup>
      <h1>"Review"</h1>
      <p>
        "The earliest sheet is first. Credit comes out the same in whatever order you accept them."
      </p>
    </hgroup>
  </header>
  <div class="stack queue" tabindex="-1">
    for page in @queue.pages key page.sheet.number { <WaitingSheet page={page}/> }
  </div>
  if @queue.pages.is_empty() {
    <div class="empty">
      <Icon name={icons.stamp}/>
      <h2>"No sheets are waiting"</h2>
      <p>"New ones appear here as the crews hand them in."</p>
    </div>
  } else if @unshown > 0 {
    <p class="muted">"{@unshown} more will appear as you decide on these."</p>
  }
}

view WaitingSheet(page: SheetPage) {
  live sheet = page.sheet

  <article class="card stack">
    <header>
      <hgroup>
        <h2><a href="/sheets/{@sheet.number}">"Sheet {@sheet.number}"</a></h2>
        <p class="row">
          <CrewBadge crew={@sheet.crew}/>
          <span>"{locale.date(@sheet.date)}, {@sheet.stretch.label()}, from {page.author}"</span>
        </p>
      </hgroup>
      <SheetButtons page={page}/>
    </header>
    if page.may_become.is_empty() {
      <p class="muted">"You handed this in, so another engineer has to decide on it."</p>
    }
    if page.replaces is some(earlier) {
      <p class="muted">"This corrects " <a href="/sheets/{earlier}">"sheet {earlier}"</a> "."</p>
    }
    if page.history.first() is some(line) and not line.remark.is_blank() {
      <blockquote>{line.remark}</blockquote>
    }
    <OutcomeView stretch={@sheet.stretch} outcome={page.outcome}/>
  </article>
}
