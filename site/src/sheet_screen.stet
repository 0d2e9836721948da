// One sheet: what it earns and why, its lines on statements, and its history.
import locale
import ../../src/register { SheetPage }
import ../../src/statements { SheetLine }
import ./labels { CrewBadge, StatusMark, meters, signed_meters }
import ./layout { Shell }
import ./outcome_view { OutcomeView }
import ./sheet_buttons { SheetButtons }
import ./strays

view SheetScreen(number: Int) at "/sheets/{number}" in Shell {
  live page = await Server.register.one(number)
  live lines = await Server.statements.of_sheet(number)
  live sheet = @page.sheet
  live _ = strays.watch(:sheet(@page))

  <title>"Sheet {number}"</title>
  <header>
    <hgroup>
      <h1>"Sheet {number}"</h1>
      <p class="row">
        <CrewBadge crew={@sheet.crew}/>
        <span>"{locale.date(@sheet.date, :full)}, {@sheet.stretch.label()}"</span>
        <StatusMark sheet={@sheet}/>
      </p>
    </hgroup>
    <SheetButtons page={@page}/>
  </header>
  <ReturnNotice page={@page}/>
  if @sheet.part is some(part) {
    left_out = @sheet.stretch.length() - part.length()
    <p class="alert part">
      "Accepted in part, for {part.label()}, with {meters(left_out)} left out."
    </p>
  }
  if @page.replaces is some(earlier) {
    <p class="muted">"This corrects " <a href="/sheets/{earlier}">"sheet {earlier}"</a> "."</p>
  }
  if @page.replaced_by is some(later) {
    <p class="alert">
      <span>"The crew replaced this with " <a href="/sheets/{later}">"sheet {later}"</a> "."</span>
    </p>
  }
  <div class="columns">
    <section class="wide">
      <h2>"What the crew found"</h2>
      if @page.is_outside {
        <p class="muted">
          "This sheet is outside the pass as it's now described, and no longer counts."
        </p>
      } else if @sheet.status is :withdrawn | :replaced {
        <p class="muted">"This sheet no longer counts, and earns nothing."</p>
      } else {
        <OutcomeView
          stretch={@sheet.part else @sheet.stretch}
          outcome={@page.outcome}
          is_accepted={@sheet.status is :accepted}
          is_part={@sheet.part is not none}
        />
      }
    </section>
    <section>
      <h2>"History"</h2>
      <History page={@page}/>
    </section>
  </div>
  if not @lines.is_empty() { <StatementLines lines={@lines}/> }
}

view StatementLines(lines: List<SheetLine>) {
  <section>
    <h2>"On statements"</h2>
    <ol class="list statement-lines">
      for i, line in lines key i {
        <li>
          <div>
            <span>
              if line.statement is some(number) {
                if line.kind is :work { "Work on " } else { "Adjustment on " }
                <a href="/statements/{number}">"statement {number}"</a>
              } else {
                "Adjustment to come"
              }
            </span>
            if line.kind is :adjustment { <small>{line.why}</small> }
          </div>
          <strong class="number">
            if line.kind is :work {
              "{meters(line.meters)}"
            } else {
              "{signed_meters(line.meters)}"
            }
          </strong>
        </li>
      }
    </ol>
  </section>
}

pub view ReturnNotice(page: SheetPage, ...p) {
  if page.history.last() is some(line) and line.status is :returned {
    <p class="alert warning" ...>"{line.by} returned it: {line.remark}"</p>
  }
}

view History(page: SheetPage) {
  <ol class="list history">
    if page.history.is_empty() {
      <li>
        <div>
          "Handed in by {page.author}"
          <small>{locale.date_time(page.handed_in_at)}</small>
        </div>
      </li>
    }
    for i, line in page.history key i {
      <li>
        <div>
          if line.status is :waiting {
            "Handed in by {line.by}"
          } else if line.part is some(part) {
            "Accepted in part by {line.by}, for {part.label()}"
          } else {
            "{line.status.label} by {line.by}"
          }
          <small>{locale.date_time(line.at)}</small>
          if not line.remark.is_blank() { <blockquote>{line.remark}</blockquote> }
        </div>
      </li>
    }
  </ol>
}
