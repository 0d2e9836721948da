// Shows what a sheet or a blockage would change, while it's being typed.
import calls
import locale
import time
import ../../share/entry { Entry }
import ../../share/stretch { Stretch }
import ../../src/preview
import ./labels { meters }
import ./outcome_view { CarriedNotice, OutcomeView }

pub view SheetPreview(entry: Entry?, replaces: Int? = none) {
  if entry is some(typed) and Stretch.between(typed.from, typed.to) is some(stretch) {
    <SheetOutcome date={typed.date} stretch={stretch} replaces={replaces}/>
  }
}

view SheetOutcome(date: time.Date, stretch: Stretch, replaces: Int?) {
  live found = Server.preview.sheet(date, stretch, replaces)
  live shown = calls.keep_previous(@found)

  <UntilLate is_pending={@found is none}>
    if @shown.value is some(some(preview)) {
      <OutcomeView stretch={preview.stretch} outcome={preview.outcome}/>
    }
  </UntilLate>
}

// With a number, this is what striking that blockage out would take back.
pub view BlockageStakes(date: time.Date, stretch: Stretch, number: Int? = none) {
  live found = Server.preview.blockage(date, stretch, number)
  live shown = calls.keep_previous(@found)

  <UntilLate is_pending={@found is none}>
    if @shown.value is some(preview) {
      for stake in preview.stakes key stake.sheet {
        verb = if number is none { "gains" } else { "loses" }
        <p class="alert warning">
          "{stake.crew.name} {verb} {meters(stake.meters)} of credit, on sheet {stake.sheet}."
        </p>
      }
      <CarriedNotice sheets={preview.carried}/>
    }
  </UntilLate>
}

// People send vehicles up on this, so an old answer isn't kept even for a moment.
pub view StillClearWarning(date: time.Date, stretch: Stretch) {
  live found = Server.preview.still_clear(date, stretch)

  if @found is some(clear) {
    if clear.meters > 0 {
      noun = if clear.sheets.size == 1 { "sheet" } else { "sheets" }
      <p class="alert danger still-clear" role="status">
        <span>
          <strong>{meters(clear.meters)}</strong>
          " would still be reported clear, by {noun} {locale.list(clear.sheets.map(it => "{it}"))}."
        </span>
      </p>
    }
  } else {
    <p class="muted" role="status">"Working out whether any of it would stay clear…"</p>
  }
}

// The last figures stay for a moment while new ones come, so that the form doesn't jump at each
// key. Any longer, and they'd be taken for those of what's typed now.
pub view UntilLate(is_pending: Bool, children: view()) {
  var is_late = false

  task time_the_wait {
    restart on is_pending

    @is_late = false
    if is_pending {
      await sleep(500ms)
      @is_late = true
    }
  }

  if @is_late { <p class="muted" role="status">"Working out the credit…"</p> } else { children() }
}
