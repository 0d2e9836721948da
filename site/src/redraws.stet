// Works out what a redraw does to the Accepts on a screen. strays.stet stops presses by that.
import page
import ../../src/register { SheetPage }
import ../../src/review { Queue, Version }

// The error page has no Accept, but someone else's change may replace it with a screen that does.
pub type Screen = review(Queue) | sheet(SheetPage) | error_page

// The sheets that are drawn.
fn Screen.sheets(self) -> List<SheetPage> {
  match self {
    :review(queue) => copy queue.pages
    :sheet(shown) => [shown]
    :error_page => []
  }
}

// The sheets to decide on, from the top. Review draws only the first of them.
fn Screen.order(self) -> List<Version> {
  match self {
    :review(queue) => copy queue.order
    :sheet(shown) if shown.may_become.has(:accepted) => [version_of(shown)]
    else => []
  }
}

// The sheets whose last step is this person's own.
fn Screen.own(self) -> List<Version> {
  match self {
    :review(queue) => copy queue.own
    :sheet(shown) if shown.history.last()?.is_own == true => [version_of(shown)]
    else => []
  }
}

fn version_of(shown: SheetPage) -> Version {
  Version { number: shown.sheet.number, steps: shown.sheet.steps }
}

// The sheets that the engineer has decided on in between, on any device.
pub fn decided_between(before: Screen, after: Screen) -> List<Int> {
  known = Set.of(before.own())
  after.own().filter(it => not known.has(it)).map(it => it.number)
}

// The sheets that aren't where the engineer's own decisions would have left them.
pub fn out_of_place(before: Screen, after: Screen, decided: [Int]) -> List<Int> {
  expected = before.order().filter(it => not decided.has(it.number))
  var drawn = after.order(), found = List<Int>()
  drawn.truncate(after.sheets().size)
  for place, it in drawn {
    if expected.get(place) != it and not decided.has(it.number) { found.push(it.number) }
  }

  found
}

// The sheets that are new, or whose facts or figures have changed.
pub fn altered_between(before: Screen, after: Screen) -> List<Int> {
  earlier = before.sheets()
  after.sheets()
    .filter(now => {
      not earlier.any(was => was.sheet == now.sheet and was.outcome.effect == now.outcome.effect)
    })
    .map(it => it.sheet.number)
}

// An Accept can keep its place in the order and still move, as when a card above it grows, or the
// page gets shorter while it's scrolled to its end. Call this before `next` is drawn.
pub fn shifted_by_drawing(next: Screen) -> List<Int> {
  numbers = next.sheets().map(it => it.sheet.number)
  tops = Map.of(numbers, number => (number, top_of_accept(number)))
  await next_draw()
  numbers.filter(number => {
    now = top_of_accept(number) else return false
    tops.get(number) is not some(some(was)) or (now - was).abs() >= 1.0
  })
}

// It's none if the button isn't there, or is behind a dialog.
fn top_of_accept(number: Int) -> F64? {
  if page.exists("dialog[open]") { none } else { page.rect("#accept-{number}")?.y }
}
