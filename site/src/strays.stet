// Stops the first press on an Accept that someone else's change has just put where it is.
// `calls.deciding_on` can't, since it sees only one sheet, and only from when that's drawn.
import page
import router
import widgets/toasts
import ../../src/register { SheetPage }
import ../../src/review { Queue, Version }

const time_to_notice = 5s

// Someone else's change. `moved` has the sheets whose Accept it brought or moved, and `altered`
// those whose facts or figures it changed.
data Change { at: MonotonicTime, moved: List<Int>, altered: List<Int> }

// These outlast a view, since a screen starts over if it has changed just after Back.
var address = ""
var last_shown: Queue? = none
var changes: List<Change> = []

// The sheets whose latest change has already stopped a press, and so mustn't stop another.
pub var excused = Set<Int>()

pub const no_queue = Queue { pages: [], order: [], own: [] }

// A sheet's own page, as if it were the only one on Review.
pub fn queue_of_one(shown: SheetPage) -> Queue {
  version = Version { number: shown.sheet.number, steps: shown.sheet.steps }
  Queue {
    pages: [shown],
    order: if shown.may_become.has(:accepted) { [version] } else { [] },
    own: if shown.history.last()?.is_own == true { [version] } else { [] },
  }
}

// Every screen that can have an Accept declares one of these.
pub helper watch(queue: Queue) {
  task compare {
    restart on queue, router.shown_url()

    await note_redraw(queue)
  }
}

task follow_address {
  restart on router.shown_url()

  start_over_if_elsewhere()
}

fn start_over_if_elsewhere() {
  if @address == router.shown_url() { return }
  (@address, @last_shown, @changes, @excused) = (router.shown_url(), none, [], Set())
}

// This begins while the old queue is still on the screen.
fn note_redraw(after: Queue) {
  start_over_if_elsewhere()
  before = replace(edit @last_shown, some(after)) else return
  if after == before { return }
  known = Set.of(before.own)
  decided = after.own.filter(it => not known.has(it)).map(it => it.number)
  moved = out_of_place(before, after, decided)

  // If the engineer's own decision is part of it, only the order shows what someone else did.
  if not decided.is_empty() { return add_change(moved, []) }
  add_change(moved, altered_between(before, after))
  shifted = await shifted_by_next_draw(after.pages.map(it => it.sheet.number))
  if edit @changes.last() is some(latest) { latest.moved += shifted }
}

fn add_change(moved: List<Int>, altered: List<Int>) {
  now = Clock.monotonic()
  @changes.retain(it => now - it.at <= time_to_notice)
  for number in altered {
    @excused.swap_remove(number)
    for edit earlier in @changes { earlier.altered.retain(it => it != number) }
  }

  @changes.push(Change { at: now, moved, altered })
}

// The sheets that aren't where the engineer's own decisions would have left them.
fn out_of_place(before: Queue, after: Queue, decided: [Int]) -> List<Int> {
  expected = before.order.filter(it => not decided.has(it.number))
  var found = List<Int>()
  for place, it in after.order[..min(after.order.size, after.pages.size)] {
    if expected.get(place) != it and not decided.has(it.number) { found.push(it.number) }
  }

  found
}

fn altered_between(before: Queue, after: Queue) -> List<Int> {
  after.pages
    .filter(now => {
      not before.pages.any(
        was => was.sheet == now.sheet and was.outcome.effect == now.outcome.effect
      )
    })
    .map(it => it.sheet.number)
}

// An Accept can keep its place in the queue and still move, as when a card above it grows, or the
// page gets shorter while it's scrolled to its end.
fn shifted_by_next_draw(numbers: List<Int>) -> List<Int> {
  tops = Map.of(numbers, number => (number, top_of_accept(number)))
  await next_draw()
  numbers.filter(number => {
    now = top_of_accept(number) else return false
    tops.get(number) is not some(some(was)) or (now - was).abs() >= 1.0
  })
}

// It's none if the button isn't there, or is behind a dialog.
fn top_of_accept(number: Int) -> F64? {
  if page.exists("dialog[open]") { none } else { page.rect("#accept-{number}")?.y }
}

// Returns whether a press on this sheet's Accept is a stray, and if so tells the engineer.
pub fn stop_press(number: Int) -> Bool {
  now = Clock.monotonic()
  causes = @changes.filter(it => it.moved.has(number) and now - it.at <= time_to_notice)
  if causes.is_empty() { return false }
  @changes.retain(it => not it.moved.has(number))
  for it in causes.flat_map(cause => cause.altered) + [number] { @excused.add(it) }
  toasts.show(
    "The screen has changed, so nothing was saved. Look sheet {number} over, and press again to accept it.",
    kind: :warning,
  )
  true
}
