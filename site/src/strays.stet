// Decides whether a press on one of a sheet's buttons is stopped. Two checks can stop it, in turn:
//
// 1. Has someone else's change just put this Accept where it is? Then the press is a stray, which
//    may have been aimed at something else. `watch` notes each change to the screen, and
//    `stop_stray` judges the press. The other buttons need no such check, since they ask first.
// 2. Has someone else changed this sheet, or what it earns, while it was on the screen? That's
//    Stet's `calls.deciding_on`. It can't find a stray, since it sees only one sheet, and only from
//    when that's drawn.
//
// One change often trips both, and should stop just one press. So once it has stopped a stray, the
// sheets that it altered are excused from the second check, until they change again.
//
// `guard` puts all of that together for one sheet. Whatever it lets through, the server still
// refuses if the sheet is no longer as it was shown.
import calls { Seen }
import router
import widgets/toasts
import ../../src/outcome { Effect }
import ../../src/register { Listed, SheetPage }
import ./redraws { Screen }

const time_to_notice = 5s

// Someone else's change. `moved` has the sheets whose Accept it brought or moved, and `altered`
// those whose facts or figures it changed.
data Change { id: Int, at: MonotonicTime, moved: List<Int>, altered: List<Int> }

// These outlast a view, since a screen starts over if it has changed just after Back.
var address = ""
var last_shown: Screen? = none
var changes: List<Change> = []
var change_count = 0
var excused = Set<Int>()

// ## Judging a press

pub helper guard(page: SheetPage) {
  live number = page.sheet.number
  live sheet_check = calls.deciding_on(page.sheet)
  live effect_check = calls.deciding_on(page.outcome.effect)
  live is_excused = @excused.has(@number)
  var began_as_stray = false

  // What Accept sends. Return and Accept part send it too, and so share the excuse: an engineer who
  // was told to look the sheet over has been warned, whichever of the three they then choose.
  // allow(unchecked-edit): the latest change to it has already stopped a press.
  pub live sheet: Seen<Listed> = if @is_excused { Seen.of(page.sheet) } else { @sheet_check.seen }

  // allow(unchecked-edit): likewise.
  pub live effect: Seen<Effect> = if @is_excused {
    Seen.of(page.outcome.effect)
  } else {
    @effect_check.seen
  }

  // What Withdraw sends. A crew has no Accept, and so no excuse.
  pub live sheet_to_withdraw: Seen<Listed> = @sheet_check.seen

  // A pointer's press on Accept is judged as it begins. Stet drops some clicks by itself, and such
  // a press has to count as the first. A double click is one press.
  pub fn begin_press(click_count: Int) {
    if click_count <= 1 { @began_as_stray = stop_stray(@number) }
  }

  // A key's press has a `click_count` of 0, and no beginning.
  pub fn lets_through(click_count: Int) -> Bool {
    if click_count > 0 and @began_as_stray { return false }
    not stop_stray(@number)
  }
}

// Returns whether a press on this sheet's Accept is a stray. If so, it tells the engineer, and the
// changes behind it stop no other press.
fn stop_stray(number: Int) -> Bool {
  now = Clock.monotonic()
  causes = @changes.filter(it => it.moved.has(number) and now - it.at <= time_to_notice)
  if causes.is_empty() { return false }
  @changes.retain(it => not it.moved.has(number))
  for it in causes.flat_map(cause => cause.altered) + [number] { @excused.add(it) }
  toasts.show(
    "The screen has changed, so nothing was saved. Look sheet {number} over, and press again to accept it.",
    kind: :warning,
  )
  true
}

// ## Noting changes

// Every screen that can have an Accept, or can give way to one that does, declares one of these.
pub helper watch(screen: Screen) {
  task compare {
    restart on screen, router.shown_url()

    await note_redraw(screen)
  }
}

task follow_address {
  restart on router.shown_url()

  start_over_if_elsewhere()
}

fn start_over_if_elsewhere() {
  if @address == router.shown_url() { return }
  (@address, @last_shown, @changes, @excused) = (router.shown_url(), none, [], Set())
}

// This begins while `before` is still on the screen.
fn note_redraw(after: Screen) {
  start_over_if_elsewhere()
  before = replace(edit @last_shown, some(after)) else return
  if after == before { return }
  decided = redraws.decided_between(before, after)
  moved = redraws.out_of_place(before, after, decided)

  // If the engineer's own decision is part of it, only the order shows what someone else did.
  if not decided.is_empty() {
    _ = add_change(moved, [])
    return
  }

  // It's added before the wait, which another redraw would cut short.
  id = add_change(moved, redraws.altered_between(before, after))
  add_moves(id, await redraws.shifted_by_drawing(after))
}

// Returns the change's id. A sheet that it alters loses any excuse, and can't get one from an
// earlier change.
fn add_change(moved: List<Int>, altered: List<Int>) -> Int {
  now = Clock.monotonic()
  @changes.retain(it => now - it.at <= time_to_notice)
  for number in altered {
    @excused.swap_remove(number)
    for edit earlier in @changes { earlier.altered.retain(it => it != number) }
  }

  @change_count += 1
  @changes.push(Change { id: @change_count, at: now, moved, altered })
  @change_count
}

fn add_moves(id: Int, moved: [Int]) {
  for edit change in @changes {
    if change.id == id { change.moved.extend(moved) }
  }
}
