// What lies on each meter of a stretch, kept as runs of meters that are alike.
import ../share/stretch { Meter, Stretch }

pub type Cover =
  | winter                 // Nobody has cleared it yet.
  | cleared(sheet: Int)    // This sheet earned it, and nothing has blocked it since.
  | buried(blockage: Int)  // It had been cleared, until this blockage.

pub fn Cover.is_blocked(self) -> Bool { self is not :cleared(_) }

pub data Run { stretch: Stretch, cover: Cover }

pub type Strip { pub readonly from: Meter, pub readonly to: Meter, pub readonly runs: List<Run> }
  // The runs go from one end to the other, with no gap and no overlap.
  claim if @runs.is_empty() {
    @from == @to
  } else {
    @runs[0].stretch.from == @from and @runs[@runs.size - 1].stretch.to == @to
  }
  claim every i in 1..@runs.size { @runs[i - 1].stretch.to == @runs[i].stretch.from }

pub fn Strip.starting_at(meter: Meter) -> Strip { Strip { from: meter, to: meter, runs: [] } }

// Adds the meters up to `to`. It does nothing if the strip is already that long.
pub fn Strip.extend(edit self, to: Meter, cover: Cover) {
  if to <= @to { return }
  if @runs.last() is some(last) and last.cover == cover {
    @runs[@runs.size - 1] = Run { stretch: Stretch { from: last.stretch.from, to }, cover }
  } else {
    @runs.push(Run { stretch: Stretch { from: @to, to }, cover })
  }

  @to = to
}

pub fn Strip.blocked_meters(self) -> Int {
  @runs.sum(run => if run.cover.is_blocked() { run.stretch.length() } else { 0 })
}

// How far someone could drive in from the low end.
pub fn Strip.clear_from_start(self) -> Int {
  for run in @runs {
    if run.cover.is_blocked() { return run.stretch.from - @from }
  }

  @to - @from
}

// How far someone could drive in from the high end.
pub fn Strip.clear_from_end(self) -> Int {
  for run in reverse @runs {
    if run.cover.is_blocked() { return @to - run.stretch.to }
  }

  @to - @from
}
