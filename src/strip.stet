// What lies on each meter of a stretch, kept as runs of meters that are alike.
import ../share/stretch { Meter, Stretch }

pub type Cover =
  | winter                 // Nobody has cleared it yet.
  | cleared(sheet: Int)    // This sheet earned it, and nothing has blocked it since.
  | buried(blockage: Int)  // It had been cleared, until this blockage.

pub fn Cover.is_blocked(self) -> Bool { self is not :cleared(_) }

pub data Run { stretch: Stretch, cover: Cover }

pub type Strip { pub readonly from: Meter, pub readonly to: Meter, pub readonly runs: List<Run> }
  // The runs go from one end to the other, with no gap and no overlap.
  claim if @runs.is_empty() {
    @from == @to
  } else {
    @runs[0].stretch.from == @from and @runs[@runs.size - 1].stretch.to == @to
  }
  claim every i in 1..@runs.size { @runs[i - 1].stretch.to == @runs[i].stretch.from }
  claim every run in @runs { @from <= run.stretch.from and run.stretch.to <= @to }
  claim every meter in @from..@to {
    any run in @runs { run.stretch.has(meter) }
  }
  claim every later in 0..@runs.size {
    every earlier in 0..later { @runs[earlier].stretch.to <= @runs[later].stretch.from }
  }

pub fn Strip.starting_at(meter: Meter) -> Strip { Strip { from: meter, to: meter, runs: [] } }

// Adds the meters up to `to`. It does nothing if the strip is already that long.
pub fn Strip.extend(edit self, to: Meter, cover: Cover) {
  if to <= @to { return }
  if @runs.last() is some(last) and last.cover == cover {
    @runs[@runs.size - 1] = Run { stretch: Stretch { from: last.stretch.from, to }, cover }
  } else {
    @runs.push(Run { stretch: Stretch { from: @to, to }, cover })
  }

  @to = to
}

fn Run.blocked_meters(self) -> Int {
  if @cover.is_blocked() { @stretch.length() } else { 0 }
}

pub fn Strip.blocked_meters(self) -> Int { @runs.sum(run => run.blocked_meters()) }

fn Run.buried_meters(self) -> Int {
  if @cover is :buried(_) { @stretch.length() } else { 0 }
}

pub fn Strip.buried_meters(self) -> Int { @runs.sum(run => run.buried_meters()) }

// How far someone could drive in from the low end.
pub fn Strip.clear_from_start(self) -> Int {
  for run in @runs {
    if run.cover.is_blocked() { return run.stretch.from - @from }
  }

  @to - @from
}

// How far someone could drive in from the high end.
pub fn Strip.clear_from_end(self) -> Int {
  for run in reverse @runs {
    if run.cover.is_blocked() { return @to - run.stretch.to }
  }

  @to - @from
}

// If each run is blocked exactly where `is_blocked` says, the lengths add up to a count of meters.
pub proof fn counts_meters(strip: Strip, is_blocked: fn(Int) -> Bool) {
  require every run in strip.runs {
    every meter in run.stretch.from..run.stretch.to { run.cover.is_blocked() == is_blocked(meter) }
  }

  claim strip.blocked_meters() == range_list(strip.from, strip.to).count(is_blocked)

  if not strip.runs.is_empty() {
    counts_through(strip, run => run.blocked_meters(), is_blocked, strip.runs.size - 1)
  }
}

// The same of the runs that were buried again.
pub proof fn counts_buried(strip: Strip, is_buried: fn(Int) -> Bool) {
  require every run in strip.runs {
    every meter in run.stretch.from..run.stretch.to {
      (run.cover is :buried(_)) == is_buried(meter)
    }
  }

  claim strip.buried_meters() == range_list(strip.from, strip.to).count(is_buried)

  if not strip.runs.is_empty() {
    counts_through(strip, run => run.buried_meters(), is_buried, strip.runs.size - 1)
  }
}

// The same of the runs up to `last`, by induction.
proof fn counts_through(strip: Strip, meters: fn(Run) -> Int, counts: fn(Int) -> Bool, last: Int) {
  require 0 <= last < strip.runs.size
  require every run in strip.runs {
    meters(run) == range_list(run.stretch.from, run.stretch.to).count(counts)
  }

  claim strip.runs[..last + 1].sum(meters)
    == range_list(strip.from, strip.runs[last].stretch.to).count(counts)

  (from, to) = (strip.runs[last].stretch.from, strip.runs[last].stretch.to)
  if last > 0 { counts_through(strip, meters, counts, last - 1) }
  range_list_join(strip.from, from, to)
}
