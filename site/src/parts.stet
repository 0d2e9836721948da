// Small pieces that several screens draw.
import locale
import ../../share/status { Status }
import ../../src/crews { Crew }

// A crew has the same color wherever it's named.
pub view CrewBadge(crew: Crew, ...span) {
  <span class="badge hue-{(crew.number - 1) % 6 + 1}" ...>{crew.name}</span>
}

pub view StatusMark(status: Status) { <span class="status {status.tone}">{status.label}</span> }

// A length. Credit is always shown in whole meters, so that nothing is lost to rounding.
pub fn meters(count: Int) -> Text {
  if count < 0 { "−{locale.number(-count)} m" } else { "{locale.number(count)} m" }
}

// A difference, which says which way it goes.
pub fn signed_meters(count: Int) -> Text {
  if count > 0 { "+{meters(count)}" } else { meters(count) }
}
