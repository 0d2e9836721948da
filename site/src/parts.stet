// Small pieces that several screens draw.
import locale
import ../../share/status { Status }
import ../../src/crews { Crew }

// A crew has the same color wherever it's named.
pub view CrewBadge(crew: Crew, ...span) {
  <span class="badge hue-{(crew.number - 1) % 6 + 1}" ...>{crew.name}</span>
}

pub view StatusMark(status: Status) { <span class="status {status.tone}">{status.label}</span> }

// A length. Credit is always shown in whole meters, so that nothing is lost to rounding.
pub fn meters(count: Int) -> Text { "{locale.number(count)} m" }
