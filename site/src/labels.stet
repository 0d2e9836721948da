// How every screen writes a crew's name, a sheet's status and a length.
import locale
import ../../src/crews { Crew }
import ../../src/register { Listed }

// A crew has the same color wherever it's named.
pub view CrewBadge(crew: Crew, ...span) {
  <span class="badge hue-{(crew.number - 1) % 6 + 1}" ...>{crew.name}</span>
}

pub view StatusMark(sheet: Listed) {
  <span class="status {sheet.status.tone}">{status_label(sheet)}</span>
}

pub fn status_label(sheet: Listed) -> Text {
  if sheet.part is none { "{sheet.status.label}" } else { "Accepted in part" }
}

// A length. Credit is always shown in whole meters, so that nothing is lost to rounding.
pub fn meters(count: Int) -> Text {
  if count < 0 { "−{locale.number(-count)} m" } else { "{locale.number(count)} m" }
}

// A difference, which says which way it goes.
pub fn signed_meters(count: Int) -> Text {
  if count > 0 { "+{meters(count)}" } else { meters(count) }
}
