// Small pieces that several screens draw.
import ../../share/status { Status }
import ../../src/crews { Crew }

// A crew has the same color wherever it's named.
pub view CrewBadge(crew: Crew, ...span) {
  <span class="badge hue-{(crew.number - 1) % 6 + 1}" ...>{crew.name}</span>
}

pub view StatusMark(status: Status) { <span class="status {status.tone}">{status.label}</span> }
