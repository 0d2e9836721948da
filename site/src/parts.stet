// Small pieces that several screens draw.
import ../../src/crews { Crew }

// A crew has the same color wherever it's named.
pub view CrewBadge(crew: Crew, ...span) {
  <span class="badge hue-{(crew.number - 1) % 6 + 1}" ...>{crew.name}</span>
}
