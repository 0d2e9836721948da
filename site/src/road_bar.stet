// A stretch of road drawn as a bar, colored by what lies on it.
import ../../share/stretch { Stretch, kilometers }
import ../../src/outcome { Finding, Piece }

pub table look_of(finding: Finding) -> Literal {
  :winter     => "winter"
  :cleared(_) => "clear"
  :buried(_)  => "buried"
}

// How far along `whole` a marker is, from 0 to 100.
pub fn percent_at(whole: Stretch, meter: Int) -> F64 {
  F64(meter - whole.from) * 100.0 / F64(whole.length())
}

pub view RoadBar(whole: Stretch, pieces: List<Piece>) {
  <div aria-hidden="true">
    <div class="road-bar">
      for piece in pieces key piece.stretch.from {
        <Band whole={whole} stretch={piece.stretch} look={look_of(piece.finding)}/>
      }
    </div>
    <div class="bar-ends">
      <span>"km {kilometers(whole.from)}"</span>
      <span>"km {kilometers(whole.to)}"</span>
    </div>
  </div>
}

pub view Band(whole: Stretch, stretch: Stretch, look: Literal) {
  left = percent_at(whole, stretch.from)

  <span
    class="band {look}"
    style.left="{left.round_to(2)}%"
    style.width="{(percent_at(whole, stretch.to) - left).round_to(2)}%"
  ></span>
}
