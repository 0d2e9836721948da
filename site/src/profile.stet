// The pass seen from the side, with the road colored by what lies on it.
import ../../share/geography { Place }
import ../../share/stretch { kilometers }
import ../../src/pass { Standing }
import ./labels { meters }
import ./road_bar { look_of }
import ./terrain { Terrain }

// The far ranges are only scenery.
const far_range = "0,62 6,48 10,55 17,33 22,45 27,38 33,50 41,24 46,36 52,15 58,33 63,26 70,44 77,27 83,42 89,34 95,50 100,44 100,100 0,100"

pub view Profile(standing: Standing) {
  live terrain = Terrain(standing.pass)
  live blocked = standing.pieces.filter(piece => piece.finding is not :cleared(_))

  <figure class="profile">
    <div class="scene">
      <svg
        viewBox="0 0 100 100"
        preserveAspectRatio="none"
        role="img"
        aria-label="The road over the pass"
      >
        <polygon class="far-range" points={far_range}/>
        <polygon class="ground" points={@terrain.ground(@terrain.road)}/>
        for piece in @blocked key piece.stretch.from {
          <polygon class="drift {look_of(piece.finding)}" points={@terrain.ground(piece.stretch)}/>
        }
        <polyline class="road" points={@terrain.line(@terrain.road)}/>
        <polyline class="center-line" points={@terrain.line(@terrain.road)}/>
        for piece in @blocked key piece.stretch.from {
          <polyline class="snow {look_of(piece.finding)}" points={@terrain.line(piece.stretch)}/>
        }
      </svg>
      for place in @terrain.labeled() key place.marker {
        <Landmark terrain={@terrain} place={place}/>
      }
      if standing.blocked > 0 {
        <Front terrain={@terrain} meter={@terrain.road.from + standing.clear_from_start}/>
        <Front terrain={@terrain} meter={@terrain.road.to - standing.clear_from_end} is_far/>
      }
    </div>
    <figcaption>
      <End place={standing.pass.start}/>
      <div class="legend">
        <span><span class="swatch clear"></span>"Reported clear"</span>
        <span><span class="swatch winter"></span>"Winter snow"</span>
        <span><span class="swatch buried"></span>"Buried again"</span>
      </div>
      <End place={standing.pass.end}/>
    </figcaption>
  </figure>
}

view Landmark(terrain: Terrain, place: Place) {
  x = terrain.x(place.marker.units)

  <div
    class="landmark"
    class.wide-only={not terrain.is_summit(place)}
    style.left="{x}%"
    style.top="{terrain.y(place.marker.units)}%"
    style.--shift="{x.clamp(0.0, 6.0) / 0.12 + (x - 94.0).clamp(0.0, 6.0) / 0.12}%"
  >
    <div>
      <strong>{place.name}</strong>
      <small>"km {kilometers(place.marker.units)} · {meters(place.altitude)}"</small>
    </div>
  </div>
}

// Marks how far the road is clear from one end. Its label hangs on the side that's clear, unless
// that would put it out of the picture.
view Front(terrain: Terrain, meter: Int, is_far: Bool = false) {
  x = terrain.x(meter)

  <div
    class="front"
    class.far={is_far}
    class.hangs-left={if is_far { x > 80.0 } else { x > 20.0 }}
    style.left="{x}%"
    style.top="{terrain.y(meter)}%"
  >
    <span>
      if is_far { "← km {kilometers(meter)}" } else { "km {kilometers(meter)} →" }
    </span>
  </div>
}

view End(place: Place) {
  <div class="road-end">
    <strong>{place.name}</strong>
    <small>"km {kilometers(place.marker.units)} · {meters(place.altitude)}"</small>
  </div>
}
