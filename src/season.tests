// A realistic month on the Rohtang road, for tests and for screenshots:
//
//     stet eval src/main.stet <<< 'play_season().engineer.open_tab("/").screenshot("pass")'
import server/scenarios { TestClient }
import ../share/geography { Altitude, Landmark, Name, Pass, Place }
import ../share/stretch { Marker, marker_at }
import ./account { joined, signed_in }
import ./crews { new_crew, post }
import ./fixtures { february }
import ./job { Job, accept, block, cleared, hand_in, send_back }
import ./setup { describe_pass }

fn landmark(name: Name, marker: Marker, altitude: Altitude) -> Landmark {
  Landmark { id: marker.units, place: Place { name, marker, altitude } }
}

fn rohtang() -> Pass {
  Pass {
    name: "Rohtang La",
    first_day: february(8),
    start: Place { name: "Gulaba", marker: 20, altitude: 2_900 },
    end: Place { name: "Koksar", marker: 70, altitude: 3_140 },
    landmarks: [
      landmark("Rahala Falls", 27, 3_050),
      landmark("Marhi", 35, 3_320),
      landmark("Rani Nallah", 43, 3_680),
      landmark("Rohtang Top", 51, 3_978),
      landmark("Gramphu", 65, 3_200),
    ],
  }
}

fn member_of(engineer: TestClient, name: Str, crew: Str) -> TestClient {
  member = joined(name)
  post(engineer, name, new_crew(engineer, crew))
  member
}

pub fn play_season() -> Job {
  engineer = signed_in("admin")
  describe_pass(engineer, rohtang())
  job = Job {
    engineer,
    ann: member_of(engineer, "Tenzin", "Marhi Dozers"),
    bo: member_of(engineer, "Dolma", "Koksar Cutters"),
  }

  reserve = member_of(engineer, "Rinchen", "Slide Reserve")

  // Each day's sheet starts 100 m short of where the last one ended.
  for day in 0..19 {
    _ = cleared(
      job,
      job.ann,
      february(8 + day),
      marker_at(20_000 + day * 1_150),
      marker_at(21_250 + day * 1_150),
    )
    _ = cleared(
      job,
      job.bo,
      february(8 + day),
      marker_at(70_000 - day * 600),
      marker_at(69_300 - day * 600),
    )
  }

  _ = block(engineer, february(15), 24, 31, note: "Forty centimeters overnight")
  _ = (cleared(job, reserve, february(15), 23.5, 26), cleared(job, reserve, february(16), 26, 28.2))
  _ = block(engineer, february(20), 65.2, 66.4, cause: :slide, note: "Avalanche below Gramphu")
  _ = cleared(job, reserve, february(22), 65, 66.5)
  _ = block(
    engineer,
    february(26),
    37.4,
    38.9,
    cause: :slide,
    note: "Rock and ice at the second hairpin",
  )

  send_back(engineer, hand_in(job.ann, february(27), 36, 44))
  _ = hand_in(job.ann, february(27), 37, 38.2, note: "Needed the loader.")

  accept(engineer, hand_in(reserve, february(27), 37.9, 38.3))
  _ = hand_in(job.bo, february(27), 58.7, 57.9)
  job
}
