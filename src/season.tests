// A realistic month on the Rohtang road, for tests and for screenshots:
//
//     stet eval src/main.stet <<< 'play_season().engineer.open_tab("/").screenshot("pass")'
import calls { Edit }
import server/scenarios { TestClient }
import ../share/cause { Cause }
import ../share/geography { Altitude, Landmark, Name, Pass, Place }
import ../share/stretch { Marker, marker_at }
import ./account { joined, signed_in }
import ./blockages
import ./crews { new_crew, post }
import ./entry { Entry, Note }
import ./fixtures { february }
import ./job { Job, accept, cleared, entry_on, hand_in, handing_in, send_back }
import ./setup

fn landmark(name: Name, marker: Marker, altitude: Altitude) -> Landmark {
  Landmark { id: marker.units, place: Place { name, marker, altitude } }
}

fn rohtang() -> Pass {
  Pass {
    name: "Rohtang La",
    first_day: february(8),
    start: Place { name: "Gulaba", marker: 20, altitude: 2_900 },
    end: Place { name: "Koksar", marker: 70, altitude: 3_140 },
    landmarks: [
      landmark("Rahala Falls", 27, 3_050),
      landmark("Marhi", 35, 3_320),
      landmark("Rani Nallah", 43, 3_680),
      landmark("Rohtang Top", 51, 3_978),
      landmark("Gramphu", 65, 3_200),
    ],
  }
}

fn member_of(engineer: TestClient, name: Str, crew: Str) -> TestClient {
  member = joined(name)
  post(engineer, name, new_crew(engineer, crew))
  member
}

fn fall(job: Job, cause: Cause, day: Int, from: Marker, to: Marker, note: Note) {
  _ = job.engineer.send(Server.blockages.record(cause, :before, Entry {
    ..entry_on(day, from, to),
    note,
  }))
}

pub fn play_season() -> Job {
  engineer = signed_in("admin")
  _ = engineer.send(Server.setup.describe(Edit.of(none, some(rohtang()))))
  job = Job {
    engineer,
    ann: member_of(engineer, "Tenzin", "Marhi Dozers"),
    bo: member_of(engineer, "Dolma", "Koksar Cutters"),
  }

  reserve = member_of(engineer, "Rinchen", "Slide Reserve")

  // Each day's sheet starts 100 m short of where the last one ended.
  for day in 0..19 {
    _ = cleared(
      job,
      job.ann,
      8 + day,
      marker_at(20_000 + day * 1_150),
      marker_at(21_250 + day * 1_150),
    )
    _ = cleared(job, job.bo, 8 + day, marker_at(70_000 - day * 600), marker_at(69_300 - day * 600))
  }

  fall(job, :snowfall, 15, 24, 31, "Forty centimeters overnight")
  _ = (cleared(job, reserve, 15, 23.5, 26), cleared(job, reserve, 16, 26, 28.2))
  fall(job, :slide, 20, 65.2, 66.4, "Avalanche below Gramphu")
  _ = cleared(job, reserve, 22, 65, 66.5)
  fall(job, :slide, 26, 37.4, 38.9, "Rock and ice at the second hairpin")

  send_back(engineer, hand_in(job.ann, 27, 36, 44))
  _ = job.ann.send(handing_in(job.ann, Entry {
    ..entry_on(27, 37, 38.2),
    note: "Needed the loader.",
  }))

  accept(engineer, hand_in(reserve, 27, 37.9, 38.3))
  _ = hand_in(job.bo, 27, 58.7, 57.9)
  job
}
