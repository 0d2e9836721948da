// Finds the records that have begun or ceased to count since the last closing, or that count for
// another stretch.
import ../share/why { Change }
import ./state { Counted, State }

pub fn counted_now(db: State) -> Counted {
  accepted = db.sheets.all().to_list().filter(row => row.1.status is :accepted)
  Counted {
    sheets: accepted.map(row => row.0),
    blockages: db.blockages.all().to_list().filter(row => row.1.struck is none).map(row => row.0),
    parts: Map.of(accepted.filter(row => row.1.part is not none), row => (row.0, row.1.counted())),
  }
}

pub fn since_last_closing(db: State) -> List<Change> {
  counted = db.closings.get(db.closings.size())?.counted else return []
  (sheets, blockages) = (Set.of(counted.sheets), Set.of(counted.blockages))
  var found = List<Change>()
  for (number, it) in db.sheets.all().to_list() {
    counts = it.status is :accepted
    (then, now) = (counted.parts.get(number) else it.stretch, it.counted())
    change = Change { cause: none, number, date: it.date, stretch: now, counts }
    match (sheets.has(number), counts) {
      (false, true) => found.push(change)
      (true, false) => found.push(Change { ..change, stretch: then })
      (true, true) if then != now => found.push(Change { ..change, was: then })
      else => {}
    }
  }

  for (number, it) in db.blockages.all().to_list() {
    counts = it.struck is none
    if counts != blockages.has(number) {
      found.push(Change { cause: it.cause, number, date: it.date, stretch: it.stretch, counts })
    }
  }

  found
}
