// Finds the records that have begun or ceased to count since the last closing.
import ../share/why { Change }
import ./state { Counted, State }

pub fn counted_now(db: State) -> Counted {
  Counted {
    sheets: db.sheets.all().to_list().filter(row => row.1.status is :accepted).map(row => row.0),
    blockages: db.blockages.all().to_list().filter(row => row.1.struck is none).map(row => row.0),
  }
}

pub fn since_last_closing(db: State) -> List<Change> {
  counted = db.closings.get(db.closings.size())?.counted else return []
  (sheets, blockages) = (Set.of(counted.sheets), Set.of(counted.blockages))
  var found = List<Change>()
  for (number, it) in db.sheets.all().to_list() {
    counts = it.status is :accepted
    if counts != sheets.has(number) {
      found.push(Change { cause: none, number, date: it.date, stretch: it.stretch, counts })
    }
  }

  for (number, it) in db.blockages.all().to_list() {
    counts = it.struck is none
    if counts != blockages.has(number) {
      found.push(Change { cause: it.cause, number, date: it.date, stretch: it.stretch, counts })
    }
  }

  found
}
