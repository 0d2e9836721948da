// Where a sheet stands. Only an accepted sheet earns credit or clears the road.
pub table Status | label: Str  | tone: Literal {
  waiting        | "Waiting"   | "warning"
  accepted       | "Accepted"  | "success"
  returned       | "Returned"  | "danger"
  withdrawn      | "Withdrawn" | "muted"
  replaced       | "Replaced"  | "muted"
}
