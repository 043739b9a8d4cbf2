// Quantities that change with time, as the caller gives them. The solver reads one as a `Curve`.

part schedule_spec

// A point is `(time, value)`. The first value also holds before its time, and the last one after.
pub type Schedule =
  | constant(F64)
  // Straight lines join the points. Two points at one time make a jump.
  | linear(List<(F64, F64)>)
  // Each value holds until the next point.
  | steps(List<(F64, F64)>)
  // A period, and the cycle that begins at time 0 and again after every period.
  | repeating(F64, Cycle)

// Its points go from time 0 to no later than the period, and its last value holds until then.
pub type Cycle = linear(List<(F64, F64)>) | steps(List<(F64, F64)>)
