// Chooses how long each step is.

import ./failure { Failure, check, check_positive }

pub type Steps =
  // Steps are of this length, or a little shorter so as to end on each requested time and change.
  | fixed(F64)

pub type Pace { wanted: F64 }

pub fn Pace.new(steps: Steps, horizon: F64) -> Pace fails Failure {
  :fixed(length) = steps
  check_positive(length, "steps.fixed")
  check(length >= shortest_step(horizon), "steps.fixed", :resolvable)
  Pace { wanted: length }
}

// The clock's rounding would be a large part of any shorter step.
fn shortest_step(time: F64) -> F64 { 16.0 * F64.epsilon() * time }

// When the next step should end. The time until `stop` is shared evenly, so that no sliver is left.
pub fn Pace.next_end(self, time: F64, stop: F64) -> F64 {
  require time < stop
  claim result <= stop

  // A quotient that's only above a whole number by rounding doesn't need another step.
  count = ((stop - time) / @wanted - 1e-6).ceil()
  end = time + (stop - time) / count
  if count > 1.0 and end < stop { end } else { stop }
}
