// Chooses how long each step is.

import ./body { Body }
import ./failure { Failure, check, check_positive }
import ./rounding { clock_limit }
import ./step { Step }

pub type Steps =
  // Each step's estimated error is kept below this share of the range of values seen so far.
  | adaptive(F64)
  // Steps are of this length, or a little shorter so as to end on each requested time and change.
  | fixed(F64)

pub type Pace {
  // This is none for fixed steps.
  pub readonly tolerance: F64?,
  wanted: F64,
  // The time scale of the body's quickest cell.
  quickest: F64,
}

pub fn Pace.new(steps: Steps, horizon: F64, body: Body) -> Pace fails Failure {
  quickest = body.quickest_time()
  match steps {
    :adaptive(tolerance) => {
      check_positive(tolerance, "steps.adaptive")
      Pace { tolerance, wanted: F64.infinity(), quickest }
    }
    :fixed(length) => {
      check_positive(length, "steps.fixed")
      check(length >= clock_limit(horizon), "steps.fixed", :resolvable)
      Pace { tolerance: none, wanted: length, quickest }
    }
  }
}

// When the next step should end. The time until `stop` is shared evenly, so that no sliver is left.
pub fn Pace.next_end(self, time: F64, stop: F64) -> F64 {
  require time < stop
  claim result <= stop

  // A quotient that's only above a whole number by rounding doesn't need another step.
  count = ((stop - time) / @wanted - 1e-6).ceil()
  end = time + if count.is_finite() { (stop - time) / count } else { @wanted }
  if count > 1.0 and end < stop { end } else { stop }
}

// Decides whether to keep an adaptive step, and plans the next try. `ratio` is the step's worst
// error over what it's allowed.
pub fn Pace.accepts(edit self, step: Step, ratio: F64, stop: F64) -> Bool {
  // A body that starts at 0 all through has no range yet, so no step would ever be short enough.
  shortest = max(clock_limit(step.end), F64.epsilon() * min(@quickest, stop))
  length = step.length()
  is_accepted = ratio <= 1.0 or min(length, @wanted) <= shortest

  // The estimate grows as the square of the length.
  growth = (0.9 / ratio.sqrt()).clamp(0.1, 4.0)

  // A step that was cut short by its stop is no reason to slow down.
  keeps_pace = step.end == stop and growth >= 1.0
  next = if keeps_pace { max(length * growth, @wanted) } else { length * growth }
  @wanted = max(next, shortest)
  is_accepted
}
