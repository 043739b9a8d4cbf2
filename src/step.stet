// One step in time, made of two implicit stages of equal length.

import ./body { Body }
import ./conduction { Stage, solve_stage }
import ./surroundings { Surroundings }

// With this share of the step for each stage, the scheme is Alexander's, which is of second order
// and L-stable.
const share = 1.0 - 0.5.sqrt()

pub fn take_step(
  body: Body,
  surroundings: Surroundings,
  values: [F64],
  start: F64,
  end: F64,
) -> Stage {
  length = end - start
  first = solve_stage(body, values, share * length, surroundings.at(start, start + share * length))

  // The first stage's rates carry the body to where the second stage begins.
  reach = (1.0 - share) / share
  base = List.filled_by(values.size, i => values[i] + reach * (first.values[i] - values[i]))
  solve_stage(body, base, share * length, surroundings.at(start, end))
}
