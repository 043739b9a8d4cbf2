// The two ways to take a step. Each is made of two implicit stages of equal length.

import ./body { Body }
import ./conditions { Conditions }
import ./stage { Stage, solve_stage }
import ./surroundings { Surroundings }
import ./trend { Trend }

// `share` is each stage's length, as a part of the step. Fluxes and sources are read at the other
// two parts, which makes their totals exact.
pub table Scheme | share: F64       | early_supply: F64 | late_supply: F64 {
  // Two halves of backward Euler. It's of first order, and never overshoots.
  damped         | 0.5              | 0.25              | 0.75
  // Alexander's scheme. It's of second order and L-stable, but a sharp profile can make it
  // overshoot.
  accurate       | 1.0 - 0.5.sqrt() | 1.0 - 0.5.sqrt()  | 1.0
}

// A step's two stages, and the conditions that each was solved in.
pub data Stages {
  scheme: Scheme,
  start: F64,
  length: F64,
  early: Conditions,
  first: Stage,
  // The levels that the second stage began from.
  base: List<F64>,
  late: Conditions,
  second: Stage,
}

pub fn Scheme.solve_stages(
  self,
  body: Body,
  surroundings: Surroundings,
  levels: [F64],
  start: F64,
  end: F64,
) -> Stages {
  length = end - start
  early = surroundings.during(start, start + @share * length, start + @early_supply * length)
  first = solve_stage(body, levels, @share * length, early)

  // The first stage's rates carry the body to where the second stage begins.
  reach = (1.0 - @share) / @share
  base = List.filled_by(levels.size, i => levels[i] + reach * (first.levels[i] - levels[i]))
  late = surroundings.during(start, end, end - (1.0 - @late_supply) * length)
  second = solve_stage(body, base, @share * length, late)
  Stages { scheme: self, start, length, early, first, base, late, second }
}

// The mean has the weights that the cells were advanced by.
pub fn Scheme.trend(self, early: F64, late: F64) -> Trend {
  Trend {
    mean: (1.0 - @share) * early + @share * late,
    rise: (late - early) / (@late_supply - @early_supply),
  }
}
