// One step in time, made of two implicit stages of equal length.

import ./body { Body }
import ./conduction { solve_stage }
import ./surroundings { Surroundings }

// With this share of the step for each stage, the scheme is Alexander's, which is of second order
// and L-stable.
const share = 1.0 - 0.5.sqrt()

pub data Step {
  values: List<F64>,
  // The heat that passed outward through each surface, and that each layer generated.
  passed: List<F64>,
  generated: List<F64>,
}

pub fn take_step(
  body: Body,
  surroundings: Surroundings,
  values: [F64],
  start: F64,
  end: F64,
) -> Step {
  length = end - start
  early = surroundings.at(start, start + share * length)
  first = solve_stage(body, values, share * length, early)

  // The first stage's rates carry the body to where the second stage begins.
  reach = (1.0 - share) / share
  base = List.filled_by(values.size, i => values[i] + reach * (first.values[i] - values[i]))
  late = surroundings.at(start, end)
  second = solve_stage(body, base, share * length, late)

  var generated = integrate(early.sources, late.sources, share, length)
  for layer, span in body.grid.layers {
    generated[layer] *= body.shape.volume(span.inner, span.outer)
  }

  Step {
    values: second.values,
    passed: integrate(first.flows, second.flows, share, length),
    generated,
  }
}

// Adds up rates over a step, with the weights that the cells were advanced by.
fn integrate(early: [F64], late: [F64], late_weight: F64, length: F64) -> List<F64> {
  List.filled_by(early.size, i => length * ((1.0 - late_weight) * early[i] + late_weight * late[i]))
}
