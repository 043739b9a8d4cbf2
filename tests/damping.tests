// Abrupt changes, met with steps that are far longer than a cell's own time scale.

import diffusion { Boundary, Change, Faces, Layer, Problem, Schedule, Steps, solve }
import ../src/samples { are_near, sheet, steel, unit_layer }
import ./helpers/drawn { DrawnProblem, DrawnSteps }
import ./helpers/drawn_radiant { DrawnRadiant }

fn jump_at_one() -> Schedule { :steps([(0.0, 0.0), (1.0, 1.0)]) }

// Ways to warm the outer side suddenly, at time 1.
fn shocks() -> List<Problem> {
  still = Problem { layers: [unit_layer(), unit_layer()] }
  [
    Problem { ..still, outer: :held(jump_at_one()) },
    Problem { ..still, outer: :held(:linear([(0.999, 0.0), (1.0, 1.0)])) },
    Problem { ..still, outer: :convective(1e3, jump_at_one()) },
    Problem { ..still, outer: :flux(jump_at_one()) },
    Problem {
      ..still,
      changes: [Change { time: 1.0, side: :outer, boundary: :held(:constant(1.0)) }],
    },
    Problem { layers: [unit_layer(), Layer { ..unit_layer(), source: jump_at_one() }] },
  ]
}

test "after a shock, values rise steadily in time and toward the warm side" {
  problem = each(shocks())

  // Two very short steps come first, which mustn't use up the damping.
  times = [1.00001, 1.00002] + List.filled_by(10, i => 1.05 + 0.05 * F64(i))
  profiles = solve(problem, times, steps: :fixed(0.05)).profiles
  for n, profile in profiles {
    for i, value in profile.values {
      expect i == 0 or value >= profile.values[i - 1] - 1e-12
      expect n == 0 or value >= profiles[n - 1].values[i] - 1e-12
    }
  }
}

test "the start and each shock get two damped steps" {
  solution = solve(each(shocks()), [1.5], steps: :fixed(0.01))
  expect solution.damped_step_count == 4
}

test "a step of one rounding is damped after a change, however early or late that is" {
  time = each(1e-320, 1.0, 1e300)

  // A body at 0 would be refused as unbalanced, since a heat of 1e-322 hasn't nine digits.
  problem = Problem { layers: [unit_layer(1.0)], outer: :held(:steps([(0.0, 1.0), (time, 2.0)])) }
  counts =
    [time, F64.from_bits(time.bits() + 1)].map(end => solve(problem, [end]).damped_step_count)
  expect counts[1] == counts[0] + 1
}

test "the inner side's shocks are damped too" {
  problem = Problem { layers: [unit_layer()], inner: :flux(jump_at_one()) }
  expect solve(problem, [1.5], steps: :fixed(0.01)).damped_step_count == 4
}

test "a gentle ramp and a repeated value aren't shocks" {
  schedule = each(
    Schedule.linear([(0.0, 0.0), (0.5, 1.0), (1.0, 3.0)]),
    Schedule.steps([(0.0, 1.0), (1.0, 1.0)]),
  )
  problem = Problem { layers: [unit_layer()], outer: :flux(schedule) }
  expect solve(problem, [1.5], steps: :fixed(0.01)).damped_step_count == 2
}

test "a body that's nearly settled doesn't swing past its surroundings" {
  sign = each(1.0, -1.0)
  problem = Problem { layers: [unit_layer(sign)], outer: :held(:constant(0.0)) }
  for profile in solve(problem, [3.0, 6.0, 9.0, 12.0], steps: :fixed(3.0)).profiles {
    expect profile.values.all(value => value * sign > 0.0)
  }
}

test "a faint cooler or heater doesn't excuse a swing past the surroundings" {
  sign = each(1.0, -1.0)
  plain = Problem {
    layers: [sheet(steel, 0.05, 850.0 * sign)],
    outer: :held(:constant(30.0 * sign)),
  }

  faint = Schedule.constant(-1e-9 * sign)
  problem = each(
    Problem { ..plain, layers: [Layer { ..plain.layers[0], source: faint }] },
    Problem { ..plain, inner: :flux(faint) },
  )

  times = [900.0, 1200.0, 1500.0]
  expected = solve(plain, times, steps: :fixed(300.0)).profiles
  for n, profile in solve(problem, times, steps: :fixed(300.0)).profiles {
    expect are_near(profile.values, expected[n].values, 1e-9)
  }
}

test "the highs and lows that a source does explain aren't damped" {
  source = Schedule.linear([(0.0, each(1e5, 0.0, -1e5)), (3000.0, each(1e5, -1e5))])
  problem = Problem {
    shape: each(diffusion.Shape.all),
    layers: [Layer { ..sheet(steel, 0.05, 0.0), source }],
  }

  expect solve(problem, [3000.0], steps: :fixed(70.0)).damped_step_count == 2
}

fn outside_values(boundary: Boundary) -> List<F64> {
  if boundary is :exposed(exposure) {
    fluid = if exposure.coefficient > 0.0 { values_of(exposure.fluid) } else { [] }
    return if exposure.emissivity > 0.0 { fluid + values_of(exposure.seen) } else { fluid }
  }

  (:held(schedule) | :convective(_, schedule)) = boundary else return []
  values_of(schedule)
}

fn values_of(schedule: Schedule) -> List<F64> {
  match schedule {
    :constant(value) => [value]
    :linear(points) | :steps(points) => points.map(point => point.1)
    :repeating(_, :linear(points) | :steps(points)) => points.map(point => point.1)
  }
}

test "with no heater or cooler, there's never a new high or low" (
  drawn: DrawnProblem,
  steps: DrawnSteps,
) {
  expect_no_new_extreme(drawn.build(is_passive: true), steps.build(), 1.0)
}

test "nor does radiation make one, even at absolute zero" (drawn: DrawnRadiant, steps: DrawnSteps) {
  // These values are 200 times as large, and so is their rounding.
  expect_no_new_extreme(drawn.build(is_passive: true), steps.build(), 200.0)
}

fn expect_no_new_extreme(problem: Problem, steps: Steps, size: F64) {
  profiles = solve(problem, List.filled_by(12, i => F64(i)), steps: steps).profiles
  boundaries = problem.changes.map(change => change.boundary) + [problem.inner, problem.outer]
  given = profiles[0].values + boundaries.flat_map(outside_values)
  starts = problem.layers.map(layer => {
    :linear(inner, outer) = layer.initial else panic("that's how a start is drawn")
    Faces { inner, outer }
  })

  for profile in profiles {
    faces = profile.faces
    expect are_among(profile.values, given, 1e-11 * size)
    expect are_among([faces[0].inner, faces[faces.size - 1].outer], given, 1e-9 * size)

    // Two layers meet between the ends of their starts, which lie beyond their cells' centers.
    for layer in 1..faces.size {
      ends = [starts[layer - 1].outer, starts[layer].inner]
      expect are_among([faces[layer - 1].outer, faces[layer].inner], given + ends, 1e-9 * size)
    }
  }
}

// Whether none of the values is more than `slack` beyond the least or the greatest that's given.
fn are_among(values: [F64], given: [F64], slack: F64) -> Bool {
  sorted = given.sorted()
  values.all(value => sorted[0] - slack <= value <= sorted[sorted.size - 1] + slack)
}

// How fast a layer's source could change its value, at each point of its schedule and in each
// phase.
fn source_rates(layer: Layer) -> List<F64> {
  solid = layer.material.specific_heat
  liquid = layer.material.melting?.liquid_specific_heat else solid
  values_of(layer.source)
    .flat_map(source => [solid, liquid].map(heat => source / (layer.material.density * heat)))
}

test "a new high or low is no more than the sources could have made" (
  drawn: DrawnProblem,
  steps: DrawnSteps,
) {
  problem = Problem { ..drawn.build(is_passive: true), layers: drawn.build().layers }
  profiles = solve(problem, List.filled_by(12, i => F64(i)), steps: steps.build()).profiles
  boundaries = problem.changes.map(change => change.boundary) + [problem.inner, problem.outer]
  rates = (problem.layers.flat_map(source_rates) + [0.0]).sorted()
  for n in 1..profiles.size {
    given = (profiles[n - 1].values + boundaries.flat_map(outside_values)).sorted()
    (low, high) = (given[0] + rates[0], given[given.size - 1] + rates[rates.size - 1])
    slack = 1e-11 * max(1.0, max(-low, high))
    expect profiles[n].values.all(value => low - slack <= value <= high + slack)
  }
}
