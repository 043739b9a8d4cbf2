// Thresholds that lie close to where the body settles, compared with the range that it has seen.

import diffusion { Layer, Probe, Problem, solve }
import math { pi }
import ../src/samples { ice, is_near, sheet, steel, unit_layer }
import ./helpers/drawn { DrawnProblem, Power, Tick }

test "a slab loses all but a trace of its solute when the series says" {
  problem = Problem { layers: [unit_layer(1.0)], outer: :held(:constant(0.0)) }
  left = each(1e-9, 1e-6)
  crossing = solve(problem, [each(10.0, 1e9)], [:falls_to(:at(0.0), left)]).crossings[0]
  expect is_near(crossing, (4.0 / pi / left).ln() * 4.0 / (pi * pi), 0.01)
}

test "a small change long after a large one is timed, however long the run" {
  problem = Problem {
    layers: [sheet(steel, 0.05, 850.0)],
    outer: :held(:steps([(0.0, 30.0), (1e4, 29.95)])),
  }

  crossing = solve(problem, [each(2e4, 1e9)], [:falls_to(:at(0.0), 29.975)]).crossings[0]

  // A slab's far side is halfway there at a Fourier number of 0.3787.
  expect is_near(crossing, 1e4 + 79.3, 0.2)
}

test "a crossing is on time, however little of the way is left" (
  drawn: DrawnProblem,
  film: Power,
  decades: Tick,
) {
  problem = Problem {
    shape: drawn.shape,
    layers: drawn.build(is_passive: true).layers
      .map(layer => Layer { ..layer, initial: :uniform(1.0) }),
    outer: :convective(10.0.powi(film), :constant(0.0)),
  }

  probe = each(Probe.at(0.0), Probe.highest(0), Probe.mean(problem.layers.size - 1))
  target = 0.3 * 0.1.powi(decades)
  time = solve(problem, [1e15], [:falls_to(probe, target)]).crossings[0] else panic("it cools to 0")

  // A reading may be nearly still or very steep there, so it gets 1% in both time and value.
  around = solve(problem, [0.99 * time, 1.01 * time], steps: :fixed(time / 1000.0)).profiles
  expect around[0].measure(probe) > 0.99 * target
  expect around[1].measure(probe) < 1.01 * target
}

test "a probe that waits a rounding away from its threshold doesn't slow the run" {
  pond = Problem {
    layers: [Layer { ..sheet(ice, 0.1, 4.0), cells: 100 }],
    outer: :held(:constant(-10.0)),
  }

  watched = solve(pond, [1e5], [:falls_to(:at(0.0), 0.0), :falls_to(:melted(0), 0.0)])
  expect watched.step_count < 2 * solve(pond, [1e5]).step_count
}
