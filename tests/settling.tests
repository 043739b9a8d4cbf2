// Thresholds that lie close to where the body settles, compared with the range that it has seen.

import diffusion { Problem, solve }
import math { pi }
import ../src/samples { steel, unit_layer }

test "a slab loses all but a trace of its solute when the series says" {
  problem = Problem { layers: [unit_layer(1.0)], outer: :held(:constant(0.0)) }
  left = each(1e-9, 1e-6)
  crossing = solve(problem, [each(10.0, 1e9)], [:falls_to(:at(0.0), left)]).crossings[0]
  expect crossing is some(time) and time.is_near((4.0 / pi / left).ln() * 4.0 / (pi * pi), 0.01)
}

test "a small change long after a large one is timed, however long the run" {
  problem = Problem { layers: [steel(850.0)], outer: :held(:steps([(0.0, 30.0), (1e4, 29.95)])) }
  crossing = solve(problem, [each(2e4, 1e9)], [:falls_to(:at(0.0), 29.975)]).crossings[0]

  // A slab's far side is halfway there at a Fourier number of 0.3787.
  expect crossing is some(time) and time.is_near(1e4 + 79.3, 0.2)
}
