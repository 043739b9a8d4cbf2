// Flows while a source or a flux ramps, and afterward.

import diffusion { Layer, Problem, solve }
import ../src/samples { sheet }

test "a heated panel's flow is right at the top of a ramp, and at the bottom" {
  (from, to, expected) = each((0.0, 2e5, 191.0), (2e5, 0.0, -9.0))
  panel = Problem {
    layers: [
      Layer { ..sheet(:foam, 0.1, 0.0), initial: :linear(-10.0, 20.0) },
      Layer { ..sheet(:aluminum, 0.001, 20.0), source: :linear([(0.0, from), (3600.0, to)]) },
    ],
    inner: :held(:constant(-10.0)),
    outer: :held(:constant(20.0)),
  }

  expect solve(panel, [3600.0]).profiles[0].flows[2].is_near(expected, 2.0)
}

test "a ramped flux comes out of a plate that was quenched long before" {
  plate = Problem {
    layers: [sheet(:steel, 0.005, 800.0)],
    inner: :flux(:linear([(600.0, 0.0), (4200.0, 1000.0)])),
    outer: :held(:constant(20.0)),
  }

  expect solve(plate, [4200.0]).profiles[0].flows[1].is_near(999.7, 10.0)
}
