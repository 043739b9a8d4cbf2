// Surfaces that meet a flux or a film, and cross a threshold before heat has soaked far in.

import diffusion { Boundary, Change, Layer, Material, Problem, solve }

test "wood's surface gets to 300 when the closed form says, under a flux and in a hot gas" {
  wood = Material { conductivity: 0.12, density: 500.0, specific_heat: 1500.0 }
  (inner, expected) = each(
    (Boundary.flux(:constant(40_000.0)), 3.464),
    (Boundary.convective(50.0, :constant(800.0)), 7.363),
  )

  layer = Layer { thickness: 0.1, material: wood, initial: :uniform(20.0) }
  threshold = diffusion.Threshold.rises_to(:inner_face(0), 300.0)
  crossing = solve(Problem { layers: [layer], inner }, [each(10.0, 1e6)], [threshold]).crossings[0]
  expect crossing is some(time) and time.is_near(expected, 0.05 * expected)
}

test "concrete's outer surface takes its time over a flux that comes later" {
  concrete = Material { conductivity: 1.4, density: 2300.0, specific_heat: 880.0 }
  problem = Problem {
    layers: [Layer { thickness: 0.3, material: concrete, initial: :uniform(20.0) }],
    changes: [Change { time: 100.0, side: :outer, boundary: :flux(:constant(50_000.0)) }],
  }

  crossing = solve(problem, [each(200.0, 1e6)], [:rises_to(:outer_face(0), 100.0)]).crossings[0]
  expect crossing is some(time) and time.is_near(105.70, 0.29)
}
