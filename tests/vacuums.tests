// Contacts with a vast resistance, which should act as insulated surfaces.

import diffusion { Boundary, Change, Exposure, Layer, Problem, Schedule, solve }
import ../src/samples { ice, sheet }

fn flask(contact_resistance: F64, source: F64) -> Problem {
  Problem {
    layers: [
      Layer {
        thickness: 0.02,
        material: ice(),
        initial: :uniform(-18.0),
        source: :constant(source),
      },
      Layer { ..sheet(:steel, 0.001, -18.0), contact_resistance },
    ],
  }
}

test "heated ice in a flask reaches its melting point on time" {
  problem = flask(each(1e30, 1e12), 1e5)
  crossing = solve(problem, [5000.0], [:rises_to(:at(0.0), 0.0)]).crossings[0]
  expect crossing is some(time) and time.is_near(378.0, 0.378)
}

test "so does its middle, under a flux that comes later" {
  problem = Problem {
    ..flask(each(1e30, 1e12), 0.0),
    changes: [Change { time: 100.0, side: :inner, boundary: :flux(:constant(2000.0)) }],
  }

  crossing = solve(problem, [1e4], [:rises_to(:at(0.01), 0.0)]).crossings[0]
  expect crossing is some(time) and time.is_near(2454.0, 24.54)
}

test "a sink in a flask fails the run when it drags a radiating face below absolute zero" {
  seen = Schedule.constant(300.0)
  problem = Problem {
    layers: [
      Layer { ..sheet(:steel, 0.01, 300.0), source: :constant(-5e5) },
      Layer { ..sheet(:steel, 0.001, 300.0), contact_resistance: 1e30 },
    ],
    inner: Boundary.exposed(Exposure { coefficient: 0.0, fluid: seen, emissivity: 0.9, seen }),
    scale: :kelvin,
  }

  expect solve(problem, [1e4]) fails :below_absolute_zero(time) and time.is_near(2423.0, 24.23)
}
