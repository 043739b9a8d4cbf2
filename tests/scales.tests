// Bodies that settle at 0, where a float has far more digits than it has at any other value.

import diffusion { Boundary, Exposure, Layer, Problem, Schedule, solve }
import ../src/samples { sheet }

fn is_at_zero(values: [F64]) -> Bool { values.all(value => value.abs() < 1e-6) }

test "a double window settles in air at 0 °C, with a month of hourly profiles" {
  pane = sheet(:glass, 0.004, 20.0)
  window = Problem {
    layers: [pane, Layer { ..pane, contact_resistance: 0.17, contact_emissivity: 0.8 }],
    inner: :convective(8.0, :constant(0.0)),
    outer: :convective(25.0, :constant(0.0)),
    scale: :celsius,
  }

  profiles = solve(window, List.filled_by(720, i => 3600.0 * F64(i + 1))).profiles
  expect is_at_zero(profiles[719].values)
}

test "so does an exposed plate, with fixed steps" {
  air = Schedule.constant(0.0)
  outer = Boundary.exposed(Exposure { coefficient: 25.0, fluid: air, emissivity: 0.9, seen: air })
  plate = Problem { layers: [sheet(:steel, 0.01, 20.0)], outer, scale: :celsius }
  expect is_at_zero(solve(plate, [720.0 * 3600.0], steps: :fixed(1800.0)).profiles[0].values)
}
