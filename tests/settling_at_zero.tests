// Bodies that settle at 0, where a float has far more digits than it has at any other value.

import diffusion {
  Boundary, Exposure, Layer, Problem, Schedule, Shape, Steps, TemperatureScale, solve,
}
import ../src/samples { are_near, carried_on, glass, sheet, steel }
import ./helpers/drawn { Count, Level, Stuff }

fn is_at_zero(values: [F64]) -> Bool { values.all(value => value.abs() < 1e-6) }

test "a double window settles in air at 0 °C, with a month of hourly profiles" {
  pane = sheet(glass, 0.004, 20.0)
  window = Problem {
    layers: [pane, Layer { ..pane, contact_resistance: 0.17, contact_emissivity: 0.8 }],
    inner: :convective(8.0, :constant(0.0)),
    outer: :convective(25.0, :constant(0.0)),
    scale: :celsius,
  }

  profiles = solve(window, List.filled_by(720, i => 3600.0 * F64(i + 1))).profiles
  expect is_at_zero(profiles[719].values)
}

test "so does an exposed plate, with fixed steps" {
  air = Schedule.constant(0.0)
  outer = Boundary.exposed(Exposure { coefficient: 25.0, fluid: air, emissivity: 0.9, seen: air })
  plate = Problem { layers: [sheet(steel, 0.01, 20.0)], outer, scale: :celsius }
  expect is_at_zero(solve(plate, [720.0 * 3600.0], steps: :fixed(1800.0)).profiles[0].values)
}

type Skin = held | film | exposed

// Two sheets in surroundings that are all at one temperature.
data DrawnRest {
  shape: Shape,
  stuffs: (Stuff, Stuff),
  cells: Count,
  warmth: (Level, Level),
  skin: Skin,
  has_gap: Bool,
}

fn DrawnRest.build(self, scale: TemperatureScale, rest: F64) -> Problem {
  air = Schedule.constant(rest)
  core = Layer {
    ..sheet(@stuffs.0.material, 0.004, rest + 4.0 * F64(@warmth.0).abs()),
    cells: @cells,
  }

  shell = Layer {
    ..sheet(@stuffs.1.material, 0.002, rest + 4.0 * F64(@warmth.1).abs()),
    cells: @cells,
    contact_resistance: 0.1,
    contact_emissivity: if @has_gap { 0.8 } else { 0.0 },
  }

  outer: Boundary = match @skin {
    :held => :held(air)
    :film => :convective(25.0, air)
    :exposed => :exposed(Exposure { coefficient: 25.0, fluid: air, emissivity: 0.9, seen: air })
  }

  Problem { shape: @shape, layers: [core, shell], outer, scale }
}

test "settling at 0 gives the answers of the other scale, for about as much work" (
  drawn: DrawnRest,
  is_absolute: Bool,
  is_fixed: Bool,
) {
  (scale, other, rest) = if is_absolute {
    (TemperatureScale.kelvin, TemperatureScale.celsius, -273.15)
  } else {
    (TemperatureScale.celsius, TemperatureScale.kelvin, 273.15)
  }

  times = List.filled_by(600, i => 1e5 * F64(i)) + [100.0]
  steps = if is_fixed { Steps.fixed(1e5) } else { Steps.adaptive(1e-4) }
  found = solve(drawn.build(scale, 0.0), times, steps: steps)
  expected = solve(drawn.build(other, rest), times, steps: steps)
  for i, profile in found.profiles {
    expect are_near(profile.values.map(value => value + rest), expected.profiles[i].values, 1e-3)

    // A processor takes many times as long over a float that's smaller than this.
    expect profile.values.all(value => value == 0.0 or value.abs() >= F64.smallest_normal())
  }

  // A damped step costs two or three, since an accurate one is tried first.
  work = found.step_count + found.damped_step_count
  expect work < expected.step_count + expected.damped_step_count + 200
}

test "it gets to 0 °C in runs that each carry on from the last" (drawn: DrawnRest) {
  var problem = DrawnRest { ..drawn, skin: :exposed }.build(:celsius, 0.0)
  for _ in 0..200 {
    solution = solve(problem, [1e5], steps: :fixed(1e5))
    problem.layers = carried_on(problem.layers, solution.grid, solution.profiles[0].values)
  }

  expect is_at_zero(solve(problem, [1e5]).profiles[0].values)
}
