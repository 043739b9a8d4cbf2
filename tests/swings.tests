// False oscillations that stay inside the body's range of values.

import diffusion { Boundary, Exposure, Layer, Material, Problem, Profile, Schedule, Shape, solve }
import math { tau }
import ../src/samples { foam, material_of, melting_at, sheet, steel, unit_layer }
import ./helpers/drawn { DrawnProblem, Level, Power }
import ./helpers/drawn_radiant { DrawnRadiant }

// How often the numbers change direction, leaving out moves of no more than `noise`.
fn count_turns(numbers: [F64], noise: F64) -> Int {
  var turns = 0, was_rising: Bool? = none, last = numbers[0]
  for number in numbers {
    if number.is_near(last, noise) { continue }
    if was_rising == (number < last) { turns += 1 }
    was_rising = number > last
    last = number
  }

  turns
}

expect count_turns([0.0, 2.0, 1.9, 3.0, 1.0, 0.0, 4.0], 0.5) == 2

fn each_five_minutes(problem: Problem) -> List<Profile> {
  solve(problem, List.filled_by(12, i => 300.0 * F64(i + 1)), steps: :fixed(300.0)).profiles
}

test "quenched steel doesn't oscillate behind colder foam" {
  sign = each(1.0, -1.0)
  lagging = sheet(foam, 0.5, 0.0)
  bath = Boundary.held(:constant(30.0 * sign))
  flows = each(
    each_five_minutes(Problem { layers: [lagging, sheet(steel, 0.05, 850.0 * sign)], outer: bath })
      .map(profile => profile.flows[2] * sign),
    each_five_minutes(Problem { layers: [sheet(steel, 0.05, 850.0 * sign), lagging], inner: bath })
      .map(profile => -profile.flows[0] * sign),
  )

  // The flow does change its sign once, when the bath begins to warm the foam.
  expect count_turns(flows, 0.0) == 0
  expect flows[4] > 0.0 and flows[11].is_near(-5.8, 0.1)
}

test "quenched steel doesn't oscillate about where a source holds it" {
  plate = Layer {
    ..sheet(steel, 0.05, 850.0),
    source: :constant(each(-1e5, -1e-9, 1e5)),
    cells: each(1, 50),
  }

  profiles = each_five_minutes(Problem { layers: [plate], outer: :held(:constant(30.0)) })
  expect count_turns(profiles.map(profile => profile.faces[0].inner), 1e-10) == 0
}

test "a flow doesn't oscillate on a ramp, where no value need turn" {
  bath = Schedule.linear([(0.0, 30.0), (3600.0, each(-270.0, 29.0, 31.0, 330.0))])
  profiles = each_five_minutes(Problem { layers: [sheet(steel, 0.05, 850.0)], outer: :held(bath) })
  expect count_turns(profiles.map(profile => profile.flows[1]), 1e-6) == 0
}

test "the real turns of a daily wave aren't damped" {
  wave =
    Schedule.linear(List.filled_by(241, hour => (F64(hour) / 24.0, (tau * F64(hour) / 24.0).sin())))
  problem = Problem { layers: [unit_layer(), unit_layer()], outer: :convective(10.0, wave) }
  expect solve(problem, [10.0], steps: :fixed(each(1.0, 0.25) / 24.0)).damped_step_count == 2
}

// The inner side stays cool, so the body settles well inside its range.
fn expect_only_warming(shape: Shape, layers: [Layer], rest: F64, films: (F64, F64)) {
  warming = Schedule.linear([(3.0, rest), (3.0 + each(0.0, 0.6, 1.0, 3.0), rest + 5.0)])
  problem = Problem {
    shape,
    inner_position: 1.0,
    layers: layers.map(layer => Layer { ..layer, initial: :uniform(rest) }),
    inner: :convective(films.0, :constant(rest)),
    outer: :convective(films.1, warming),
  }

  profiles = solve(problem, List.filled_by(12, i => F64(i)), steps: :fixed(1.0)).profiles
  for n in 1..profiles.size {
    for i, value in profiles[n].values { expect value >= profiles[n - 1].values[i] - 1e-9 }
  }
}

test "a body at rest never cools anywhere when its surroundings only warm" (
  drawn: DrawnProblem,
  rest: Level,
  films: (Power, Power),
) {
  layers = drawn.build(is_passive: true).layers
  expect_only_warming(drawn.shape, layers, F64(rest), (10.0.powi(films.0), 10.0.powi(films.1)))
}

fn melter(
  point: F64,
  latent_heat: F64,
  liquid: (F64, F64),
  solid: Material = material_of(1.0),
) -> Layer {
  melting = melting_at(point, latent_heat, liquid.0, liquid.1)
  Layer { ..unit_layer(cells: 1), material: Material { ..solid, melting } }
}

test "a cell that finishes melting doesn't run ahead of a ramp" {
  expect_only_warming(
    :cylinder,
    [Layer { ..melter(0.0, 1.0, (1.0, 0.1)), thickness: 0.1 }],
    0.0,
    (1.0, 1.0),
  )
}

test "a cell that finished melting a step ago doesn't run ahead of a ramp" {
  expect_only_warming(
    :sphere,
    [Layer { ..melter(0.0, 100.0, (1.0, 1.0)), thickness: 0.1 }],
    0.0,
    (10.0, 10.0),
  )
}

test "a cell doesn't overshoot when its neighbor begins to melt" {
  layer = Layer { ..melter(1.0, 10.0, (1.0, 1.0)), cells: 2, contact_resistance: 100.0 }
  expect_only_warming(:slab, [unit_layer(cells: 1), layer], 0.0, (1.0, 1.0))
}

test "a cell doesn't overshoot when its face melts" {
  material = material_of(10.0, 0.1)
  shell = Layer { ..melter(3.0, 1.0, (0.1, 1.0), material), contact_resistance: 1.0 }
  expect_only_warming(
    :cylinder,
    [Layer { ..unit_layer(cells: 1), material }, shell],
    0.0,
    (10.0, 10.0),
  )
}

test "a swing in a liquid of little capacity isn't taken for rounding" {
  thick = Layer { ..melter(2.0, 1.0, (10.0, 0.01), material_of(1.0, 100.0)), thickness: 10.0 }
  expect_only_warming(:slab, [melter(3.0, 1.0, (0.01, 1.0)), thick], 3.0, (1.0, 10.0))
}

fn radiating(seen: Schedule, emissivity: F64 = 1.0) -> Boundary {
  :exposed(Exposure { coefficient: 0.0, fluid: :constant(0.0), emissivity, seen })
}

// Radiation is far weaker once the plate has cooled, so an overshoot would be slow to come back.
test "a plate isn't carried below what it sees, though a colder layer widens the range" {
  (seen, length) = (each(10.0, 100.0, 300.0, 600.0), 10.0 * 1.2.powi(each(0..50)))
  colder = Layer { ..sheet(steel, 0.05, 0.0), cells: 1 }
  plate = Layer { ..sheet(steel, 0.002, 1000.0), cells: 2, contact_resistance: 1e30 }

  // The fire dies down slowly enough that this isn't an abrupt change.
  fire = Schedule.linear([(2.0 * length, 1000.0), (each(2.6, 3.0) * length, seen)])
  problem = Problem { layers: [colder, plate], outer: radiating(fire), scale: :kelvin }
  times = List.filled_by(9, i => length * F64(i))
  for profile in solve(problem, times, steps: :fixed(length)).profiles {
    expect profile.faces[1].outer >= seen - 1e-9
  }
}

test "a radiating body at rest only follows what it sees, up or down" (
  drawn: DrawnRadiant,
  levels: (Level, Level),
  film: Power?,
  length: Power,
) {
  (rest, end) = (drawn.temperature(F64(levels.0)), drawn.temperature(F64(levels.1)))
  step = 10.0.powi(length)
  seen = Schedule.linear([(3.0 * step, rest), ((3.0 + each(0.0, 0.6, 1.0, 3.0)) * step, end)])
  problem = Problem {
    shape: drawn.plain.shape,
    inner_position: 1.0,
    layers: drawn.build(is_passive: true).layers
      .map(layer => Layer { ..layer, initial: :uniform(rest) }),
    inner: :convective(film.map(power => 10.0.powi(power)) else 0.0, :constant(rest)),
    outer: radiating(seen),
    scale: drawn.scale,
  }

  profiles = solve(problem, List.filled_by(12, i => F64(i) * step), steps: :fixed(step)).profiles
  sign = if end < rest { -1.0 } else { 1.0 }
  for n in 1..profiles.size {
    for i, value in profiles[n].values {
      expect sign * (value - profiles[n - 1].values[i]) >= -1e-7
    }
  }
}

test "a hot plate never ends up colder than the one that it warms across a gap" {
  (cold, ratio, length) = (each(0.0, 300.0), each(0.01, 1.0, 100.0), 1.3.powi(each(0..50)))
  plate = Layer { ..sheet(steel, 0.002, cold), cells: 2 }

  // The heater fades slowly enough that this isn't an abrupt change.
  fading = Schedule.linear([(2.0 * length, 1e9 / length), (2.6 * length, 0.0)])
  layers = [
    Layer { ..plate, source: fading },
    Layer { ..plate, thickness: 0.002 * ratio, contact_resistance: 1e30, contact_emissivity: 1.0 },
  ]
  times = List.filled_by(10, i => length * F64(i))
  for profile in solve(Problem { layers, scale: :kelvin }, times, steps: :fixed(length)).profiles {
    expect profile.faces[0].outer >= profile.faces[1].inner - 1e-9
  }
}

test "radiation that really turns round twice a day has at most one damped step each time" {
  sky = Schedule.linear(
    List.filled_by(241, hour => (F64(hour) / 24.0, 280.0 + 20.0 * (tau * F64(hour) / 24.0).sin()))
  )
  problem = Problem { layers: [unit_layer(280.0)], outer: radiating(sky), scale: :kelvin }
  expect solve(problem, [10.0], steps: :fixed(1.0 / 24.0)).damped_step_count <= 2 + 20
}
