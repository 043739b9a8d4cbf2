// Steps that the solver chooses for itself.

import diffusion { Change, Layer, Material, Problem, Schedule, Steps, solve }
import math { pi }
import ../src/samples { are_near, material_of, melting_at, unit_layer }
import ./helpers/drawn { DrawnMelting, DrawnProblem, Level, Power }

fn quench(from: F64, to: F64) -> Problem {
  Problem { layers: [unit_layer(from)], outer: :held(:constant(to)) }
}

test "the error follows the tolerance, whatever the units" {
  (from, span) = each((0.0, 1e-12), (0.0, 1.0), (1000.0, -1.0), (0.0, 1e12))
  tolerance = each(1e-3, 1e-5)
  problem = quench(from, from + span)
  found = solve(problem, [0.3], steps: :adaptive(tolerance)).profiles[0].values
  fine = solve(problem, [0.3], steps: :fixed(1e-4)).profiles[0].values
  expect are_near(found, fine, tolerance * span.abs())
}

test "one run covers a millisecond and an age" {
  problem = Problem { layers: [unit_layer(cells: 400)], inner: :held(:constant(1.0)) }
  solution = solve(problem, [1e30, 1e-3])
  expect solution.profiles[0].values.all(value => value.is_near(1.0, 1e-12))
  early = solution.grid.cells.map(cell => (cell.center() / (2.0 * 1e-3.sqrt())).erfc())
  expect are_near(solution.profiles[1].values, early, 5e-4)
  expect solution.step_count < 2000
}

test "a daily swing fades with depth as it should" {
  // With this period, the swing falls by a factor of e over each 0.1 of depth.
  period = pi / 100.0
  swing = List.filled_by(2001, i => (period * F64(i) / 100.0, (2.0 * pi * F64(i) / 100.0).sin()))
  layer = Layer { ..unit_layer(cells: 205), spacing: each(diffusion.Spacing.all) }
  problem = Problem { layers: [layer], inner: :held(:linear(swing)) }
  profile = solve(problem, [20.0 * period]).profiles[0]
  expect profile.measure(:at(0.1)).is_near((-1.0).exp() * (-1.0).sin(), 2e-3)
}

test "a source that ramps up from nothing gets going" {
  layer = Layer { ..unit_layer(cells: 4), source: :linear([(0.0, 0.0), (2.0, 2.0)]) }
  solution = solve(Problem { layers: [layer] }, [2.0])
  expect solution.profiles[0].values[0].is_near(2.0, 1e-9)
  expect solution.step_count < 5000
}

test "a late shock to a foil that's quicker than the clock is passed" {
  foil = Layer { ..unit_layer(), thickness: 1e-6, material: material_of(1e3) }
  problem = Problem { layers: [foil, unit_layer()], inner: :held(:steps([(0.0, 0.0), (1e6, 1.0)])) }
  late = solve(problem, [1e6 + 0.3]).profiles[0]
  early = solve(Problem { ..problem, inner: :held(:constant(1.0)) }, [0.3]).profiles[0]
  expect are_near(late.values, early.values, 1e-4)
}

test "asking for more times hardly changes the answer" (drawn: DrawnProblem) {
  problem = drawn.build(is_passive: true)

  // The steps' errors add up, and a jump in conductivity magnifies them, so this leaves room.
  steps = Steps.adaptive(1e-5)
  alone = solve(problem, [9.5], steps: steps).profiles[0]
  among = solve(problem, List.filled_by(96, i => 9.5 - F64(i) / 10.0), steps: steps).profiles[0]
  expect are_near(alone.values, among.values, 5e-3)
}

test "an error that the liquid's large capacity hides doesn't spoil the solid" {
  melting = melting_at(-1.0, latent_heat: 0.01, liquid_specific_heat: 100.0)
  layer = Layer {
    ..unit_layer(cells: 6),
    material: Material { ..material_of(1.0), melting },
    initial: :linear(3.0, -3.0),
    contact_resistance: 10.0,
  }

  chill = Change { time: 8.0, side: :outer, boundary: :convective(100.0, :constant(-5.0)) }
  problem = Problem { layers: [unit_layer(cells: 1), layer], changes: [chill] }
  fine = solve(problem, [9.5], steps: :adaptive(1e-7)).profiles[0]
  expect are_near(solve(problem, [9.5]).profiles[0].values, fine.values, 1e-3)
}

test "a bad tolerance is refused" {
  expect solve(quench(0.0, 1.0), [1.0], steps: :adaptive(each(0.0, F64.nan()))) fails :invalid(
    "steps.adaptive",
    :positive,
  )
}

test "a step doesn't skip the moment when a surface melts" {
  melting = melting_at(-1.0, liquid_conductivity: 0.1)
  layer = Layer {
    ..unit_layer(cells: 1),
    thickness: 100.0,
    material: Material { ..material_of(100.0), melting },
  }

  thaw = Schedule.linear([(1.0, -2.0), (11.0, 1.0)])
  problem = Problem { shape: :sphere, inner_position: 1.0, layers: [layer], outer: :held(thaw) }
  fine = solve(problem, [9.5], steps: :fixed(1e-3)).profiles[0]
  expect are_near(solve(problem, [9.5]).profiles[0].values, fine.values, 2e-4)
}

test "a step doesn't skip the moment when a cell begins to melt" {
  melting = melting_at(-1.0, liquid_conductivity: 100.0)
  layer = Layer {
    thickness: 100.0,
    material: Material { ..material_of(1.0, 0.1), melting },
    initial: :linear(-3.0, -4.0),
    cells: 2,
    contact_resistance: 100.0,
  }

  problem = Problem {
    layers: [Layer { ..unit_layer(cells: 1), thickness: 10.0 }, layer],
    outer: :convective(10.0, :constant(0.0)),
  }

  fine = solve(problem, [9.5], steps: :fixed(1e-3)).profiles[0]
  expect are_near(solve(problem, [9.5]).profiles[0].values, fine.values, 4e-4)
}

test "a body that rests at its melting point gets going when it's heated" {
  melting =
    melting_at(2.0, latent_heat: 100.0, liquid_conductivity: 100.0, liquid_specific_heat: 10.0)
  wax = Layer {
    ..unit_layer(2.0, 2),
    thickness: 100.0,
    material: Material { ..material_of(0.1, 10.0), melting },
    source: :constant(2.0),
  }

  metal = Layer {
    ..unit_layer(2.0, 1),
    thickness: 10.0,
    material: material_of(100.0, 100.0),
    source: :linear([(0.0, 2.0), (10.0, 3.0)]),
  }

  solution = solve(Problem { layers: [wax, metal] }, [10.0], max_steps: 2000)
  expect solution.profiles[0].ledger.stored().is_near(2250.0, 1e-6)
}

test "a step doesn't skip the quick warming that comes before a slow melt" {
  melting = melting_at(1.0, liquid_conductivity: 0.1)
  core = Layer { ..unit_layer(cells: 1), thickness: 100.0 }
  shell = Layer { ..unit_layer(-1.5, 1), material: Material { ..material_of(10.0, 0.01), melting } }
  problem = Problem { shape: :cylinder, layers: [core, shell], outer: :held(:constant(4.0)) }
  fine = solve(problem, [1.0], steps: :fixed(1e-4)).profiles[0]
  expect are_near(solve(problem, [1.0]).profiles[0].melted, fine.melted, 2e-4)
}

// With one cell, no neighbor's error can shorten the step for it.
test "a change of phase is followed, however early in the run it comes" (
  drawn: DrawnMelting,
  solid: (Power, Power),
  values: (Level, Level),
) {
  (melting, capacity) = (drawn.build(), 10.0.powi(solid.1))
  material = Material { ..material_of(10.0.powi(solid.0), capacity), melting }
  problem = Problem {
    layers: [Layer { ..unit_layer(F64(values.0), 1), material }],
    outer: :held(:constant(F64(values.1))),
  }

  // The heat of melting, and of the widest change in value that can be drawn.
  scale = material.density
    * (melting.latent_heat + 10.0 * max(material.specific_heat, melting.liquid_specific_heat))
  for expected in solve(problem, List.filled_by(20, i => 1e-7 * 4.0.powi(i))).profiles {
    found = solve(problem, [expected.time]).profiles[0]
    expect found.ledger.stored().is_near(expected.ledger.stored(), 1e-3 * scale)
  }
}

test "a step doesn't skip quick cooling that ends just short of freezing" {
  melting = melting_at(1.0, latent_heat: 10.0, liquid_specific_heat: 0.01)
  layer = Layer { ..unit_layer(4.0, 1), material: Material { ..material_of(1.0, 0.1), melting } }
  problem = Problem { layers: [layer], outer: :held(:constant(-1.0)) }

  // It gives up 0.06 with a time constant of 0.01, and then 4 in each unit of time.
  time = 1.6777216
  lost = 0.06 + 4.0 * (time - 0.01 * 2.5.ln())
  expect solve(problem, [time]).profiles[0].ledger.stored().is_near(-lost, 1e-3)
}

test "a liquid at rest gets going on a slow ramp, though its solid has next to no capacity" {
  melting =
    melting_at(-5.0, latent_heat: 0.01, liquid_conductivity: 100.0, liquid_specific_heat: 100.0)
  material = Material { ..material_of(0.01, 0.01), melting }
  problem = Problem {
    layers: [Layer { ..unit_layer(cells: 4), thickness: 0.01, material }],
    inner: :convective(100.0, :constant(0.0)),
    outer: :convective(0.01, :linear([(0.0, 0.0), (2.5e5, 4.0)])),
  }

  expect solve(problem, [1.0], max_steps: 5000) succeeds
}
