// Whole problems as a user would pose them, each with its known answer.

import diffusion { Layer, Material, Problem, Schedule, solve }
import ../src/samples {
  are_near, carried_on, foam, ice, is_near, is_near_by_share, sheet, skin, steel, unit_layer, wood,
}

test "a solute passes through a membrane, and fills it by its partition" {
  material = Material.for_solute(1e-10, partition: 2.0)
  membrane = Problem {
    layers: [Layer { thickness: 0.001, material, initial: :uniform(0.0) }],
    inner: :held(:constant(1.0)),
    outer: :held(:constant(0.0)),
  }

  profile = solve(membrane, [50_000.0]).profiles[0]
  expect are_near(profile.flows, [2e-7, 2e-7], 1e-4 * 2e-7)
  expect is_near_by_share(profile.ledger.stored(), 0.001, 1e-4)
  expect is_near_by_share(profile.ledger.outer().lost, 0.0096667, 1e-4)
}

test "a lagged pipe settles between the water and the air" {
  pipe = Problem {
    shape: :cylinder,
    inner_position: 0.05,
    layers: [sheet(steel, 0.005, 20.0), sheet(foam, 0.03, 20.0)],
    inner: :convective(1000.0, :constant(90.0)),
    outer: :convective(10.0, :constant(20.0)),
  }

  profile = solve(pipe, [1e6]).profiles[0]
  expect are_near(profile.flows, List.filled(3, 27.9978), 1e-4)
  expect profile.measure(:outer_face(1)).is_near(25.2423, 1e-4)
  expect profile.measure(:at(0.07)).is_near(54.0809, 1e-4)
}

test "all the heat that leaks into a flask crosses its gap as radiation" {
  jacket = Layer {
    ..sheet(steel, 0.002, 293.0),
    contact_resistance: 1e30,
    contact_emissivity: 0.02,
  }

  flask = Problem {
    shape: :sphere,
    inner_position: 0.1,
    layers: [sheet(steel, 0.002, 77.0), jacket],
    inner: :held(:constant(77.0)),
    outer: :held(:constant(293.0)),
    scale: :kelvin,
  }

  profile = solve(flask, [1000.0]).profiles[0]
  expect are_near(profile.flows, List.filled(3, -1.08754), 1e-5)
  expect profile.radiation[1].is_near(-1.08754, 1e-5)
  expect profile.radiation[0] == 0.0 and profile.radiation[2] == 0.0
}

test "a hand on hot wood reads the same when its run is carried on" {
  var problem = Problem { layers: [sheet(skin, 0.02, 33.0), sheet(wood, 0.005, 80.0)] }
  first = solve(problem, [60.0])
  reading = first.profiles[0].measure(:outer_face(0))
  expect reading.is_near(42.21, 0.02)

  problem.layers = carried_on(problem.layers, first.grid, first.profiles[0].values)
  later = solve(problem, [0.0, 240.0]).profiles
  expect later[0].measure(:outer_face(0)).is_near(reading, 1e-6)
  expect later[1].measure(:outer_face(0)).is_near(38.23, 0.02)
}

test "a pulsed source turns ice to slush, with no front" {
  source = Schedule.repeating(400.0, :steps([(0.0, 334e3), (100.0, 0.0)]))
  block = Layer { ..sheet(ice, 0.01, 0.0), source }
  solution = solve(Problem { layers: [block] }, [1200.0], [:rises_to(:melted(0), 0.25)])
  expect is_near(solution.crossings[0], 850.0, 0.001)

  profile = solution.profiles[0]
  expect profile.measure(:melted(0)).is_near(0.3, 1e-6)
  expect profile.measure(:highest(0)).is_near(0.0, 1e-6)
  expect profile.ledger.layers[0].latent.is_near(1_002_000.0, 0.01)
  expect profile.fronts.is_empty()
}

fn drained_from(start: F64) -> Problem {
  material = Material { conductivity: 1.0, density: 1.0, specific_heat: 1.0 }
  Problem { layers: [Layer { ..unit_layer(start), material }], outer: :held(:constant(0.0)) }
}

test "a tiny start halves in the same time as any other" {
  start = each(1.0, 1e-150)
  crossing = solve(drained_from(start), [1.0], [:falls_to(:at(0.0), start / 2.0)]).crossings[0]
  expect is_near(crossing, 0.3787, 0.0002)
}

test "a start that's tinier still is exactly 0" {
  expect solve(drained_from(1e-210), [0.0]).profiles[0].values.all(value => value == 0.0)
}

test "a failure says in words what's wrong" {
  plate = sheet(steel, 0.01, 20.0)
  expect solve(Problem { layers: [plate, Layer { ..plate, thickness: 0.0 }] }, [4.0]) fails refusal
    and "{refusal}" == "layers[1].thickness must be finite and above 0"
  expect solve(Problem { layers: [plate] }, [4.0], steps: :fixed(1.0), max_steps: 3) fails failure
    and "{failure}" == "max_steps was used up at time 3"
}

test "a run whose only time is 0 needs no steps" {
  expect solve(Problem { layers: [sheet(steel, 0.01, 20.0)] }, [0.0], max_steps: 0) succeeds
}
