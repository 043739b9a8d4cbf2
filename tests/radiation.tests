// Worked cases of radiation: a plate, a roast, a fire, a sunlit board, a frost and a cavity.

import diffusion {
  Boundary, Change, Exposure, Failure, Layer, Need, Probe, Problem, Schedule, Steps,
  TemperatureScale, solve,
}
import ../src/samples {
  are_near, beef, concrete, copper, ice, is_near_by_share, sheet, steel, wood,
}

// It sees the fluid's own temperature.
fn bathed(coefficient: F64, emissivity: F64, fluid: Schedule) -> Exposure {
  Exposure { coefficient, fluid, emissivity, seen: fluid }
}

fn plate(start: F64, seen: F64, scale: TemperatureScale = :kelvin) -> Problem {
  Problem {
    layers: [sheet(copper, 0.001, start)],
    outer: :exposed(bathed(0.0, 0.8, :constant(seen))),
    scale,
  }
}

test "a plate cools into the void in the same time in either scale" {
  (problem, target) = each((plate(1000.0, 0.0), 500.0), (plate(726.85, -273.15, :celsius), 226.85))
  crossings = solve(problem, [each(200.0, 1e12)], [:falls_to(:outer_face(0), target)]).crossings
  expect is_near_by_share(crossings[0], 177.44, 0.002)
}

test "long steps bring a plate steadily down to what it sees" {
  times = List.filled_by(11, i => 1e4 * F64(i))
  profiles = solve(plate(1000.0, 300.0), times, steps: :fixed(1e4)).profiles
  for n in 1..profiles.size {
    for i, value in profiles[n].values {
      expect 300.0 - 1e-11 <= value <= profiles[n - 1].values[i] + 1e-11
    }
  }

  expect profiles[10].values.all(value => value.is_near(300.0, 0.01))
}

test "a sink that drags a plate below absolute zero fails the run, in the step where it does" {
  (cooled, zero) = each((plate(300.0, 0.0), 0.0), (plate(26.85, -273.15, :celsius), -273.15))
  problem = Problem { ..cooled, layers: [Layer { ..cooled.layers[0], source: :constant(-1e6) }] }
  expect solve(problem, [900.0]).profiles[0].faces[0].outer > zero

  expect solve(problem, [2000.0], steps: :fixed(10.0)) fails :below_absolute_zero(time)
    and 970.0 < time <= 980.0
  expect solve(problem, [2000.0]) fails :below_absolute_zero(time) and time.is_near(971.0, 1.0)
  expect "{Failure.below_absolute_zero(971.0)}"
    == "a radiating face fell below absolute zero at time 971"
}

fn roast(emissivity: F64 = 0.9) -> Problem {
  room = Boundary.exposed(bathed(5.0, emissivity, :constant(22.0)))
  Problem {
    shape: :sphere,
    layers: [sheet(beef, 0.06, 5.0)],
    outer: :exposed(bathed(8.0, emissivity, :constant(160.0))),
    changes: [Change { time: 4200.0, side: :outer, boundary: room }],
    scale: :celsius,
  }
}

test "a roast is done while it rests" {
  solution = solve(roast(), [4200.0, 1e4], [:rises_to(:at(0.0), 60.0)])
  profile = solution.profiles[0]
  expect profile.measure(:at(0.0)).is_near(45.57, 0.15)
  expect profile.faces[0].outer.is_near(117.60, 0.15)
  expect is_near_by_share(profile.ledger.outer().net(), 285.35e3, 0.003)
  expect is_near_by_share(profile.ledger.radiated[1], -174.09e3, 0.003)
  expect is_near_by_share(solution.crossings[0], 5035.0, 0.003)
}

test "a roast needs a scale just when it has an emissivity" {
  problem =
    each(roast(), Problem { ..roast(), changes: [] }, Problem { ..roast(), outer: :insulated })
  expect solve(Problem { ..problem, scale: none }, [1.0]) fails :invalid("scale", :named_scale)
  expect solve(roast(1.2), [1.0]) fails :invalid("outer.emissivity", :share)

  dull = Problem { ..roast(0.0), scale: none }
  expect solve(dull, [1e4]) succeeds
  crossings = solve(Problem { ..dull, changes: [] }, [1e4], [:rises_to(:at(0.0), 60.0)]).crossings
  expect is_near_by_share(crossings[0], 7577.0, 0.002)
}

test "a roast can't start below absolute zero, and a plate can't see anything there" {
  frozen = Problem { ..roast(), layers: [Layer { ..roast().layers[0], initial: :uniform(-300.0) }] }
  expect solve(frozen, [1.0]) fails :invalid("layers[0].initial", :temperature)
  void = Exposure { ..bathed(0.0, 0.8, :constant(0.0)), seen: :constant(-1.0) }
  expect solve(Problem { ..plate(1000.0, 0.0), outer: :exposed(void) }, [1.0]) fails :invalid(
    "outer.seen",
    :temperature,
  )
}

test "a fire soaks through a concrete wall" {
  wall = Problem {
    layers: [sheet(concrete, 0.1, 20.0)],
    inner: :exposed(bathed(25.0, 0.7, :linear([(0.0, 20.0), (600.0, 900.0)]))),
    outer: :exposed(bathed(4.0, 0.7, :constant(20.0))),
    scale: :celsius,
  }

  solution = solve(wall, [3600.0], [:rises_to(:at(0.025), 500.0), :rises_to(:outer_face(0), 160.0)])
  expect is_near_by_share(solution.crossings[0], 2258.0, 0.005)
  expect is_near_by_share(solution.crossings[1], 3323.0, 0.005)
  profile = solution.profiles[0]
  expect profile.faces[0].inner.is_near(844.3, 0.5) and profile.faces[0].outer.is_near(179.1, 0.5)
  expect is_near_by_share(profile.ledger.inner().net(), 84.93e6, 0.005)
  expect is_near_by_share(profile.ledger.radiated[0], 73.76e6, 0.005)
}

fn board(absorbed: F64) -> Problem {
  Problem {
    layers: [sheet(wood, 0.1, 20.0)],
    inner: :exposed(Exposure {
      ..bathed(10.0, 0.9, :constant(20.0)),
      absorbed: :constant(absorbed),
    }),
    scale: :celsius,
  }
}

test "wood only gets to 300 if it absorbs more than it can give back" {
  ignition = diffusion.Threshold.rises_to(:inner_face(0), 300.0)
  expect is_near_by_share(solve(board(20_000.0), [1e7], [ignition]).crossings[0], 29.04, 0.05)
  solution = solve(board(7000.0), [1e7], [ignition])
  expect solution.crossings[0] is none
  expect solution.profiles[0].values.all(value => value.is_near(279.98, 0.01))
}

test "water freezes under a cold sky, though the air is above 0" {
  puddle = Problem {
    layers: [sheet(ice, 0.005, 5.0)],
    outer: :exposed(Exposure { ..bathed(3.0, 0.95, :constant(2.0)), seen: :constant(-20.0) }),
    scale: :celsius,
  }

  solution = solve(puddle, [1e5], [:falls_to(:melted(0), 0.5), :falls_to(:melted(0), 0.0)])
  expect is_near_by_share(solution.crossings[0], 12_720.0, 0.01)
  expect is_near_by_share(solution.crossings[1], 24_360.0, 0.01)
  expect solution.profiles[0].values.all(value => value.is_near(-10.156, 0.01))
}

fn cavity(inner: F64, outer: F64) -> Problem {
  far = Layer { ..sheet(steel, 0.01, outer), contact_resistance: 0.2, contact_emissivity: 0.5 }
  Problem {
    layers: [sheet(steel, 0.01, inner), far],
    inner: :held(:constant(inner)),
    outer: :held(:constant(outer)),
    scale: :celsius,
  }
}

test "a cavity passes the same heat either way" {
  (problem, faces, sign) = each(
    (cavity(500.0, 20.0), [497.301, 22.699], 1.0),
    (cavity(20.0, 500.0), [22.699, 497.301], -1.0),
  )

  profile = solve(problem, [1e4]).profiles[0]
  expect are_near([profile.faces[0].outer, profile.faces[1].inner], faces, 0.001)
  expect are_near(profile.flows, List.filled(3, sign * 12_145.7), 0.1)
  expect profile.radiation[1].is_near(sign * 9772.7, 0.1)
  expect profile.radiation[0] == 0.0 and profile.radiation[2] == 0.0
}

test "a gap needs a resistance, a layer before it, a share and a scale" {
  wall = cavity(500.0, 20.0)
  (near, far) = (wall.layers[0], wall.layers[1])
  (problem, field, need) = each(
    (
      Problem { ..wall, layers: [near, Layer { ..far, contact_resistance: 0.0 }] },
      "layers[1].contact_emissivity",
      Need.no_gap,
    ),
    (
      Problem { ..wall, layers: [Layer { ..near, contact_emissivity: 0.5 }, far] },
      "layers[0].contact_emissivity",
      Need.no_gap,
    ),
    (
      Problem { ..wall, layers: [near, Layer { ..far, contact_emissivity: 1.2 }] },
      "layers[1].contact_emissivity",
      Need.share,
    ),
    (Problem { ..wall, scale: none }, "scale", Need.named_scale),
  )

  expect solve(problem, [1.0]) fails :invalid(found, wanted) and found == field and wanted == need
}

test "a stack of shields in a vacuum shares out the fourth powers evenly, in one long step" {
  shield = Layer { ..sheet(steel, 1e-6, each(0.0, 4.0, 3000.0)), cells: 2 }
  behind = Layer { ..shield, contact_resistance: 1e30, contact_emissivity: 0.02 }
  (inner, outer) = each((300.0, 0.0), (0.0, 300.0))
  stack = Problem {
    layers: [shield] + List.filled(40, behind),
    inner: :held(:constant(inner)),
    outer: :held(:constant(outer)),
    scale: :kelvin,
  }

  profile = solve(stack, [1e20], steps: :fixed(1e20)).profiles[0]
  for i, faces in profile.faces {
    expected = inner.powi(4) + (outer.powi(4) - inner.powi(4)) * F64(i) / 40.0
    expect faces.inner.powi(4).is_near(expected, 1e-9 * 300.0.powi(4))
  }
}

test "a plate at absolute zero warms to what it sees in one long step, in either scale" {
  (problem, seen) = each((plate(0.0, 300.0), 300.0), (plate(-273.15, 26.85, :celsius), 26.85))
  values = solve(problem, [1e12], steps: :fixed(1e12)).profiles[0].values
  expect values.all(value => value.is_near(seen, 1e-9))
}

test "a face that's kept far colder than what it sees keeps its digits, however long the run" {
  (cold, fire) = (plate(0.0, 1000.0), Boundary.held(:constant(1000.0)))
  shielded = Layer { ..cold.layers[0], contact_resistance: 1e30, contact_emissivity: 0.8 }
  hot = Layer { ..cold.layers[0], thickness: 1e-15, cells: 1, initial: :uniform(1000.0) }
  void = Boundary.held(:constant(0.0))
  (problem, probe) = each(
    (Problem { ..cold, inner: void }, Probe.outer_face(0)),
    (Problem { ..cold, inner: cold.outer, outer: void }, Probe.inner_face(0)),
    (Problem { ..cold, layers: [hot, shielded], inner: fire, outer: void }, Probe.inner_face(1)),
  )

  steps = each(Steps.adaptive(1e-4), Steps.fixed(1e19))
  found = solve(problem, [1e20], steps: steps, max_steps: 5000).profiles[0].measure(probe)
  expect is_near_by_share(found, 0.8 * 5.670374419e-8 * 1e12 * 0.001 / 400.0, 1e-9)
}

test "a body at rest radiates no more, however long the run" {
  problem = each(
    plate(1000.0, 300.1),
    Problem { ..roast(), changes: [] },
    Problem { ..cavity(500.0, 20.0), inner: :insulated },
  )
  profiles = solve(problem, [1e7, 1e20]).profiles
  for i, heat in profiles[0].ledger.radiated {
    expect is_near_by_share(profiles[1].ledger.radiated[i], heat, 1e-6)
  }
}

test "a problem that doesn't radiate reports no radiation" {
  profile = solve(roast(0.0), [100.0]).profiles[0]
  expect profile.radiation == [0.0, 0.0] and profile.ledger.radiated == [0.0, 0.0]
}

test "a board that gives back all that it absorbs balances its ledger for ever" {
  :exposed(sunlit) = board(7000.0).inner else panic("it's exposed")
  (emissivity, settled) = each((0.9, 279.98), (0.0, 720.0))
  boundary = Boundary.exposed(Exposure { ..sunlit, emissivity })
  foil = Layer { ..board(0.0).layers[0], thickness: each(0.1, 1e-6) }
  problem = each(
    Problem { layers: [foil], inner: boundary, scale: :celsius },
    Problem { layers: [foil], outer: boundary, scale: :celsius },
  )
  values =
    solve(problem, [1e20], steps: each(Steps.adaptive(1e-4), Steps.fixed(1e20))).profiles[0].values
  expect values.all(value => value.is_near(settled, 0.01))
}
