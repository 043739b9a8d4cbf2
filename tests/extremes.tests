// Numbers of every size. The answer has to be finite, or else an honest failure.

import diffusion {
  Boundary, Exposure, Layer, Material, Melting, Problem, Profile, Shape, Steps, solve,
}

type Wild = Int where -320 <= it <= 308

// The sizes that real bodies have, from a film to a planet.
type Real = Int where -6 <= it <= 6

// A material's latent heat and its liquid's properties are within a thousand times its solid's.
type Ratio = Int where -3 <= it <= 3

fn power(exponent: Int) -> F64 { F64.from_decimal(1, exponent) }

// Each of the problem's numbers is a power of ten.
fn problem_of(shape: Shape, exponents: [Int]) -> Problem {
  sizes = exponents.map(exponent => power(exponent))
  melting = Melting {
    point: 0.0,
    latent_heat: sizes[0],
    liquid_conductivity: sizes[1],
    liquid_specific_heat: sizes[2],
  }

  core = Layer {
    thickness: sizes[3],
    material: Material { conductivity: sizes[4], density: 1.0, specific_heat: sizes[5], melting },
    initial: :uniform(-sizes[6]),
    cells: 3,
  }

  shell = Layer {
    thickness: sizes[7],
    material: Material { conductivity: sizes[8], density: sizes[9], specific_heat: 1.0 },
    initial: :uniform(0.0),
    cells: 2,
    source: :constant(sizes[10]),
  }

  Problem { shape, layers: [core, shell], outer: :convective(sizes[11], :constant(1.0)) }
}

fn is_finite(profile: Profile) -> Bool {
  numbers = profile.values
    + profile.melted
    + profile.flows
    + profile.radiation
    + profile.ledger.radiated
    + profile.fronts.map(front => front.position)
    + [
      profile.ledger.stored(),
      profile.measure(:mean(0)),
      profile.measure(:mean(1)),
      profile.measure(:highest(1)),
    ]
  numbers.all(number => number.is_finite())
}

test "wild numbers give a finite answer or a failure" (
  shape: Shape,
  exponents: [Wild; 12],
  time: Wild,
) {
  problem = problem_of(shape, exponents.map(exponent => Int(exponent)))
  steps = each(Steps.fixed(power(time) / 4.0), Steps.adaptive(0.1))
  solution = solve(problem, [0.0, power(time)], steps: steps, max_steps: 2000) catch _ { return }
  expect solution.profiles.all(is_finite)
}

fn real_problem(shape: Shape, melting: [Ratio; 3], exponents: [Real; 9]) -> Problem {
  (conductivity, specific_heat) = (exponents[1], exponents[2])
  of_melting: List<Int> = [
    specific_heat + melting[0],
    conductivity + melting[1],
    specific_heat + melting[2],
  ]
  problem_of(shape, of_melting + exponents.map(exponent => Int(exponent)))
}

test "real sizes are always solved, in a modest number of steps" (
  shape: Shape,
  melting: [Ratio; 3],
  exponents: [Real; 9],
  time: Real,
) {
  problem = real_problem(shape, melting, exponents)
  solution = solve(problem, [power(2 * time)], steps: :adaptive(1e-2), max_steps: 20_000)
  expect is_finite(solution.profiles[0])
}

test "a latent heat that swamps the temperatures in rounding is slow, but still melts" {
  problem = problem_of(:sphere, [5, -4, -6, -6, 0, 0, 0, 2, 2, 5, -4, 0])
  expect solve(problem, [1e4], steps: :adaptive(1e-2)).profiles[0].measure(:melted(0)) == 1.0
}

test "a ratio that's too large for a float is reported" {
  problem = problem_of(:cylinder, [0, 6, -319, 6, -241, 11, 9, 9, 3, -319, 3, 5])
  expect solve(problem, [1e7]) fails :overflow(_)
}

test "a liquid with next to no capacity doesn't slow the solid" {
  problem = problem_of(:cylinder, [0, 0, -4, -1, 1, 3, 0, 0, 2, 0, 0, 0])
  expect solve(problem, [1.0], steps: :adaptive(1e-2)).step_count < 1000
}

test "a vast source doesn't drown the flow into a small core" {
  problem = problem_of(:sphere, [0, 1, -6, 1, 2, 3, 1, 6, 2, 2, 2, 1])
  expect solve(problem, [1e4], steps: :adaptive(1e-2)).step_count < 5000
}

test "time moves on when the steps that are left are too many to count" {
  problem = problem_of(:slab, [0, 0, 0, 0, 0, 0, 0, 0, 0, 0, -9, 0])
  expect solve(problem, [1e307]).profiles[0].values[0].is_near(1.0, 1e-6)
}

test "a liquid that hardly conducts still has its face found" {
  problem = problem_of(:sphere, [5, -6, -6, -6, 5, -6, 3, 3, -4, -5, -5, 0])
  expect is_finite(solve(problem, [1e8], steps: :adaptive(1e-2), max_steps: 5000).profiles[0])
}

test "conductivities that are 300 orders apart don't bring the run to a crawl" {
  problem = problem_of(:sphere, [2, -303, 14, 13, 0, 9, -104, 11, 13, -304, 5, 304])
  expect is_finite(solve(problem, [1e14], steps: :adaptive(0.1), max_steps: 2000).profiles[0])
}

test "the mean of huge values over a huge volume is finite" {
  expect is_finite(
    solve(problem_of(:slab, [0, 0, 0, 0, 0, 0, 0, 106, 0, -210, 8, 0]), [1.0]).profiles[0]
  )
}

test "a stiff liquid at its melting point doesn't hold up the run" {
  problem = problem_of(:cylinder, [4, 6, -6, -5, 6, -3, -3, -4, 2, 4, 4, -1])
  expect is_finite(solve(problem, [1e6], steps: :adaptive(1e-2), max_steps: 5000).profiles[0])
}

// It conducts well, so that its faces don't widen the range before its cells do.
test "a body at rest in either phase follows the faintest ramp in a modest number of steps" (
  capacities: (Real, Real),
  latent_heat: Ratio,
  point: i8,
  rate: Real,
) {
  melting = Melting {
    point: F64(point),
    latent_heat: power(capacities.0 + latent_heat),
    liquid_conductivity: power(capacities.1 + 3),
    liquid_specific_heat: power(capacities.1),
  }

  material = Material {
    conductivity: power(capacities.0 + 3),
    density: 1.0,
    specific_heat: power(capacities.0),
    melting,
  }

  problem = Problem {
    layers: [Layer { thickness: 1.0, material, initial: :uniform(0.0), cells: 3 }],
    outer: :flux(:linear([(0.0, 0.0), (1.0, power(rate - 6))])),
  }

  expect solve(problem, [1.0], max_steps: 20_000) succeeds
}

// The same body in kelvin, with a gap in it and its surfaces exposed.
fn radiating(plain: Problem, exponents: [Int]) -> Problem {
  [start, seen, absorbed, contact, emissivity] =
    exponents.map(exponent => power(exponent)) else panic("there are five")
  :convective(coefficient, fluid) = plain.outer else panic("it has a film")
  exposure = Exposure {
    coefficient,
    fluid,
    emissivity: min(emissivity, 1.0),
    seen: :constant(seen),
    absorbed: :constant(absorbed),
  }

  Problem {
    ..plain,
    layers: [
      Layer { ..plain.layers[0], initial: :uniform(start) },
      Layer {
        ..plain.layers[1],
        contact_resistance: contact,
        contact_emissivity: exposure.emissivity,
      },
    ],
    inner: if plain.shape == :slab {
      Boundary.exposed(Exposure { ..exposure, coefficient: 0.0 })
    } else {
      :insulated
    },
    outer: :exposed(exposure),
    scale: :kelvin,
  }
}

test "wild radiation gives a finite answer or a failure" (
  shape: Shape,
  exponents: [Real; 12],
  radiant: [Wild; 5],
  time: Wild,
) {
  plain = problem_of(shape, exponents.map(exponent => Int(exponent)))
  problem = radiating(plain, radiant.map(exponent => Int(exponent)))
  steps = each(Steps.fixed(power(time) / 4.0), Steps.adaptive(0.1))
  solution = solve(problem, [0.0, power(time)], steps: steps, max_steps: 500) catch _ { return }
  expect solution.profiles.all(is_finite)
}

test "real sizes are solved with radiation too" (
  shape: Shape,
  melting: [Ratio; 3],
  exponents: [Real; 9],
  radiant: [Real; 5],
  time: Real,
) {
  plain = real_problem(shape, melting, exponents)
  problem = radiating(plain, radiant.map(exponent => Int(exponent)))
  solution = solve(problem, [power(2 * time)], steps: :adaptive(1e-2), max_steps: 20_000)
  expect is_finite(solution.profiles[0])
}
