// Checks the ledger against heat that's counted here, from the profiles alone.

import diffusion { Layer, Material, Problem, Profile, Schedule, Solution, Steps, solve }
import math { pi }
import ../src/samples { copper, foam, material_of, melting_at, sheet, unit_layer }
import ./helpers/drawn { DrawnProblem, DrawnSteps }
import ./helpers/drawn_radiant { DrawnRadiant }

// The terms are kept apart, since their sizes set the rounding even where their sum is 0.
fn heat_terms(problem: Problem, solution: Solution, profile: Profile) -> List<F64> {
  List
    .filled_by(problem.layers.size, i => i)
    .flat_map(layer => layer_terms(problem, solution, profile, layer))
}

fn layer_terms(problem: Problem, solution: Solution, profile: Profile, layer: Int) -> List<F64> {
  span = solution.grid.layers[layer]
  List.filled_by(span.end - span.first, i => span.first + i).flat_map(i => {
    cell = solution.grid.cells[i]
    volume = match problem.shape {
      :slab => cell.outer - cell.inner
      :cylinder => pi * (cell.outer.powi(2) - cell.inner.powi(2))
      :sphere => 4.0 / 3.0 * pi * (cell.outer.powi(3) - cell.inner.powi(3))
    }

    material = problem.layers[cell.layer].material
    mass = volume * material.density
    enthalpy_terms(material, profile.values[i], profile.melted[i]).map(term => mass * term)
  })
}

fn enthalpy_terms(material: Material, value: F64, melted: F64) -> List<F64> {
  melting = material.melting else return [material.specific_heat * value]
  [
    material.specific_heat * min(value, melting.point),
    melting.latent_heat * melted,
    melting.liquid_specific_heat * max(value - melting.point, 0.0),
  ]
}

test "the heat in the profiles changes by what came in" (drawn: DrawnProblem, steps: DrawnSteps) {
  expect_heat_explained(drawn.build(), steps.build())
}

test "and so it does with radiation" (drawn: DrawnRadiant, steps: DrawnSteps) {
  expect_heat_explained(drawn.build(), steps.build())
}

fn expect_heat_explained(problem: Problem, steps: Steps) {
  solution = solve(problem, [0.0, 2.5, 10.0], steps: steps)
  before = heat_terms(problem, solution, solution.profiles[0])
  for profile in solution.profiles {
    after = heat_terms(problem, solution, profile)
    ledger = profile.ledger
    scale = (before + after).sum(heat => heat.abs())
      + ledger.inner().gained
      + ledger.outer().gained
      + ledger.layers.sum(layer => layer.source.gained)
    came_in = ledger.inner().net() + ledger.outer().net() + ledger.generated()
    expect (after.sum() - before.sum()).is_near(came_in, 1e-9 * scale)
    expect ledger.stored().is_near(came_in, 1e-9 * scale)
  }
}

test "each layer's account is of its own cells, and the tolerance is no wider than promised" (
  drawn: DrawnProblem,
  steps: DrawnSteps,
) {
  expect_own_accounts(drawn.build(), steps.build())
}

test "a layer that waits at its melting point is credited with no more than rounding" {
  layers = [10.0, 1.0].map(latent_heat => {
    melting = melting_at(0.0, latent_heat: latent_heat)
    Layer { ..unit_layer(cells: 1), material: Material { ..material_of(1.0), melting } }
  })

  problem = Problem { layers, inner: :flux(:steps([(0.0, 3.0), (3.0, 0.0)])) }
  expect_own_accounts(problem, :adaptive(1e-3))
}

// A profile gives a melted share that's within 64 roundings of 0 or 1 as just that.
fn unseen_heat(problem: Problem, solution: Solution, layer: Int) -> F64 {
  (material, span) = (problem.layers[layer].material, solution.grid.layers[layer])
  mass = material.density * problem.shape.volume(span.inner, span.outer)
  64.0 * F64.epsilon() * mass * (material.melting?.latent_heat else 0.0)
}

fn expect_own_accounts(problem: Problem, steps: Steps) {
  solution = solve(problem, [0.0, 10.0], steps: steps)
  ledger = solution.profiles[1].ledger
  expect ledger.layers.size == problem.layers.size

  var whole = 0.0
  for layer, account in ledger.layers {
    before = layer_terms(problem, solution, solution.profiles[0], layer)
    after = layer_terms(problem, solution, solution.profiles[1], layer)
    tallies = [account.inner, account.outer, account.source]
    expect tallies.all(tally => tally.gained >= 0.0 and tally.lost >= 0.0)
    scale =
      (before + after).sum(heat => heat.abs()) + tallies.sum(tally => tally.gained + tally.lost)
    allowed = 1e-9 * scale + unseen_heat(problem, solution, layer)
    expect account.stored().is_near(after.sum() - before.sum(), allowed)
    whole += scale
  }

  // This count has its own rounding.
  expect ledger.tolerance <= 1.000001e-9 * whole
}

// The area under a schedule from 0 to `end`, which must be after its last point.
fn total_of(schedule: Schedule, end: F64) -> F64 {
  points: List<(F64, F64)> = match schedule {
    :constant(value) => [(0.0, value)]
    :linear(given) | :steps(given) => given
    :repeating(_, _) => panic("it has no last point")
  }

  var total = 0.0, time = 0.0, value = points[0].1
  for (next_time, next_value) in points {
    mean = if schedule is :steps(_) { value } else { (value + next_value) / 2.0 }
    total += mean * (next_time - time)
    time = next_time
    value = next_value
  }

  total + value * (end - time)
}

test "a source gives the heat that its schedule says" (drawn: DrawnProblem, steps: DrawnSteps) {
  problem = Problem { ..drawn.build(), shape: :slab }
  ledger = solve(problem, [110.0], steps: steps.build()).profiles[0].ledger
  for i, layer in problem.layers {
    expect (ledger.layers[i].source.net() / layer.thickness).is_near(
      total_of(layer.source, 110.0),
      1e-8,
    )
  }
}

test "a given flux and a source are counted exactly, however long the steps" {
  problem = Problem {
    layers: [unit_layer(), Layer { ..unit_layer(), source: :linear([(0.0, 0.0), (4.0, 2.0)]) }],
    inner: :flux(:linear([(0.0, 3.0), (2.0, 0.0), (4.0, -1.0)])),
  }

  ledger = solve(problem, [5.0], steps: :fixed(each(0.1, 100.0))).profiles[0].ledger
  expect ledger.inner().gained.is_near(3.0, 1e-12) and ledger.inner().lost.is_near(2.0, 1e-12)
  expect ledger.outer().gained == 0.0 and ledger.outer().lost == 0.0
  expect ledger.layers[0].source.net() == 0.0 and ledger.layers[1].source.gained.is_near(6.0, 1e-12)
  expect ledger.layers[0].outer.gained == ledger.layers[1].inner.lost
  expect ledger.stored().is_near(7.0, 1e-12)
}

test "a held foil on foam loses nothing to rounding in thirty years" {
  problem = Problem {
    layers: [
      sheet(copper, 1e-6, 300.0),
      sheet(Material { ..foam, conductivity: 0.02 }, 0.1, 300.0),
    ],
    inner: :held(:constant(350.0)),
  }

  ledger = solve(problem, [1e9], steps: :fixed(1e7)).profiles[0].ledger
  expect ledger.inner().net().is_near(50.0 * (1e-6 * 8960.0 * 385.0 + 0.1 * 30.0 * 1400.0), 1e-6)
}
