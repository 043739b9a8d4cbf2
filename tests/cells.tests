// Where a layer's cells lie, and what's given for each of them.

import diffusion { Layer, Material, Problem, Spacing, solve }
import ../src/samples {
  are_near, beef, carried_on, is_near_by_share, material_of, melting_at, sheet, steel, unit_layer,
}
import ./helpers/drawn { DrawnBoundary, DrawnProblem }

type Cells = Int where 1 <= it <= 200

test "graded cells are the same from either face, and none is much wider than an equal one" (
  cells: Cells,
) {
  grid = solve(Problem { layers: [unit_layer(cells: cells)] }, []).grid
  widths = grid.cells.map(cell => cell.outer - cell.inner)
  expect widths.size == cells and are_near(widths, widths.reversed(), 1e-15)
  expect widths.all(width => 1.0 / 17.0 < width * F64(cells) < 1.5)
}

test "equal cells take their values at equal distances" {
  layer = Layer {
    ..unit_layer(cells: 8),
    spacing: :equal,
    initial: :per_cell(List.filled_by(8, i => F64(i * i))),
  }

  profile = solve(Problem { layers: [layer] }, [0.0]).profiles[0]
  for i in 0..8 {
    expect profile.measure(:at((F64(i) + 0.5) / 8.0)) == F64(i * i)
  }
}

test "a roast is done on time, and can rest in a run of its own" {
  meat = sheet(beef, 0.06, 5.0)
  oven = Problem { shape: :sphere, layers: [meat], outer: :convective(15.0, :constant(160.0)) }
  roasted = solve(oven, [4200.0, 7200.0], [:rises_to(:at(0.0), 60.0)])
  expect is_near_by_share(roasted.crossings[0], 5636.0, 0.002)

  resting = Problem {
    shape: :sphere,
    layers: [Layer { ..meat, initial: :per_cell(roasted.profiles[0].values) }],
    outer: :convective(8.0, :constant(22.0)),
  }

  expect solve(resting, [1200.0]).profiles[0].measure(:at(0.0)).is_near(56.47, 0.15)
}

test "a profile's values carry on the run, whatever the new boundaries are" (
  drawn: DrawnProblem,
  boundaries: (DrawnBoundary, DrawnBoundary),
  spacing: Spacing,
) {
  var first = drawn.build()
  var second = DrawnProblem { ..drawn, inner: boundaries.0, outer: boundaries.1 }.build()
  for edit layer in first.layers {
    layer = Layer {
      ..layer,
      cells: 5 * layer.cells,
      spacing,
      material: Material { ..layer.material, melting: none },
    }
  }

  before = solve(first, [1.0], steps: :fixed(0.5))
  values = before.profiles[0].values
  second.layers = carried_on(first.layers, before.grid, values)
  after = solve(second, [0.0])
  expect after.grid.cells == before.grid.cells and after.profiles[0].values == values
}

test "a linear start between held surfaces is already steady" {
  plate = Layer {
    ..sheet(steel, 0.1, 0.0),
    initial: :linear(100.0, 0.0),
    spacing: each(Spacing.all),
  }

  problem = Problem {
    layers: [plate],
    inner: :held(:constant(100.0)),
    outer: :held(:constant(0.0)),
  }

  for profile in solve(problem, [0.0, 1000.0]).profiles {
    expect profile.measure(:at(0.025)).is_near(75.0, 1e-9)
    expect are_near(profile.flows, [45_000.0, 45_000.0], 1e-5)
  }
}

test "rounding doesn't melt the middle cell of a linear start" (pairs: Cells, spacing: Spacing) {
  melting = melting_at(0.0)
  layer = Layer {
    thickness: 0.3,
    material: Material { ..material_of(1.0), melting },
    initial: each(diffusion.Initial.linear(-7.0, 7.0), diffusion.Initial.linear(7.0, -7.0)),
    cells: 2 * pairs + 1,
    spacing,
  }

  expect solve(Problem { inner_position: 0.1, layers: [layer] }, [0.0]).profiles[0].melted[pairs]
    == 0.0
}
