import diffusion { Layer, Material, Problem, Steps, solve }
import ../src/samples { material_of, melting_at, unit_layer }

// It melts at 10.
fn wax(liquid_heat: F64 = 1.0) -> Material {
  melting =
    melting_at(10.0, latent_heat: 4.0, liquid_conductivity: 0.25, liquid_specific_heat: liquid_heat)
  Material { conductivity: 1.0, density: 1.0, specific_heat: 1.0, melting }
}

test "steady heating pauses at the melting point for as long as the latent heat takes" {
  layer = Layer { ..unit_layer(8.0, 3), material: wax(2.0), source: :constant(1.0) }
  steps = each(Steps.adaptive(1e-4), Steps.fixed(100.0))
  profiles = solve(Problem { layers: [layer] }, [1.0, 3.0, 10.0], steps: steps).profiles
  for n, (value, melted, sensible) in [(9.0, 0.0, 1.0), (10.0, 0.25, 2.0), (12.0, 1.0, 6.0)] {
    expect profiles[n].values[1].is_near(value, 1e-9)
      and profiles[n].melted[1].is_near(melted, 1e-9)
    account = profiles[n].ledger.layers[0]
    expect account.sensible.is_near(sensible, 1e-9) and account.latent.is_near(4.0 * melted, 1e-9)
  }
}

test "slush freezes, and gives its latent heat to a cold neighbor" {
  slush = Layer { ..unit_layer(), material: wax(), initial: :melting(0.75) }
  profile = solve(Problem { layers: [slush, unit_layer(9.0)] }, [100.0]).profiles[0]
  expect profile.values.all(value => value.is_near(10.0, 1e-9))
  expect profile.ledger.layers[0].latent.is_near(-1.0, 1e-9)
  expect profile.ledger.layers[1].latent == 0.0 and profile.melted[99] == 0.0
}

test "one step can melt or freeze a whole layer" {
  (from, to, melted) = each((-50.0, 20.0, 1.0), (20.0, -50.0, 0.0))
  layer = Layer { ..unit_layer(from), material: wax(5.0) }
  profile = solve(
    Problem { layers: [layer], outer: :held(:constant(to)) },
    [1e6],
    steps: :fixed(1e6),
  ).profiles[0]
  expect profile.values.all(value => value.is_near(to, 1e-6))
  expect profile.melted.all(share => share == melted)
}

fn start_with(layer: Layer) -> List<F64> {
  solve(Problem { layers: [layer] }, [0.0]).profiles[0].melted
}

test "a cell that starts at the melting point is solid" {
  expect start_with(Layer {
    ..unit_layer(cells: 3),
    material: wax(),
    initial: :per_cell([9.0, 10.0, 10.5]),
  }) == [0.0, 0.0, 1.0]
}

test "bad melting is refused by name" {
  expect start_with(Layer { ..unit_layer(), material: wax(0.0) }) fails :invalid(
    "layers[0].material.melting.liquid_specific_heat",
    :positive,
  )
  expect start_with(Layer {
    ..unit_layer(),
    material: wax(),
    initial: :melting(each(-0.1, 1.1, F64.nan())),
  }) fails :invalid("layers[0].initial", :share)

  expect start_with(Layer { ..unit_layer(), initial: :melting(0.5) }) fails :invalid(
    "layers[0].initial",
    :meltable,
  )
}

test "a steady flow passes through liquid and solid by their own conductivities" {
  layer = Layer { ..unit_layer(cells: 7), material: wax() }
  problem = Problem { layers: [layer], inner: :held(:constant(30.0)), outer: :held(:constant(0.0)) }
  solution = solve(problem, [1e20])
  expect solution.profiles[0].flows.all(flow => flow.is_near(0.25 * 20.0 + 10.0, 1e-9))
  expect solution.step_count < 2000
}

test "a liquid that conducts poorly doesn't pass its surroundings by rounding" {
  melting = melting_at(-5.0, liquid_conductivity: 0.01)
  layer = Layer {
    ..unit_layer(cells: 4),
    thickness: 0.01,
    material: Material { ..material_of(100.0), melting },
  }

  problem = Problem { layers: [layer], outer: :held(:linear([(0.0, 0.0), (1.0, 5.0)])) }
  expect solve(problem, [11.0]).profiles[0].values.all(value => value.is_near(5.0, 1e-12))
}
