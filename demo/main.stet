// Three uses of the package: a roast, a cable and a frozen pond.

import diffusion { Change, Layer, Material, Melting, Problem, solve }

const minute = 60.0
const day = 86_400.0

fn describe(crossing: F64?, unit: F64, name: Str) -> Text {
  time = crossing else return "not in this run"
  "after {(time / unit).to_fixed(1)} {name}"
}

// It spends 70 minutes in the oven, and its middle goes on warming while it rests.
fn roast() {
  beef = Material { conductivity: 0.48, density: 1050.0, specific_heat: 3500.0 }
  problem = Problem {
    shape: :sphere,
    layers: [Layer { thickness: 0.06, material: beef, initial: :uniform(5.0) }],
    outer: :convective(15.0, :constant(160.0)),
    changes: [
      Change { time: 70.0 * minute, side: :outer, boundary: :convective(8.0, :constant(22.0)) },
    ],
  }

  times = [30.0, 70.0, 90.0, 120.0].map(minutes => minutes * minute)
  solution = solve(problem, times, [:rises_to(:at(0.0), 60.0)])
  Console.print(
    "A roast's middle reaches 60 °C {describe(solution.crossings[0], minute, "minutes")}."
  )
  for profile in solution.profiles {
    middle = profile.measure(:at(0.0)).to_fixed(1)
    surface = profile.measure(:outer_face(0)).to_fixed(1)
    heat = profile.ledger.outer()
    Console.print(
      "  {profile.time / minute} min: middle {middle} °C, surface {surface} °C, "
        + "{(heat.gained / 1e3).to_fixed(0)} kJ in, {(heat.lost / 1e3).to_fixed(0)} kJ out"
    )
  }
}

// The copper is overloaded for twenty minutes.
fn cable() {
  copper = Layer {
    thickness: 0.004,
    material: Material { conductivity: 400.0, density: 8960.0, specific_heat: 385.0 },
    initial: :uniform(25.0),
    source: :steps([(0.0, 6e5), (20.0 * minute, 0.0)]),
  }

  sheath = Layer {
    thickness: 0.002,
    material: Material { conductivity: 0.19, density: 1380.0, specific_heat: 1000.0 },
    initial: :uniform(25.0),
    contact_resistance: 1e-3,
  }

  problem = Problem {
    shape: :cylinder,
    layers: [copper, sheath],
    outer: :convective(12.0, :constant(25.0)),
  }

  solution = solve(problem, [20.0 * minute], [:rises_to(:highest(1), 70.0)])
  Console.print(
    "A cable's sheath reaches 70 °C {describe(solution.crossings[0], minute, "minutes")}."
  )
  Console.print("  By the overload's end it sheds {solution.profiles[0].flows[2].to_fixed(1)} W/m.")
}

// Depth is measured from the surface, which is the inner side.
fn pond() {
  melting = Melting {
    point: 0.0,
    latent_heat: 334e3,
    liquid_conductivity: 0.56,
    liquid_specific_heat: 4200.0,
  }

  ice = Material { conductivity: 2.2, density: 1000.0, specific_heat: 2100.0, melting }
  problem = Problem {
    layers: [Layer { thickness: 1.0, material: ice, initial: :uniform(4.0), cells: 200 }],
    inner: :convective(15.0, :constant(-10.0)),
    outer: :held(:constant(4.0)),
  }

  solution = solve(problem, [1.0 * day, 3.0 * day, 7.0 * day], [:falls_to(:melted(0), 0.9)])
  Console.print("A pond has 10 cm of ice {describe(solution.crossings[0], day, "days")}.")
  for profile in solution.profiles {
    for front in profile.fronts {
      released = -profile.ledger.layers[0].latent / 1e6
      Console.print(
        "  Day {profile.time / day}: {(front.position * 100.0).to_fixed(1)} cm of ice, "
          + "{released.to_fixed(1)} MJ/m² released by freezing"
      )
    }
  }
}

fn main() {
  roast()
  cable()
  pond()
}
