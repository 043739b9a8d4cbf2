// Layers that start at different values, and meet at a mean of them.

import diffusion { Layer, Problem, Threshold, solve }
import ../src/samples { are_near, ice, sheet }

fn hand_on_wood(contact_resistance: F64 = 0.0) -> Problem {
  Problem {
    layers: [sheet(:skin, 0.02, 33.0), Layer { ..sheet(:wood, 0.005, 80.0), contact_resistance }],
  }
}

test "skin meets hot wood at their weighted mean, from time 0 on" {
  for profile in solve(hand_on_wood(), [0.0, 1e-6, 1e-3, 1.0]).profiles {
    expect profile.faces[0].outer.is_near(42.55, 0.94)
  }
}

test "the wood doesn't burn it, whatever the contact" {
  burns: List<Threshold> = [:rises_to(:outer_face(0), 44.0), :rises_to(:highest(0), 44.0)]
  crossings = solve(hand_on_wood(each(0.0, 1e-5, 1e-4)), [60.0], burns).crossings
  expect crossings.all(crossing => crossing is none)
}

test "wood that's kept hot does burn it, later" {
  problem = Problem { ..hand_on_wood(), outer: :held(:constant(80.0)) }
  crossing = solve(problem, [600.0], [:rises_to(:outer_face(0), 44.0)]).crossings[0]
  expect crossing is some(time) and time.is_near(111.9, 0.02 * 111.9)
}

test "a thick plate and a thin one of the same steel meet halfway" {
  plates = Problem { layers: [sheet(:steel, 0.2, 20.0), sheet(:steel, 0.01, 100.0)] }
  solution = solve(plates, [0.0, 1e5], [:rises_to(:highest(0), 62.0)])
  expect solution.profiles[0].measure(:at(0.2)).is_near(60.0, 1.6)
  expect solution.crossings[0] is none
}

test "steel that's just above 0 doesn't bring cold ice to its melting point" {
  block = Layer { thickness: 0.05, material: ice(), initial: :uniform(-18.0) }
  problem = Problem { layers: [block, sheet(:steel, 0.01, 2.0)] }
  expect solve(problem, [1e5], [:rises_to(:highest(0), 0.0)]).crossings[0] is none
}

test "a wall that starts steady stays so" {
  wall = Problem {
    layers: [
      Layer { ..sheet(:concrete, 0.1, 0.0), initial: :linear(20.0, 18.5) },
      Layer { ..sheet(:foam, 0.03, 0.0), initial: :linear(18.5, -2.5) },
    ],
    inner: :held(:constant(20.0)),
    outer: :held(:constant(-2.5)),
  }

  for profile in solve(wall, [0.0, 1000.0]).profiles {
    expect profile.measure(:at(0.1)).is_near(18.5, 1e-6)
    expect are_near(profile.flows, [21.0, 21.0, 21.0], 1e-6)
  }
}
