// Flows through layers that have next to no resistance.

import diffusion { Layer, Material, Problem, solve }
import ../src/samples { material_of }

test "a vacuum panel's flow is the same at its metal skins as in its core" {
  aluminum = Material { conductivity: 237.0, density: 2700.0, specific_heat: 900.0 }
  skin = Layer { thickness: 3e-8, material: aluminum, initial: :uniform(293.15) }
  panel = Problem {
    layers: [skin, Layer { ..skin, thickness: 0.04, material: material_of(0.004, 1.6e5) }, skin],
    inner: :held(:constant(293.15)),
    outer: :held(:constant(292.15)),
  }

  for flow in solve(panel, [1e6]).profiles[0].flows { expect flow.is_near(0.1, 1e-6) }
}
