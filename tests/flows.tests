// Flows through layers that have next to no resistance.

import diffusion { Boundary, Layer, Problem, Steps, solve }
import ../src/samples { aluminum, are_near, material_of, sheet, unit_layer }

test "a vacuum panel's flow is the same at its metal skins as in its core" {
  foil = sheet(aluminum, 3e-8, 293.15)
  panel = Problem {
    layers: [foil, Layer { ..foil, thickness: 0.04, material: material_of(0.004, 1.6e5) }, foil],
    inner: :held(:constant(293.15)),
    outer: :held(:constant(292.15)),
  }

  for flow in solve(panel, [1e6]).profiles[0].flows { expect flow.is_near(0.1, 1e-6) }
}

type Decade = Int where -8 <= it <= 2

data DrawnSheet { thickness: Decade, conductivity: Decade }

test "a steady flow is the same at every surface, however unlike the layers are" (
  sheets: [DrawnSheet; 3],
  base: u16,
) {
  layers = sheets.map(drawn => Layer {
    ..sheet(material_of(10.0.powi(drawn.conductivity)), 10.0.powi(drawn.thickness), F64(base)),
    cells: 5,
  })

  wall = Problem {
    layers,
    inner: :held(:constant(F64(base) + 1.0)),
    outer: :held(:constant(F64(base))),
  }

  resistance = layers.sum(layer => layer.thickness / layer.material.conductivity)
  steps = each(Steps.adaptive(1e-4), Steps.fixed(1e19))
  for flow in solve(wall, [1e20], steps: steps).profiles[0].flows {
    expect (flow * resistance).is_near(1.0, 1e-6)
  }
}

test "a given flux is reported as it is at the profile's own time" {
  flux = Boundary.flux(:linear([(0.0, 0.0), (4.0, 8.0)]))
  problem = Problem { layers: [unit_layer()], inner: flux, outer: flux }
  flows = solve(problem, [2.0], steps: :fixed(each(0.1, 10.0))).profiles[0].flows
  expect are_near(flows, [4.0, -4.0], 1e-12)
}
