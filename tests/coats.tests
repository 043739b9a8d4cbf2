// Surfaces with a thin layer on them, whose crossings also depend on the cells behind it.

import diffusion { Boundary, Layer, Problem, Shape, solve }
import ../src/samples { aluminum, is_near, is_near_by_share, material_of, sheet, wood }
import ./helpers/drawn { Power, Tick }

test "foil on wood is on time once the wood's cells are fine enough for the depth" {
  (thickness, cells) = each((0.03, 50), (0.3, 500))
  problem = Problem {
    layers: [sheet(aluminum, 2e-5, 20.0), Layer { ..sheet(wood, thickness, 20.0), cells }],
    inner: :flux(:constant(40_000.0)),
  }

  crossing = solve(problem, [10.0], [:rises_to(:inner_face(0), 100.0)]).crossings[0]
  expect is_near_by_share(crossing, 0.43, 0.05)
}

data DrawnCoat { effusivity: Power, diffusivity: Power, soak: Tick }

// By time 1, heat has soaked in this share of the layer.
fn DrawnCoat.build(self, share: F64) -> Layer {
  (effusivity, depth) = (6.0.powi(@effusivity), 3.0.powi(@diffusivity))
  Layer {
    thickness: depth / share,
    material: material_of(effusivity * depth, effusivity / depth),
    initial: :uniform(0.0),
  }
}

test "a coated surface's crossing is within 5% wherever that's promised" (
  shape: Shape,
  radius: Power,
  coats: (DrawnCoat, DrawnCoat?),
  base: DrawnCoat,
  film: Power?,
  is_shielded: Bool,
) {
  var layers: List<Layer> = [coats.0.build(0.5 * 1.6.powi(coats.0.soak))]
  if coats.1 is some(coat) { layers.push(coat.build(0.5 * 1.6.powi(coat.soak))) }
  if is_shielded {
    // Heat hasn't got far enough through the last coat for the cells behind it to matter.
    share = if shape == :slab and film is none { 0.5 } else { 0.4 }
    layers[layers.size - 1] = (coats.1 else coats.0).build(share)
  }

  layers.push(base.build(if is_shielded { 1e-5 } else { 1.0 / 150.0 }))
  inner = film.map(power => Boundary.convective(20.0.powi(power), :constant(1.0)))
    else Boundary.flux(:constant(1.0))
  problem = Problem { shape, inner_position: 10.0.powi(radius), layers, inner }

  // Heat gets nowhere near the end of a layer that's cut to this.
  var fine = copy problem
  fine.layers[layers.size - 1] = base.build(0.1)
  for edit layer in fine.layers { layer.cells = 400 }
  target = solve(fine, [1.0], steps: :fixed(0.01)).profiles[0].faces[0].inner
  crossing = solve(problem, [10.0], [:rises_to(:inner_face(0), target)]).crossings[0]
  expect is_near(crossing, 1.0, 0.05)
}
