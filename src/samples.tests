// Pieces of problems that many tests use.

import ./grid { Grid }
import ./material { Material, Melting }
import ./problem { Layer }

pub fn material_of(conductivity: F64, capacity: F64 = 1.0) -> Material {
  Material { conductivity, density: 2.0, specific_heat: capacity / 2.0 }
}

// Whatever isn't given is 1.
pub fn melting_at(
  point: F64,
  latent_heat: F64 = 1.0,
  liquid_conductivity: F64 = 1.0,
  liquid_specific_heat: F64 = 1.0,
) -> Melting {
  Melting { point, latent_heat, liquid_conductivity, liquid_specific_heat }
}

// A layer whose thickness, conductivity and heat capacity are all 1.
pub fn unit_layer(value: F64 = 0.0, cells: Int = 50) -> Layer {
  Layer { thickness: 1.0, material: material_of(1.0), initial: :uniform(value), cells }
}

pub const aluminum = Material { conductivity: 237.0, density: 2700.0, specific_heat: 900.0 }
pub const beef = Material { conductivity: 0.48, density: 1050.0, specific_heat: 3500.0 }
pub const concrete = Material { conductivity: 1.4, density: 2300.0, specific_heat: 880.0 }
pub const copper = Material { conductivity: 400.0, density: 8960.0, specific_heat: 385.0 }
pub const foam = Material { conductivity: 0.03, density: 30.0, specific_heat: 1400.0 }
pub const glass = Material { conductivity: 1.0, density: 2500.0, specific_heat: 750.0 }
pub const skin = Material { conductivity: 0.37, density: 1100.0, specific_heat: 3400.0 }
pub const wood = Material { conductivity: 0.12, density: 500.0, specific_heat: 1500.0 }

// Held at one face, 0.05 m of it settles with a time constant of 85 s.
pub const steel = Material { conductivity: 45.0, density: 7850.0, specific_heat: 480.0 }

pub const ice = Material {
  conductivity: 2.2,
  density: 1000.0,
  specific_heat: 2100.0,
  melting: melting_at(0.0, 334e3, liquid_conductivity: 0.56, liquid_specific_heat: 4200.0),
}

// A layer that starts at one value all through.
pub fn sheet(material: Material, thickness: F64, value: F64) -> Layer {
  Layer { thickness, material, initial: :uniform(value) }
}

// The same layers, starting cell by cell from a profile's values.
pub fn carried_on(layers: [Layer], grid: Grid, values: [F64]) -> List<Layer> {
  List.filled_by(layers.size, i => {
    span = grid.layers[i]
    Layer { ..layers[i], initial: :per_cell(copy values[span.first..span.end]) }
  })
}

// Whether there's a number, such as a crossing, and it's within this distance of what's expected.
pub fn is_near(found: F64?, expected: F64, distance: F64) -> Bool {
  found is some(number) and number.is_near(expected, distance)
}

// The same, for a distance that's a share of what's expected.
pub fn is_near_by_share(found: F64?, expected: F64, share: F64) -> Bool {
  is_near(found, expected, share * expected.abs())
}

expect is_near(11.0, 10.0, 1.0) and not is_near(11.5, 10.0, 1.0) and not is_near(none, 0.0, 1.0)
expect is_near_by_share(-9.0, -8.0, 0.125) and not is_near_by_share(-9.5, -8.0, 0.125)

pub fn are_near(found: [F64], expected: [F64], distance: F64) -> Bool {
  found.size == expected.size
    and every i in 0..found.size { found[i].is_near(expected[i], distance) }
}
