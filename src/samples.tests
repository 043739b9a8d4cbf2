// Pieces of problems that many tests use.

import ./material { Material, Melting }
import ./problem { Layer }

pub fn material_of(conductivity: F64, capacity: F64 = 1.0) -> Material {
  Material { conductivity, density: 2.0, specific_heat: capacity / 2.0 }
}

// A layer whose thickness, conductivity and heat capacity are all 1.
pub fn unit_layer(value: F64 = 0.0, cells: Int = 50) -> Layer {
  Layer { thickness: 1.0, material: material_of(1.0), initial: :uniform(value), cells }
}

// Held at one face, this plate settles with a time constant of 85 s.
pub fn steel(value: F64) -> Layer {
  material = Material { conductivity: 45.0, density: 7850.0, specific_heat: 480.0 }
  Layer { thickness: 0.05, material, initial: :uniform(value) }
}

pub fn ice() -> Material {
  melting = Melting {
    point: 0.0,
    latent_heat: 334e3,
    liquid_conductivity: 0.56,
    liquid_specific_heat: 4200.0,
  }

  Material { conductivity: 2.2, density: 1000.0, specific_heat: 2100.0, melting }
}

pub fn are_near(found: [F64], expected: [F64], tolerance: F64) -> Bool {
  found.size == expected.size
    and every i in 0..found.size { found[i].is_near(expected[i], tolerance) }
}

pub table Stuff | conductivity: F64 | density: F64 | specific_heat: F64 {
  skin          | 0.37              | 1100.0       | 3400.0
  wood          | 0.12              | 500.0        | 1500.0
  steel         | 45.0              | 7850.0       | 480.0
  glass         | 1.0               | 2500.0       | 750.0
  foam          | 0.03              | 30.0         | 1400.0
  aluminum      | 237.0             | 2700.0       | 900.0
  concrete      | 1.4               | 2300.0       | 880.0
}

pub fn sheet(stuff: Stuff, thickness: F64, value: F64) -> Layer {
  material = Material {
    conductivity: stuff.conductivity,
    density: stuff.density,
    specific_heat: stuff.specific_heat,
  }

  Layer { thickness, material, initial: :uniform(value) }
}
