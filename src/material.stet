// What a layer is made of.

import ./failure { Failure, check_positive }

// In SI units, these are in W/(m K), kg/m³ and J/(kg K). Any consistent units will do.
pub data Material { conductivity: F64, density: F64, specific_heat: F64 }

// A medium that a solute diffuses through. At equilibrium, it holds `partition` times the
// concentration of a reference medium. The package's values are then concentrations in that
// reference, since those are what's continuous across an interface.
pub fn Material.for_solute(diffusivity: F64, partition: F64 = 1.0) -> Material {
  Material { conductivity: diffusivity * partition, density: 1.0, specific_heat: partition }
}

pub fn check_material(material: Material, field: Str) fails Failure {
  check_positive(material.conductivity, "{field}.conductivity")
  check_positive(material.density, "{field}.density")
  check_positive(material.specific_heat, "{field}.specific_heat")
}
