// What a layer is made of.

import ./failure { Failure, check_finite, check_positive }

// In SI units, these are in W/(m K), kg/m³ and J/(kg K). Any consistent units will do.
pub data Material { conductivity: F64, density: F64, specific_heat: F64, melting: Melting? = none }

// The material's own properties are then the solid's. The liquid has the same density, and doesn't
// flow. The latent heat is in J/kg.
pub data Melting {
  point: F64,
  latent_heat: F64,
  liquid_conductivity: F64,
  liquid_specific_heat: F64,
}

// A medium that a solute diffuses through. At equilibrium, it holds `partition` times the
// concentration of a reference medium. The package's values are then concentrations in that
// reference, since those are what's continuous across an interface.
pub fn Material.for_solute(diffusivity: F64, partition: F64 = 1.0) -> Material {
  Material { conductivity: diffusivity * partition, density: 1.0, specific_heat: partition }
}

pub fn check_material(material: Material, field: Str) fails Failure {
  check_positive(material.conductivity, "{field}.conductivity")
  check_positive(material.density, "{field}.density")
  check_positive(material.specific_heat, "{field}.specific_heat")
  melting = material.melting else return
  check_finite(melting.point, "{field}.melting.point")
  check_positive(melting.latent_heat, "{field}.melting.latent_heat")
  check_positive(melting.liquid_conductivity, "{field}.melting.liquid_conductivity")
  check_positive(melting.liquid_specific_heat, "{field}.melting.liquid_specific_heat")
}
