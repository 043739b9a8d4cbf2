// How heat and temperature are related in a material that melts.
//
// A cell's state is its "level": the temperature that its heat would give it if it stayed solid.
// That's its enthalpy in degrees. In a layer that can't melt, the level is just the value.

import ./material { Material }
import ./rounding { rounding_share }

// Real phases' capacities differ by far less than this. It stops a capacity that was made tiny, to
// leave it out of a model, from shortening every step in the other phase.
const greatest_tightening = 100.0

pub type Phase = solid | melting | liquid

pub data Melt {
  point: F64,
  // How far the level rises while a cell melts.
  latent: F64,
  // The liquid's rise in temperature for each degree of level.
  liquid_slope: F64,
  // The liquid's conductivity over the solid's.
  conductivity_ratio: F64,
}

// Returns none for a material that doesn't melt.
pub fn Melt.of(material: Material) -> Melt? {
  melting = try material.melting
  Melt {
    point: melting.point,
    latent: melting.latent_heat / material.specific_heat,
    liquid_slope: material.specific_heat / melting.liquid_specific_heat,
    conductivity_ratio: melting.liquid_conductivity / material.conductivity,
  }
}

// Whether the ratios of the material's properties are all within a float's range.
pub fn Melt.is_representable(self) -> Bool {
  ratios = [@latent, @liquid_slope, @conductivity_ratio]
  @grain().is_finite() and ratios.all(ratio => ratio.is_finite() and ratio >= F64.smallest_normal())
}

// The level at which the last of the solid has gone.
pub fn Melt.top(self) -> F64 { @point + @latent }

// Levels that are closer than this may differ only by rounding.
pub fn Melt.slack(self) -> F64 { rounding_share * (@point.abs() + @latent) }

// Temperatures are worked out from the melting point, and the liquid's from a level that includes
// the latent heat. So they move in steps of about this size, even near 0.
pub fn Melt.grain(self) -> F64 {
  F64.epsilon() * (@point.abs() + (@point.abs() + @latent) * @liquid_slope)
}

// The least rounding that a level has, if temperatures have this much.
pub fn Melt.level_noise(self, degrees: F64) -> F64 { degrees / max(@liquid_slope, 1.0) + @slack() }

// A face this close to the melting point may be on either side of it. Guessing the wrong side
// magnifies the distance by the ratio of the conductivities, so this is smaller by as much.
pub fn Melt.face_slack(self) -> F64 {
  (rounding_share * @point.abs() + @grain()) * min(@conductivity_ratio, 1.0 / @conductivity_ratio)
}

pub fn Melt.phase(self, level: F64) -> Phase {
  if level <= @point { :solid } else if level < @top() { :melting } else { :liquid }
}

// Whether a move goes from one side of a mark to the other, by more than rounding.
pub fn Melt.passes(self, mark: F64, from: F64, to: F64) -> Bool {
  (low, high) = (mark - @slack(), mark + @slack())
  (from < low and to > high) or (from > high and to < low)
}

pub fn Melt.value(self, level: F64) -> F64 {
  match @phase(level) {
    :solid => level
    :melting => @point
    :liquid => @point + @liquid_slope * (level - @top())
  }
}

// A cell that's exactly at the melting point is taken to be solid.
pub fn Melt.level(self, value: F64) -> F64 {
  if value <= @point { value } else { @top() + (value - @point) / @liquid_slope }
}

// The share of a cell that's liquid.
pub fn Melt.melted(self, level: F64) -> F64 {
  if level <= @point + @slack() { return 0.0 }
  if level >= @top() - @slack() { return 1.0 }
  (level - @point) / @latent
}

// How far a level may be out, if a temperature may be out by `degrees` and melting by `share`.
// An error in heat stays when the phase changes, so it's judged in the phase where it shows most.
pub fn Melt.allowed_error(self, level: F64, degrees: F64, share: F64) -> F64 {
  phase = @phase(level)
  in_own_phase = if phase == :liquid { degrees / @liquid_slope } else { degrees }
  in_either = max(degrees / max(@liquid_slope, 1.0), in_own_phase / greatest_tightening)
  in_melting = if phase == :melting { share * @latent } else { 0.0 }

  // A stage may leave a cell one slack into the wrong phase, which the estimate then magnifies. And
  // a liquid of large capacity has a high level, with a rounding to match.
  in_either + in_melting + 8.0 * @slack() + rounding_share * level.abs()
}
