// What the user describes. A "value" is a temperature or a concentration, and time starts at 0.

import ./material { Material }
import ./schedule { Schedule }
import ./shape { Shape }
import ./spacing { Spacing }

pub data Problem {
  shape: Shape = :slab,
  // Where the first layer begins. Above 0, this is the radius of a cylinder's or sphere's hollow.
  inner_position: F64 = 0.0,
  // From the inside out.
  layers: List<Layer>,
  inner: Boundary = :insulated,
  outer: Boundary = :insulated,
  // Boundaries that take over later, in any order.
  changes: List<Change> = [],
  // A problem that radiates has to give this, and be in SI units.
  scale: TemperatureScale? = none,
}

pub table TemperatureScale | absolute_zero: F64 {
  celsius                  | -273.15
  kelvin                   | 0.0
}

pub data Layer {
  thickness: F64,
  material: Material,
  initial: Initial,
  cells: Int = 50,
  spacing: Spacing = :graded,
  // Between this layer and the one before it, in m² K/W.
  contact_resistance: F64 = 0.0,
  // From 0 to 1, for radiation across a contact that has a resistance.
  contact_emissivity: F64 = 0.0,
  // In W/m³. A negative source is a sink.
  source: Schedule = :constant(0.0),
}

pub type Initial =
  | uniform(F64)
  // The values at the layer's inner and outer faces.
  | linear(F64, F64)
  // The value at each cell's center, from the inside out. The layer's `spacing` says where that is.
  | per_cell(List<F64>)
  // At the melting point, with this share of each cell liquid.
  | melting(F64)

pub type Boundary =
  | insulated
  // The surface is held at this value.
  | held(Schedule)
  // This much enters the body, in W/m².
  | flux(Schedule)
  // A film coefficient in W/(m² K), and the value of the fluid beyond the film.
  | convective(F64, Schedule)
  | exposed(Exposure)

// Each square meter takes in coefficient × (fluid − surface) + emissivity × σ × (seen⁴ − surface⁴)
// + absorbed, where the fourth powers are of absolute temperatures.
pub data Exposure {
  // A film coefficient in W/(m² K), which may be 0, and the value of the fluid beyond the film.
  coefficient: F64,
  fluid: Schedule,
  // From 0 to 1, and the temperature of what the surface sees, such as flames or sky.
  emissivity: F64,
  seen: Schedule,
  // A flux into the surface, such as sunshine, in W/m².
  absorbed: Schedule = :constant(0.0),
}

pub type Side = inner | outer

pub data Change { time: F64, side: Side, boundary: Boundary }
