// What drives the body at one instant, as a stage needs it.

import ./exposed { Exposed }

// A boundary at one instant, for its whole surface.
pub type Link =
  // The rate at which heat enters the body.
  | supplied(F64)
  // A value outside, and the resistance between it and the surface.
  | resisted(F64, F64)
  | exposed(Exposed)

pub fn Link.held_value(self) -> F64? {
  if self is :resisted(value, resistance) and resistance == 0.0 { value } else { none }
}

// The heat that enters whatever the surface's value is.
pub fn Link.supply(self) -> F64 {
  match self {
    :supplied(rate) => rate
    :resisted(_, _) => 0.0
    :exposed(exposed) => exposed.absorbed
  }
}

// There's a source for each layer, per unit of volume.
pub data Conditions { inner: Link, outer: Link, sources: List<F64> }

// Surfaces are numbered as flows are, from the inner one through the interfaces to the outer one.
pub fn Conditions.gives_flux_at(self, surface: Int) -> Bool {
  (surface == 0 and @inner is :supplied(_)) or (surface == @sources.size and @outer is :supplied(_))
}

pub fn Conditions.is_exposed_at(self, surface: Int) -> Bool {
  (surface == 0 and @inner is :exposed(_)) or (surface == @sources.size and @outer is :exposed(_))
}
