// Areas, volumes and resistances. They are for a square meter of a slab, a meter of a cylinder's
// length, or a whole sphere.

import math { pi }

pub type Shape = slab | cylinder | sphere

pub fn Shape.area(self, position: F64) -> F64 {
  match self {
    :slab => 1.0
    :cylinder => 2.0 * pi * position
    :sphere => 4.0 * pi * position * position
  }
}

// The thickness is factored out, so that a thin shell far from the center keeps its digits.
pub fn Shape.volume(self, inner: F64, outer: F64) -> F64 {
  (outer - inner) * match self {
    :slab => 1.0
    :cylinder => pi * (inner + outer)
    :sphere => 4.0 / 3.0 * pi * (inner * inner + inner * outer + outer * outer)
  }
}

// The position that has this share of a shell's volume inside it.
pub fn Shape.split(self, inner: F64, outer: F64, share: F64) -> F64 {
  match self {
    :slab => inner + share * (outer - inner)
    :cylinder => (inner.powi(2) + share * (outer.powi(2) - inner.powi(2))).sqrt()
    :sphere => (inner.powi(3) + share * (outer.powi(3) - inner.powi(3))).cbrt()
  }
}

// The resistance of a shell to a steady flow, at a conductivity of 1.
pub fn Shape.resistance(self, inner: F64, outer: F64) -> F64 {
  match self {
    :slab => outer - inner
    :cylinder => ((outer - inner) / inner).log1p() / (2.0 * pi)
    :sphere => (outer - inner) / (4.0 * pi * inner * outer)
  }
}

// Whether this is a cylinder's axis or a sphere's center, where there's no surface.
pub fn Shape.is_center(self, position: F64) -> Bool { self != :slab and position == 0.0 }
