// An exposed surface at one instant.

// The film's conductance and the absorbed heat are for the whole surface.
pub data Exposed { film: F64, fluid: F64, absorbed: F64 }

// One outside value, and the resistance behind which it gives all but the absorbed heat.
pub fn Exposed.equivalent(self) -> (F64, F64) { (@fluid, 1.0 / @film) }
