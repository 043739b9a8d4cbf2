// An exposed surface at one instant.

import ./radiation { Radiator }

// The film's conductance and the absorbed heat are for the whole surface.
pub data Exposed { film: F64, fluid: F64, radiator: Radiator?, seen: F64, absorbed: F64 }

// One outside value, and the resistance behind which it gives the same heat. That's exact for a
// surface at `guessed`, and follows the tangent from there. The absorbed heat is part of it, or a
// body at rest would have that heat's rounding in its ledger for as long as the run went on.
pub fn Exposed.equivalent(self, guessed: F64?) -> (F64, F64) {
  radiator = @radiator else return (@fluid + @absorbed / @film, 1.0 / @film)
  face = guessed else panic("a face that radiates has a guess")
  inflow = @film * (@fluid - face) + radiator.flow(@seen, face) + @absorbed
  conductance = radiator.tangent(face, @film)
  (face + inflow / conductance, 1.0 / conductance)
}
