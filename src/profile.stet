// The body at one time.

import ./conduction { Faces }
import ./front { Front }
import ./ledger { Ledger }

pub data Profile {
  time: F64,
  // The value at the center of each of the grid's cells.
  values: List<F64>,
  // The share of each cell that's liquid.
  melted: List<F64>,
  // The values at each layer's faces. Two that touch differ if there's a contact resistance.
  faces: List<Faces>,
  // The outward rate of flow through the inner surface, each interface and the outer surface.
  flows: List<F64>,
  fronts: List<Front>,
  ledger: Ledger,
}
