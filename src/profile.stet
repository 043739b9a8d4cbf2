// The body at one time.

import ./body { Body }
import ./conduction { Faces }
import ./failure { Failure }
import ./front { Front, find_fronts }
import ./ledger { Ledger }
import ./probe { Probe, View, check_probe }
import ./stage { Stage }

pub type Profile {
  pub readonly time: F64,
  // The value at the center of each of the grid's cells.
  pub readonly values: List<F64>,
  // The share of each cell that's liquid.
  pub readonly melted: List<F64>,
  // The values at each layer's faces. Two that touch differ if there's a contact resistance.
  pub readonly faces: List<Faces>,
  // The outward rate of flow through the inner surface, each interface and the outer surface.
  pub readonly flows: List<F64>,
  // The part of each of those flows that's radiation.
  pub readonly radiation: List<F64>,
  pub readonly fronts: List<Front>,
  pub readonly ledger: Ledger,
  body: Frozen<Body>,
  levels: ProofOnly<List<F64>>,
}
  claim identical(@values, @body.values(@levels))

// The ledger balances, and its tolerance is one part in 10^9 of the heat held and exchanged.
pub spec fn Profile.conserves_heat(self) -> Bool {
  held = @body.heat_held(@levels, @body.grid.cells.size)
  @ledger.balances_within(@ledger.tolerance)
    and @ledger.tolerance.is_finite()
    and @ledger.tolerance <= 1e-9 * (held + @ledger.exchanged())
}

pub fn profile_of(
  take body: Frozen<Body>,
  time: F64,
  now: Stage,
  take radiation: List<F64>,
  take ledger: Ledger,
) -> Profile {
  values = body.values(now.levels)
  melted = body.melted(now.levels)
  fronts = find_fronts(body, melted, now.faces)
  Profile {
    time,
    values,
    melted,
    faces: now.faces,
    flows: now.flows,
    radiation,
    fronts,
    ledger,
    body,
    levels: proof_only(now.levels),
  }
}

// Fails if the probe is outside the body.
pub fn Profile.measure(self, probe: Probe) -> F64 fails Failure {
  check_probe(probe, @body, "probe")
  View { body: @body, values: @values, melted: @melted, faces: @faces }.measure(probe)
}
