// The record of all the heat that has come, gone or stayed since time 0.

// The most that a ledger may be out by, as a share of the heat that the body holds and has
// exchanged.
const tolerated_share = 1e-9

// Neither total is ever negative.
pub data Tally { gained: F64 = 0.0, lost: F64 = 0.0 }

pub fn Tally.net(self) -> F64 { @gained - @lost }

fn Tally.add(edit self, other: Tally) {
  @gained += other.gained
  @lost += other.lost
}

// One layer's heat. The tallies are added up from the flows, and what's stored is measured from the
// cells, so each checks the other.
pub data Account {
  inner: Tally = Tally {},
  outer: Tally = Tally {},
  source: Tally = Tally {},
  // The change in stored heat that shows as a change in value.
  sensible: F64 = 0.0,
  // The heat absorbed by melting. It's negative if more has frozen than melted.
  latent: F64 = 0.0,
}

pub fn Account.stored(self) -> F64 { @sensible + @latent }

// The stored heat that the flows and the source don't explain.
pub fn Account.imbalance(self) -> F64 { @stored() - (@inner.net() + @outer.net() + @source.net()) }

fn Account.turnover(self) -> F64 {
  @inner.gained + @inner.lost + @outer.gained + @outer.lost + @source.gained + @source.lost
}

pub data Ledger {
  layers: List<Account>,
  // The net heat that radiation has carried outward through the inner surface, each interface and
  // the outer surface. The layers' accounts include it.
  radiated: List<F64>,
  // The largest imbalance that's put down to rounding.
  tolerance: F64,
}

// What came and went through the body's inner surface.
pub fn Ledger.inner(self) -> Tally { @layers[0].inner }

// What came and went through the body's outer surface.
pub fn Ledger.outer(self) -> Tally { @layers[@layers.size - 1].outer }

// What the sources made, less what the sinks took.
pub fn Ledger.generated(self) -> F64 {
  claim identical(result, @layers.sum(layer => net_of(layer.source)))

  @layers.sum(layer => layer.source.net())
}

pub fn Ledger.stored(self) -> F64 {
  claim identical(result, @layers.sum(layer => layer.sensible + layer.latent))

  @layers.sum(layer => layer.stored())
}

pub fn Ledger.imbalance(self) -> F64 {
  @stored() - (@inner().net() + @outer().net() + @generated())
}

pub fn Ledger.is_balanced(self) -> Bool {
  claim result == @balances_within(@tolerance)

  @imbalance().abs() <= @tolerance and @layers.all(layer => layer.imbalance().abs() <= @tolerance)
}

// Enters one step's heat. What passed each surface is as its outer side sees it.
pub fn enter_step(edit accounts: [Account], passed: [Tally], generated: [Tally]) {
  for layer in 0..accounts.size {
    edit account = accounts[layer]
    account.inner.add(passed[layer])
    account.outer.add(Tally { gained: passed[layer + 1].lost, lost: passed[layer + 1].gained })
    account.source.add(generated[layer])
  }
}

// `held` is the size of the body's whole heat content, which sets the size of its rounding.
pub fn close_ledger(take accounts: List<Account>, take radiated: List<F64>, held: F64) -> Ledger {
  claim identical(result.layers, old accounts)
  claim identical(result.tolerance, 1e-9 * (held + result.exchanged()))

  tolerance = tolerated_share * (held + accounts.sum(account => account.turnover()))
  Ledger { layers: accounts, radiated, tolerance }
}

// The claims' own statement of the rule. It reads only fields, so a slip in a method can't change
// it.
pub spec fn Ledger.balances_within(self, limit: F64) -> Bool {
  if @layers.size == 0 { return false }
  stored = @layers.sum(layer => layer.sensible + layer.latent)
  entered = net_of(@layers[0].inner) + net_of(@layers[@layers.size - 1].outer)
  generated = @layers.sum(layer => net_of(layer.source))
  (stored - (entered + generated)).abs() <= limit and every layer in @layers {
    (
      layer.sensible
        + layer.latent
        - (net_of(layer.inner) + net_of(layer.outer) + net_of(layer.source))
    ).abs() <= limit
  }
}

spec fn net_of(tally: Tally) -> F64 { tally.gained - tally.lost }

// All that every layer has gained and lost.
pub spec fn Ledger.exchanged(self) -> F64 {
  @layers.sum(layer => {
    Account { inner, outer, source, .. } = layer
    inner.gained + inner.lost + outer.gained + outer.lost + source.gained + source.lost
  })
}
