// The maximum principle: conduction alone never makes a new high or low.

import ./body { Body }
import ./conditions { Conditions }
import ./range { Range }
import ./rounding { rounding_share, step_noise }

// Whether a step made a high or a low that the conditions at its two ends can't explain.
pub fn overshoots(
  body: Body,
  before: [F64],
  after: [F64],
  ends: [Conditions],
  length: F64,
) -> Bool {
  var allowed = Range.of(before), rates = Range {}
  for conditions in ends {
    for link in [conditions.inner, conditions.outer] {
      if link is :resisted(value, _) { allowed.include(value) }
      :exposed(exposed) = link else continue
      if exposed.film > 0.0 { allowed.include(exposed.fluid) }
      if exposed.radiator is not none { allowed.include(exposed.seen) }
    }

    supplied = supplied_rates(body, conditions)
    rates.include(supplied.low)
    rates.include(supplied.high)
  }

  low = allowed.low + rates.low * length * (1.0 + rounding_share)
  high = allowed.high + rates.high * length * (1.0 + rounding_share)
  noise = step_noise(allowed.magnitude(), body.grain())
  after.any(value => value < low - noise or value > high + noise)
}

// The fastest that sources and given fluxes could cool and warm any cell, if none conducted.
fn supplied_rates(body: Body, conditions: Conditions) -> Range {
  var rates = Range { low: 0.0, high: 0.0 }
  for layer, span in body.grid.layers {
    power = conditions.sources[layer] * body.nodes[span.first].volume
    rates.include(body.fastest_rate(span.first, power))
  }

  for (cell, link) in [(0, conditions.inner), (body.nodes.size - 1, conditions.outer)] {
    if link is :resisted(_, _) { continue }
    rate = body.fastest_rate(cell, link.supply())
    if rate < 0.0 { rates.low += rate } else { rates.high += rate }
  }

  rates
}
