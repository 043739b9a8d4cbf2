// The maximum principle: conduction alone never makes a new high or low.

import ./body { Body }
import ./surroundings { Conditions }

// How far rounding can move a number in one step, as a share of its size.
pub const rounding = 64.0 * F64.epsilon()

// The clock's rounding would be a large part of any shorter step.
pub fn clock_limit(time: F64) -> F64 { max(16.0 * F64.epsilon() * time, F64.smallest_normal()) }

// The least and the greatest of the numbers that it has been given.
pub data Range { low: F64 = F64.infinity(), high: F64 = -F64.infinity() }

pub fn Range.of(numbers: [F64]) -> Range {
  var range = Range {}
  for number in numbers { range.include(number) }
  range
}

pub fn Range.include(edit self, number: F64) {
  if number < @low { @low = number }
  if number > @high { @high = number }
}

pub fn Range.magnitude(self) -> F64 { max(@low.abs(), @high.abs()) }

// Whether a step made a high or a low that the conditions at its two ends can't explain.
pub fn overshoots(
  body: Body,
  before: [F64],
  after: [F64],
  ends: [Conditions],
  length: F64,
) -> Bool {
  var allowed = Range.of(before), rates = Range {}
  for conditions in ends {
    for link in [conditions.inner, conditions.outer] {
      if link is :resisted(value, _) { allowed.include(value) }
      :exposed(exposed) = link else continue
      if exposed.film > 0.0 { allowed.include(exposed.fluid) }
      if exposed.radiator is not none { allowed.include(exposed.seen) }
    }

    supplied = supplied_rates(body, conditions)
    rates.include(supplied.low)
    rates.include(supplied.high)
  }

  low = allowed.low + rates.low * length * (1.0 + rounding)
  high = allowed.high + rates.high * length * (1.0 + rounding)
  slack = rounding * allowed.magnitude() + body.grain()
  after.any(value => value < low - slack or value > high + slack)
}

// The fastest that sources and given fluxes could cool and warm any cell, if none conducted.
fn supplied_rates(body: Body, conditions: Conditions) -> Range {
  var rates = Range { low: 0.0, high: 0.0 }
  for layer, span in body.grid.layers {
    power = conditions.sources[layer] * body.nodes[span.first].volume
    rates.include(body.fastest_rate(span.first, power))
  }

  for (cell, link) in [(0, conditions.inner), (body.nodes.size - 1, conditions.outer)] {
    if link is :resisted(_, _) { continue }
    rate = body.fastest_rate(cell, link.supply())
    if rate < 0.0 { rates.low += rate } else { rates.high += rate }
  }

  rates
}
