// The maximum principle: conduction alone never makes a new high or low.

import ./surroundings { Conditions }

// How far rounding can move a number in one step, as a share of its size.
pub const rounding = 64.0 * F64.epsilon()

// The least and the greatest of the numbers that it has been given.
pub data Range { low: F64 = F64.infinity(), high: F64 = -F64.infinity() }

pub fn Range.of(numbers: [F64]) -> Range {
  var range = Range {}
  for number in numbers { range.include(number) }
  range
}

pub fn Range.include(edit self, number: F64) {
  if number < @low { @low = number }
  if number > @high { @high = number }
}

pub fn Range.magnitude(self) -> F64 { max(@low.abs(), @high.abs()) }

// Whether a step made a high or a low that the conditions at its two ends can't explain.
pub fn overshoots(before: [F64], after: [F64], ends: [Conditions], grain: F64) -> Bool {
  var allowed = Range.of(before)
  slack = rounding * allowed.magnitude() + grain
  for conditions in ends {
    for source in conditions.sources { allowed.allow_supply(source) }
    for link in [conditions.inner, conditions.outer] {
      match link {
        :supplied(rate) => allowed.allow_supply(rate)
        :resisted(value, _) => allowed.include(value)
      }
    }
  }

  after.any(value => value < allowed.low - slack or value > allowed.high + slack)
}

// A heater can make any high, and a cooler any low.
fn Range.allow_supply(edit self, rate: F64) {
  if rate > 0.0 { @high = F64.infinity() }
  if rate < 0.0 { @low = -F64.infinity() }
}
