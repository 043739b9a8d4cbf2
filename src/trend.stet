// Adds up a flow or a source over a step, in which it may turn round.

import ./ledger { Tally }

// The straight line that a step's two stages give a rate: its mean, and its rise over the step.
pub data Trend { mean: F64, rise: F64 }

pub fn Trend.ends(self) -> (F64, F64) { (@mean - @rise / 2.0, @mean + @rise / 2.0) }

// The line can pass 0 though the rate only dies away. So it's believed no further than `ends`, the
// rates that were seen at the step's start and at its end.
pub fn Trend.tally(self, ends: (F64, F64), length: F64) -> Tally {
  (low, high) = if @rise > 0.0 { ends } else { (ends.1, ends.0) }
  depth = min(@rise.abs() / 2.0 - @mean.abs(), min(-low, high))

  // This much goes each way, and so isn't in the net.
  returned = if depth > 0.0 { length * (depth / @rise.abs()) * depth / 2.0 } else { 0.0 }
  net = length * @mean
  if net >= 0.0 {
    Tally { gained: returned + net, lost: returned }
  } else {
    Tally { gained: returned, lost: returned - net }
  }
}
