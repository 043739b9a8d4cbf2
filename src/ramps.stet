// Judges an adaptive step by its flows, while a source or a flux ramps and afterward.
//
// Cells that keep up with a supply show no error, and nor do those that it hardly warms beside the
// range. So a step has to be short beside the ramp, or beside the time in which its error can die
// away before a profile is due. An accurate one is let off if its flows kept to a straight line.

import ./body { Body }
import ./curve { Ramp }
import ./stage { Stage }
import ./step { Step }
import ./surroundings { Surroundings }

// While a ramp is felt, a flow may bend in an accurate step by this many tolerances of the ramp's
// peak. By default that's 0.3%, and the flow is then out by less than that.
const allowed_bend = 30.0

// A step is short enough for a ramp if it's this share of the span, times the tolerance's root. By
// default that's 10%, or 2.5% for a damped step, whose flows lag by a quarter of its length.
const accurate_share = 10.0
const damped_share = 2.5

// After a damped step that lagged, the next looks like an overshoot unless it's longer. So the
// ratio of one that passes is divided by this. Steps grow by about the root of that, which lets the
// next be at least half as long again.
const damped_relief = 3.0

pub type Ramps {
  // When the run ends.
  horizon: F64,
  // Each supply's latest. It's empty until something has ramped.
  latest: List<Ramp?> = [],
}

pub fn Ramps.new(horizon: F64) -> Ramps { Ramps { horizon } }

// A ramp is still felt after it has ended, though ever more slowly, since its span then grows.
pub fn Ramps.observe(edit self, body: Body, surroundings: Surroundings, time: F64) {
  ramps = surroundings.ramps(body, time, @horizon)
  for i, found in ramps {
    ramp = found else continue
    if ramp.peak == 0.0 { continue }
    @latest.grow_to(ramps.size, none)
    @latest[i] = Ramp { ..ramp, since: max(ramp.since, @latest[i]?.since else ramp.since) }
  }
}

// The worst error that a ramp may put in the profile that's `due`, over what it's allowed.
pub fn Ramps.error_ratio(self, before: Stage, step: Step, tolerance: F64, due: F64) -> F64 {
  if @latest.is_empty() { return 0.0 }
  (allowed, bend) = if step.is_damped {
    (damped_share, F64.infinity())
  } else {
    (accurate_share, flow_bend(before, step))
  }

  var worst = 0.0
  for found in @latest {
    ramp = found else continue
    share = step.length() / (allowed * max(step.start - ramp.since, due - step.end))
    worst = max(worst, min(bend / (allowed_bend * ramp.peak), share * share))
  }

  ratio = worst / tolerance
  if step.is_damped and ratio <= 1.0 { ratio / damped_relief } else { ratio }
}

// The most that a flow strayed from a straight line through the step.
fn flow_bend(before: Stage, step: Step) -> F64 {
  var bend = 0.0
  for i, first in before.flows {
    straight = first + step.share() * (step.after.flows[i] - first)
    bend = max(bend, (step.midway.flows[i] - straight).abs())
  }

  bend
}
