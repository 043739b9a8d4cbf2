// Chooses how long each step is.

import ./body { Body }
import ./conduction { Faces }
import ./failure { Failure, check, check_positive }
import ./range { Range }
import ./rounding { clock_limit, estimate_noise, rounding_share }
import ./schedule { Ramp }
import ./stage { Stage }
import ./step { Step }

// A probe may stray by this many tolerances of its distance from a threshold. At 1, any threshold
// would shorten every step, since that distance is less than the range.
const allowed_blur = 10.0

// While a ramp is felt, a flow may bend in an accurate step by this many tolerances of the ramp's
// peak. By default that's 0.3%, and the flow is then out by less than that.
const allowed_bend = 30.0

// A step is short enough for a ramp if it's this share of the span, times the tolerance's root. By
// default that's 10%, or 2.5% for a damped step, whose flows lag by a quarter of its length.
const accurate_share = 10.0
const damped_share = 2.5

pub type Steps =
  // Each step's estimated error is kept below this share of the range of values seen so far.
  | adaptive(F64)
  // Steps are of this length, or a little shorter so as to end on each requested time and change.
  | fixed(F64)

pub type Pace {
  // This is none for fixed steps.
  tolerance: F64?,
  wanted: F64,
  // The time scale of the body's quickest cell.
  quickest: F64,
  pub readonly horizon: F64,
  // The values so far in each compartment, so that none excuses another's errors.
  seen: List<Range>,
  // Each supply's latest. It's empty until something has ramped.
  ramps: List<Ramp?> = [],
  // When the next profile is due.
  pub due: F64 = 0.0,
}

pub fn Pace.new(steps: Steps, horizon: F64, body: Body) -> Pace fails Failure {
  (quickest, seen) = (body.quickest_time(), List.filled(body.compartment_count(), Range {}))
  match steps {
    :adaptive(tolerance) => {
      check_positive(tolerance, "steps.adaptive")
      Pace { tolerance, wanted: F64.infinity(), quickest, horizon, seen }
    }
    :fixed(length) => {
      check_positive(length, "steps.fixed")
      check(length >= clock_limit(horizon), "steps.fixed", :resolvable)
      Pace { tolerance: none, wanted: length, quickest, horizon, seen }
    }
  }
}

pub fn Pace.is_adaptive(self) -> Bool { @tolerance is not none }

// When the next step should end. The time until `stop` is shared evenly, so that no sliver is left.
pub fn Pace.next_end(self, time: F64, stop: F64) -> F64 {
  require time < stop
  claim result <= stop

  // A quotient that's only above a whole number by rounding doesn't need another step.
  count = ((stop - time) / @wanted - 1e-6).ceil()
  end = time + if count.is_finite() { (stop - time) / count } else { @wanted }
  if count > 1.0 and end < stop { end } else { stop }
}

// Only give this states that the body has really been in. A trial step that was far too long would
// otherwise excuse its own error.
pub fn Pace.observe(edit self, body: Body, values: [F64], faces: [Faces]) {
  for layer, span in body.grid.layers {
    edit seen = @seen[body.compartments[layer]]
    for value in values[span.first..span.end] { seen.include(value) }
    seen.include(faces[layer].inner)
    seen.include(faces[layer].outer)
  }
}

// A ramp is still felt after it has ended, though ever more slowly, since its span then grows.
pub fn Pace.observe_ramps(edit self, ramps: [Ramp?]) {
  for i, found in ramps {
    ramp = found else continue
    if ramp.peak == 0.0 { continue }
    @ramps.grow_to(ramps.size, none)
    @ramps[i] = Ramp { ..ramp, since: max(ramp.since, @ramps[i]?.since else ramp.since) }
  }
}

// Decides whether to keep a step, and plans the next try.
pub fn Pace.accepts(
  edit self,
  body: Body,
  before: Stage,
  step: Step,
  blur: F64,
  start: F64,
  end: F64,
  stop: F64,
) -> Bool {
  tolerance = @tolerance else return true
  var ratio = @error_ratio(body, step, tolerance, @seen.map(seen => seen.high - seen.low))

  // An error that's small beside the range can be all of a probe's distance from its threshold. So
  // a threshold may have it judged by the step's own stride. Stopping there bounds the work.
  blur_ratio = blur / (allowed_blur * tolerance)
  if blur_ratio > ratio {
    ratio = @error_ratio(body, step, tolerance, strides(body, step)).clamp(ratio, blur_ratio)
  }

  // After a damped step that lagged, the next looks like an overshoot unless it's longer. So one
  // that passes is no reason to keep to its length.
  var ramp_ratio = @ramp_error(before, step, start, end) / tolerance
  if step.is_damped and ramp_ratio <= 1.0 { ramp_ratio /= 3.0 }
  ratio = max(ratio, ramp_ratio)

  // A body that starts at 0 all through has no range yet, so no step would ever be short enough.
  shortest = max(clock_limit(end), F64.epsilon() * min(@quickest, stop))
  length = end - start
  is_accepted = ratio <= 1.0 or min(length, @wanted) <= shortest

  // The estimate grows as the square of the length.
  growth = (0.9 / ratio.sqrt()).clamp(0.1, 4.0)

  // A step that was cut short by its stop is no reason to slow down.
  next = if end == stop and growth >= 1.0 { max(length * growth, @wanted) } else { length * growth }
  @wanted = max(next, shortest)
  is_accepted
}

// The `estimate_noise` of the values so far.
pub fn Pace.noise(self, body: Body) -> F64 {
  var magnitude = 0.0
  for seen in @seen { magnitude = max(magnitude, seen.magnitude()) }
  estimate_noise(magnitude, body.grain())
}

// The worst estimated error, in a cell or in the ledger, over what it's allowed.
fn Pace.error_ratio(self, body: Body, step: Step, tolerance: F64, ranges: [F64]) -> F64 {
  noise = @noise(body)
  allowed_bias = tolerance * (ranges.max() else panic("a body has a compartment")) + noise

  // A body that keeps up with a ramp shows no error in its cells, however long the step. But a bias
  // then sends too much heat through it, unless the flows hardly feel the ramp.
  var worst = min(step.bias / allowed_bias, max(flow_drift(step), step.radiant_drift) / tolerance)

  // Nor do its cells show that radiation follows a curve, along a ramp that's straight.
  worst = max(worst, step.radiant_drift * step.radiant_drift / max(tolerance, rounding_share))
  for layer, span in body.grid.layers {
    degrees = tolerance * ranges[body.compartments[layer]] + noise
    for i in span.first..span.end {
      allowed = body.melts[layer].map(
        melt => melt.allowed_error(step.after.levels[i], degrees, tolerance)
      ) else degrees
      worst = max(worst, step.errors[i] / allowed)
    }
  }

  worst
}

// Cells that keep up with a supply show no error, and nor do those that it hardly warms beside the
// range. So a step has to be short beside the ramp, or beside the time in which its error can die
// away before a profile is due. An accurate one is let off if its flows kept to a straight line.
fn Pace.ramp_error(self, before: Stage, step: Step, start: F64, end: F64) -> F64 {
  if @ramps.is_empty() { return 0.0 }
  (allowed, bend) = if step.is_damped {
    (damped_share, F64.infinity())
  } else {
    (accurate_share, flow_bend(before, step))
  }

  var worst = 0.0
  for found in @ramps {
    ramp = found else continue
    share = (end - start) / (allowed * max(start - ramp.since, @due - end))
    worst = max(worst, min(bend / (allowed_bend * ramp.peak), share * share))
  }

  worst
}

// The most that a flow strayed from a straight line through the step.
fn flow_bend(before: Stage, step: Step) -> F64 {
  var bend = 0.0
  for i, first in before.flows {
    straight = first + step.share() * (step.after.flows[i] - first)
    bend = max(bend, (step.midway.flows[i] - straight).abs())
  }

  bend
}

// The most that a flow changed between the stages, as a share of the largest flow.
fn flow_drift(step: Step) -> F64 {
  var drift = 0.0, largest = F64.smallest_normal()
  for i, flow in step.after.flows {
    drift = max(drift, (flow - step.midway.flows[i]).abs())
    largest = max(largest, flow.abs())
  }

  drift / largest
}

// The furthest that a cell of each compartment moved between the stages.
fn strides(body: Body, step: Step) -> List<F64> {
  var strides = List.filled(body.compartment_count(), 0.0)
  for layer, span in body.grid.layers {
    edit furthest = strides[body.compartments[layer]]
    for i in span.first..span.end {
      furthest = max(furthest, (step.after.levels[i] - step.midway.levels[i]).abs())
    }
  }

  strides
}
