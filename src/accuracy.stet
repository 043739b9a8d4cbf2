// Judges an adaptive step by the errors in its cells, its ledger and its probes.

import ./body { Body }
import ./rounding { rounding_share }
import ./step { Step }

// A probe may stray by this many tolerances of its distance from a threshold. At 1, any threshold
// would shorten every step, since that distance is less than the range.
const allowed_blur = 10.0

// `noise` is the `estimate_noise` of the values so far.
pub data Accuracy { body: read Body, step: read Step, tolerance: F64, noise: F64 }

// The worst estimated error, over what it's allowed. `spreads` are those of each compartment's
// values so far, and `blur` is how far a probe strayed, as `Watch.blur` gives it.
pub fn Accuracy.error_ratio(self, spreads: [F64], blur: F64) -> F64 {
  ratio = @ratio_beside(spreads)

  // An error that's small beside the range can be all of a probe's distance from its threshold. So
  // a threshold may have it judged by the step's own stride. Stopping there bounds the work.
  blur_ratio = blur / (allowed_blur * @tolerance)
  if blur_ratio > ratio {
    @ratio_beside(strides(@body, @step)).clamp(ratio, blur_ratio)
  } else {
    ratio
  }
}

// The worst error in a cell or in the ledger, over the tolerance's share of its compartment's size.
fn Accuracy.ratio_beside(self, sizes: [F64]) -> F64 {
  var worst = @ledger_ratio(sizes.max() else panic("a body has a compartment"))
  for layer, span in @body.grid.layers {
    degrees = @tolerance * sizes[@body.compartments[layer]] + @noise
    for i in span.first..span.end {
      allowed = @body.melts[layer].map(
        melt => melt.allowed_error(@step.after.levels[i], degrees, @tolerance)
      ) else degrees
      worst = max(worst, @step.estimate.errors[i] / allowed)
    }
  }

  worst
}

// A body that keeps up with a ramp shows no error in its cells, however long the step.
fn Accuracy.ledger_ratio(self, size: F64) -> F64 {
  // But a bias then sends too much heat through it, unless the flows hardly feel the ramp.
  drift = @step.estimate.radiant_drift
  of_bias = min(
    @step.estimate.bias / (@tolerance * size + @noise),
    max(flow_drift(@step), drift) / @tolerance,
  )

  // And radiation follows a curve, along a ramp that's straight.
  max(of_bias, drift * drift / max(@tolerance, rounding_share))
}

// The most that a flow changed between the stages, as a share of the largest flow.
fn flow_drift(step: Step) -> F64 {
  var drift = 0.0, largest = F64.smallest_normal()
  for i, flow in step.after.flows {
    drift = max(drift, (flow - step.midway.flows[i]).abs())
    largest = max(largest, flow.abs())
  }

  drift / largest
}

// The furthest that a cell of each compartment moved between the stages.
fn strides(body: Body, step: Step) -> List<F64> {
  var strides = List.filled(body.compartment_count(), 0.0)
  for layer, span in body.grid.layers {
    edit furthest = strides[body.compartments[layer]]
    for i in span.first..span.end {
      furthest = max(furthest, (step.after.levels[i] - step.midway.levels[i]).abs())
    }
  }

  strides
}
