// The values that a run has had so far, which set the scale of its errors and of its rounding.

import ./body { Body }
import ./conduction { Faces }
import ./range { Range }
import ./rounding { estimate_noise }

// Each compartment has its own range, so that none excuses another's errors.
pub type Seen { ranges: List<Range> }

pub fn Seen.new(body: Body) -> Seen {
  Seen { ranges: List.filled(body.compartment_count(), Range {}) }
}

// Only give this states that the body has really been in. A trial step that was far too long would
// otherwise excuse its own error.
pub fn Seen.observe(edit self, body: Body, values: [F64], faces: [Faces]) {
  for layer, span in body.grid.layers {
    edit range = @ranges[body.compartments[layer]]
    for value in values[span.first..span.end] { range.include(value) }
    range.include(faces[layer].inner)
    range.include(faces[layer].outer)
  }
}

// How far each compartment's highest value is above its lowest.
pub fn Seen.spreads(self) -> List<F64> { @ranges.map(range => range.high - range.low) }

// The `estimate_noise` of the whole body, since its compartments share their rounding.
pub fn Seen.noise(self, body: Body) -> F64 {
  var magnitude = 0.0
  for range in @ranges { magnitude = max(magnitude, range.magnitude()) }
  estimate_noise(magnitude, body.grain())
}
