// Layers that start at different values, and the faces where they meet.
//
// A face is worked out as if the value went in a straight line from the center of each cell beside
// it. That's wrong until heat has soaked through those cells, and it can put the face far past the
// mean at which the layers really meet, though never the cells. So a face that's past the mean is
// read as nearer to it, by no more than that error can still be. No heat is moved.

import ./body { Body }
import ./conduction { Faces }
import ./melt { Melt }
import ./problem { Layer, Side }
import ./rounding { rounding_share }
import ./stage { Stage }

// Touching that moves a face by less than this share of the starting difference is left as it is.
const negligible_share = 0.01

// One layer's end at a contact, at time 0.
data End {
  value: F64,
  // How far that may be from the true value, which a start that's given by cells doesn't say.
  doubt: F64,
  melt: Melt?,
  // The share of the end's cell that's liquid.
  melted: F64,
  effusivity: F64,
  // From that cell's center to the face.
  resistance: F64,
  // How long heat takes to soak through that cell, and through the layer's widest.
  first_soak: F64,
  last_soak: F64,
  // Cells that widen quickly go on misplacing the face until heat has soaked through them all, by
  // up to this share of the starting difference. It's a fit: 4% for 10 graded cells, 0.3% for 50.
  lingering_share: F64,
}

fn End.new(layers: [Layer], index: Size, side: Side, body: Body) -> End {
  (layer, span) = (layers[index], body.grid.layers[index])
  (position, cell, behind) = match side {
    :inner => (span.inner, span.first, min(span.first + 1, span.end - 1))
    :outer => (span.outer, span.end - 1, max(span.end - 2, span.first))
  }

  (near, far) = (body.value(cell, body.initial[cell]), body.value(behind, body.initial[behind]))
  (value, doubt) = match layer.initial {
    :uniform(given) => (given, 0.0)
    :linear(inner, outer) => (Faces { inner, outer }.on(side), 0.0)
    :per_cell(_) => (near, if cell == behind { F64.infinity() } else { (near - far).abs() })
    :melting(_) => (near, 0.0)
  }

  melt = body.melts[index]
  melted = melt.map(
    each => each.melted(if value == near { body.initial[cell] } else { each.level(value) })
  ) else 0.0
  (conductivity, specific_heat) = if melted == 1.0 and layer.material.melting is some(melting) {
    (melting.liquid_conductivity, melting.liquid_specific_heat)
  } else {
    (layer.material.conductivity, layer.material.specific_heat)
  }

  capacity = layer.material.density * specific_heat
  widths = body.grid.cells[span.first..span.end].map(each => each.outer - each.inner)
  (first, widest) = (widths[cell - span.first], widths.max() else panic("a layer has cells"))
  End {
    value,
    doubt,
    melt,
    melted,
    effusivity: conductivity.sqrt() * capacity.sqrt(),
    resistance: first / (2.0 * conductivity * body.shape.area(position)),
    first_soak: (first * capacity) * (first / conductivity),
    last_soak: (widest * capacity) * (widest / conductivity),
    lingering_share: 0.1 * (1.0 - first / widths[behind - span.first]).abs().powi(3),
  }
}

fn End.changes_phase(self, mean: F64) -> Bool {
  melt = @melt else return false
  (mean > melt.point and @melted < 1.0) or (mean < melt.point and @melted > 0.0)
}

// A contact whose layers start out of step. `layer` is the outer of the two.
pub type Touch {
  layer: Size,
  cold: End,
  warm: End,
  mean: F64,
  // How far past the mean both faces were at time 0, upward.
  first_excess: F64,
}

// `start` is the body at time 0.
pub fn find_touches(layers: [Layer], body: Body, start: Stage) -> List<Touch> {
  var touches = List<Touch>()
  for layer in 1..layers.size {
    // That's how a run is carried on, and its faces have to read as they did.
    if layers[layer - 1..=layer].all(each => each.initial is :per_cell(_)) { continue }

    (inner, outer) =
      (End.new(layers, layer - 1, :outer, body), End.new(layers, layer, :inner, body))
    if not are_out_of_step(inner, outer, body, start, layer) { continue }
    (cold, warm) = if inner.value < outer.value { (inner, outer) } else { (outer, inner) }
    mean = cold.value + (warm.value - cold.value) / (1.0 + cold.effusivity / warm.effusivity)
    if cold.changes_phase(mean) or warm.changes_phase(mean) { continue }
    touches.push(Touch { layer, cold, warm, mean, first_excess: excess(start, layer, mean) })
  }

  touches
}

fn are_out_of_step(inner: End, outer: End, body: Body, start: Stage, layer: Size) -> Bool {
  difference = (outer.value - inner.value).abs()
  doubt = inner.doubt + outer.doubt + rounding_share * max(inner.value.abs(), outer.value.abs())
  if difference <= doubt { return false }

  // In a steady wall, the contact's resistance explains the difference.
  (from, to) = faces_at(start, layer)
  moved = max((from - inner.value).abs(), (to - outer.value).abs())
  if moved <= negligible_share * difference + doubt { return false }

  // Across a vacuum, nothing touches.
  conducted = 1.0 / body.contacts[layer]
  conductance = body.gaps[layer].map(gap => gap.tangent(max(from, to), conducted)) else conducted
  (inner.resistance + outer.resistance) * conductance >= negligible_share
}

fn faces_at(stage: Stage, layer: Size) -> (F64, F64) {
  (stage.faces[layer - 1].outer, stage.faces[layer].inner)
}

// How far above the mean both of a contact's faces are. It's 0 if they're on either side of it.
fn excess(stage: Stage, layer: Size, mean: F64) -> F64 {
  (from, to) = faces_at(stage, layer)
  mean.clamp(min(from, to), max(from, to)) - mean
}

// What to add to both of the contact's faces. Moving them together keeps the drop across it.
pub fn Touch.shift(self, stage: Stage, time: F64) -> F64 {
  above = excess(stage, @layer, @mean)
  if above > 0.0 {
    -min(above, @greatest_error(@cold, @first_excess, time))
  } else {
    min(-above, @greatest_error(@warm, -@first_excess, time))
  }
}

// The most that an end's cells can put its face past the mean, if they began by `first`. That dies
// away at least twice as fast as it's allowed to here, which leaves room for long steps.
fn Touch.greatest_error(self, end: End, first: F64, time: F64) -> F64 {
  if time >= 4.0 * end.last_soak { return 0.0 }
  dying = max(first, 0.0) * (-2.0 * time / end.first_soak).exp()
  var lingering = end.lingering_share * (@warm.value - @cold.value)

  // If that takes the face into a phase that conducts worse, it goes further.
  if end.melt is some(melt) and melt.point.is_near(@mean, lingering) {
    lingering *= max(
      if end.melted == 1.0 { melt.conductivity_ratio } else { 1.0 / melt.conductivity_ratio },
      1.0,
    )
  }

  // It fades out, so that a reading doesn't jump.
  (dying + lingering) * min(2.0 - time / (2.0 * end.last_soak), 1.0)
}

// A gap radiates differently between its shifted faces, and its flow has to agree with them.
pub fn Touch.apply(self, body: Body, shift: F64, edit stage: Stage) {
  (from, to) = faces_at(stage, @layer)
  stage.faces[@layer - 1].outer += shift
  stage.faces[@layer].inner += shift
  gap = body.gaps[@layer] else return
  stage.flows[@layer] += gap.flow(from + shift, to + shift) - gap.flow(from, to)
}
