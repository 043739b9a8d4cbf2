// Solves one backward Euler stage, for cells whose values are linear in their heat.
//
// The system is tridiagonal, and is eliminated as an electrical ladder would be. Going outward, all
// that lies inside a point is reduced to one value behind one resistance. Coming back, each cell's
// gain follows from the flow that leaves it. No pivot comes from a subtraction, and each flow is
// the next one plus a gain, so heat is conserved however long the stage is and however thin the
// cells.
//
// Within a layer the ladder carries Kirchhoff's potential, which is the value that would drive the
// same flow if the whole layer conducted as its solid does. So resistances never change, and a
// front needs no average of two conductivities.

import ./body { Body }
import ./conditions { Conditions }
import ./problem { Side }
import ./radiation { Radiator }

// A flux has a rounding of its own, so it only stands in for what's this many times too large.
const vast_ratio = 1024.0

// The values at a layer's two faces.
pub data Faces { inner: F64, outer: F64 }

pub fn Faces.on(self, side: Side) -> F64 {
  if side == :inner { @inner } else { @outer }
}

pub fn Faces.set(edit self, side: Side, value: F64) {
  if side == :inner { @inner = value } else { @outer = value }
}

// A cell's potential at the start of the stage, and how that follows its level.
pub data Line { potential: F64, slope: F64 }

// At a face, the potential is `ratio` times the value's height above `origin`.
pub data Scale { origin: F64 = 0.0, ratio: F64 = 1.0 }

fn Scale.potential(self, value: F64) -> F64 { (value - @origin) * @ratio }

fn Scale.value(self, potential: F64) -> F64 { @origin + potential / @ratio }

// A line for each cell, and a scale for each layer's inner face and then its outer one. Radiation
// follows its tangent at the values in `guessed`, which is empty if there is none.
pub data Linearized { lines: List<Line>, scales: List<Scale>, guessed: [Faces] }

pub data Conducted {
  // The change in each cell's level.
  rises: List<F64>,
  faces: List<Faces>,
  // The outward flow through each layer's inner face, and then through the outer surface.
  flows: List<F64>,
}

// What lies inside a point. The flow there is `supplied`, which is what sources and a given flux
// have put in so far, plus an unknown excess. The value there is `value - resistance * excess`.
// Keeping the two flows apart stops a long stage from magnifying their rounding.
data Upstream { value: F64, resistance: F64, supplied: F64 }

// A cell gains heat at the rate `drive - leak * excess`, for the excess that leaves it, and the
// excess that enters it is `drive + draw * excess`. `leak` and `draw` add up to 1. Both are kept,
// since either may be too small to find from the other.
data Gain { drive: F64, leak: F64, draw: F64 }

// What's supplied at a layer's inner face, and how much of that was excess until just there.
data Entry { supplied: F64, shift: F64 }

data Elimination { gains: List<Gain>, entries: List<Entry>, outermost: Upstream }

pub fn conduct(body: Body, linear: Linearized, duration: F64, conditions: Conditions) -> Conducted {
  elimination = eliminate(body, linear, duration, conditions)
  last = elimination.outermost
  var excess = match conditions.outer {
    :supplied(rate) => 0.0 - rate - last.supplied
    :resisted(value, resistance) => last.excess_into(value, resistance)
    :exposed(exposed) => {
      (value, resistance) = exposed.equivalent(linear.guessed.last()?.outer)
      last.excess_into(value, resistance)
    }
  }

  var rises = List.filled(linear.lines.size, 0.0)
  var flows = List.filled(elimination.entries.size + 1, 0.0)
  flows[flows.size - 1] = last.supplied + excess
  for layer, span in reverse body.grid.layers {
    for i in reverse span.first..span.end {
      gain = elimination.gains[i]
      rises[i] = (gain.drive - gain.leak * excess) * (duration / body.nodes[i].capacity)
      excess = gain.drive + gain.draw * excess
    }

    flows[layer] = elimination.entries[layer].supplied + excess
    excess += elimination.entries[layer].shift
  }

  faces = faces_of(body, linear, rises, flows, conditions)
  Conducted { rises, faces, flows }
}

// How far the value would drop if all that's supplied had to flow out through the whole body. The
// ladder works with that drop, so values have its rounding even where the heat never gets to. It
// only carries heat over a plain contact if most of it really crosses, so the values show that
// drop.
pub fn supplied_drop(body: Body, conditions: Conditions) -> F64 {
  var supplied = if conditions.inner is :supplied(rate) { rate.abs() } else { 0.0 }
  var total = 0.0
  for layer, span in body.grid.layers {
    if body.gaps[layer] is some(gap) {
      total += min(supplied * body.contacts[layer], gap.emitting(supplied))
    } else if body.has_vacuum(layer) {
      supplied = 0.0
    }

    ratio = body.melts[layer].map(melt => min(melt.conductivity_ratio, 1.0)) else 1.0
    for node in body.nodes[span.first..span.end] {
      supplied += conditions.sources[layer].abs() * node.volume
      total += supplied * (node.inner_resistance + node.outer_resistance) / ratio
    }
  }

  total
}

fn eliminate(body: Body, linear: Linearized, duration: F64, conditions: Conditions) -> Elimination {
  var upstream = match conditions.inner {
    :supplied(rate) => Upstream { value: 0.0, resistance: 0.0, supplied: rate }
    :resisted(value, resistance) => Upstream { value, resistance, supplied: 0.0 }
    :exposed(exposed) => {
      (value, resistance) = exposed.equivalent(linear.guessed.first()?.inner)
      Upstream { value, resistance, supplied: 0.0 }
    }
  }

  var gains = List<Gain>(), entries = List<Entry>()
  gains.reserve(linear.lines.size)
  for layer, span in body.grid.layers {
    shift = upstream.reach_layer(body, linear, conditions, layer, duration)
    entries.push(Entry { supplied: upstream.supplied, shift })
    upstream.enter_layer(linear.scales[2 * layer])
    for i in span.first..span.end {
      node = body.nodes[i]
      upstream.pass(node.inner_resistance)
      line = linear.lines[i]
      response = line.slope * (duration / node.capacity)
      gain = if i == 0 and conditions.inner is :supplied(_) {
        Gain { drive: 0.0, leak: 1.0, draw: 0.0 }  // No excess can come in.
      } else {
        total = upstream.resistance + response
        Gain {
          drive: (upstream.value - line.potential) / total,
          leak: upstream.resistance / total,
          draw: response / total,
        }
      }

      gains.push(gain)
      upstream = Upstream {
        value: line.potential + response * gain.drive,
        resistance: response * gain.leak,
        supplied: upstream.supplied + conditions.sources[layer] * node.volume,
      }

      upstream.pass(node.outer_resistance)
    }

    upstream.leave_layer(linear.scales[2 * layer + 1])
  }

  Elimination { gains, entries, outermost: upstream }
}

// Goes on to a layer's inner face, and returns how much more of the flow is then counted as
// supplied. A vacuum makes that less, and radiation into a cold face makes it more. They never meet
// at one face, since a contact that radiates is a gap, and the first layer has no contact.
fn Upstream.reach_layer(
  edit self,
  body: Body,
  linear: Linearized,
  conditions: Conditions,
  layer: Size,
  duration: F64,
) -> F64 {
  contact = body.contacts[layer]
  if not radiates_into(body, conditions, layer) { return @cross_contact(contact) }

  face = linear.guessed[layer].inner
  if body.gaps[layer] is some(gap) {
    @cross_gap(gap, contact, linear.guessed[layer - 1].outer, face)
  }

  if @acts_as_flux(body, layer, face, duration) { @shift_to(face) } else { 0.0 }
}

fn radiates_into(body: Body, conditions: Conditions, layer: Size) -> Bool {
  if layer > 0 { return body.gaps[layer] is not none }
  conditions.inner is :exposed(exposed) and exposed.radiator is not none
}

// To a face that's kept far colder than what it sees, radiation's tangent is a vast value behind a
// vast resistance. A long stage would leave that value's rounding in the cells, so it's better
// carried as the flux that it nearly is.
fn Upstream.acts_as_flux(self, body: Body, layer: Size, face: F64, duration: F64) -> Bool {
  zero = body.absolute_zero else return false
  response = duration / body.nodes[body.grid.layers[layer].first].capacity
  (@value - face).abs() > vast_ratio * (face - zero)
    and min(@resistance, response) > vast_ratio * body.onward[layer]
}

// Says the same of the point from another value. Returns the flow that's now counted as supplied.
fn Upstream.shift_to(edit self, value: F64) -> F64 {
  shift = (@value - value) / @resistance
  @value = value
  @supplied += shift
  shift
}

// Crosses a contact that doesn't radiate, and returns the change in what's supplied. One that turns
// most of that flow back would magnify its rounding, and a vacuum without limit. So the point
// before it is first described with nothing supplied.
fn Upstream.cross_contact(edit self, contact: F64) -> F64 {
  var shift = 0.0
  if contact > @resistance {
    @value += @resistance * @supplied
    shift = -replace(edit @supplied, 0.0)
  }

  @pass(contact)
  shift
}

fn Upstream.excess_into(self, value: F64, resistance: F64) -> F64 {
  (@value - value - resistance * @supplied) / (@resistance + resistance)
}

fn Upstream.pass(edit self, resistance: F64) {
  @value -= resistance * @supplied
  @resistance += resistance
}

// A gap's flow follows a tangent at each of its faces, which are guessed to be at `from` and `to`.
fn Upstream.cross_gap(edit self, gap: Radiator, contact: F64, from: F64, to: F64) {
  (inner, outer) = (gap.tangent(from, 1.0 / contact), gap.tangent(to, 1.0 / contact))
  flow = (from - to) / contact + gap.flow(from, to)
  @value = to + (inner * (@value - from) + (flow - @supplied)) / outer
  @resistance = (inner * @resistance + 1.0) / outer
}

fn Upstream.enter_layer(edit self, scale: Scale) {
  @value = scale.potential(@value)
  @resistance *= scale.ratio
}

fn Upstream.leave_layer(edit self, scale: Scale) {
  @value = scale.value(@value)
  @resistance /= scale.ratio
}

fn Line.after(self, rise: F64) -> F64 { @potential + @slope * rise }

fn faces_of(
  body: Body,
  linear: Linearized,
  rises: [F64],
  flows: [F64],
  conditions: Conditions,
) -> List<Faces> {
  var faces = List<Faces>()
  for layer, span in body.grid.layers {
    (first, last) = (span.first, span.end - 1)
    inner =
      linear.lines[first].after(rises[first]) + flows[layer] * body.nodes[first].inner_resistance
    outer =
      linear.lines[last].after(rises[last]) - flows[layer + 1] * body.nodes[last].outer_resistance
    faces.push(Faces {
      inner: linear.scales[2 * layer].value(inner),
      outer: linear.scales[2 * layer + 1].value(outer),
    })
  }

  // A held surface has exactly its value, and not one that's off by a rounding.
  if conditions.inner.held_value() is some(value) { faces[0].inner = value }
  if conditions.outer.held_value() is some(value) { faces[faces.size - 1].outer = value }
  faces
}
