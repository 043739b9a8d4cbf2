// The faces that radiate, at one instant.

import ./body { Body }
import ./conditions { Conditions }
import ./conduction { Faces }
import ./problem { Side }
import ./radiation { Radiator }
import ./rounding { rounding_share }
import ./stage { Stage }

pub data Emitter {
  layer: Size,
  side: Side,
  radiator: Radiator,
  value: F64,
  // The temperature that it exchanges radiation with.
  facing: F64,
  // Of the film or the contact that works beside the radiation.
  conductance: F64,
  // The heat that it gives off in other ways.
  other_loss: F64,
}

// They are in the same order throughout a step.
pub fn emitters(body: Body, conditions: Conditions, faces: [Faces]) -> List<Emitter> {
  var found = List<Emitter>()
  for (layer, side, link) in [
    (0, Side.inner, conditions.inner),
    (faces.size - 1, Side.outer, conditions.outer),
  ] {
    :exposed(exposed) = link else continue
    radiator = exposed.radiator else continue
    value = faces[layer].on(side)
    found.push(Emitter {
      layer,
      side,
      radiator,
      value,
      facing: exposed.seen,
      conductance: exposed.film,
      other_loss: exposed.film * (value - exposed.fluid) - exposed.absorbed,
    })
  }

  for layer, gap in body.gaps {
    radiator = gap else continue
    (inner, outer) = (faces[layer - 1].outer, faces[layer].inner)
    near = Emitter {
      layer: layer - 1,
      side: :outer,
      radiator,
      value: inner,
      facing: outer,
      conductance: 1.0 / body.contacts[layer],
      other_loss: (inner - outer) / body.contacts[layer],
    }

    found.push(near)
    found.push(Emitter {
      ..near,
      layer,
      side: :inner,
      value: outer,
      facing: inner,
      other_loss: -near.other_loss,
    })
  }

  found
}

// Whether a radiating face is more than `margin` below absolute zero.
pub fn is_below_zero(body: Body, conditions: Conditions, faces: [Faces], margin: F64) -> Bool {
  zero = body.absolute_zero else return false
  emitters(body, conditions, faces).any(emitter => emitter.value < zero - margin)
}

// Whether any face clearly radiates one way in `found`, and doesn't in `other`.
pub fn has_reversed(found: [Emitter], other: [Emitter]) -> Bool {
  any i, emitter in found {
    emitter.direction() != 0 and emitter.direction() != other[i].direction()
  }
}

// This is 0 for a difference that may only be rounding.
fn Emitter.direction(self) -> Int {
  if @value.is_near(@facing, rounding_share * max(@value.abs(), @facing.abs())) { return 0 }
  if @value > @facing { 1 } else { -1 }
}

// The part of each outward flow that's radiation. Either face of a gap gives the same.
pub fn radiant_flows(body: Body, conditions: Conditions, stage: Stage) -> List<F64> {
  var radiant = List.filled(stage.flows.size, 0.0)
  for emitter in emitters(body, conditions, stage.faces) {
    (surface, outward) = if emitter.side == :inner {
      (emitter.layer, -1.0)
    } else {
      (emitter.layer + 1, 1.0)
    }

    radiant[surface] = outward * emitter.radiated(outward * stage.flows[surface])
  }

  radiant
}

// How much of the face's `loss` is radiation. The law gives that, and so does what's left of the
// loss. The face's rounding moves those opposite ways, and this blend cancels it. Otherwise a body
// at rest would add it up for as long as the run went on.
fn Emitter.radiated(self, loss: F64) -> F64 {
  share = @conductance / @tangent_at(@value)
  share * @radiator.flow(@value, @facing) + (1.0 - share) * (loss - @other_loss)
}

// How far the face, or what it exchanges with, has moved by `later`, as a share of the hotter.
// Counting from at least 1 K saves following a body for ever on its way to absolute zero.
pub fn Emitter.drift(self, later: Emitter) -> F64 {
  (face, facing) = (@radiator.absolute(@value), @radiator.absolute(@facing))

  // A move below absolute zero counts too, or one long step could take the face far past it.
  moved = max((later.value - @value).abs(), (later.facing - @facing).abs())
  moved / max(max(face, facing), 1.0)
}

pub fn Emitter.tangent_at(self, value: F64) -> F64 { @radiator.tangent(value, @conductance) }

// How far a stage put the face from its tangent. The law is the same anywhere below absolute zero.
pub fn Emitter.miss(self, faces: [Faces]) -> F64 {
  (max(faces[@layer].on(@side), @radiator.zero) - @value).abs()
}

// A tangent's error is about the square of its miss, over the absolute temperature. This miss
// leaves only the rounding that values of this size have anyway, which stops shrinking near 0.
pub fn Emitter.harmless_miss(self, size: F64) -> F64 {
  own_rounding = max(rounding_share * size, F64.smallest_normal())
  (F64.epsilon() * size * @radiator.absolute(@value)).sqrt() + own_rounding
}

// Where to take the next tangent, if the one here gave these faces. A tangent overshoots on
// the way up, so the face rises no further than it must to emit what the tangent did. That would
// never lift it off absolute zero, so the first kelvin is free.
pub fn Emitter.next_guess(self, faces: [Faces]) -> F64 {
  found = faces[@layer].on(@side)
  if found <= @value { return max(found, @radiator.zero) }
  given_off = @tangent_at(@value) * (found - @value)
  fourth_power = @radiator.absolute(@value).powi(4) + given_off / @radiator.strength
  min(found, @radiator.zero + max(fourth_power.sqrt().sqrt(), 1.0))
}
