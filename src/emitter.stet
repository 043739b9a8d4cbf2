// The faces that radiate, at one instant.

import ./body { Body }
import ./conduction { Faces }
import ./problem { Side }
import ./radiation { Radiator }
import ./surroundings { Conditions }

pub data Emitter {
  layer: Size,
  side: Side,
  radiator: Radiator,
  value: F64,
  // The temperature that it exchanges radiation with.
  facing: F64,
  // Of the film or the contact that works beside the radiation.
  conductance: F64,
}

// They are in the same order throughout a step.
pub fn emitters(body: Body, conditions: Conditions, faces: [Faces]) -> List<Emitter> {
  var found = List<Emitter>()
  for (layer, side, link) in [
    (0, Side.inner, conditions.inner),
    (faces.size - 1, Side.outer, conditions.outer),
  ] {
    :exposed(exposed) = link else continue
    radiator = exposed.radiator else continue
    value = faces[layer].on(side)
    found.push(Emitter {
      layer,
      side,
      radiator,
      value,
      facing: exposed.seen,
      conductance: exposed.film,
    })
  }

  for layer, gap in body.gaps {
    radiator = gap else continue
    (inner, outer) = (faces[layer - 1].outer, faces[layer].inner)
    near = Emitter {
      layer: layer - 1,
      side: :outer,
      radiator,
      value: inner,
      facing: outer,
      conductance: 1.0 / body.contacts[layer],
    }

    found.push(near)
    found.push(Emitter { ..near, layer, side: :inner, value: outer, facing: inner })
  }

  found
}

// Where to take the next tangent, if the one here put the face at `found`. A tangent overshoots on
// the way up, so the face rises no further than it must to emit what the tangent did.
pub fn Emitter.next_guess(self, found: F64) -> F64 {
  if found <= @value { return max(found, @radiator.zero) }
  given_off = @radiator.tangent(@value, @facing, @conductance) * (found - @value)
  fourth_power = @radiator.absolute(@value).powi(4) + given_off / @radiator.strength
  min(found, @radiator.zero + fourth_power.sqrt().sqrt())
}
