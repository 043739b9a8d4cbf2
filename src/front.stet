// Finds where solid meets liquid.

import ./body { Body }
import ./conduction { Faces }
import ./melt { Melt, Phase }
import ./rounding { least_front_share }

pub data Front { layer: Size, position: F64 }

// From the inside out. Slush that's melting all through has no front.
pub fn find_fronts(body: Body, melted: [F64], faces: [Faces]) -> List<Front> {
  var fronts = List<Front>()
  for layer, span in body.grid.layers {
    melt = body.melts[layer] else continue
    phases = [phase_of_face(melt, faces[layer].inner)]
      + melted[span.first..span.end].map(phase_of_cell)
      + [phase_of_face(melt, faces[layer].outer)]
    for i, cell in body.grid.cells[span.first..span.end] {
      (inside, own, outside) = (phases[i], phases[i + 1], phases[i + 2])
      if own == :melting {
        for share in splits(inside, outside, melted[span.first + i]) {
          fronts.push(Front { layer, position: body.shape.split(cell.inner, cell.outer, share) })
        }
      } else if i > 0 and inside != :melting and inside != own {
        fronts.push(Front { layer, position: cell.inner })
      }
    }
  }

  fronts
}

// The share of a partly melted cell that's inside each of its fronts. Each phase lies against a
// neighbor that's in the same one.
fn splits(inside: Phase, outside: Phase, liquid: F64) -> List<F64> {
  solid = 1.0 - liquid
  match (inside, outside) {
    (:melting, :melting) => []
    (:liquid, :liquid) => [liquid / 2.0, 1.0 - liquid / 2.0]
    (:solid, :solid) => [solid / 2.0, 1.0 - solid / 2.0]
    (:liquid, _) | (_, :solid) => [liquid]
    (:solid, _) | (_, :liquid) => [solid]
  }
}

fn phase_of_cell(melted: F64) -> Phase {
  if melted <= least_front_share {
    :solid
  } else if melted >= 1.0 - least_front_share {
    :liquid
  } else {
    :melting
  }
}

// A face at the melting point could be either, as a partly melted cell could.
fn phase_of_face(melt: Melt, value: F64) -> Phase {
  if value.is_near(melt.point, melt.slack()) { return :melting }
  if value < melt.point { :solid } else { :liquid }
}
