// Finds where solid meets liquid.

import ./body { Body }
import ./conduction { Faces }

pub data Front { layer: Size, position: F64 }

// From the inside out. Slush that's melting all through has no front.
pub fn find_fronts(body: Body, values: [F64], melted: [F64], faces: [Faces]) -> List<Front> {
  var fronts = List<Front>()
  for layer, span in body.grid.layers {
    melt = body.melts[layer] else continue
    for i in span.first..span.end {
      cell = body.grid.cells[i]
      if i > span.first and (melted[i] - melted[i - 1]).abs() == 1.0 {
        fronts.push(Front { layer, position: cell.inner })
      }

      // In a cell that's partly melted, the liquid lies toward the warmer side.
      inside = if i == span.first { faces[layer].inner } else { values[i - 1] }
      outside = if i == span.end - 1 { faces[layer].outer } else { values[i + 1] }
      if 0.0 < melted[i] < 1.0 and not inside.is_near(outside, melt.slack()) {
        share = if inside > outside { melted[i] } else { 1.0 - melted[i] }
        fronts.push(Front { layer, position: body.shape.split(cell.inner, cell.outer, share) })
      }
    }
  }

  fronts
}
