// Cuts layers into cells, so that every interface is the edge of a cell.

import ./failure { Failure, check, check_positive }
import ./spacing { Spacing }

// What the grid needs to know of a layer.
pub data Cut { thickness: F64, cells: Int, spacing: Spacing }

pub data Cell { layer: Size, inner: F64, outer: F64 }

pub fn Cell.center(self) -> F64 { @inner + (@outer - @inner) / 2.0 }

// Where a layer lies. Its cells are those in `first..end`.
pub data Span { inner: F64, outer: F64, first: Size, end: Size }

pub type Grid { pub readonly layers: List<Span>, pub readonly cells: List<Cell> }
  claim @layers.size > 0
  claim every cell in @cells {
    cell.layer < @layers.size and is_within(cell, @layers[cell.layer])
  }
  claim every layer, span in @layers {
    is_filled(span, @cells) and names_cells(span, layer, @cells)
  }
  claim is_stacked(@layers)
  claim every i in 1..@layers.size {
    @layers[i - 1].outer == @layers[i].inner and @layers[i - 1].end == @layers[i].first
  }
  claim has_no_gaps(@cells)

spec fn is_within(cell: Cell, span: Span) -> Bool {
  span.inner <= cell.inner and cell.inner < cell.outer and cell.outer <= span.outer
}

// The layer has cells, and they reach both of its faces.
spec fn is_filled(span: Span, cells: [Cell]) -> Bool {
  span.first < span.end <= cells.size
    and cells[span.first].inner == span.inner
    and cells[span.end - 1].outer == span.outer
}

// `first..end` names all of the layer's cells, and no others.
spec fn names_cells(span: Span, layer: Int, cells: [Cell]) -> Bool {
  every i, cell in cells { (cell.layer == layer) == (span.first <= i < span.end) }
}

pub spec fn Span.measures(self, thickness: F64, cells: Int) -> Bool {
  @outer == @inner + thickness and @end - @first == cells
}

spec fn is_stacked(layers: [Span]) -> Bool {
  every j in 0..layers.size {
    every i in 0..j { layers[i].outer <= layers[j].inner }
  }
}

spec fn has_no_gaps(cells: [Cell]) -> Bool {
  every i in 1..cells.size { cells[i - 1].outer == cells[i].inner }
}

// A cell overlaps its own layer and no other.
pub proof fn lies_in_one_layer(grid: Grid, index: Size, layer: Size) {
  require index < grid.cells.size, layer < grid.layers.size

  spec cell = grid.cells[index]
  spec span = grid.layers[layer]
  claim (span.inner < cell.outer and cell.inner < span.outer) == (layer == cell.layer)
}

pub fn cut_layers(start: F64, cuts: [Cut]) -> Grid fails Failure {
  claim if succeeds {
    result.layers.size == cuts.size
      and result.layers[0].inner == start
      and every i, cut in cuts { result.layers[i].measures(cut.thickness, cut.cells) }
  }

  check(not cuts.is_empty(), "layers", :not_empty)
  var layers = List<Span>(), cells = List<Cell>(), inner = start
  for layer, cut in cuts {
    invariant if layer == 0 {
      identical(inner, start)
    } else {
      layers[0].inner == start
        and layers[layer - 1].outer == inner
        and layers[layer - 1].end == cells.size
    }

    check_positive(cut.thickness, "layers[{layer}].thickness")
    check(cut.cells > 0, "layers[{layer}].cells", :positive)
    outer = inner + cut.thickness
    first = cells.size
    cells.append(divide(layer, inner, outer, cut.cells, cut.spacing))
    layers.push(Span { inner, outer, first, end: cells.size })
    inner = outer
  }

  Grid { layers, cells }
}

fn divide(layer: Size, inner: F64, outer: F64, count: Int, spacing: Spacing) -> List<Cell>
    fails Failure {
  require count > 0
  claim if succeeds {
    result.size == count
      and has_no_gaps(result)
      and inner < outer
      and result[0].inner == inner
      and result[count - 1].outer == outer
  }

  claim if succeeds {
    every cell in result {
      cell.layer == layer
        and inner <= cell.inner
        and cell.inner < cell.outer
        and cell.outer <= outer
    }
  }

  var cells = List<Cell>(), edge = inner
  for i in 0..count {
    invariant if i == 0 {
      identical(edge, inner)
    } else {
      inner < edge and cells[0].inner == inner and cells[i - 1].outer == edge
    }

    invariant if i == count { edge == outer }
    invariant every cell in cells {
      cell.layer == layer and inner <= cell.inner and cell.inner < cell.outer and cell.outer <= edge
    }

    // The last edge is the interface itself, which the sum might miss by a rounding.
    next = if i == count - 1 { outer } else { inner + (outer - inner) * spacing.edge(i + 1, count) }
    cell = Cell { layer, inner: edge, outer: next }
    if not (edge < cell.center() < next) {
      fail :invalid("each cell of layers[{layer}]", :resolvable)
    }

    cells.push(cell)
    edge = next
  }

  cells
}
