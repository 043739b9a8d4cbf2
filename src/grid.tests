type Count = Int where 1 <= it <= 12

test "a layer can be cut evenly" {
  grid = cut_layers(1.0, [
    Cut { thickness: 1.0, cells: 2, spacing: :equal },
    Cut { thickness: 3.0, cells: 1, spacing: :equal },
  ])
  expect grid.cells == [
    Cell { layer: 0, inner: 1.0, outer: 1.5 },
    Cell { layer: 0, inner: 1.5, outer: 2.0 },
    Cell { layer: 1, inner: 2.0, outer: 5.0 },
  ]
}

test "cells fill their own layer and touch no other" (
  first: (u16, Count),
  rest: [(u16, Count)],
  spacing: Spacing,
) {
  cuts = ([first] + rest).map(((size, cells)) => Cut {
    thickness: (F64(size) + 1.0) / 7e3,
    cells,
    spacing,
  })

  grid = cut_layers(0.1, cuts)
  var edge = 0.1
  for index, cell in grid.cells {
    expect cell.inner == edge
    expect grid.layers.count(span => span.inner < cell.outer and cell.inner < span.outer) == 1
    span = grid.layers[cell.layer]
    expect span.inner <= cell.inner and cell.outer <= span.outer and span.first <= index < span.end
    edge = cell.outer
  }

  expect grid.cells.size == cuts.sum(cut => cut.cells)
  expect edge.is_near(0.1 + cuts.sum(cut => cut.thickness), 1e-9)
}

test "layers that can't be cut are refused" {
  expect cut_layers(0.0, []) fails :invalid("layers", :not_empty)
  expect cut_layers(0.0, [
    Cut { thickness: each(0.0, -1.0, F64.nan(), F64.infinity()), cells: 1, spacing: :graded },
  ]) fails :invalid("layers[0].thickness", :positive)
  expect cut_layers(0.0, [Cut { thickness: 1.0, cells: 0, spacing: :graded }]) fails :invalid(
    "layers[0].cells",
    :positive,
  )
  expect cut_layers(1e9, [
    Cut { thickness: 1e-9, cells: 4, spacing: each(Spacing.all) },
  ]) fails :invalid(_, :resolvable)
}
