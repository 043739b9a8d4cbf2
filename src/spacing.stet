// How a layer's thickness is shared among its cells.

// These two shape the graded cells: how many times narrower they get toward a face, and how quickly
// they widen away from it. With 50 cells, a surface's crossing is within 4% once heat has soaked in
// a 150th of the layer. Narrower cells would cost more steps after every abrupt change. Widening
// faster would spoil the surface, and widening slower would leave the middle too few cells.
const narrowing = 24.0
const widening = 20.0

pub type Spacing =
  // Narrow at both faces, where a sudden change is felt first, and nearly equal in between.
  | graded
  | equal

// How far through the layer a cell begins, as a share of the thickness.
//
// This mustn't depend on the boundaries or the starting values, or one run's profile couldn't start
// another.
pub fn Spacing.edge(self, index: Int, count: Int) -> F64 {
  match self {
    :equal => F64(index) / F64(count)
    :graded if 2 * index <= count => graded_depth(F64(index) / F64(count))
    :graded => 1.0 - graded_depth(F64(count - index) / F64(count))
  }
}

// How far through the layer a cell's center is. A middle cell's is exactly a half.
pub fn Spacing.center(self, index: Int, count: Int) -> F64 {
  match self {
    :equal => (F64(index) + 0.5) / F64(count)
    :graded => (@edge(index, count) + @edge(index + 1, count)) / 2.0
  }
}

// The share of the thickness that's taken by a share of the cells, from a face to at most the
// middle. One smooth curve serves for any number of cells, so doubling them halves each one.
fn graded_depth(share: F64) -> F64 { 0.5 * summed_widths(share) / summed_widths(0.5) }

// The widths follow a logistic curve, and this is its integral.
fn summed_widths(share: F64) -> F64 { ((widening * share).expm1() / narrowing).log1p() }
