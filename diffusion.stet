// Advances heat or concentration through layered slabs, cylinders and spheres.

pub module

import ./src/failure
import ./src/grid
import ./src/schedule
import ./src/shape

pub type Shape = shape.Shape
pub type Schedule = schedule.Schedule
pub type Grid = grid.Grid
pub type Cell = grid.Cell
pub type Span = grid.Span
pub type Failure = failure.Failure
pub type Need = failure.Need
