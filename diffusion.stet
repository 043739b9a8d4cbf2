// Advances heat or concentration through layered slabs, cylinders and spheres.

pub module

import ./src/failure
import ./src/grid
import ./src/schedule
import ./src/problem
import ./src/material
import ./src/shape

pub type Shape = shape.Shape
pub type Schedule = schedule.Schedule
pub type Problem = problem.Problem
pub type Layer = problem.Layer
pub type Initial = problem.Initial
pub type Boundary = problem.Boundary
pub type Side = problem.Side
pub type Change = problem.Change
pub type Material = material.Material
pub type Grid = grid.Grid
pub type Cell = grid.Cell
pub type Span = grid.Span
pub type Failure = failure.Failure
pub type Need = failure.Need
