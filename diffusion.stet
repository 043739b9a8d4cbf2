// Advances heat or concentration through layered slabs, cylinders and spheres.

pub module

import ./src/body { Body, is_grid_of }
import ./src/conduction
import ./src/failure { check, check_not_negative }
import ./src/front
import ./src/grid
import ./src/ledger
import ./src/material
import ./src/pace { Pace }
import ./src/probe
import ./src/problem
import ./src/profile
import ./src/run { Run }
import ./src/schedule
import ./src/shape
import ./src/spacing
import ./src/surroundings { Surroundings }
import ./src/watch { Watch, are_within }

// What the caller describes.
pub type Problem = problem.Problem
pub type Shape = shape.Shape
pub type Layer = problem.Layer
pub type Spacing = spacing.Spacing
pub type Material = material.Material
pub type Melting = material.Melting
pub type Initial = problem.Initial
pub type Boundary = problem.Boundary
pub type Exposure = problem.Exposure
pub type TemperatureScale = problem.TemperatureScale
pub type Schedule = schedule.Schedule
pub type Cycle = schedule.Cycle
pub type Change = problem.Change
pub type Side = problem.Side

// What the caller asks for.
pub type Probe = probe.Probe
pub type Threshold = watch.Threshold
pub type Steps = pace.Steps

// What comes back.
pub type Grid = grid.Grid
pub type Cell = grid.Cell
pub type Span = grid.Span
pub type Profile = profile.Profile
pub type Faces = conduction.Faces
pub type Front = front.Front
pub type Ledger = ledger.Ledger
pub type Account = ledger.Account
pub type Tally = ledger.Tally
pub type Failure = failure.Failure
pub type Need = failure.Need

pub data Solution {
  grid: Grid,
  // One for each requested time, in the order of the request.
  profiles: List<Profile>,
  // When each threshold was first crossed, or none if it wasn't by the latest requested time.
  crossings: List<F64?>,
  step_count: Int,
  damped_step_count: Int,
}

// Advances the problem from time 0 to the latest of `times`, which may be in any order.
// A caller whose problems come from outside should pass `max_steps`, and limit the cells itself.
pub fn solve(
  problem: Problem,
  times: [F64],
  thresholds: [Threshold] = [],
  steps: Steps = :adaptive(1e-4),
  max_steps: Int = Int.max_value(),
) -> Solution fails Failure {
  claim if succeeds { is_grid_of(result.grid, problem) }
  claim if succeeds {
    result.profiles.size == times.size
      and every i in 0..times.size { result.profiles[i].time == times[i] }
  }

  claim if succeeds {
    every found in result.profiles { found.conserves_heat() }
  }

  claim if succeeds {
    result.crossings.size == thresholds.size and are_within(result.crossings, times.max() else 0.0)
  }

  for index, time in times { check_not_negative(time, "times[{index}]") }

  // With no time to run until, every threshold would seem never to be crossed.
  check(thresholds.is_empty() or not times.is_empty(), "times", :not_empty)
  horizon = times.max() else 0.0
  body = Body.new(problem)
  surroundings = Surroundings.new(problem, body)
  surroundings.check_until(horizon)
  var run = Run.new(
    problem.layers,
    body,
    surroundings,
    Pace.new(steps, horizon, body),
    Watch.new(thresholds, body),
    horizon,
  )

  var slots: List<Profile?> = List.filled(times.size, none)
  for index in List.filled_by(times.size, i => i).sorted_by(i => times[i]) {
    invariant run.time <= horizon and run.watch.crossings.size == thresholds.size

    // What's proved of each step is about the caller's own problem.
    invariant identical(run.surroundings.given, problem)
    invariant every i in 0..times.size {
      if slots[i] is some(found) { found.time == times[i] and found.conserves_heat() }
    }

    run.advance_to(times[index], max_steps)
    slots[index] = run.profile()
  }

  profiles = slots.map(slot => slot else panic("sorting keeps every index"))
  Solution {
    grid: body.grid,
    profiles,
    crossings: run.watch.crossings,
    step_count: run.step_count,
    damped_step_count: run.damped_step_count,
  }
}
