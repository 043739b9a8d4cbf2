// When a problem's surroundings change, in the caller's own terms. Only claims use this, so that
// they don't take their idea of a change from the code that they judge.

import ./problem { Boundary, Problem, Side }
import ./schedule { Schedule }

// Whether nothing bends or jumps strictly between two times.
pub spec fn is_smooth(problem: Problem, start: F64, end: F64) -> Bool {
  every time: F64 {
    if has_corner_at(problem, time) or repeats_at(problem, time) { not (start < time < end) }
  }
}

// Whether a `Change`, or a point of any schedule that doesn't repeat, is at this time.
pub spec fn has_corner_at(problem: Problem, time: F64) -> Bool {
  opaque

  (any layer in problem.layers { layer.source.has_point_at(time) })
    or side_has_corner_at(problem, :inner, time)
    or side_has_corner_at(problem, :outer, time)
}

pub spec fn side_has_corner_at(problem: Problem, side: Side, time: F64) -> Bool {
  any entry in 0..=problem.changes.size {
    is_on(problem, side, entry)
      and (start_of(problem, entry) == time
        or has_point_at(boundary_of(problem, side, entry), time))
  }
}

// Whether a source, or a boundary that's in force, has a point of one of its cycles at this time.
pub spec fn repeats_at(problem: Problem, time: F64) -> Bool {
  opaque

  (any layer in problem.layers { layer.source.repeats_at(time) })
    or side_repeats_at(problem, :inner, time)
    or side_repeats_at(problem, :outer, time)
}

pub spec fn side_repeats_at(problem: Problem, side: Side, time: F64) -> Bool {
  any entry in 0..=problem.changes.size {
    is_on(problem, side, entry)
      and start_of(problem, entry) <= time
      and not is_replaced(problem, side, entry, time)
      and has_repeat_at(boundary_of(problem, side, entry), time)
  }
}

// Whether a step begins at an abrupt change, or less than one and a half of its lengths after one.
pub spec fn follows_abrupt_change(problem: Problem, start: F64, length: F64) -> Bool {
  (since, duration) = (start - 1.5 * length, length / 2.0)
  (any layer in problem.layers { layer.source.jumps(since, start, duration) })
    or side_jumps(problem, :inner, since, start, duration)
    or side_jumps(problem, :outer, since, start, duration)
}

// A boundary took over, which the first does at time 0, or the one that's in force jumped.
pub spec fn side_jumps(problem: Problem, side: Side, since: F64, now: F64, duration: F64) -> Bool {
  any entry in 0..=problem.changes.size {
    is_on(problem, side, entry)
      and start_of(problem, entry) <= now
      and (since < start_of(problem, entry)
        or (not is_replaced(problem, side, entry, now)
          and jumps(boundary_of(problem, side, entry), since, now, duration)))
  }
}

spec fn is_replaced(problem: Problem, side: Side, entry: Int, now: F64) -> Bool {
  any other in 0..=problem.changes.size {
    is_on(problem, side, other)
      and start_of(problem, other) <= now
      and precedes(problem, entry, other)
  }
}

// An entry is a boundary that the caller gave. Entry 0 is a side's first, and n is
// `changes[n - 1]`.
pub spec fn is_on(problem: Problem, side: Side, entry: Int) -> Bool {
  entry == 0 or (1 <= entry <= problem.changes.size and problem.changes[entry - 1].side == side)
}

pub spec fn start_of(problem: Problem, entry: Int) -> F64 {
  if 1 <= entry <= problem.changes.size { problem.changes[entry - 1].time } else { 0.0 }
}

pub spec fn precedes(problem: Problem, entry: Int, other: Int) -> Bool {
  (early, late) = (start_of(problem, entry), start_of(problem, other))
  early < late or (early == late and entry < other)
}

pub spec fn boundary_of(problem: Problem, side: Side, entry: Int) -> Boundary {
  if 1 <= entry <= problem.changes.size { return problem.changes[entry - 1].boundary }
  if side == :inner { problem.inner } else { problem.outer }
}

spec fn has_point_at(boundary: Boundary, time: F64) -> Bool {
  driver_of(boundary).has_point_at(time)
    or seen_by(boundary).has_point_at(time)
    or absorbed_by(boundary).has_point_at(time)
}

spec fn has_repeat_at(boundary: Boundary, time: F64) -> Bool {
  driver_of(boundary).repeats_at(time)
    or seen_by(boundary).repeats_at(time)
    or absorbed_by(boundary).repeats_at(time)
}

spec fn jumps(boundary: Boundary, since: F64, now: F64, duration: F64) -> Bool {
  driver_of(boundary).jumps(since, now, duration)
    or seen_by(boundary).jumps(since, now, duration)
    or absorbed_by(boundary).jumps(since, now, duration)
}

// A film that passes nothing has no schedule.
pub spec fn driver_of(boundary: Boundary) -> Schedule {
  match boundary {
    :held(schedule) | :flux(schedule) => schedule
    :convective(coefficient, schedule) if coefficient != 0.0 => schedule
    :exposed(exposure) if exposure.coefficient != 0.0 => exposure.fluid
    else => :constant(0.0)
  }
}

pub spec fn seen_by(boundary: Boundary) -> Schedule {
  if boundary is :exposed(exposure) and exposure.emissivity != 0.0 {
    exposure.seen
  } else {
    :constant(0.0)
  }
}

pub spec fn absorbed_by(boundary: Boundary) -> Schedule {
  if boundary is :exposed(exposure) { exposure.absorbed } else { :constant(0.0) }
}
