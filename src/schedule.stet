// Quantities that change with time.

import ./bounds { clock_limit }
import ./failure { Failure, check, check_finite, check_positive }
import ./lap { Lap, lap_number }

// A point is `(time, value)`. The first value also holds before its time, and the last one after.
pub type Schedule =
  | constant(F64)
  // Straight lines join the points. Two points at one time make a jump.
  | linear(List<(F64, F64)>)
  // Each value holds until the next point.
  | steps(List<(F64, F64)>)
  // A period, and the cycle that begins at time 0 and again after every period.
  | repeating(F64, Cycle)

// Its points go from time 0 to no later than the period, and its last value holds until then.
pub type Cycle = linear(List<(F64, F64)>) | steps(List<(F64, F64)>)

spec fn Schedule.pairs(self) -> [(F64, F64)] {
  match self {
    :constant(_) | :repeating(_, _) => []
    :linear(pairs) | :steps(pairs) => pairs
  }
}

pub spec fn Schedule.has_point_at(self, time: F64) -> Bool {
  any pair in @pairs() { pair.0 == time }
}

// Whether it jumps, or ends a ramp that's shorter than `duration`, after `since` and by `now`.
pub spec fn Schedule.jumps(self, since: F64, now: F64, duration: F64) -> Bool {
  any i in 1..@pairs().size { since < @pairs()[i].0 <= now and @jumps_at(i, duration) }
}

spec fn Schedule.jumps_at(self, i: Int, duration: F64) -> Bool {
  if not (1 <= i < @pairs().size) { return false }
  (from, to) = (@pairs()[i - 1], @pairs()[i])
  from.1 != to.1 and (self is :steps(_) or from.0 == to.0 or to.0 - from.0 < duration)
}

data Point { time: F64, value: F64 }

// The point with its time on the clock. With no lap, it already is.
fn Point.on(self, lap: Lap?) -> Point {
  if lap is some(found) { Point { ..self, time: found.place(@time) } } else { self }
}

// A schedule that has been checked, as points that straight lines join. If it has a period, they
// are one cycle's, and end with the jump back to its first value.
pub type Curve {
  points: List<Point>,
  period: F64? = none,
  field: Text = "",
  pub readonly given: ProofOnly<Schedule>,
} where points.size > 0
  claim are_in_order(@points) and follow(@points, @given)

spec fn are_in_order(points: [Point]) -> Bool {
  every j in 0..points.size {
    every i in 0..=j { points[i].time <= points[j].time }
  }
}

spec fn follow(points: [Point], schedule: Schedule) -> Bool {
  match schedule {
    :constant(_) => points.size == 1
    :linear(pairs) => points.size == pairs.size
      and every i, pair in pairs { points[i].is_at(pair.0, pair.1) }
    :steps(pairs) => points.size == 2 * pairs.size - 1 and every i, pair in pairs {
      points[2 * i].is_at(pair.0, pair.1)
        and (i == 0 or points[2 * i - 1].is_at(pair.0, pairs[i - 1].1))
    }
    :repeating(_, _) => true
  }
}

spec fn Point.is_at(self, time: F64, value: F64) -> Bool {
  identical(@time, time) and identical(@value, value)
}

pub fn Curve.new(schedule: Schedule, field: Str) -> Curve fails Failure {
  claim if succeeds { identical(result.given, schedule) }

  points = match schedule {
    :constant(value) => {
      check_finite(value, field)
      return Curve { points: [Point { time: 0.0, value }], given: proof_only(schedule) }
    }
    :linear(pairs) => checked_points(pairs, field)
    :steps(pairs) => staircase(checked_points(pairs, field))
    :repeating(period, cycle) => {
      return Curve {
        points: cycle_points(period, cycle, field),
        period,
        field,
        given: proof_only(schedule),
      }
    }
  }

  Curve { points, given: proof_only(schedule) }
}

fn checked_points(pairs: [(F64, F64)], field: Str) -> List<Point> fails Failure {
  claim if succeeds {
    are_in_order(result)
      and result.size == pairs.size
      and pairs.size > 0
      and every i, pair in pairs { result[i].is_at(pair.0, pair.1) }
  }

  check(not pairs.is_empty(), field, :not_empty)
  for i, (time, value) in pairs {
    check_finite(time, "{field}[{i}].time")
    check_finite(value, "{field}[{i}].value")
    check(i == 0 or pairs[i - 1].0 <= time, "{field}[{i}].time", :in_order)
  }

  pairs.map(((time, value)) => Point { time, value })
}

fn cycle_points(period: F64, cycle: Cycle, field: Str) -> List<Point> fails Failure {
  check_positive(period, "{field}.period")
  (:linear(pairs) | :steps(pairs)) = cycle
  var points = checked_points(pairs, field)
  check(points[0].time == 0.0, "{field}[0].time", :cycle_start)
  for i, point in points { check(point.time <= period, "{field}[{i}].time", :in_period) }

  if cycle is :steps(_) { points = staircase(points) }
  points.push(Point { time: period, value: points[points.size - 1].value })
  points.push(Point { time: period, value: points[0].value })
  points
}

fn staircase(points: [Point]) -> List<Point> {
  List.filled_by(2 * points.size - 1, i => Point {
    time: points[(i + 1) / 2].time,
    value: points[i / 2].value,
  })
}

// The clock gets coarser as it goes on, and would at last skip a cycle's pulses without a sign.
pub fn Curve.check_until(self, end: F64) fails Failure {
  period = @period else return
  check(briefest_pulse(@points, period) >= clock_limit(end), @field, :lasting)
  if not Lap.new(period, lap_number(period, end)).end.is_finite() { fail :overflow(end) }
}

// A pulse lasts from the start of one move in the value to the end of the next. So a quick ramp
// between two lasting values isn't one, and may become a jump.
fn briefest_pulse(points: [Point], period: F64) -> F64 {
  var moves = List<(F64, F64)>(), briefest = period
  for i in 1..points.size {
    if points[i - 1].value != points[i].value { moves.push((points[i - 1].time, points[i].time)) }
  }

  for i, (from, _) in moves {
    (start, end) = if i + 1 < moves.size {
      (from, moves[i + 1].1)
    } else {
      (from - period, moves[0].1)
    }

    // A last step that only rounding parts from the period is meant to be at it, and last no time.
    if start < min(end, period - clock_limit(period)) { briefest = min(briefest, end - start) }
  }

  briefest
}

// The times at which the curve may bend or jump. If it repeats, `next_repeat` finds them instead.
pub fn Curve.corners(self) -> List<F64> {
  claim every time: F64 {
    if @given.has_point_at(time) { result.has(time) }
  }

  if @period is none { @points.map(point => point.time) } else { [] }
}

// The first corner after `now` of a curve that repeats. For any other, it's infinity.
pub fn Curve.next_repeat(self, now: F64) -> F64 {
  lap = @lap_at(now) else return F64.infinity()
  @points[@count_until(lap, now)].on(lap).time
}

// Returns the value at `time` on the straight piece that follows `start`. So a step that ends at a
// jump sees the value before it, and one that starts there sees the value after it.
pub fn Curve.value(self, start: F64, time: F64) -> F64 {
  lap = @lap_at(start)
  passed = @count_until(lap, start)
  if passed == 0 { return @points[0].value }
  before = @points[passed - 1].on(lap)
  if passed == @points.size { return before.value }
  after = @points[passed].on(lap)
  if time == after.time { return after.value }
  before.value + (after.value - before.value) * ((time - before.time) / (after.time - before.time))
}

// Whether a change that took less than `duration` ended after `since`, and by `now`.
pub fn Curve.has_jumped(self, since: F64, now: F64, duration: F64) -> Bool {
  claim if @given.jumps(since, now, duration) { result }

  period = @period else return @has_jumped_on(none, since, now, duration)
  any number in lap_number(period, max(since, 0.0))..=lap_number(period, now) {
    @has_jumped_on(Lap.new(period, number), since, now, duration)
  }
}

fn Curve.has_jumped_on(self, lap: Lap?, since: F64, now: F64, duration: F64) -> Bool {
  any i in max(@count_until(lap, since), 1)..@count_until(lap, now) {
    is_jump(@points[i - 1].on(lap), @points[i].on(lap), duration)
  }
}

fn is_jump(from: Point, to: Point, duration: F64) -> Bool {
  from.value != to.value and (from.time == to.time or to.time - from.time < duration)
}

fn Curve.lap_at(self, time: F64) -> Lap? {
  period = try @period
  Lap.new(period, lap_number(period, time))
}

fn Curve.count_until(self, lap: Lap?, time: F64) -> Size {
  claim result <= @points.size
    and every i, point in @points { (i < result) == (point.on(lap).time <= time) }

  @points.partition_point(point => point.on(lap).time <= time)
}
