// Quantities that change with time.

import ./failure { Failure, check, check_finite }

// A point is `(time, value)`. The first value also holds before its time, and the last one after.
pub type Schedule =
  | constant(F64)
  // Straight lines join the points. Two points at one time make a jump.
  | linear(List<(F64, F64)>)
  // Each value holds until the next point.
  | steps(List<(F64, F64)>)

data Point { time: F64, value: F64 }

// A schedule that has been checked, as points that straight lines join.
pub type Curve { points: List<Point> } where points.size > 0

pub fn Curve.new(schedule: Schedule, field: Str) -> Curve fails Failure {
  points = match schedule {
    :constant(value) => {
      check_finite(value, field)
      return Curve { points: [Point { time: 0.0, value }] }
    }
    :linear(pairs) => checked_points(pairs, field)
    :steps(pairs) => staircase(checked_points(pairs, field))
  }

  Curve { points }
}

fn checked_points(pairs: [(F64, F64)], field: Str) -> List<Point> fails Failure {
  check(not pairs.is_empty(), field, :not_empty)
  for i, (time, value) in pairs {
    check_finite(time, "{field}[{i}].time")
    check_finite(value, "{field}[{i}].value")
    check(i == 0 or pairs[i - 1].0 <= time, "{field}[{i}].time", :in_order)
  }

  pairs.map(((time, value)) => Point { time, value })
}

fn staircase(points: [Point]) -> List<Point> {
  var corners = List<Point>()
  for i, point in points {
    if i > 0 {
      corners.push(Point { time: point.time, value: points[i - 1].value })
    }

    corners.push(point)
  }

  corners
}

// The times at which the curve may bend or jump.
pub fn Curve.corners(self) -> List<F64> { @points.map(point => point.time) }

// Returns the value at `time` on the straight piece that follows `start`. So a step that ends at a
// jump sees the value before it, and one that starts there sees the value after it.
pub fn Curve.value(self, start: F64, time: F64) -> F64 {
  passed = @count_until(start)
  if passed == 0 { return @points[0].value }
  before = @points[passed - 1]
  after = @points.get(passed) else return before.value
  if time == after.time { return after.value }
  before.value + (after.value - before.value) * ((time - before.time) / (after.time - before.time))
}

// Whether a change that took less than `duration` ended after `since`, and by `now`.
pub fn Curve.has_jumped(self, since: F64, now: F64, duration: F64) -> Bool {
  any i in max(@count_until(since), 1)..@count_until(now) {
    @points[i].value != @points[i - 1].value and @points[i].time - @points[i - 1].time < duration
  }
}

fn Curve.count_until(self, time: F64) -> Size {
  @points.partition_point(point => point.time <= time)
}
