// A schedule as the solver reads it: its value at a time, its corners, its ramps and its jumps.

part curve_proofs, curve_refusals

import ./failure { Failure, check, check_finite, check_positive }
import ./lap { Lap, lap_number, laps_are_in_order, places_are_in_order }
import ./rounding { clock_limit }
import ./schedule { Cycle, Schedule }

// The greatest size of a value that's changing. Its span is the time from `since` until now, which
// is as long as it takes to change by that much, or as it has been since it jumped.
pub data Ramp { peak: F64, since: F64 }

pub fn Ramp.times(self, factor: F64) -> Ramp { Ramp { ..self, peak: factor * @peak } }

data Point { time: F64, value: F64 }

// The point with its time on the clock. With no lap, it already is.
fn Point.on(self, lap: Lap?) -> Point {
  if lap is some(found) { Point { ..self, time: found.place(@time) } } else { self }
}

// A schedule that has been checked, as points that straight lines join. If it has a period, they
// are one cycle's, and end with the jump back to its first value.
pub type Curve {
  points: List<Point>,
  period: F64? = none,
  field: Text = "",
  pub readonly given: ProofOnly<Schedule>,
} where points.size > 0
  claim are_in_order(@points) and follow(@points, @given)
  claim identical(@period, @given.period())

// The times at which the curve may bend or jump. If it repeats, `next_repeat` finds them instead.
pub fn Curve.corners(self) -> List<F64> {
  claim every time: F64 {
    if @given.has_point_at(time) { result.has(time) }
  }

  if @period is none { @points.map(point => point.time) } else { [] }
}

// The first corner after `now` of a curve that repeats. For any other, it's infinity.
pub fn Curve.next_repeat(self, now: F64) -> F64 {
  proved require now >= 0.0
  claim now <= result
  claim every time: F64 {
    if @given.repeats_at(time) and now < time { result <= time }
  }

  period = @period else return F64.infinity()
  number = lap_number(period, now)
  lap = Lap.new(period, number)
  passed = @count_until(lap, now)
  proof { @next_point_is_first(period, number, passed, now) }
  @points[passed].on(lap).time
}

// Returns the value at `time` on the straight piece that follows `start`. So a step that ends at a
// jump sees the value before it, and one that starts there sees the value after it.
pub fn Curve.value(self, start: F64, time: F64) -> F64 {
  // Most curves are constants, and every stage reads them all.
  if @points.size == 1 { return @points[0].value }
  period = @period else return @value_on(none, start, time)
  @value_on(Lap.new(period, lap_number(period, start)), start, time)
}

inline fn Curve.value_on(self, lap: Lap?, start: F64, time: F64) -> F64 {
  passed = @count_until(lap, start)
  if passed == 0 { return @points[0].value }
  before = @points[passed - 1].on(lap)
  if passed == @points.size { return before.value }
  after = @points[passed].on(lap)
  if time == after.time { return after.value }
  before.value + (after.value - before.value) * ((time - before.time) / (after.time - before.time))
}

// The straight piece that follows `start`, unless it's level. Only its part that's in force counts,
// which is between `from` and `until`.
pub fn Curve.ramp(self, start: F64, from: F64, until: F64) -> Ramp? {
  if @points.size == 1 { return none }
  lap = @period.map(period => Lap.new(period, lap_number(period, start)))
  passed = @count_until(lap, start)
  if passed == 0 or passed == @points.size { return none }
  (before, after) = (@points[passed - 1].on(lap), @points[passed].on(lap))
  if before.value == after.value { return none }
  (first, last) = (max(before.time, from), min(after.time, until))
  peak = max(@value_on(lap, start, first).abs(), @value_on(lap, start, last).abs())
  since = start - peak / (after.value - before.value).abs() * (after.time - before.time)
  is_abrupt = first == from or @has_jumped(first - clock_limit(first), first, 0.0)
  Ramp { peak, since: if is_abrupt { max(since, first) } else { since } }
}

// Whether a change that took less than `duration` ended after `since`, and by `now`.
pub fn Curve.has_jumped(self, since: F64, now: F64, duration: F64) -> Bool {
  claim if @given.jumps(since, now, duration) { result }

  if @points.size == 1 { return false }
  period = @period else return @has_jumped_on(none, since, now, duration)
  (first, last) = (lap_number(period, max(since, 0.0)), lap_number(period, now))
  proof {
    @jumps_are_on_laps(period, first, last, since, now, duration)
  }

  for number in first..last + 1 {
    invariant every earlier in first..number { not @given.jumps_in(earlier, since, now, duration) }

    if @has_jumped_on(Lap.new(period, number), since, now, duration) { return true }
  }

  false
}

fn Curve.has_jumped_on(self, lap: Lap?, since: F64, now: F64, duration: F64) -> Bool {
  claim if @fits(lap) and @jumps_on(lap, since, now, duration) { result }

  any i in max(@count_until(lap, since), 1)..@count_until(lap, now) {
    is_jump(@points[i - 1].on(lap), @points[i].on(lap), duration)
  }
}

fn is_jump(from: Point, to: Point, duration: F64) -> Bool {
  from.value != to.value and (from.time == to.time or to.time - from.time < duration)
}

inline fn Curve.count_until(self, lap: Lap?, time: F64) -> Size {
  claim if @fits(lap) {
    result <= @points.size
      and every i, point in @points { (i < result) == (point.on(lap).time <= time) }
  }

  proof { @points_stay_in_order(lap) }
  @points.partition_point(point => point.on(lap).time <= time)
}
