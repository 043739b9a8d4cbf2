// Quantities that change with time.

import ./failure { Failure, check, check_finite, check_positive }
import ./lap { Lap, lap_number, laps_are_in_order, places_are_in_order }
import ./rounding { clock_limit }

// A point is `(time, value)`. The first value also holds before its time, and the last one after.
pub type Schedule =
  | constant(F64)
  // Straight lines join the points. Two points at one time make a jump.
  | linear(List<(F64, F64)>)
  // Each value holds until the next point.
  | steps(List<(F64, F64)>)
  // A period, and the cycle that begins at time 0 and again after every period.
  | repeating(F64, Cycle)

// Its points go from time 0 to no later than the period, and its last value holds until then.
pub type Cycle = linear(List<(F64, F64)>) | steps(List<(F64, F64)>)

spec fn Schedule.pairs(self) -> [(F64, F64)] {
  match self {
    :constant(_) => []
    :linear(pairs) | :steps(pairs) | :repeating(_, :linear(pairs) | :steps(pairs)) => pairs
  }
}

spec fn Schedule.is_stepped(self) -> Bool { self is :steps(_) | :repeating(_, :steps(_)) }

spec fn Schedule.period(self) -> F64? {
  if self is :repeating(period, _) { period } else { none }
}

// When a point that's given this time comes round, after `number` whole periods.
spec fn Schedule.time_of(self, number: Int, given: F64) -> F64 {
  period = @period() else return given
  next = F64(number + 1) * period
  if given < period { min(F64(number) * period + given, next) } else { next }
}

// Whether it has a point at this time, and doesn't repeat.
pub spec fn Schedule.has_point_at(self, time: F64) -> Bool {
  @period() is none and any pair in @pairs() { pair.0 == time }
}

// Whether it repeats, and has a point at this time in one of its cycles.
pub spec fn Schedule.repeats_at(self, time: F64) -> Bool {
  opaque

  @period() is not none and any number: Size {
    any pair in @pairs() { @time_of(number, pair.0) == time }
  }
}

// Whether it jumps, or ends a ramp that's shorter than `duration`, after `since` and by `now`.
pub spec fn Schedule.jumps(self, since: F64, now: F64, duration: F64) -> Bool {
  opaque

  any number: Size { @jumps_in(number, since, now, duration) }
}

spec fn Schedule.jumps_in(self, number: Int, since: F64, now: F64, duration: F64) -> Bool {
  @jumps_back(number, since, now) or any i in 1..@pairs().size {
    since < @time_of(number, @pairs()[i].0) <= now and @jumps_at(number, i, duration)
  }
}

// A cycle ends, and its last value isn't its first.
spec fn Schedule.jumps_back(self, number: Int, since: F64, now: F64) -> Bool {
  period = @period() else return false
  @pairs().size > 0
    and @pairs()[@pairs().size - 1].1 != @pairs()[0].1
    and since < F64(number + 1) * period <= now
}

spec fn Schedule.jumps_at(self, number: Int, i: Int, duration: F64) -> Bool {
  if not (1 <= i < @pairs().size) { return false }
  (from, to) = (@pairs()[i - 1], @pairs()[i])
  (start, end) = (@time_of(number, from.0), @time_of(number, to.0))
  from.1 != to.1 and (@is_stepped() or start == end or end - start < duration)
}

// The greatest size of a value that's changing. Its span is the time from `since` until now, which
// is as long as it takes to change by that much, or as it has been since it jumped.
pub data Ramp { peak: F64, since: F64 }

pub fn Ramp.times(self, factor: F64) -> Ramp { Ramp { ..self, peak: factor * @peak } }

data Point { time: F64, value: F64 }

// The point with its time on the clock. With no lap, it already is.
fn Point.on(self, lap: Lap?) -> Point {
  if lap is some(found) { Point { ..self, time: found.place(@time) } } else { self }
}

// A schedule that has been checked, as points that straight lines join. If it has a period, they
// are one cycle's, and end with the jump back to its first value.
pub type Curve {
  points: List<Point>,
  period: F64? = none,
  field: Text = "",
  pub readonly given: ProofOnly<Schedule>,
} where points.size > 0
  claim are_in_order(@points) and follow(@points, @given)
  claim identical(@period, @given.period())

spec fn are_in_order(points: [Point]) -> Bool {
  every j in 0..points.size {
    every i in 0..=j { points[i].time <= points[j].time }
  }
}

spec fn follow(points: [Point], schedule: Schedule) -> Bool {
  if schedule is :constant(_) { return points.size == 1 }
  pairs = schedule.pairs()
  count = if schedule.is_stepped() { 2 * pairs.size - 1 } else { pairs.size }
  is_whole = match schedule.period() {
    none => points.size == count
    some(period) => pairs.size > 0
      and points.size == count + 2
      and period.is_finite()
      and period > 0.0
      and points[0].time == 0.0
      and points[count].is_at(period, pairs[pairs.size - 1].1)
      and points[count + 1].is_at(period, pairs[0].1)
  }

  is_whole
    and if schedule.is_stepped() {
      every i, pair in pairs {
        points[2 * i].is_at(pair.0, pair.1)
          and (i == 0 or points[2 * i - 1].is_at(pair.0, pairs[i - 1].1))
      }
    } else {
      every i, pair in pairs { points[i].is_at(pair.0, pair.1) }
    }
}

spec fn Point.is_at(self, time: F64, value: F64) -> Bool {
  identical(@time, time) and identical(@value, value)
}

pub fn Curve.new(schedule: Schedule, field: Str) -> Curve fails Failure {
  claim if succeeds { identical(result.given, schedule) }

  points = match schedule {
    :constant(value) => {
      check_finite(value, field)
      return Curve { points: [Point { time: 0.0, value }], given: proof_only(schedule) }
    }
    :linear(pairs) => checked_points(pairs, field)
    :steps(pairs) => staircase(checked_points(pairs, field))
    :repeating(period, cycle) => {
      return Curve {
        points: cycle_points(period, cycle, field),
        period,
        field,
        given: proof_only(schedule),
      }
    }
  }

  Curve { points, given: proof_only(schedule) }
}

fn checked_points(pairs: [(F64, F64)], field: Str) -> List<Point> fails Failure {
  claim if succeeds {
    are_in_order(result)
      and result.size == pairs.size
      and pairs.size > 0
      and every i, pair in pairs { result[i].is_at(pair.0, pair.1) }
  }

  check(not pairs.is_empty(), field, :not_empty)
  for i, (time, value) in pairs {
    check_finite(time, "{field}[{i}].time")
    check_finite(value, "{field}[{i}].value")
    check(i == 0 or pairs[i - 1].0 <= time, "{field}[{i}].time", :in_order)
  }

  pairs.map(((time, value)) => Point { time, value })
}

fn cycle_points(period: F64, cycle: Cycle, field: Str) -> List<Point> fails Failure {
  check_positive(period, "{field}.period")
  (:linear(pairs) | :steps(pairs)) = cycle
  var points = checked_points(pairs, field)
  check(points[0].time == 0.0, "{field}[0].time", :cycle_start)
  for i, point in points { check(point.time <= period, "{field}[{i}].time", :in_period) }

  if cycle is :steps(_) { points = staircase(points) }
  points.push(Point { time: period, value: points[points.size - 1].value })
  points.push(Point { time: period, value: points[0].value })
  points
}

fn staircase(points: [Point]) -> List<Point> {
  List.filled_by(2 * points.size - 1, i => Point {
    time: points[(i + 1) / 2].time,
    value: points[i / 2].value,
  })
}

// The clock gets coarser as it goes on, and would at last skip a cycle's pulses without a sign.
pub fn Curve.check_until(self, end: F64) fails Failure {
  period = @period else return
  check(briefest_pulse(@points, period) >= clock_limit(end), @field, :lasting)
  if not Lap.new(period, lap_number(period, end)).end.is_finite() { fail :overflow(end) }
}

// A pulse lasts from the start of one move in the value to the end of the next. So a quick ramp
// between two lasting values isn't one, and may become a jump.
fn briefest_pulse(points: [Point], period: F64) -> F64 {
  var moves = List<(F64, F64)>(), briefest = period
  for i in 1..points.size {
    if points[i - 1].value != points[i].value { moves.push((points[i - 1].time, points[i].time)) }
  }

  for i, (from, _) in moves {
    (start, end) = if i + 1 < moves.size {
      (from, moves[i + 1].1)
    } else {
      (from - period, moves[0].1)
    }

    // A last step that only rounding parts from the period is meant to be at it, and last no time.
    if start < min(end, period - clock_limit(period)) { briefest = min(briefest, end - start) }
  }

  briefest
}

// The times at which the curve may bend or jump. If it repeats, `next_repeat` finds them instead.
pub fn Curve.corners(self) -> List<F64> {
  claim every time: F64 {
    if @given.has_point_at(time) { result.has(time) }
  }

  if @period is none { @points.map(point => point.time) } else { [] }
}

// The first corner after `now` of a curve that repeats. For any other, it's infinity.
pub fn Curve.next_repeat(self, now: F64) -> F64 {
  proved require now >= 0.0
  claim now <= result
  claim every time: F64 {
    if @given.repeats_at(time) and now < time { result <= time }
  }

  period = @period else return F64.infinity()
  number = lap_number(period, now)
  lap = Lap.new(period, number)
  passed = @count_until(lap, now)
  next = @points[passed].on(lap).time
  prove now < next <= lap.end by { places_are_in_order(lap, @points[passed].time, period) }
  prove every other: Size {
    every i, pair in @given.pairs() {
      if now < @given.time_of(other, pair.0) { next <= @given.time_of(other, pair.0) }
    }
  } by {
    spec at = if @given.is_stepped() { 2 * i } else { i }
    prove identical(@points[at].time, pair.0) and 0.0 <= pair.0
    laps_are_in_order(period, other, other + 1)
    places_are_in_order(Lap.new(period, other), pair.0, pair.0)
    if other < number { laps_are_in_order(period, other + 1, number) }
    if other > number { laps_are_in_order(period, number + 1, other) }
    if at >= passed { places_are_in_order(lap, @points[passed].time, pair.0) }
  }

  next
}

// Returns the value at `time` on the straight piece that follows `start`. So a step that ends at a
// jump sees the value before it, and one that starts there sees the value after it.
pub fn Curve.value(self, start: F64, time: F64) -> F64 {
  // Most curves are constants, and every stage reads them all.
  if @points.size == 1 { return @points[0].value }
  period = @period else return @value_on(none, start, time)
  @value_on(Lap.new(period, lap_number(period, start)), start, time)
}

inline fn Curve.value_on(self, lap: Lap?, start: F64, time: F64) -> F64 {
  passed = @count_until(lap, start)
  if passed == 0 { return @points[0].value }
  before = @points[passed - 1].on(lap)
  if passed == @points.size { return before.value }
  after = @points[passed].on(lap)
  if time == after.time { return after.value }
  before.value + (after.value - before.value) * ((time - before.time) / (after.time - before.time))
}

// The straight piece that follows `start`, unless it's level. Only its part that's in force counts,
// which is between `from` and `until`.
pub fn Curve.ramp(self, start: F64, from: F64, until: F64) -> Ramp? {
  if @points.size == 1 { return none }
  lap = @period.map(period => Lap.new(period, lap_number(period, start)))
  passed = @count_until(lap, start)
  if passed == 0 or passed == @points.size { return none }
  (before, after) = (@points[passed - 1].on(lap), @points[passed].on(lap))
  if before.value == after.value { return none }
  (first, last) = (max(before.time, from), min(after.time, until))
  peak = max(@value_on(lap, start, first).abs(), @value_on(lap, start, last).abs())
  since = start - peak / (after.value - before.value).abs() * (after.time - before.time)
  is_abrupt = first == from or @has_jumped(first - clock_limit(first), first, 0.0)
  Ramp { peak, since: if is_abrupt { max(since, first) } else { since } }
}

// Whether a change that took less than `duration` ended after `since`, and by `now`.
pub fn Curve.has_jumped(self, since: F64, now: F64, duration: F64) -> Bool {
  claim if @given.jumps(since, now, duration) { result }

  if @points.size == 1 { return false }
  period = @period else return @has_jumped_on(none, since, now, duration)
  (first, last) = (lap_number(period, max(since, 0.0)), lap_number(period, now))
  prove every number: Size {
    if @given.jumps_in(number, since, now, duration) {
      first <= number <= last
        and @fits(Lap.new(period, number))
        and @jumps_on(Lap.new(period, number), since, now, duration)
    }
  } by {
    @jump_is_on_its_lap(period, number, since, now, duration)
    if number < first {
      laps_are_in_order(period, number + 1, first)
      laps_are_in_order(period, 1, first)
      prove F64(1) * period > 0.0
      prove since >= 0.0 or since < 0.0
      prove F64(first) * period <= since
    }

    if number > last { laps_are_in_order(period, last + 1, number) }
  }

  for number in first..last + 1 {
    invariant every earlier in first..number { not @given.jumps_in(earlier, since, now, duration) }

    if @has_jumped_on(Lap.new(period, number), since, now, duration) { return true }
  }

  false
}

proof fn Curve.jump_is_on_its_lap(
  self,
  period: F64,
  number: Size,
  since: F64,
  now: F64,
  duration: F64,
) {
  require identical(@period, some(period)) and @given.jumps_in(number, since, now, duration)

  spec lap = Lap.new(period, number)
  claim since < lap.end and 0.0 <= lap.start <= now and @fits(lap)
  claim @jumps_on(lap, since, now, duration)

  laps_are_in_order(period, number, number + 1)
  if @given.jumps_back(number, since, now) {
    prove @jumps_to(@points.size - 1, lap, since, now, duration)
  } else {
    prove every i in 1..@given.pairs().size {
      if since < @given.time_of(number, @given.pairs()[i].0) <= now
          and @given.jumps_at(number, i, duration) {
        since < lap.end and lap.start <= now and @jumps_on(lap, since, now, duration)
      }
    } by {
      spec at = if @given.is_stepped() { 2 * i } else { i }
      prove identical(@points[at].time, @given.pairs()[i].0) and 0.0 <= @points[at].time
      places_are_in_order(lap, @points[at].time, @points[at].time)
      prove if since < @given.time_of(number, @given.pairs()[i].0) <= now
          and @given.jumps_at(number, i, duration) {
        @jumps_to(at, lap, since, now, duration)
      }
    }
  }
}

spec fn Curve.jumps_on(self, lap: Lap?, since: F64, now: F64, duration: F64) -> Bool {
  any i in 1..@points.size { @jumps_to(i, lap, since, now, duration) }
}

spec fn Curve.jumps_to(self, i: Int, lap: Lap?, since: F64, now: F64, duration: F64) -> Bool {
  1 <= i < @points.size
    and since < @points[i].on(lap).time <= now
    and is_jump(@points[i - 1].on(lap), @points[i].on(lap), duration)
}

fn Curve.has_jumped_on(self, lap: Lap?, since: F64, now: F64, duration: F64) -> Bool {
  claim if @fits(lap) and @jumps_on(lap, since, now, duration) { result }

  any i in max(@count_until(lap, since), 1)..@count_until(lap, now) {
    is_jump(@points[i - 1].on(lap), @points[i].on(lap), duration)
  }
}

fn is_jump(from: Point, to: Point, duration: F64) -> Bool {
  from.value != to.value and (from.time == to.time or to.time - from.time < duration)
}

spec fn Curve.fits(self, lap: Lap?) -> Bool {
  if lap is some(found) { @period is not none and 0.0 <= found.start <= found.end }
}

inline fn Curve.count_until(self, lap: Lap?, time: F64) -> Size {
  claim if @fits(lap) {
    result <= @points.size
      and every i, point in @points { (i < result) == (point.on(lap).time <= time) }
  }

  prove every j in 0..@points.size {
    every i in 0..=j {
      if @fits(lap) { @points[i].on(lap).time <= @points[j].on(lap).time }
    }
  } by {
    if @fits(lap) and lap is some(found) {
      places_are_in_order(found, @points[i].time, @points[j].time)
    }
  }

  @points.partition_point(point => point.on(lap).time <= time)
}
