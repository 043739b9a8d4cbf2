// Why a curve has all the corners and jumps of its schedule. None of this runs.

part of curve

spec fn are_in_order(points: [Point]) -> Bool {
  every j in 0..points.size {
    every i in 0..=j { points[i].time <= points[j].time }
  }
}

// The points are those of the schedule, with a step's corners and a cycle's jump back filled in.
spec fn follow(points: [Point], schedule: Schedule) -> Bool {
  if schedule is :constant(_) { return points.size == 1 }
  pairs = schedule.pairs()
  count = if schedule.is_stepped() { 2 * pairs.size - 1 } else { pairs.size }
  is_whole = match schedule.period() {
    none => points.size == count
    some(period) => pairs.size > 0
      and points.size == count + 2
      and period.is_finite()
      and period > 0.0
      and points[0].time == 0.0
      and points[count].is_at(period, pairs[pairs.size - 1].1)
      and points[count + 1].is_at(period, pairs[0].1)
  }

  is_whole
    and if schedule.is_stepped() {
      every i, pair in pairs {
        points[2 * i].is_at(pair.0, pair.1)
          and (i == 0 or points[2 * i - 1].is_at(pair.0, pairs[i - 1].1))
      }
    } else {
      every i, pair in pairs { points[i].is_at(pair.0, pair.1) }
    }
}

spec fn Point.is_at(self, time: F64, value: F64) -> Bool {
  identical(@time, time) and identical(@value, value)
}

// There's no lap, or it's one that this curve could be on.
spec fn Curve.fits(self, lap: Lap?) -> Bool {
  if lap is some(found) { @period is not none and 0.0 <= found.start <= found.end }
}

spec fn Curve.jumps_on(self, lap: Lap?, since: F64, now: F64, duration: F64) -> Bool {
  any i in 1..@points.size { @jumps_to(i, lap, since, now, duration) }
}

spec fn Curve.jumps_to(self, i: Int, lap: Lap?, since: F64, now: F64, duration: F64) -> Bool {
  1 <= i < @points.size
    and since < @points[i].on(lap).time <= now
    and is_jump(@points[i - 1].on(lap), @points[i].on(lap), duration)
}

// Putting the points on the clock keeps them in order, so they can be searched.
proof fn Curve.points_stay_in_order(self, lap: Lap?) {
  claim every j in 0..@points.size {
    every i in 0..=j {
      if @fits(lap) { @points[i].on(lap).time <= @points[j].on(lap).time }
    }
  }

  prove every j in 0..@points.size {
    every i in 0..=j {
      if @fits(lap) { @points[i].on(lap).time <= @points[j].on(lap).time }
    }
  } by {
    if @fits(lap) and lap is some(found) {
      places_are_in_order(found, @points[i].time, @points[j].time)
    }
  }
}

// The first point that hasn't `passed` in the present lap comes before any other, in any lap.
proof fn Curve.next_point_is_first(self, period: F64, number: Size, passed: Size, now: F64) {
  spec lap = Lap.new(period, number)

  require identical(@period, some(period)) and 0.0 <= lap.start <= now < lap.end
  require passed < @points.size
  require every i, point in @points { (i < passed) == (point.on(lap).time <= now) }

  spec next = @points[passed].on(lap).time
  claim now < next
  claim every time: F64 {
    if @given.repeats_at(time) and now < time { next <= time }
  }

  prove now < next <= lap.end by { places_are_in_order(lap, @points[passed].time, period) }
  prove every other: Size {
    every i, pair in @given.pairs() {
      if now < @given.time_of(other, pair.0) { next <= @given.time_of(other, pair.0) }
    }
  } by {
    spec at = if @given.is_stepped() { 2 * i } else { i }
    prove identical(@points[at].time, pair.0) and 0.0 <= pair.0
    laps_are_in_order(period, other, other + 1)
    places_are_in_order(Lap.new(period, other), pair.0, pair.0)
    if other < number { laps_are_in_order(period, other + 1, number) }
    if other > number { laps_are_in_order(period, number + 1, other) }
    if at >= passed { places_are_in_order(lap, @points[passed].time, pair.0) }
  }
}

// Any jump between two times is on one of the laps from that of the first to that of the last.
proof fn Curve.jumps_are_on_laps(
  self,
  period: F64,
  first: Size,
  last: Size,
  since: F64,
  now: F64,
  duration: F64,
) {
  require identical(@period, some(period))
  require F64(first) * period <= max(since, 0.0) and now < F64(last + 1) * period
  claim every number: Size {
    if @given.jumps_in(number, since, now, duration) {
      first <= number <= last
        and @fits(Lap.new(period, number))
        and @jumps_on(Lap.new(period, number), since, now, duration)
    }
  }

  prove every number: Size {
    if @given.jumps_in(number, since, now, duration) {
      first <= number <= last
        and @fits(Lap.new(period, number))
        and @jumps_on(Lap.new(period, number), since, now, duration)
    }
  } by {
    @jump_is_on_its_lap(period, number, since, now, duration)
    if number < first {
      laps_are_in_order(period, number + 1, first)
      laps_are_in_order(period, 1, first)
      prove F64(1) * period > 0.0
    }

    if number > last { laps_are_in_order(period, last + 1, number) }
  }
}

// A jump of the schedule in one cycle is a jump between two points on that lap.
proof fn Curve.jump_is_on_its_lap(
  self,
  period: F64,
  number: Size,
  since: F64,
  now: F64,
  duration: F64,
) {
  require identical(@period, some(period)) and @given.jumps_in(number, since, now, duration)

  spec lap = Lap.new(period, number)
  claim since < lap.end and 0.0 <= lap.start <= now and @fits(lap)
  claim @jumps_on(lap, since, now, duration)

  laps_are_in_order(period, number, number + 1)
  if @given.jumps_back(number, since, now) {
    prove @jumps_to(@points.size - 1, lap, since, now, duration)
  } else {
    prove every i in 1..@given.pairs().size {
      if since < @given.time_of(number, @given.pairs()[i].0) <= now
          and @given.jumps_at(number, i, duration) {
        since < lap.end and lap.start <= now and @jumps_on(lap, since, now, duration)
      }
    } by {
      spec at = if @given.is_stepped() { 2 * i } else { i }
      prove identical(@points[at].time, @given.pairs()[i].0) and 0.0 <= @points[at].time
      places_are_in_order(lap, @points[at].time, @points[at].time)
      prove if since < @given.time_of(number, @given.pairs()[i].0) <= now
          and @given.jumps_at(number, i, duration) {
        @jumps_to(at, lap, since, now, duration)
      }
    }
  }
}
