// What a schedule means. Only claims use this, so that they don't take their idea of a point or a
// jump from the `Curve` that they judge.

part of schedule

pub spec fn Schedule.pairs(self) -> [(F64, F64)] {
  match self {
    :constant(_) => []
    :linear(pairs) | :steps(pairs) | :repeating(_, :linear(pairs) | :steps(pairs)) => pairs
  }
}

pub spec fn Schedule.is_stepped(self) -> Bool { self is :steps(_) | :repeating(_, :steps(_)) }

pub spec fn Schedule.period(self) -> F64? {
  if self is :repeating(period, _) { period } else { none }
}

// When a point that's given this time comes round, after `number` whole periods.
pub spec fn Schedule.time_of(self, number: Int, given: F64) -> F64 {
  period = @period() else return given
  next = F64(number + 1) * period
  if given < period { min(F64(number) * period + given, next) } else { next }
}

// Whether it has a point at this time, and doesn't repeat.
pub spec fn Schedule.has_point_at(self, time: F64) -> Bool {
  @period() is none and any pair in @pairs() { pair.0 == time }
}

// Whether it repeats, and has a point at this time in one of its cycles.
pub spec fn Schedule.repeats_at(self, time: F64) -> Bool {
  opaque

  @period() is not none and any number: Size {
    any pair in @pairs() { @time_of(number, pair.0) == time }
  }
}

// Whether it jumps, or ends a ramp that's shorter than `duration`, after `since` and by `now`.
pub spec fn Schedule.jumps(self, since: F64, now: F64, duration: F64) -> Bool {
  opaque

  any number: Size { @jumps_in(number, since, now, duration) }
}

pub spec fn Schedule.jumps_in(self, number: Int, since: F64, now: F64, duration: F64) -> Bool {
  @jumps_back(number, since, now) or any i in 1..@pairs().size {
    since < @time_of(number, @pairs()[i].0) <= now and @jumps_at(number, i, duration)
  }
}

// A cycle ends, and its last value isn't its first.
pub spec fn Schedule.jumps_back(self, number: Int, since: F64, now: F64) -> Bool {
  period = @period() else return false
  @pairs().size > 0
    and @pairs()[@pairs().size - 1].1 != @pairs()[0].1
    and since < F64(number + 1) * period <= now
}

pub spec fn Schedule.jumps_at(self, number: Int, i: Int, duration: F64) -> Bool {
  if not (1 <= i < @pairs().size) { return false }
  (from, to) = (@pairs()[i - 1], @pairs()[i])
  (start, end) = (@time_of(number, from.0), @time_of(number, to.0))
  from.1 != to.1 and (@is_stepped() or start == end or end - start < duration)
}
