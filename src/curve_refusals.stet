// Makes a curve from a schedule, and refuses one that makes no sense or is too fine for the clock.

part of curve

pub fn Curve.new(schedule: Schedule, field: Str) -> Curve fails Failure {
  claim if succeeds { identical(result.given, schedule) }

  points = match schedule {
    :constant(value) => {
      check_finite(value, field)
      return Curve { points: [Point { time: 0.0, value }], given: proof_only(schedule) }
    }
    :linear(pairs) => checked_points(pairs, field)
    :steps(pairs) => staircase(checked_points(pairs, field))
    :repeating(period, cycle) => {
      return Curve {
        points: cycle_points(period, cycle, field),
        period,
        field,
        given: proof_only(schedule),
      }
    }
  }

  Curve { points, given: proof_only(schedule) }
}

fn checked_points(pairs: [(F64, F64)], field: Str) -> List<Point> fails Failure {
  claim if succeeds {
    are_in_order(result)
      and result.size == pairs.size
      and pairs.size > 0
      and every i, pair in pairs { result[i].is_at(pair.0, pair.1) }
  }

  check(not pairs.is_empty(), field, :not_empty)
  for i, (time, value) in pairs {
    check_finite(time, "{field}[{i}].time")
    check_finite(value, "{field}[{i}].value")
    check(i == 0 or pairs[i - 1].0 <= time, "{field}[{i}].time", :in_order)
  }

  pairs.map(((time, value)) => Point { time, value })
}

fn cycle_points(period: F64, cycle: Cycle, field: Str) -> List<Point> fails Failure {
  check_positive(period, "{field}.period")
  (:linear(pairs) | :steps(pairs)) = cycle
  var points = checked_points(pairs, field)
  check(points[0].time == 0.0, "{field}[0].time", :cycle_start)
  for i, point in points { check(point.time <= period, "{field}[{i}].time", :in_period) }

  if cycle is :steps(_) { points = staircase(points) }
  points.push(Point { time: period, value: points[points.size - 1].value })
  points.push(Point { time: period, value: points[0].value })
  points
}

fn staircase(points: [Point]) -> List<Point> {
  List.filled_by(2 * points.size - 1, i => Point {
    time: points[(i + 1) / 2].time,
    value: points[i / 2].value,
  })
}

// The clock gets coarser as it goes on, and would at last skip a cycle's pulses without a sign.
pub fn Curve.check_until(self, end: F64) fails Failure {
  period = @period else return
  check(briefest_pulse(@points, period) >= clock_limit(end), @field, :lasting)
  if not Lap.new(period, lap_number(period, end)).end.is_finite() { fail :overflow(end) }
}

// A pulse lasts from the start of one move in the value to the end of the next. So a quick ramp
// between two lasting values isn't one, and may become a jump.
fn briefest_pulse(points: [Point], period: F64) -> F64 {
  var moves = List<(F64, F64)>(), briefest = period
  for i in 1..points.size {
    if points[i - 1].value != points[i].value { moves.push((points[i - 1].time, points[i].time)) }
  }

  for i, (from, _) in moves {
    (start, end) = if i + 1 < moves.size {
      (from, moves[i + 1].1)
    } else {
      (from - period, moves[0].1)
    }

    // A last step that only rounding parts from the period is meant to be at it, and last no time.
    if start < min(end, period - clock_limit(period)) { briefest = min(briefest, end - start) }
  }

  briefest
}
