// A repeating schedule against the same cycles written out point by point. They agree to the bit,
// so what other tests show of plain schedules holds for these too.

import diffusion { Boundary, Change, Exposure, Problem, Schedule, Threshold, solve }
import ./helpers/drawn { DrawnSteps, Level, Tick }
import ./helpers/drawn_radiant { DrawnRadiant }

const horizon = 6.0

type Tenths = Int where 7 <= it <= 40

// A point's time is in eighths of the period.
data DrawnCycle { tenths: Tenths, is_steps: Bool, first: Level, rest: [(Tick, Level)?; 4] }

fn DrawnCycle.period(self) -> F64 { F64(@tenths) / 10.0 }

// The values are temperatures, or as much heating, so that nothing falls below absolute zero.
fn DrawnCycle.points(self, zero: F64) -> List<(F64, F64)> {
  ([(0, @first)] + @rest.filter_map(point => point).sorted_by(point => point.0)).map(
    ((tick, level)) => (F64(tick) / 8.0 * @period(), zero + 100.0 * F64(level + 5))
  )
}

fn DrawnCycle.repeating(self, zero: F64) -> Schedule {
  :repeating(@period(), if @is_steps { :steps(@points(zero)) } else { :linear(@points(zero)) })
}

fn DrawnCycle.written_points(self, zero: F64) -> List<(F64, F64)> {
  (period, cycle) = (@period(), @points(zero))
  var points = List<(F64, F64)>(), count = 0.0
  while count * period <= horizon {
    (start, end) = (count * period, (count + 1.0) * period)
    for (time, value) in cycle {
      points.push((if time == period { end } else { start + time }, value))
    }

    points.push((end, cycle[cycle.size - 1].1))
    count += 1.0
  }

  points
}

fn DrawnCycle.written_out(self, zero: F64) -> Schedule {
  if @is_steps { :steps(@written_points(zero)) } else { :linear(@written_points(zero)) }
}

type Slot = held | flux | convective

data DrawnRepeats {
  body: DrawnRadiant,
  source: DrawnCycle?,
  inner: (Slot, DrawnCycle)?,
  fluid: DrawnCycle?,
  seen: DrawnCycle?,
  absorbed: DrawnCycle?,
}

fn DrawnRepeats.build(self, schedule_of: fn(DrawnCycle, F64) -> Schedule) -> Problem {
  zero = @body.zero()
  var problem = Problem { ..@body.build(), changes: [] }
  if @source is some(cycle) { problem.layers[0].source = schedule_of(cycle, 0.0) }
  if @inner is some((slot, cycle)) and (problem.shape == :slab or problem.inner_position > 0.0) {
    problem.inner = match slot {
      :held => Boundary.held(schedule_of(cycle, zero))
      :flux => :flux(schedule_of(cycle, 0.0))
      :convective => :convective(2.0, schedule_of(cycle, zero))
    }
  }

  problem.outer = :exposed(Exposure {
    coefficient: 3.0,
    fluid: @fluid.map(cycle => schedule_of(cycle, zero)) else :constant(300.0),
    emissivity: 1.0 - F64(@body.gap) / 4.0,
    seen: @seen.map(cycle => schedule_of(cycle, zero)) else :constant(300.0),
    absorbed: @absorbed.map(cycle => schedule_of(cycle, 0.0)) else :constant(0.0),
  })

  problem
}

fn expect_same(repeating: Problem, written: Problem, times: [F64], steps: DrawnSteps) {
  thresholds: List<Threshold> = [:rises_to(:mean(0), 600.0), :falls_to(:outer_face(0), 200.0)]
  found = solve(repeating, times, thresholds, steps.build())
  expected = solve(written, times, thresholds, steps.build())
  expect found.step_count == expected.step_count
  expect found.damped_step_count == expected.damped_step_count
  expect found.crossings == expected.crossings
  for i, profile in found.profiles {
    other = expected.profiles[i]
    expect profile.values == other.values and profile.faces == other.faces
    expect profile.flows == other.flows and profile.ledger.layers == other.ledger.layers
  }
}

test "cycles give the answers of cycles written out" (drawn: DrawnRepeats, steps: DrawnSteps) {
  repeating = drawn.build((cycle, zero) => cycle.repeating(zero))
  written = drawn.build((cycle, zero) => cycle.written_out(zero))
  expect_same(repeating, written, [0.0, 2.1, horizon], steps)
}

test "and so they do between two changes" (
  body: DrawnRadiant,
  cycle: DrawnCycle,
  ticks: (Tick, Tick),
  steps: DrawnSteps,
) {
  (from, until) = (F64(ticks.0) / 2.0, F64(ticks.0 + ticks.1) / 2.0)
  problems = [cycle.repeating(body.zero()), cycle.written_out(body.zero())].map(
    schedule => Problem {
      ..body.build(),
      changes: [
        Change { time: from, side: :outer, boundary: :convective(5.0, schedule) },
        Change { time: until, side: :outer, boundary: :insulated },
      ],
    }
  )

  // Points that are written out end steps even when they aren't in force.
  idle = cycle.written_points(0.0).map(point => point.0).filter(time => not (from < time < until))
  expect_same(problems[0], problems[1], idle.filter(time => time < horizon) + [horizon], steps)
}
