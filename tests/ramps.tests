// Flows while a source or a flux ramps, and afterward.

import diffusion { Boundary, Change, Exposure, Layer, Problem, Schedule, Shape, solve }
import math { pi }
import ../src/samples { aluminum, are_near, foam, sheet, steel }
import ./helpers/drawn { Count, Level, Power, Stuff, Tick }

test "a heated panel's flow is right at the top of a ramp, and at the bottom" {
  (from, to, expected) = each((0.0, 2e5, 191.0), (2e5, 0.0, -9.0))
  panel = Problem {
    layers: [
      Layer { ..sheet(foam, 0.1, 0.0), initial: :linear(-10.0, 20.0) },
      Layer { ..sheet(aluminum, 0.001, 20.0), source: :linear([(0.0, from), (3600.0, to)]) },
    ],
    inner: :held(:constant(-10.0)),
    outer: :held(:constant(20.0)),
  }

  expect solve(panel, [3600.0]).profiles[0].flows[2].is_near(expected, 2.0)
}

test "a ramped flux comes out of a plate that was quenched long before" {
  plate = Problem {
    layers: [sheet(steel, 0.005, 800.0)],
    inner: :flux(:linear([(600.0, 0.0), (4200.0, 1000.0)])),
    outer: :held(:constant(20.0)),
  }

  expect solve(plate, [4200.0]).profiles[0].flows[1].is_near(999.7, 10.0)
}

type Supply = inner_source | outer_source | flux | absorbed

// Two layers at rest, and a supply that ramps and then holds.
data DrawnRamp {
  shape: Shape,
  stuffs: (Stuff, Stuff),
  thicknesses: (Power, Power),
  // Without a film, the outer surface is held.
  film: Power?,
  supply: Supply,
  from: Level,
  to: Level,
  length: Tick,
}

fn DrawnRamp.duration(self) -> F64 { 0.1 * 5.0.powi(@length) }

fn DrawnRamp.points(self, start: F64) -> List<(F64, F64)> {
  [(0.0, 0.0), (start, 0.0), (start, F64(@from)), (start + @duration(), F64(@to))]
}

// The surroundings are at 20, and the body starts at `value`.
fn DrawnRamp.build(self, value: F64, schedule: Schedule) -> Problem {
  air = Schedule.constant(20.0)
  var layers: List<Layer> = [
    Layer { ..sheet(@stuffs.0.material, 0.003 * 4.0.powi(@thicknesses.0), value), cells: 8 },
    Layer { ..sheet(@stuffs.1.material, 0.003 * 4.0.powi(@thicknesses.1), value), cells: 8 },
  ]

  var inner = Boundary.convective(10.0, air)
  match @supply {
    :inner_source => layers[0].source = schedule
    :outer_source => layers[1].source = schedule
    :flux => inner = :flux(schedule)
    :absorbed => inner = :exposed(Exposure {
      coefficient: 500.0,
      fluid: air,
      emissivity: 0.0,
      seen: air,
      absorbed: schedule,
    })
  }

  outer =
    @film.map(power => Boundary.convective(500.0 * 10.0.powi(power), air)) else Boundary.held(air)
  Problem { shape: @shape, inner_position: 0.1, layers, inner, outer }
}

// The most that it supplies, to the whole body.
fn DrawnRamp.peak(self, problem: Problem) -> F64 {
  (first, second) = (problem.layers[0].thickness, problem.layers[1].thickness)
  (inner, outer) = if @supply == :outer_source {
    (0.1 + first, 0.1 + first + second)
  } else {
    (0.1, 0.1 + first)
  }

  (area, volume) = match @shape {
    :slab => (1.0, outer - inner)
    :cylinder => (2.0 * pi * inner, pi * (outer.powi(2) - inner.powi(2)))
    :sphere => (4.0 * pi * inner.powi(2), 4.0 / 3.0 * pi * (outer.powi(3) - inner.powi(3)))
  }

  F64(max(@from.abs(), @to.abs())) * if @supply is :flux | :absorbed { area } else { volume }
}

test "a ramp puts no flow out by 1% of the most that it supplies, whatever came before" (
  ramp: DrawnRamp,
  is_quenched: Bool,
  cycle: Count?,
  quarters: Count,
) {
  if ramp.from == ramp.to { return }

  // The body has settled again after this long.
  (wait, duration) = (1e7, ramp.duration())
  (points, period) = (ramp.points(wait), wait + 2.0 * duration)
  (schedule, start) = if cycle is some(number) {
    (Schedule.repeating(period, :linear(points)), F64(number - 1) * period + wait)
  } else {
    (Schedule.linear(points), wait)
  }

  // It may be partway along the ramp, or after it.
  elapsed = duration * F64(quarters) / 4.0
  problem = ramp.build(if is_quenched { 800.0 } else { 20.0 }, schedule)
  found = solve(problem, [start + elapsed]).profiles[0]

  alone = ramp.build(20.0, :linear(ramp.points(0.0)))
  expected = solve(alone, [elapsed], steps: :fixed(duration / 400.0)).profiles[0]
  expect are_near(found.flows, expected.flows, 0.01 * ramp.peak(problem))
}

test "nor do cycles that follow each other before the body can settle" (
  drawn: DrawnRamp,
  is_absorbed: Bool,
  is_sawtooth: Bool,
  thirds: (Count, Tick),
) {
  ramp = DrawnRamp { ..drawn, supply: if is_absorbed { :absorbed } else { :flux } }
  if ramp.from == ramp.to { return }

  // Powers of two keep both runs' cycles just alike.
  (wait, period) = (2.0.powi(24), 4.0.powi(ramp.length - 1))
  (from, to) = (F64(ramp.from), F64(ramp.to))
  points: List<(F64, F64)> = if is_sawtooth {
    [(0.0, from), (period, to)]
  } else {
    [(0.0, from), (period / 4.0, to), (period, from)]
  }

  alone = ramp.build(20.0, :repeating(period, :linear(points)))
  late = Problem {
    ..ramp.build(800.0, :constant(0.0)),
    changes: [Change { time: wait, side: :inner, boundary: alone.inner }],
  }

  times: List<F64> = [period * F64(thirds.0) / 3.0, period * F64(thirds.0 + thirds.1) / 3.0]
  expected = solve(alone, times, steps: :fixed(period / 400.0)).profiles
  for i, found in solve(late, times.map(time => wait + time)).profiles {
    expect are_near(found.flows, expected[i].flows, 0.01 * ramp.peak(alone))
  }
}

test "a ramp that the run only sees the start of is judged by that much of it" {
  plate = Problem {
    layers: [sheet(steel, 0.005, 800.0)],
    inner: :flux(:linear([(600.0, 0.0), (600.0 + 3600e3, 1e6)])),
    outer: :held(:constant(20.0)),
  }

  expect solve(plate, [4200.0]).profiles[0].flows[1].is_near(999.7, 10.0)
}
