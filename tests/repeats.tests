// Worked cases of schedules that repeat: a daily wave, a roof, a heater and two fluxes.

import diffusion { Boundary, Change, Exposure, Layer, Need, Problem, Schedule, solve }
import ../src/samples { are_near, concrete, is_near, is_near_by_share, sheet, steel }

const hour = 3600.0
const day = 24.0 * hour

fn plate() -> Layer { sheet(steel, 0.01, 20.0) }

// Straight lines through points whose times are in hours.
fn daily(points: [(F64, F64)], period: F64 = day) -> Schedule {
  :repeating(period, :linear(points.map(((hours, value)) => (hours * hour, value))))
}

fn wave(period: F64 = day, first: F64 = 0.0) -> Schedule {
  daily([(first, 10.0), (12.0, 30.0), (24.0, 10.0)], period)
}

fn slab_held_at(schedule: Schedule) -> Problem {
  Problem { layers: [sheet(concrete, 0.2, 20.0)], outer: :held(schedule) }
}

fn times_until(end: F64, interval: F64) -> List<F64> {
  count = (end / interval).to_int() else panic("it's small")
  List.filled_by(count + 1, i => F64(i) * interval)
}

test "a slab follows a daily wave for ten days" {
  profiles = solve(slab_held_at(wave()), times_until(240.0 * hour, hour)).profiles
  faces = [222, 234, 240].map(hours => profiles[hours].faces[0])
  expect are_near(faces.map(each => each.inner), [16.105, 23.895, 19.610], 0.01)
  expect faces.map(each => each.outer) == [20.0, 20.0, 10.0]
}

test "a roof settles into a design day" {
  weather = Exposure {
    coefficient: 15.0,
    fluid: daily([(0.0, 22.0), (4.0, 20.0), (15.0, 32.0), (24.0, 22.0)]),
    emissivity: 0.9,
    seen: daily([(0.0, 10.0), (12.0, 16.0), (24.0, 10.0)]),
    absorbed: daily([(0.0, 0.0), (6.0, 0.0), (12.0, 700.0), (18.0, 0.0)]),
  }

  roof = Problem {
    layers: [sheet(concrete, 0.15, 24.0)],
    inner: :convective(8.0, :constant(24.0)),
    outer: :exposed(weather),
    scale: :celsius,
  }

  solution = solve(roof, times_until(192.0 * hour, hour), [:rises_to(:inner_face(0), 33.0)])
  faces = solution.profiles[181].faces[0]
  expect are_near([faces.inner, faces.outer], [30.286, 44.913], 0.02)
  taken = [168, 192].map(hours => solution.profiles[hours].ledger.inner().net())
  expect is_near_by_share(taken[0] - taken[1], 2.107e6, 0.002)
  expect is_near_by_share(solution.crossings[0], 54_305.0, 0.002)
}

test "a heater is on for ten minutes in every hour" {
  source = Schedule.repeating(hour, :steps([(0.0, 0.0), (600.0, 62_800.0), (1200.0, 0.0)]))
  problem = Problem { layers: [Layer { ..plate(), source }] }
  solution = solve(problem, times_until(5.0 * hour, 600.0), [:rises_to(:mean(0), 45.0)])
  expect solution.profiles[6].values.all(value => value.is_near(30.0, 1e-6))
  expect solution.profiles[30].values.all(value => value.is_near(70.0, 1e-6))
  expect solution.profiles[30].ledger.generated().is_near(1_884_000.0, 1e-6)
  expect is_near(solution.crossings[0], 8100.0, 0.01)
}

test "cycles count from time 0, even inside a later change" {
  problem = Problem {
    layers: [sheet(concrete, 0.2, 20.0)],
    changes: [Change { time: 30.0 * hour, side: :outer, boundary: :held(wave()) }],
  }

  profiles = solve(problem, times_until(48.0 * hour, hour)).profiles
  surface = [29, 33, 36, 48].map(hours => profiles[hours].faces[0].outer)
  expect are_near(surface, [20.0, 25.0, 30.0, 10.0], 1e-12)
  expect profiles[48].faces[0].inner.is_near(19.882, 0.01)
}

test "each schedule has its own period" {
  problem = Problem {
    layers: [plate()],
    inner: :flux(:repeating(20.0, :linear([(0.0, 0.0), (10.0, 2000.0), (20.0, 0.0)]))),
    outer: :flux(:repeating(60.0, :linear([(0.0, 0.0), (30.0, -1000.0), (60.0, 0.0)]))),
  }

  last = solve(problem, times_until(600.0, 10.0)).profiles[60]
  expect last.ledger.inner().gained.is_near(600_000.0, 0.001)
  expect last.ledger.outer().lost.is_near(300_000.0, 0.001)
  expect last.measure(:mean(0)).is_near(27.9618, 0.0001)
}

test "a bad period or cycle is refused by its field" {
  (schedule, field, need) = each(
    (wave(period: each(0.0, -1.0, F64.infinity(), F64.nan())), "outer.period", Need.positive),
    (wave(period: 23.0 * hour), "outer[2].time", Need.in_period),
    (wave(first: each(1.0, -1.0)), "outer[0].time", Need.cycle_start),
    (daily([]), "outer", Need.not_empty),
    (daily([(0.0, 1.0), (2.0, 1.0), (1.0, 1.0)]), "outer[2].time", Need.in_order),
    (daily([(0.0, 1.0), (F64.nan(), 1.0)]), "outer[1].time", Need.finite),
    (daily([(0.0, F64.infinity())]), "outer[0].value", Need.finite),
    (Schedule.repeating(1.0, :steps([(0.0, 1.0), (2.0, 0.0)])), "outer[1].time", Need.in_period),
  )

  expect solve(slab_held_at(schedule), [240.0 * hour]) fails :invalid(found, why)
    and (found, why) == (field, need)
}

test "a cycle that isn't in force, or that's ignored, ends no steps" {
  still = Boundary.held(:constant(10.0))
  plain = Problem { layers: [sheet(concrete, 0.2, 20.0)], outer: still }
  problem = each(
    Problem { ..plain, inner: :convective(0.0, wave()) },
    Problem { ..plain, changes: [Change { time: 2e12, side: :outer, boundary: :held(wave()) }] },
    Problem {
      ..plain,
      outer: :held(wave()),
      changes: [Change { time: 0.0, side: :outer, boundary: still }],
    },
  )

  (found, expected) = (solve(problem, [1e12], max_steps: 1000), solve(plain, [1e12]))
  expect found.step_count == expected.step_count
  expect found.profiles[0].values == expected.profiles[0].values
}

test "a late time costs little once a cycle has been replaced" {
  problem = Problem {
    ..slab_held_at(wave()),
    changes: [Change { time: 30.0 * hour, side: :outer, boundary: :held(:constant(5.0)) }],
  }

  expect solve(problem, [1e30], max_steps: 1000).profiles[0].measure(:mean(0)).is_near(5.0, 1e-9)
}
