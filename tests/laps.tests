// A repeating schedule is the same in every cycle, whatever the clock's rounding does.

import diffusion { Change, Exposure, Layer, Problem, Schedule, Steps, solve }
import ../src/samples { unit_layer }

fn lump() -> Problem { Problem { layers: [unit_layer(cells: 1)] } }

// A float can't hold any of these, so their multiples round both ways.
fn awkward_period() -> F64 { each(0.1, 0.3, 0.7, 1.0 / 3.0, 1e-7, 86_164.0905) }

// The first cycle that's looked at.
fn some_cycle() -> F64 { each(0.0, 1e3, 1e6, 1e12) }

fn from(time: F64, schedule: Schedule) -> Problem {
  Problem { ..lump(), changes: [Change { time, side: :outer, boundary: :held(schedule) }] }
}

test "every cycle has the same steps, and a profile at a jump shows the one before it" {
  (period, first) = (awkward_period(), some_cycle())
  steps = Schedule.repeating(period, :steps([(0.0, 1.0), (0.1 * period, 5.0), (0.7 * period, 2.0)]))
  times = List
    .filled_by(200, n => (first + F64(n)) * period)
    .flat_map(start => [0.0, 0.05, 0.1, 0.4, 0.7, 0.9].map(share => start + share * period))
  profiles = solve(from(times[0], steps), times, steps: :fixed(1e30)).profiles
  for i in 1..profiles.size {
    expect profiles[i].faces[0].outer == [2.0, 1.0, 1.0, 5.0, 5.0, 2.0][i % 6]
  }
}

test "every cycle of a sawtooth reaches its peak, in one step" {
  (period, first) = (awkward_period(), some_cycle())
  saw = Schedule.repeating(period, :linear([(0.0, -1.0), (period, 3.0)]))
  times = List.filled_by(200, n => (first + F64(n + 1)) * period)
  solution = solve(from(first * period, saw), times, steps: :fixed(1e30))
  expect solution.profiles.all(profile => profile.faces[0].outer == 3.0)
  expect solution.step_count == if first == 0.0 { 200 } else { 201 }
}

test "no pulse is missed in thousands of cycles that nobody looks at" {
  period = awkward_period()
  pulse = [(0.0, 0.0), (0.3 * period, 100.0 / period), (0.31 * period, 0.0)]
  problem = Problem {
    layers: [Layer { ..unit_layer(cells: 1), source: :repeating(period, :steps(pulse)) }],
  }

  steps = each(Steps.adaptive(1e-4), Steps.fixed(1e30))
  ledger = solve(problem, [3000.0 * period], steps: steps).profiles[0].ledger
  expect ledger.generated().is_near(3000.0, 1e-6)
}

test "the jump back to a cycle's first value is damped, and a smooth join isn't" {
  (last, damped) = each((1.0, 2), (0.0, 6))
  cycle = Schedule.repeating(1.0, :linear([(0.0, 1.0), (each(0.5, 1.0), last)]))
  problem = Problem { layers: [Layer { ..unit_layer(), source: cycle }] }
  expect solve(problem, [2.5], steps: :fixed(0.01)).damped_step_count == damped
}

test "cycles aren't written out, so max_steps ends a run of a trillion" {
  problem = from(0.0, :repeating(1.0, :steps([(0.0, 0.0), (0.5, 1.0)])))
  expect solve(problem, [1e12], max_steps: 100) fails :too_many_steps(_)
}

test "a cycle that the clock would blur is refused, and only once it would" {
  schedule = each(
    Schedule.repeating(1e-9, :linear([(0.0, 1.0)])),
    Schedule.repeating(1.0, :steps([(0.0, 0.0), (0.5, 1.0), (0.5 + 1e-9, 0.0)])),
    Schedule.repeating(1.0, :steps([(0.0, 1.0), (1e-9, 0.0), (1.0, each(0.0, 9.0))])),
    Schedule.repeating(1.0, :steps([(0.0, 0.0), (1.0 - 1e-9, 1.0)])),
    Schedule.repeating(1.0, :linear([(0.0, 1.0), (1e-9, 0.0), (1.0 - 1e-9, 0.0), (1.0, 1.0)])),
  )

  expect solve(from(1e7, schedule), [1e7 + 2.0]) fails :invalid("changes[0].boundary", :lasting)
  expect solve(from(1e7, schedule), [1e7]) succeeds
  expect solve(from(1e3, schedule), [1e3 + 1e-7]) succeeds
}

test "a period or a pulse that's far too short is refused at once, wherever it is" {
  blur = each(
    Schedule.repeating(each(1e-20, 5e-324), :steps([(0.0, 1.0)])),
    Schedule.repeating(0.1, :steps([(0.0, 1.0), (0.05, 2.0), (0.05.nextafter(1.0), 1.0)])),
  )

  calm = Exposure { coefficient: 1.0, fluid: :constant(1.0), emissivity: 1.0, seen: :constant(1.0) }
  plain = Problem { ..lump(), scale: :kelvin }
  (problem, field) = each(
    (Problem { layers: [Layer { ..unit_layer(), source: blur }] }, "layers[0].source"),
    (Problem { ..plain, inner: :flux(blur) }, "inner"),
    (Problem { ..plain, outer: :exposed(Exposure { ..calm, fluid: blur }) }, "outer.fluid"),
    (Problem { ..plain, outer: :exposed(Exposure { ..calm, seen: blur }) }, "outer.seen"),
    (Problem { ..plain, outer: :exposed(Exposure { ..calm, absorbed: blur }) }, "outer.absorbed"),
  )

  expect solve(problem, [1.0]) fails :invalid(found, :lasting) and found == field
}

test "quick ramps, and a last step that only rounding parts from the period, aren't pulses" {
  period = 0.1 + 0.2
  schedule = each(
    Schedule.repeating(period, :linear([(0.0, 0.0), (1e-13, 1.0), (0.2, 1.0), (0.2 + 1e-13, 0.0)])),
    Schedule.repeating(period, :steps([(0.0, 1.0), (0.2, 0.0), (0.3, 7.0)])),
  )

  start = 1e9 * period
  profiles = solve(from(start, schedule), [start + 0.1, start + 0.25, start + 0.4]).profiles
  expect profiles.map(profile => profile.faces[0].outer) == [1.0, 0.0, 1.0]
}

test "a cycle whose end is too late for a float is reported" {
  ramp = Schedule.repeating(1e308, :linear([(0.0, 0.0), (1e308, 1.0)]))
  expect solve(from(0.0, ramp), [1.5e308]) fails :overflow(_)
}

test "periods that only meet to within rounding still give their exact heat" {
  problem = Problem {
    layers: [unit_layer(cells: 5)],
    inner: :flux(:repeating(0.1, :steps([(0.0, 20.0), (0.05, 0.0)]))),
    outer: :flux(:repeating(0.3, :linear([(0.0, 0.0), (0.3, -20.0)]))),
  }

  ledger =
    solve(problem, [30.0], steps: each(Steps.adaptive(1e-2), Steps.fixed(0.02))).profiles[0].ledger
  expect ledger.inner().gained.is_near(300.0, 1e-9) and ledger.outer().lost.is_near(300.0, 1e-9)
}

type Wild = Int where -323 <= it <= 307
type Depth = Int where 0 <= it <= 20

test "a cycle of any size, at any time, shows its pulse or fails" (
  size: Wild,
  narrowing: Depth,
  lateness: Depth,
) {
  period = 0.7 * F64.from_decimal(1, size)
  width = period * 0.3 * F64.from_decimal(1, -narrowing)
  start = (F64.from_decimal(1, lateness) - 1.0) * period
  pulse = Schedule.repeating(period, :steps([(0.0, 2.0), (width, 1.0)]))
  solution = solve(
    from(start, pulse),
    [max(start + 2.0 * period, start.nextafter(F64.infinity()))],
    [:rises_to(:outer_face(0), 2.0)],
    :fixed(F64.max_value()),
  ) catch _ {
    // Anything of a sensible size has to be solved.
    expect size.abs() > 100 or narrowing + lateness > 13
    return
  }

  // The narrowest widths underflow to 0, and then there's no pulse.
  expect solution.crossings[0] == if width > 0.0 { some(start) } else { none }
}
