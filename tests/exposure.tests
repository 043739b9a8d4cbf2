// Exposed surfaces, and their schedules.

import diffusion { Boundary, Change, Exposure, Problem, Schedule, Shape, Steps, solve }
import ../src/samples { are_near, unit_layer }

fn filmed() -> Exposure {
  Exposure { coefficient: 2.0, fluid: :constant(1.0), emissivity: 0.0, seen: :constant(0.0) }
}

fn shell(shape: Shape, boundary: Boundary) -> Problem {
  Problem { shape, inner_position: 0.5, layers: [unit_layer()], inner: boundary, outer: boundary }
}

fn slab(exposure: Exposure) -> Problem {
  Problem { layers: [unit_layer()], outer: :exposed(exposure), scale: :kelvin }
}

test "an exposed surface with only a film is :convective, and with only a flux is :flux" {
  ramp = Schedule.linear([(0.0, 3.0), (2.0, -1.0)])
  (exposure, plain) = each(
    (Exposure { ..filmed(), fluid: ramp }, Boundary.convective(2.0, ramp)),
    (Exposure { ..filmed(), coefficient: 0.0, absorbed: ramp }, Boundary.flux(ramp)),
  )

  (shape, steps) = (each(Shape.all), each(Steps.adaptive(1e-4), Steps.fixed(1.0)))
  found = solve(shell(shape, :exposed(exposure)), [1.9], steps: steps).profiles[0]
  expected = solve(shell(shape, plain), [1.9], steps: steps).profiles[0]
  expect are_near(found.values, expected.values, 1e-9)
  expect are_near(found.flows, expected.flows, 1e-9)
  expect found.ledger.inner().lost.is_near(expected.ledger.inner().lost, 1e-9)
}

test "a body settles where its film gives back what it absorbs" {
  absorbed = each(6.0, -6.0)
  problem = shell(each(Shape.all), :exposed(Exposure { ..filmed(), absorbed: :constant(absorbed) }))
  values = solve(problem, [1e3]).profiles[0].values
  expect values.all(value => value.is_near(1.0 + absorbed / 2.0, 1e-9))
}

test "a profile has the absorbed flux of its own time, however long the step" {
  exposure = Exposure { ..filmed(), absorbed: :linear([(0.0, 8.0), (4.0, 0.0)]) }
  time = each(1.0, 4.0)
  profile = solve(shell(:slab, :exposed(exposure)), [time], steps: :fixed(10.0)).profiles[0]
  (faces, absorbed) = (profile.faces[0], 8.0 - 2.0 * time)
  expect profile.flows[0].is_near(2.0 * (1.0 - faces.inner) + absorbed, 1e-12)
  expect profile.flows[1].is_near(2.0 * (faces.outer - 1.0) - absorbed, 1e-12)
}

// The schedule is put in each of an exposure's places in turn.
fn with_any(schedule: Schedule) -> Exposure {
  each(
    Exposure { ..filmed(), fluid: schedule },
    Exposure { ..filmed(), emissivity: 0.5, seen: schedule },
    Exposure { ..filmed(), absorbed: schedule },
  )
}

test "steps end on the points of each schedule" {
  problem = slab(with_any(:linear([(0.3, 1.0), (0.4, 2.0), (0.5, 1.0)])))
  expect solve(problem, [1.0], steps: :fixed(10.0)).step_count == 4
}

test "a jump in any schedule is abrupt, in a later change too" {
  change = Change {
    time: 0.5,
    side: :inner,
    boundary: :exposed(with_any(:steps([(0.0, 0.0), (1.0, 1.0)]))),
  }

  problem = Problem { layers: [unit_layer()], changes: [change], scale: :kelvin }
  expect solve(problem, [1.5], steps: :fixed(0.01)).damped_step_count == 6
}

test "a schedule that passes nothing is checked, and then ignored" {
  idle = Exposure { ..filmed(), coefficient: 0.0 }
  jump = Schedule.steps([(0.0, 0.0), (0.55, 9.0)])
  solution = solve(slab(Exposure { ..idle, fluid: jump, seen: jump }), [1.0], steps: :fixed(0.1))
  expect solution.step_count == 10 and solution.damped_step_count == 2
  expect solve(slab(Exposure { ..idle, seen: :steps([]) }), [1.0]) fails :invalid(
    "outer.seen",
    :not_empty,
  )
  expect solve(slab(Exposure { ..idle, fluid: :steps([]) }), [1.0]) fails :invalid(
    "outer.fluid",
    :not_empty,
  )
}

test "a bad exposure is refused by its field" {
  expect solve(slab(Exposure { ..filmed(), coefficient: -1.0 }), [1.0]) fails :invalid(
    "outer.coefficient",
    :not_negative,
  )
  expect solve(slab(Exposure { ..filmed(), absorbed: :constant(F64.nan()) }), [1.0]) fails :invalid(
    "outer.absorbed",
    :finite,
  )
  emissivity = each(-0.1, 1.2, F64.nan())
  expect solve(slab(Exposure { ..filmed(), emissivity }), [1.0]) fails :invalid(
    "outer.emissivity",
    :share,
  )
  ball = Problem { shape: :sphere, layers: [unit_layer()], inner: :exposed(filmed()) }
  expect solve(ball, [1.0]) fails :invalid("inner", :insulated_center)
}
