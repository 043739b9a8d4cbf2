import ./src/samples { material_of, unit_layer }

// Its value is always equal to the time.
fn clock() -> Problem {
  Problem { layers: [Layer { ..unit_layer(cells: 2), source: :constant(1.0) }] }
}

test "each time gets its own profile, in any order and with repeats" (tenths: [u8]) {
  times = tenths.map(tenth => F64(tenth) / 10.0)
  profiles = solve(clock(), times, steps: each(Steps.fixed(0.7), Steps.adaptive(1e-4))).profiles
  expect profiles.map(profile => profile.time) == times
  expect profiles.all(profile => profile.values[0].is_near(profile.time, 1e-9))
}

test "times that differ by one rounding each get a profile" {
  times: List<F64> = [0.1 + 0.2, 0.3, 0.0]
  expect solve(clock(), times, steps: :fixed(0.1)).profiles.map(profile => profile.time) == times
}

test "fixed steps have the length that was asked for" {
  expect solve(clock(), [0.3, 100.0], steps: :fixed(0.1)).step_count == 1000
}

test "a pulse that's shorter than a step isn't missed" {
  problem = Problem {
    layers: [unit_layer(cells: 1)],
    inner: :flux(:steps([(0.0, 0.0), (3.0, 8.0), (3.25, 0.0)])),
  }

  profiles = solve(problem, [3.0, 3.25, 10.0], steps: :fixed(100.0)).profiles
  expect profiles[2].values[0].is_near(2.0, 1e-12)

  // A profile at the time of a jump shows the body just before it.
  expect profiles.map(profile => profile.flows[0]) == [0.0, 8.0, 0.0]
}

test "a bad time or step is refused" {
  bad = each(-1.0, F64.nan(), F64.infinity())
  expect solve(clock(), [1.0, bad], steps: :fixed(1.0)) fails :invalid("times[1]", :not_negative)
  expect solve(clock(), [1.0], steps: :fixed(bad)) fails :invalid("steps.fixed", :positive)
  expect solve(clock(), [1.0], steps: :fixed(1e-20)) fails :invalid("steps.fixed", :resolvable)
}

test "numbers that outgrow a float are reported" {
  problem = Problem { ..clock(), outer: :flux(:constant(1e300)) }
  expect solve(problem, [1e20], steps: :fixed(1e19)) fails :overflow(_)
}

test "a run may use all of max_steps, and no more" {
  expect solve(clock(), [4.0], steps: :fixed(1.0), max_steps: 4).step_count == 4
  expect solve(clock(), [4.0], steps: :fixed(1.0), max_steps: 3) fails :too_many_steps(_)
}
