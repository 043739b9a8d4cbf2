import diffusion { Layer, Material, Probe, Problem, Profile, Steps, Threshold, solve }
import math { pi }
import ../src/samples { is_near, melting_at, unit_layer }
import ./helpers/drawn { DrawnProblem, DrawnSteps, Level, Tick }

test "a ball's middle gets there when the series says, however long the run" {
  ball = Problem {
    shape: :sphere,
    layers: [unit_layer(cells: 100)],
    outer: :held(:constant(100.0)),
  }

  crossings = solve(
    ball,
    [each(1.0, 1e12)],
    [:rises_to(:at(0.0), 99.0), :rises_to(:at(0.0), 100.1)],
  ).crossings
  expect is_near(crossings[0], 200.0.ln() / (pi * pi), 1e-3)
  expect crossings[1] is none
}

test "the first of several crossings is kept, in each direction" {
  flux = diffusion.Schedule.steps([(0.0, 1.0), (3.0, -1.0), (9.0, 1.0)])
  problem = Problem { layers: [unit_layer()], inner: :flux(flux) }
  thresholds: List<Threshold> = [
    :falls_to(:mean(0), -1.5),
    :rises_to(:mean(0), 2.0),
    :falls_to(:mean(0), 2.0),
  ]
  crossings =
    solve(problem, [20.0], thresholds, each(Steps.adaptive(1e-4), Steps.fixed(50.0))).crossings
  expect is_near(crossings[0], 7.5, 1e-9) and is_near(crossings[1], 2.0, 1e-9)
  expect crossings[2] == 0.0
}

test "a surface that jumps past a threshold crosses it then, even if it's back within the step" {
  problem = Problem {
    layers: [unit_layer()],
    outer: :held(:linear([(2.0, 0.0), (2.0, 7.0), (3.0, 0.0)])),
  }

  expect solve(problem, [9.0], [:rises_to(:outer_face(0), 7.0)], :fixed(5.0)).crossings[0] == 2.0
}

test "melting's start and end are found inside one long step" {
  melting = melting_at(2.0, latent_heat: 4.0, liquid_specific_heat: 2.0)
  material = Material { conductivity: 1.0, density: 1.0, specific_heat: 1.0, melting }
  problem = Problem { layers: [Layer { ..unit_layer(), material, source: :constant(1.0) }] }
  thresholds: List<Threshold> = [
    :rises_to(:highest(0), 2.0),
    :rises_to(:melted(0), 1.0),
    :rises_to(:lowest(0), 3.0),
  ]
  crossings =
    solve(problem, [100.0], thresholds, each(Steps.adaptive(1e-4), Steps.fixed(100.0))).crossings
  for i, expected in [2.0, 6.0, 8.0] { expect is_near(crossings[i], expected, 1e-9) }
}

test "no profile shows a threshold met before its crossing" (drawn: DrawnProblem, level: Level) {
  target = F64(level) + 0.25
  probe = each(Probe.mean(0), Probe.outer_face(0))
  times = List.filled_by(21, i => F64(i) / 2.0)
  solution =
    solve(drawn.build(), times, [:rises_to(probe, target), :falls_to(probe, target)], :fixed(0.2))
  for profile in solution.profiles {
    measured = profile.measure(probe)
    if measured >= target {
      expect solution.crossings[0] is some(time) and time <= profile.time
    }

    if measured <= target {
      expect solution.crossings[1] is some(time) and time <= profile.time
    }
  }
}

// One of each kind.
fn probes_of(problem: Problem, place: Tick) -> List<Probe> {
  layer = place % problem.layers.size
  depth = problem.layers.sum(each => each.thickness) * F64(place) / 8.0
  [
    :at(problem.inner_position + depth),
    :inner_face(layer),
    :outer_face(layer),
    :lowest(layer),
    :highest(layer),
    :mean(layer),
    :melted(layer),
  ]
}

// Each probe gets targets among the readings that it will have, so that most are crossed on the
// way.
fn thresholds_of(problem: Problem, place: Tick) -> List<Threshold> {
  profiles = solve(problem, [0.0, 4.5, 9.5], steps: :fixed(1.0)).profiles
  probes_of(problem, place).flat_map(probe => profiles[1..].flat_map(profile => {
    target = 0.3 * profiles[0].measure(probe) + 0.7 * profile.measure(probe)
    [Threshold.rises_to(probe, target), Threshold.falls_to(probe, target)]
  }))
}

// How far past the threshold a profile is, as a share of the target if that's large.
fn excess(profile: Profile, threshold: Threshold) -> F64 {
  (:rises_to(probe, target) | :falls_to(probe, target)) = threshold
  above = (profile.measure(probe) - target) / max(target.abs(), 1.0)
  if threshold is :rises_to(_, _) { above } else { -above }
}

test "no crossing is late or missing, for any probe and any steps" (
  drawn: DrawnProblem,
  steps: DrawnSteps,
  place: Tick,
) {
  problem = drawn.build()
  thresholds = thresholds_of(problem, place)
  solution = solve(problem, List.filled_by(21, i => F64(i) / 2.0), thresholds, steps.build())
  for i, threshold in thresholds {
    met = solution.profiles.first_where(profile => excess(profile, threshold) >= 0.0) else continue
    expect solution.crossings[i] is some(time) and time <= met.time
  }
}

test "no crossing is early, going by a profile after every step" (
  drawn: DrawnProblem,
  place: Tick,
) {
  problem = drawn.build()
  thresholds = thresholds_of(problem, place)

  // These include every corner that can be drawn, and an instant after every jump.
  times = List
    .filled_by(10, i => F64(i))
    .flat_map(tick => [tick, tick + 2e-15, tick + 0.01, tick + 0.1, tick + 0.5])
  solution = solve(problem, times, thresholds, :fixed(1.0))
  expect solution.step_count == times.size - 1

  for i, threshold in thresholds {
    time = solution.crossings[i] else continue
    excesses = solution.profiles.map(profile => excess(profile, threshold))
    n = times.partition_point(each => each < time)
    if time == time.floor() {
      expect excesses[n] >= 0.0 or excesses[n + 1] >= -1e-9
      continue
    }

    expect excesses[n] >= 0.0
    if is_linear(problem, threshold) {
      share = (time - times[n - 1]) / (times[n] - times[n - 1])
      rise = excesses[n] - excesses[n - 1]
      expect (excesses[n - 1] + share * rise).is_near(
        0.0,
        1e-9 + rise * 1e-14 / (times[n] - times[n - 1]),
      )
    }
  }
}

// Whether the probe's reading goes in a straight line when the cells' heat does.
fn is_linear(problem: Problem, threshold: Threshold) -> Bool {
  (:rises_to(probe, _) | :falls_to(probe, _)) = threshold
  not (probe is :lowest(_) | :highest(_))
    and problem.layers.all(layer => layer.material.melting is none)
}

test "with adaptive steps, a profile at a crossing shows its threshold reached" (
  drawn: DrawnProblem,
  place: Tick,
) {
  problem = drawn.build(is_passive: true)
  thresholds = thresholds_of(problem, place)
  crossings = solve(problem, [10.0], thresholds, :adaptive(1e-5)).crossings

  // A profile at the time of a jump shows the body before it, so there's another an instant later.
  // With a small latent heat, a tiny error in time is a large one in the share that has melted, so
  // there's a third 0.1% later.
  times = crossings.flat_map(crossing => {
    time = crossing else 0.0
    [time, time + 2e-15, time * 1.001]
  })

  // Thresholds shorten the steps near them, so this run has them too.
  profiles = solve(problem, times, thresholds, :adaptive(1e-5)).profiles
  for i, threshold in thresholds {
    if crossings[i] is none { continue }
    expect profiles[3 * i..3 * i + 3].any(profile => excess(profile, threshold) >= -5e-3)
  }
}

test "a run of no length still sees the start" {
  crossings = solve(
    Problem { layers: [unit_layer(3.0)] },
    [0.0],
    [:rises_to(:mean(0), 3.0), :falls_to(:mean(0), 2.0)],
  ).crossings
  expect crossings[0] == 0.0 and crossings[1] is none
}

test "bad thresholds are refused" {
  problem = Problem { layers: [unit_layer()] }
  expect solve(problem, [1.0], [:rises_to(:mean(1), 0.0)]) fails :invalid("thresholds[0]", :in_body)
  expect solve(problem, [1.0], [:falls_to(:mean(0), F64.nan())]) fails :invalid(
    "thresholds[0]",
    :finite,
  )
  expect solve(problem, [], [:rises_to(:mean(0), 1.0)]) fails :invalid("times", :not_empty)
}
