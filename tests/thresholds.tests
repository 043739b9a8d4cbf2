import diffusion { Layer, Material, Melting, Probe, Problem, Steps, Threshold, solve }
import math { pi }
import ../src/samples { unit_layer }
import ./drawn { DrawnProblem, Level }

fn is_about(crossing: F64?, expected: F64, tolerance: F64) -> Bool {
  crossing is some(time) and time.is_near(expected, tolerance)
}

test "a ball's middle gets there when the series says, however long the run" {
  ball = Problem {
    shape: :sphere,
    layers: [unit_layer(cells: 100)],
    outer: :held(:constant(100.0)),
  }

  crossings = solve(
    ball,
    [each(1.0, 1e12)],
    [:rises_to(:at(0.0), 99.0), :rises_to(:at(0.0), 100.1)],
  ).crossings
  expect is_about(crossings[0], 200.0.ln() / (pi * pi), 1e-3)
  expect crossings[1] is none
}

test "the first of several crossings is kept, in each direction" {
  flux = diffusion.Schedule.steps([(0.0, 1.0), (3.0, -1.0), (9.0, 1.0)])
  problem = Problem { layers: [unit_layer()], inner: :flux(flux) }
  thresholds: List<Threshold> = [
    :falls_to(:mean(0), -1.5),
    :rises_to(:mean(0), 2.0),
    :falls_to(:mean(0), 2.0),
  ]
  crossings =
    solve(problem, [20.0], thresholds, each(Steps.adaptive(1e-4), Steps.fixed(50.0))).crossings
  expect is_about(crossings[0], 7.5, 1e-9) and is_about(crossings[1], 2.0, 1e-9)
  expect crossings[2] == 0.0
}

test "a surface that jumps past a threshold crosses it then, even if it's back within the step" {
  problem = Problem {
    layers: [unit_layer()],
    outer: :held(:linear([(2.0, 0.0), (2.0, 7.0), (3.0, 0.0)])),
  }

  expect solve(problem, [9.0], [:rises_to(:outer_face(0), 7.0)], :fixed(5.0)).crossings[0] == 2.0
}

test "melting's start and end are found inside one long step" {
  melting = Melting {
    point: 2.0,
    latent_heat: 4.0,
    liquid_conductivity: 1.0,
    liquid_specific_heat: 2.0,
  }

  material = Material { conductivity: 1.0, density: 1.0, specific_heat: 1.0, melting }
  problem = Problem { layers: [Layer { ..unit_layer(), material, source: :constant(1.0) }] }
  thresholds: List<Threshold> = [
    :rises_to(:highest(0), 2.0),
    :rises_to(:melted(0), 1.0),
    :rises_to(:lowest(0), 3.0),
  ]
  crossings =
    solve(problem, [100.0], thresholds, each(Steps.adaptive(1e-4), Steps.fixed(100.0))).crossings
  for i, expected in [2.0, 6.0, 8.0] { expect is_about(crossings[i], expected, 1e-9) }
}

test "no profile shows a threshold met before its crossing" (drawn: DrawnProblem, level: Level) {
  target = F64(level) + 0.25
  probe = each(Probe.mean(0), Probe.outer_face(0))
  times = List.filled_by(21, i => F64(i) / 2.0)
  solution =
    solve(drawn.build(), times, [:rises_to(probe, target), :falls_to(probe, target)], :fixed(0.2))
  for profile in solution.profiles {
    measured = profile.measure(probe)
    if measured >= target {
      expect solution.crossings[0] is some(time) and time <= profile.time
    }

    if measured <= target {
      expect solution.crossings[1] is some(time) and time <= profile.time
    }
  }
}

test "a run of no length still sees the start" {
  crossings = solve(
    Problem { layers: [unit_layer(3.0)] },
    [0.0],
    [:rises_to(:mean(0), 3.0), :falls_to(:mean(0), 2.0)],
  ).crossings
  expect crossings[0] == 0.0 and crossings[1] is none
}

test "bad thresholds are refused" {
  problem = Problem { layers: [unit_layer()] }
  expect solve(problem, [1.0], [:rises_to(:mean(1), 0.0)]) fails :invalid("thresholds[0]", :in_body)
  expect solve(problem, [1.0], [:falls_to(:mean(0), F64.nan())]) fails :invalid(
    "thresholds[0]",
    :finite,
  )
  expect solve(problem, [], [:rises_to(:mean(0), 1.0)]) fails :invalid("times", :not_empty)
}
