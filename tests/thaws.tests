// Thresholds at a melting point, which a core creeps up to long before it melts or freezes.

import diffusion { Layer, Probe, Problem, Steps, Threshold, solve }
import ../src/samples { ice, steel }

fn ice_layer(thickness: F64, value: F64) -> Layer {
  Layer { thickness, material: ice(), initial: :uniform(value) }
}

fn ball_in_air(layers: [Layer], air: F64) -> Problem {
  Problem { shape: :sphere, layers, outer: :convective(20.0, :constant(air)) }
}

fn expect_crossings(problem: Problem, expected: [(Threshold, F64)], share: F64) {
  steps = Steps.adaptive(each(1e-3, 1e-4, 1e-6))
  crossings = solve(problem, [2e4], expected.map(pair => pair.0), steps).crossings
  for i, (_, time) in expected {
    expect crossings[i] is some(found) and found.is_near(time, share * time)
  }
}

test "an ice ball's middle rises to 0 when the melting gets there, whatever the tolerance" {
  expected: List<(Threshold, F64)> = [
    (:rises_to(:at(0.0), 0.0), 9086.0),
    (:rises_to(:lowest(0), 0.0), 9086.0),
    (:rises_to(:outer_face(0), 0.0), 439.0),
  ]
  expect_crossings(ball_in_air([ice_layer(0.02, -18.0)], 20.0), expected, 0.01)
}

test "a water ball's middle falls to 0 when the freezing gets there" {
  expected: List<(Threshold, F64)> = [
    (:falls_to(:at(0.0), 0.0), 7359.0),
    (:falls_to(:highest(0), 0.0), 7359.0),
  ]
  expect_crossings(ball_in_air([ice_layer(0.02, 18.0)], -20.0), expected, 0.01)
}

test "a steel core rises to 0 when the ice around it has gone" {
  layers = [Layer { ..steel(-18.0), thickness: 0.005 }, ice_layer(0.015, -18.0)]
  expect_crossings(ball_in_air(layers, 20.0), [(:rises_to(:at(0.0), 0.0), 8392.0)], 0.01)
}

test "ice that's heated all through rises to 0 when it begins to melt, and not when it ends" {
  (start, time) = each((-18.0, 378.0), (0.0, 0.0))
  problem = Problem { layers: [Layer { ..ice_layer(0.02, start), source: :constant(1e5) }] }
  probes: List<Probe> = [:at(0.0), :at(0.007), :outer_face(0), :lowest(0), :highest(0), :mean(0)]
  expect_crossings(problem, probes.map(probe => (Threshold.rises_to(probe, 0.0), time)), 0.001)
}
