import math { pi }
import ./problem { Boundary, Change, Layer }
import ./samples { unit_layer }

fn around(problem: Problem) -> Surroundings { Surroundings.new(problem, Body.new(problem)) }

test "boundaries are scaled by their own areas" {
  conditions = around(Problem {
    shape: :cylinder,
    inner_position: 1.0,
    layers: [Layer { ..unit_layer(), source: :linear([(0.0, 0.0), (2.0, 6.0)]) }],
    inner: :flux(:constant(2.0)),
    outer: :convective(0.25, :constant(20.0)),
  }).at(0.0, 1.0)

  expect conditions
    == Conditions { inner: :supplied(4.0 * pi), outer: :resisted(20.0, 1.0 / pi), sources: [3.0] }
}

test "changes take over in order of time, and the last listed wins a tie" {
  surroundings = around(Problem {
    layers: [unit_layer()],
    changes: [
      Change { time: 9.0, side: :outer, boundary: :held(:constant(1.0)) },
      Change { time: 9.0, side: :outer, boundary: :held(:constant(2.0)) },
      Change { time: 4.0, side: :outer, boundary: :flux(:constant(3.0)) },
      Change { time: -0.0, side: :inner, boundary: :flux(:constant(5.0)) },
    ],
  })

  expect surroundings.at(0.0, 4.0).outer == :supplied(0.0)
  expect surroundings.at(4.0, 9.0).outer == :supplied(3.0)
  expect surroundings.at(9.0, 9.0).outer == :resisted(2.0, 0.0)
  expect surroundings.at(0.0, 0.0).inner == :supplied(5.0)
  expect surroundings.corners().has(4.0) and surroundings.corners().has(9.0)
}

test "a film that passes nothing is insulation" {
  problem = Problem { layers: [unit_layer()], outer: :convective(0.0, :constant(20.0)) }
  expect around(problem).at(0.0, 0.0).outer == :supplied(0.0)
}

test "bad surroundings are refused by name" {
  ball = Problem { shape: :sphere, layers: [unit_layer()] }
  held = Boundary.held(:constant(1.0))
  expect around(Problem { ..ball, inner: held }) fails :invalid("inner", :insulated_center)
  expect around(Problem {
    ..ball,
    changes: [Change { time: 1.0, side: :inner, boundary: held }],
  }) fails :invalid("changes[0].boundary", :insulated_center)

  expect around(Problem {
    ..ball,
    changes: [Change { time: -1.0, side: :outer, boundary: held }],
  }) fails :invalid("changes[0].time", :not_negative)

  expect around(Problem { ..ball, outer: :convective(-1.0, :constant(0.0)) }) fails :invalid(
    "outer.coefficient",
    :not_negative,
  )
  expect around(Problem { layers: [Layer { ..unit_layer(), source: :steps([]) }] }) fails :invalid(
    "layers[0].source",
    :not_empty,
  )
}
