import diffusion { Layer, Probe, Problem, Profile, solve }
import ../src/samples { material_of, unit_layer }

// It falls from 100 to 90 in the first layer, and from 60 to 40 in the second.
fn steady_wall() -> Profile {
  second = Layer { ..unit_layer(cells: 4), material: material_of(0.5), contact_resistance: 3.0 }
  problem = Problem {
    layers: [unit_layer(cells: 1), second],
    inner: :held(:constant(100.0)),
    outer: :convective(0.25, :constant(0.0)),
  }

  solve(problem, [1e9]).profiles[0]
}

test "probes read a steady wall" {
  wall = steady_wall()
  readings: List<(Probe, F64)> = [
    (:at(0.0), 100.0),
    (:at(0.2), 98.0),
    (:at(0.999), 90.01),
    (:at(1.0), 60.0),
    (:at(1.3), 54.0),
    (:at(2.0), 40.0),
    (:inner_face(1), 60.0),
    (:outer_face(0), 90.0),
    (:lowest(1), 40.0),
    (:highest(1), 60.0),
    (:mean(1), 50.0),
    (:melted(1), 0.0),
  ]
  for (probe, expected) in readings { expect wall.measure(probe).is_near(expected, 1e-9) }
}

test "a probe outside the body is refused" {
  probe = each(
    Probe.at(-0.001),
    Probe.at(2.001),
    Probe.at(F64.nan()),
    Probe.mean(2),
    Probe.inner_face(-1),
  )
  expect steady_wall().measure(probe) fails :invalid("probe", :in_body)
}

test "the outer surface is found though the thicknesses round short of it" {
  layers = [Layer { ..unit_layer(), thickness: 0.7 }, Layer { ..unit_layer(), thickness: 0.1 }]
  expect solve(Problem { layers, outer: :held(:constant(5.0)) }, [1.0]).profiles[0]
      .measure(:at(0.8))
    == 5.0
}

test "a coarse pipe is read along its logarithm" {
  pipe = Problem {
    shape: :cylinder,
    inner_position: 0.01,
    layers: [Layer { ..unit_layer(cells: 2), thickness: 0.99 }],
    inner: :held(:constant(2.0)),
    outer: :held(:constant(0.0)),
  }

  expect solve(pipe, [1e9]).profiles[0].measure(:at(0.1)).is_near(1.0, 1e-9)
}

test "a ball's mean goes by volume, and its core can be read" {
  ball = Problem {
    shape: :sphere,
    layers: [Layer { ..unit_layer(cells: 2), initial: :per_cell([8.0, 0.0]) }],
  }

  profile = solve(ball, [0.0]).profiles[0]
  expect profile.measure(:mean(0)).is_near(1.0, 1e-12)
  expect [0.0, 0.1, 0.5].map(radius => profile.measure(:at(radius))) == [8.0, 8.0, 4.0]
}

test "an interface is read on its outer side though the thicknesses round past it" {
  layers = [
    Layer { ..unit_layer(70.0), thickness: 0.1 },
    Layer { ..unit_layer(70.0), thickness: 0.2 },
    Layer { ..unit_layer(10.0), contact_resistance: 1e9 },
  ]
  expect solve(Problem { layers }, [0.0]).profiles[0].measure(:at(0.3)).is_near(10.0, 1e-6)
}

type Millimeters = Int where 1 <= it <= 999

// Each layer has a value of its own, so a reading says which was read.
fn expect_faces_found(start: Int, widths: [Int]) {
  layers = List.filled_by(widths.size, i => Layer {
    ..unit_layer(F64(i), 1),
    thickness: F64(widths[i]) / 1e3,
    contact_resistance: if i == 0 { 0.0 } else { 1e9 },
  })

  profile = solve(Problem { inner_position: F64(start) / 1e3, layers }, [0.0]).profiles[0]
  var edge = start
  for i, width in widths {
    expect profile.measure(:at(F64(edge) / 1e3)).is_near(F64(i), 1e-6)
    edge += width
    expect profile.measure(:at(F64(edge) / 1e3 - 1e-6)).is_near(F64(i), 1e-6)
  }

  expect profile.measure(:at(F64(edge) / 1e3)).is_near(F64(widths.size - 1), 1e-6)
}

test "every face is where the caller's decimals put it" (
  start: i8,
  first: Millimeters,
  rest: [Millimeters],
) {
  expect_faces_found(10 * Int(start), [Int(first)] + rest.map(width => Int(width)))
}

test "so is every face of a laminate of thousands" {
  expect_faces_found(0, List.filled(5000, each(1, 100, 300)))
}
