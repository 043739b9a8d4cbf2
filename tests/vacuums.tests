// Contacts with a vast resistance, which should act as insulated surfaces.

import diffusion {
  Boundary, Change, Exposure, Layer, Material, Melting, Probe, Problem, Schedule, Shape, Side,
  Steps, Threshold, solve,
}
import ../src/samples { ice, is_near, is_near_by_share, sheet, steel }
import ./helpers/drawn { Count, Power, Stuff, Tick }

fn flask(contact_resistance: F64, source: F64) -> Problem {
  Problem {
    layers: [
      Layer { ..sheet(ice, 0.02, -18.0), source: :constant(source) },
      Layer { ..sheet(steel, 0.001, -18.0), contact_resistance },
    ],
  }
}

test "heated ice in a flask reaches its melting point on time" {
  problem = flask(each(1e30, 1e12), 1e5)
  crossing = solve(problem, [5000.0], [:rises_to(:at(0.0), 0.0)]).crossings[0]
  expect is_near_by_share(crossing, 378.0, 0.001)
}

test "so does its middle, under a flux that comes later" {
  problem = Problem {
    ..flask(each(1e30, 1e12), 0.0),
    changes: [Change { time: 100.0, side: :inner, boundary: :flux(:constant(2000.0)) }],
  }

  crossing = solve(problem, [1e4], [:rises_to(:at(0.01), 0.0)]).crossings[0]
  expect is_near_by_share(crossing, 2454.0, 0.01)
}

test "a sink in a flask fails the run when it drags a radiating face below absolute zero" {
  seen = Schedule.constant(300.0)
  problem = Problem {
    layers: [
      Layer { ..sheet(steel, 0.01, 300.0), source: :constant(-5e5) },
      Layer { ..sheet(steel, 0.001, 300.0), contact_resistance: 1e30 },
    ],
    inner: Boundary.exposed(Exposure { coefficient: 0.0, fluid: seen, emissivity: 0.9, seen }),
    scale: :kelvin,
  }

  expect solve(problem, [1e4]) fails :below_absolute_zero(time)
    and is_near_by_share(time, 2423.0, 0.01)
}

test "a furnace beyond a vacuum doesn't loosen the steps of a plate that cools by a degree" {
  (plate, furnace) = (sheet(steel, 0.05, 21.0), sheet(steel, 0.05, 3000.0))
  alone = Problem { layers: [plate], inner: :held(:constant(20.0)) }
  beside = Problem { ..alone, layers: [plate, Layer { ..furnace, contact_resistance: 1e30 }] }
  [expected, found] = [alone, beside].map(
    problem => solve(problem, [100.0]).profiles[0].faces[0].outer
  ) else panic("there are two")
  expect found.is_near(expected, 1e-5)
}

type Vastness = Int where 12 <= it <= 300

// What lies beyond the vacuum.
data DrawnBeyond {
  shape: Shape,
  side: Side,
  resistance: Vastness,
  // Without this, it's ice.
  stuff: Stuff?,
  thickness: Power,
  start: Tick,
  source: Tick?,
  flux: Tick?,
  is_fixed: Bool,
}

// The layer on its own, with this boundary on one side and the vacuum's place insulated.
fn DrawnBeyond.alone(self, layer: Layer, boundary: Boundary) -> Problem {
  problem = Problem { shape: @shape, inner_position: 2.0, layers: [layer], scale: :kelvin }
  if @side == :outer {
    Problem { ..problem, inner: boundary }
  } else {
    Problem { ..problem, outer: boundary }
  }
}

fn DrawnBeyond.beside(self, layer: Layer, boundary: Boundary) -> Problem {
  material = @stuff?.material else kelvin_ice()
  var other = sheet(material, 0.001 * 30.0.powi(@thickness), 3.0.powi(@start))
  other.cells = 10
  other.source = :constant(@source.map(power => 10.0.powi(power)) else 0.0)
  far = Boundary.flux(:constant(@flux.map(power => 4.0.powi(power)) else 0.0))

  contact_resistance = 10.0.powi(@resistance)
  problem = @alone(layer, boundary)
  match @side {
    :outer => Problem {
      ..problem,
      layers: [layer, Layer { ..other, contact_resistance }],
      outer: far,
    }
    :inner => Problem {
      ..problem,
      inner_position: 2.0 - other.thickness,
      layers: [other, Layer { ..layer, contact_resistance }],
      inner: far,
    }
  }
}

fn DrawnBeyond.steps(self) -> Steps {
  if @is_fixed { :fixed(100.0) } else { :adaptive(1e-4) }
}

fn kelvin_ice() -> Material {
  Material { ..ice, melting: ice.melting.map(melting => Melting { ..melting, point: 273.15 }) }
}

fn thresholds_in(layer: Int) -> List<Threshold> {
  probes: List<Probe> = [
    :at(2.01),
    :inner_face(layer),
    :outer_face(layer),
    :lowest(layer),
    :highest(layer),
    :mean(layer),
  ]
  probes.flat_map(
    probe => [260.0, 273.15, 280.0, 2000.0].map(target => Threshold.rises_to(probe, target))
  )
}

type Heater = source | flux | film

test "crossings beside a vacuum come when they would with an insulated surface" (
  beyond: DrawnBeyond,
  heater: Heater,
  melts: Bool,
  cells: Count,
) {
  layer = Layer {
    thickness: 0.02,
    material: if melts { kelvin_ice() } else { Material { ..ice, melting: none } },
    initial: :uniform(255.0),
    cells: 3 * cells,
    source: :constant(if heater == :source { 1e5 } else { 0.0 }),
  }

  boundary: Boundary = match heater {
    :source => :insulated
    :flux => :flux(:steps([(0.0, 0.0), (100.0, 2000.0)]))
    :film => :convective(100.0, :constant(300.0))
  }

  index = if beyond.side == :outer { 0 } else { 1 }
  expected = solve(beyond.alone(layer, boundary), [1e4], thresholds_in(0), beyond.steps()).crossings
  found =
    solve(beyond.beside(layer, boundary), [1e4], thresholds_in(index), beyond.steps()).crossings
  for i, crossing in expected {
    time = crossing else {
      expect found[i] is none
      continue
    }

    // Both sides share their steps, so those differ. Whether one is damped can turn on a trace, and
    // a front that enters a cell is only timed to within a step, which is long if the cell is wide.
    share = 0.01 + if melts { 0.3 / F64(layer.cells).powi(2) } else { 0.0 }
    allowed = if beyond.is_fixed { 100.0 } else { share * time }
    expect is_near(found[i], time, allowed)
  }
}

fn frozen_at(problem: Problem, steps: Steps) -> F64? {
  _ = solve(problem, [1e4], steps: steps) catch :below_absolute_zero(time) { return time }
  none
}

test "so does the failure below absolute zero, and only then" (
  beyond: DrawnBeyond,
  sink: Count?,
  is_at_zero: Bool,
) {
  value = if is_at_zero { 0.0 } else { 300.0 }
  layer = Layer {
    ..sheet(steel, 0.01, value),
    cells: 5,
    source: :constant(-2e5 * F64(sink else 0)),
  }

  seen = Schedule.constant(value)
  boundary = Boundary.exposed(Exposure { coefficient: 0.0, fluid: seen, emissivity: 0.9, seen })
  found = frozen_at(beyond.beside(layer, boundary), beyond.steps())
  time = frozen_at(beyond.alone(layer, boundary), beyond.steps()) else {
    expect found is none
    return
  }

  // The time is the end of a step, and the first half of a damped one counts.
  expect is_near(found, time, if beyond.is_fixed { 50.0 } else { 0.015 * time + 0.3 })
}
