// Surfaces that meet a flux or a film, and cross a threshold before heat has soaked far in.

import diffusion {
  Boundary, Change, Exposure, Layer, Probe, Problem, Shape, Side, Threshold, solve,
}
import math { pi }
import ../src/samples { concrete, is_near, is_near_by_share, material_of, sheet, unit_layer, wood }
import ./helpers/drawn { Level, Power, Tick }

test "wood's surface gets to 300 when the closed form says, under a flux and in a hot gas" {
  (inner, expected) = each(
    (Boundary.flux(:constant(40_000.0)), 3.464),
    (Boundary.convective(50.0, :constant(800.0)), 7.363),
  )

  layer = sheet(wood, 0.1, 20.0)
  threshold = Threshold.rises_to(:inner_face(0), 300.0)
  crossing = solve(Problem { layers: [layer], inner }, [each(10.0, 1e6)], [threshold]).crossings[0]
  expect is_near_by_share(crossing, expected, 0.05)
}

test "concrete's outer surface takes its time over a flux that comes later" {
  problem = Problem {
    layers: [sheet(concrete, 0.3, 20.0)],
    changes: [Change { time: 100.0, side: :outer, boundary: :flux(:constant(50_000.0)) }],
  }

  crossing = solve(problem, [each(200.0, 1e6)], [:rises_to(:outer_face(0), 100.0)]).crossings[0]
  expect is_near(crossing, 105.70, 0.29)
}

test "a surface keeps to the closed form at the earliest time that's promised, behind any film" {
  depth = 1.0 / 150.0
  biot = each(1e-3, 0.1, 1.0, 5.0, 20.0)
  (outer, target) = each(
    (Boundary.flux(:constant(biot)), 2.0 * biot * depth / pi.sqrt()),
    (Boundary.convective(biot / depth, :constant(1.0)), 1.0 - (biot * biot).exp() * biot.erfc()),
  )

  problem = Problem { layers: [unit_layer()], outer }
  crossing = solve(problem, [1.0], [:rises_to(:outer_face(0), target)]).crossings[0]
  expect is_near_by_share(crossing, depth.powi(2), 0.05)
}

// A body at one value, one of whose surfaces is suddenly warmed or cooled.
data DrawnShock {
  shape: Shape,
  hollow: Power?,
  side: Side,
  thickness: Power,
  conductivity: Power,
  // The conductivity of another layer, behind the one that's struck.
  backing: Power?,
  rest: Level,
  // Without a film, it's a flux.
  film: Power?,
  strength: Power,
  is_warming: Bool,
  delay: Power?,
  // By the crossing, heat has soaked in a 150th of the layer, times this power of 1.8.
  soak: Tick,
}

fn DrawnShock.depth(self) -> F64 { 10.0.powi(@thickness) * 1.8.powi(@soak) / 150.0 }

// How long the heat takes to soak in that far.
fn DrawnShock.duration(self) -> F64 { @depth().powi(2) / 10.0.powi(@conductivity) }

fn DrawnShock.start(self) -> F64 {
  @delay.map(power => @duration() * 100.0.powi(power)) else 0.0
}

fn DrawnShock.struck_side(self) -> Side {
  if @shape != :slab and @hollow is none { :outer } else { @side }
}

fn DrawnShock.probe(self) -> Probe {
  if @struck_side() == :inner {
    :inner_face(0)
  } else {
    :outer_face(if @backing is none { 0 } else { 1 })
  }
}

// The shock comes at `start`.
fn DrawnShock.build(self, start: F64) -> Problem {
  struck = Layer {
    thickness: 10.0.powi(@thickness),
    material: material_of(10.0.powi(@conductivity)),
    initial: :uniform(F64(@rest)),
  }

  var layers: List<Layer> = [struck]
  if @backing is some(power) {
    layers.push(Layer { ..struck, material: material_of(10.0.powi(power)) })
  }

  if @struck_side() == :outer { layers.reverse() }

  push = 10.0.powi(@strength) * if @is_warming { 1.0 } else { -1.0 }
  conductance = struck.material.conductivity / @depth()
  boundary: Boundary = if @film is some(power) {
    :convective(conductance * 10.0.powi(power), :constant(F64(@rest) + push))
  } else {
    :flux(:constant(conductance * push))
  }

  Problem {
    shape: @shape,
    inner_position: @hollow.map(power => struck.thickness * 10.0.powi(power)) else 0.0,
    layers,
    changes: [Change { time: start, side: @struck_side(), boundary }],
  }
}

// What the surface reads `duration` after a shock at 0, going by many cells and many steps.
fn DrawnShock.reading(self, take problem: Problem) -> F64 {
  for edit layer in problem.layers { layer.cells = 2000 }
  solve(problem, [@duration()], steps: :fixed(@duration() / 100.0)).profiles[0].measure(@probe())
}

fn DrawnShock.expect_on_time(self, problem: Problem, target: F64, run_length: Tick) {
  threshold: Threshold = if @is_warming {
    :rises_to(@probe(), target)
  } else {
    :falls_to(@probe(), target)
  }

  end = @start() + 2.0 * @duration() * 10.0.powi(run_length)
  crossing = solve(problem, [end], [threshold]).crossings[0]
  expect is_near(crossing, @start() + @duration(), 0.05 * @duration())
}

test "a surface's crossing is within 5% once heat has soaked in a 150th of its layer" (
  shock: DrawnShock,
  run_length: Tick,
) {
  shock.expect_on_time(shock.build(shock.start()), shock.reading(shock.build(0.0)), run_length)
}

// The same body, between 1200 K and something colder. Its radiation is from a hundredth to a
// hundred times what it conducts.
fn DrawnShock.exposed(self, start: F64) -> Problem {
  cold = 100.0 * F64(@rest + 5)
  (rest, seen) = if @is_warming { (cold, 1200.0) } else { (1200.0, cold) }
  conductance = 400.0 / 10.0.powi(@strength)
  factor = conductance * @depth() / 10.0.powi(@conductivity)
  var problem = Problem { ..@build(start), scale: :kelvin }
  for edit layer in problem.layers {
    layer.material = material_of(factor * layer.material.conductivity, factor)
    layer.initial = :uniform(rest)
  }

  problem.changes[0].boundary = :exposed(Exposure {
    coefficient: @film.map(power => conductance * 10.0.powi(power)) else 0.0,
    fluid: :constant(seen),
    emissivity: 1.0,
    seen: :constant(seen),
  })

  problem
}

test "so is the crossing of one that's suddenly exposed" (shock: DrawnShock, run_length: Tick) {
  set_time_limit(120s)
  shock.expect_on_time(shock.exposed(shock.start()), shock.reading(shock.exposed(0.0)), run_length)
}

test "a faint flux is timed though a layer far behind the surface is doing much more" {
  hot = Layer { ..unit_layer(1000.0), source: :constant(each(0.0, 1e4, 1e8)) }
  (flux, depth) = (each(1.0, 1e-3), 1.0 / 150.0)
  problem = Problem { layers: [hot, unit_layer()], outer: :flux(:constant(flux)) }
  threshold = Threshold.rises_to(:outer_face(1), 2.0 * flux * depth / pi.sqrt())
  crossing = solve(problem, [1e3], [threshold]).crossings[0]
  expect is_near_by_share(crossing, depth.powi(2), 0.05)
}

test "a faint flux is timed long after a great quench" {
  (flux, depth) = (each(1.0, 1e-3), each(1.0 / 150.0, 0.1))
  problem = Problem {
    layers: [unit_layer(1000.0)],
    outer: :held(:constant(20.0)),
    changes: [Change { time: 100.0, side: :outer, boundary: :flux(:constant(flux)) }],
  }

  threshold = Threshold.rises_to(:outer_face(0), 20.0 + 2.0 * flux * depth / pi.sqrt())
  crossing = solve(problem, [1e3], [threshold]).crossings[0]
  expect is_near(crossing, 100.0 + depth.powi(2), 0.05 * depth.powi(2))
}

test "the wall of a tiny cavity is timed too" {
  problem = Problem {
    shape: :sphere,
    inner_position: 1e-4,
    layers: [unit_layer()],
    inner: :flux(:constant(1e4)),
  }

  // The radius is this many times less than the depth.
  ratio = 1e4 / 150.0
  target = 1.0 - (1.0 - 0.5 / ratio.powi(2)) / (ratio * pi.sqrt())
  crossing = solve(problem, [1.0], [:rises_to(:inner_face(0), target)]).crossings[0]
  expect is_near_by_share(crossing, 1.0 / 150.0.powi(2), 0.05)
}
