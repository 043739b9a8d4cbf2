// Thresholds at a melting point, which a core creeps up to long before it melts or freezes.

import diffusion {
  Boundary, Exposure, Layer, Material, Melting, Probe, Problem, Schedule, Shape, Spacing, Steps,
  TemperatureScale, Threshold, solve,
}
import ../src/samples { ice, is_near, is_near_by_share, material_of, sheet, steel }
import ./helpers/drawn { Count, DrawnMelting, Power, Tick }

fn ball_in_air(layers: [Layer], air: F64) -> Problem {
  Problem { shape: :sphere, layers, outer: :convective(20.0, :constant(air)) }
}

fn expect_crossings(problem: Problem, expected: [(Threshold, F64)], share: F64) {
  steps = Steps.adaptive(each(1e-3, 1e-4, 1e-6))
  crossings = solve(problem, [2e4], expected.map(pair => pair.0), steps).crossings
  for i, (_, time) in expected { expect is_near_by_share(crossings[i], time, share) }
}

test "an ice ball's middle rises to 0 when the melting gets there, whatever the tolerance" {
  expected: List<(Threshold, F64)> = [
    (:rises_to(:at(0.0), 0.0), 9086.0),
    (:rises_to(:lowest(0), 0.0), 9086.0),
    (:rises_to(:outer_face(0), 0.0), 439.0),
  ]
  expect_crossings(ball_in_air([sheet(ice, 0.02, -18.0)], 20.0), expected, 0.01)
}

test "a water ball's middle falls to 0 when the freezing gets there" {
  expected: List<(Threshold, F64)> = [
    (:falls_to(:at(0.0), 0.0), 7359.0),
    (:falls_to(:highest(0), 0.0), 7359.0),
  ]
  expect_crossings(ball_in_air([sheet(ice, 0.02, 18.0)], -20.0), expected, 0.01)
}

test "a steel core rises to 0 when the ice around it has gone" {
  layers = [sheet(steel, 0.005, -18.0), sheet(ice, 0.015, -18.0)]
  expect_crossings(ball_in_air(layers, 20.0), [(:rises_to(:at(0.0), 0.0), 8392.0)], 0.01)
}

test "ice that's heated all through rises to 0 when it begins to melt, and not when it ends" {
  (start, time) = each((-18.0, 378.0), (0.0, 0.0))
  problem = Problem { layers: [Layer { ..sheet(ice, 0.02, start), source: :constant(1e5) }] }
  probes: List<Probe> = [:at(0.0), :at(0.007), :outer_face(0), :lowest(0), :highest(0), :mean(0)]
  expect_crossings(problem, probes.map(probe => (Threshold.rises_to(probe, 0.0), time)), 0.001)
}

test "a sink mirrors that, in water" {
  problem = Problem { layers: [Layer { ..sheet(ice, 0.02, 18.0), source: :constant(-1e5) }] }
  probes: List<Probe> = [:at(0.0), :at(0.007), :outer_face(0), :lowest(0), :highest(0), :mean(0)]
  expect_crossings(problem, probes.map(probe => (Threshold.falls_to(probe, 0.0), 756.0)), 0.001)
}

fn crossing_of(problem: Problem, threshold: Threshold, end: F64 = 2e4) -> F64? {
  solve(problem, [end], [threshold]).crossings[0]
}

test "a probe partway in is reached when the front is within a cell of it" {
  (ball, radius) = (ball_in_air([sheet(ice, 0.02, -18.0)], 20.0), each(0.0199, 0.015, 0.01, 0.002))
  time = crossing_of(ball, :rises_to(:at(radius), 0.0)) else panic("it thaws")
  solution = solve(ball, [time])
  cell = solution.grid.cells.first_where(each => each.outer > radius) else panic("it's in the ball")
  expect solution.profiles[0].fronts[0].position.is_near(radius, cell.outer - cell.inner)
}

test "the highest value and the mean pass 0 long before the core does" {
  ball = ball_in_air([sheet(ice, 0.02, -18.0)], 20.0)
  probe = each(Probe.highest(0), Probe.mean(0))
  time = crossing_of(ball, :rises_to(probe, 0.0)) else panic("it thaws")
  around = solve(ball, [0.999 * time, 1.001 * time]).profiles
  expect around[0].measure(probe) < 0.0 < around[1].measure(probe) and time < 2000.0
}

test "other values keep their meaning, and so does a melted share of 0" {
  ball = ball_in_air([sheet(ice, 0.02, -18.0)], 20.0)
  time = crossing_of(ball, :rises_to(:at(0.0), -1e-3)) else panic("it thaws")
  expect solve(ball, [time]).profiles[0].measure(:at(0.0)).is_near(-1e-3, 1e-4)

  water = ball_in_air([sheet(ice, 0.02, 18.0)], -20.0)
  expect is_near(crossing_of(water, :falls_to(:melted(0), 0.0)), 7359.0, 74.0)
}

test "passing the melting point by a billionth of a degree is enough" {
  problem = Problem {
    layers: [sheet(ice, 0.02, -18.0), sheet(steel, 0.05, -18.0)],
    outer: :convective(1e3, :constant(1e-9)),
  }

  expect crossing_of(problem, :rises_to(:outer_face(1), 0.0)) is not none
}

test "a surface reaches the melting point when it's held there, wherever rounding puts it" {
  problem = Problem {
    layers: [sheet(ice, 0.1, -18.0), sheet(ice, 0.2, -18.0)],
    outer: :held(:linear([(0.0, -18.0), (100.0, 0.0), (200.0, -18.0)])),
  }

  probe = each(Probe.outer_face(1), Probe.at(0.3), Probe.highest(1))
  expect is_near(crossing_of(problem, :rises_to(probe, 0.0)), 100.0, 1e-9)
}

test "a surface that's held there doesn't keep the rest of its layer from counting" {
  plate = Layer { ..sheet(steel, 0.05, -18.0), source: :constant(1e6) }
  problem = Problem {
    layers: [plate, Layer { ..sheet(ice, 0.02, -18.0), contact_resistance: 1e6 }],
    inner: :held(:constant(0.0)),
  }

  expect crossing_of(problem, :rises_to(:lowest(0), 0.0)) is some(time) and time < 68.0
}

test "a face that's kept cold hasn't reached the point, though there's slush behind it" {
  slush = Layer {
    ..sheet(ice, 0.02, 0.0),
    initial: :melting(0.5),
    source: :constant(each(0.0, 1e3)),
  }

  problem = each(
    Problem { layers: [slush], outer: :held(:constant(-10.0)) },
    Problem { layers: [slush], outer: :convective(1.0, :constant(-10.0)) },
    Problem { layers: [slush, sheet(steel, 0.05, -18.0)] },
  )

  probe = each(Probe.outer_face(0), Probe.at(0.02), Probe.lowest(0))
  expect solve(problem, [1e-3, 100.0], [:rises_to(probe, 0.0)]).crossings[0] is none
}

test "a warm plate that only creeps down to 0 on a cold pack doesn't get there" {
  // The least of these melts only a part of the cell that it touches.
  plate = sheet(steel, 0.002, each(0.1, 20.0))
  problem = Problem { layers: [plate, sheet(ice, 0.02, 0.0)] }
  probe = each(Probe.at(0.0), Probe.outer_face(0), Probe.inner_face(1), Probe.highest(1))
  expect crossing_of(problem, :falls_to(probe, 0.0), 1e9) is none
}

test "heated ice begins to melt against its tray at one time, whichever face is named" {
  heated = Layer { ..sheet(ice, 0.02, -18.0), source: :constant(1e5) }
  tray = sheet(steel, 0.002, -18.0)
  (layers, of_ice) = each(([heated, tray], 0), ([tray, heated], 1))
  problem = Problem { layers }

  // The tray only creeps up to 0, until all of the ice beside it has melted.
  start = crossing_of(problem, :rises_to(:mean(of_ice), 0.0)) else panic("it thaws")
  expect 445.0 < start < 700.0
  probes: List<Probe> = [:outer_face(0), :inner_face(1), :at(layers[0].thickness), :lowest(of_ice)]
  expect_crossings(problem, probes.map(probe => (Threshold.rises_to(probe, 0.0), start)), 0.01)
}

test "foam behind ice isn't warmed to 0 by the rounding of a strong flux" {
  lagging = sheet(material_of(each(1e-2, 1e-4), 1e-3), 1.0, -1.0)
  flux = each(3e2, 7e3, 1e5)

  // It pauses when a third of the ice has melted.
  pause = 1e5 / flux
  heater = diffusion.Schedule.steps([(0.0, flux), (pause, 0.0), (2.0 * pause, flux)])
  problem = Problem { layers: [sheet(ice, 0.001, -1.0), lagging], inner: :flux(heater) }
  thresholds: List<Threshold> = [:rises_to(:outer_face(1), 0.0), :rises_to(:melted(0), 0.99)]
  crossings = solve(problem, [2e4], thresholds).crossings
  expect crossings[0] is some(time) and crossings[1] is some(melted) and time > melted
}

// What lies inside a shell that melts.
data DrawnCore {
  thickness: Power,
  conductivity: Power,
  capacity: Power,
  contact: Power?,
  // It has then changed phase already, at a point of its own.
  has_changed: Bool,
}

// A shell that's all in one phase, and that will be driven toward the other from outside.
data DrawnThaw {
  shape: Shape,
  melting: DrawnMelting,
  is_in_kelvin: Bool,
  is_freezing: Bool,
  // How far from the melting point it starts.
  distance: Power,
  cells: Count,
  spacing: Spacing,
  core: DrawnCore?,
  film: Power?,
}

fn DrawnThaw.point(self) -> F64 {
  F64(@melting.point) + if @is_in_kelvin { 273.15 } else { 0.0 }
}

// The value that's this far past the melting point, in the direction that the body is driven.
fn DrawnThaw.past(self, degrees: F64) -> F64 {
  @point() + if @is_freezing { -degrees } else { degrees }
}

fn DrawnThaw.threshold(self, probe: Probe) -> Threshold {
  if @is_freezing { :falls_to(probe, @point()) } else { :rises_to(probe, @point()) }
}

// The layer's extreme that gets to the melting point last.
fn DrawnThaw.laggard(self, layer: Int) -> Probe {
  if @is_freezing { :highest(layer) } else { :lowest(layer) }
}

fn DrawnThaw.build(self, outside: F64) -> Problem {
  (melting, start) =
    (Melting { ..@melting.build(), point: @point() }, @past(-(10.0.powi(@distance))))
  shell = Layer {
    thickness: 1.0,
    material: Material { ..material_of(1.0), melting },
    initial: :uniform(start),
    cells: 4 * @cells,
    spacing: @spacing,
  }

  outer: Boundary = if @film is some(power) {
    :convective(10.0.powi(power), :constant(outside))
  } else {
    :held(:constant(outside))
  }

  core = @core else return Problem { shape: @shape, layers: [shell], outer }
  material = Material {
    ..material_of(10.0.powi(core.conductivity), 10.0.powi(core.capacity)),
    melting: if core.has_changed { Melting { ..melting, point: @past(-200.0) } } else { none },
  }

  layers = [
    Layer { ..shell, thickness: 10.0.powi(core.thickness), material },
    Layer { ..shell, contact_resistance: core.contact.map(power => 10.0.powi(power)) else 0.0 },
  ]
  Problem { shape: @shape, layers, outer }
}

fn any_steps(length: F64) -> Steps {
  each(Steps.adaptive(0.1), Steps.adaptive(1e-3), Steps.fixed(length))
}

// `cell` is the last but one that the front comes to.
fn expect_arrival_with_front(thaw: DrawnThaw, problem: Problem, probes: [Probe], cell: Int) {
  times = List.filled_by(120, i => 1e-3 * 1.3.powi(i))
  solution = solve(problem, times, probes.map(probe => thaw.threshold(probe)), any_steps(1e11))
  for i, probe in probes {
    time = solution.crossings[i] else panic("it all gets there in the end")
    for profile in solution.profiles {
      changed = if thaw.is_freezing { 1.0 - profile.melted[cell] } else { profile.melted[cell] }
      if changed < 0.5 { expect time > profile.time }
      if profile.measure(probe).is_near(thaw.past(1.0), 1.0 - 1e-7) { expect time <= profile.time }
    }
  }
}

test "a core reaches the melting point once the front is within a cell of it, and not before" (
  thaw: DrawnThaw,
) {
  problem = thaw.build(thaw.past(1.0))
  shell = problem.layers.size - 1
  probes: List<Probe> = [:at(0.0), thaw.laggard(0), :inner_face(shell), thaw.laggard(shell)]
  expect_arrival_with_front(thaw, problem, probes, shell * 4 * thaw.cells + 1)
}

// The solver carries a given flux past every cell, and its rounding with it.
test "so does the far side of a wall that's driven by a flux" (thaw: DrawnThaw, flux: Power) {
  [.., shell] = thaw.build(thaw.point()).layers else panic("there's a shell")
  var layers = thaw.build(thaw.point()).layers.reversed()
  layers[layers.size - 1].contact_resistance = shell.contact_resistance
  layers[0].contact_resistance = 0.0
  rate = 10.0.powi(flux) * if thaw.is_freezing { -1.0 } else { 1.0 }
  problem = Problem { layers, inner: :flux(:constant(rate)) }
  last = layers.size - 1
  probes: List<Probe> = [:outer_face(last), thaw.laggard(last), :outer_face(0), thaw.laggard(0)]
  expect_arrival_with_front(thaw, problem, probes, shell.cells - 2)
}

test "surroundings at the melting point bring nothing to it but a held surface" (
  thaw: DrawnThaw,
  length: Tick,
) {
  problem = thaw.build(thaw.point())
  shell = problem.layers.size - 1
  surface = problem.layers.sum(layer => layer.thickness)
  within: List<Probe> = [
    :at(0.0),
    :at(surface - 1e-3),
    :outer_face(0),
    :inner_face(shell),
    :mean(0),
    :mean(shell),
    thaw.laggard(shell),
  ]
  on_surface: List<Probe> = [
    :at(surface),
    :outer_face(shell),
    if thaw.is_freezing { :lowest(shell) } else { :highest(shell) },
  ]
  probes = within.filter(probe => not on_surface.has(probe)) + on_surface
  end = 10.0 * 100.0.powi(length)
  crossings = solve(
    problem,
    [end],
    probes.map(probe => thaw.threshold(probe)),
    any_steps(end / 200.0),
  ).crossings
  for i, probe in probes {
    expect crossings[i] == if thaw.film is none and on_surface.has(probe) { 0.0 } else { none }
  }
}

test "a large core's rounding doesn't begin to melt the cell beside it, however many steps add to it" {
  thaw = DrawnThaw {
    shape: :sphere,
    melting: DrawnMelting { point: 0, latent_heat: 0, conductivity: 1, specific_heat: 1 },
    is_in_kelvin: false,
    is_freezing: false,
    distance: 0,
    cells: 1,
    spacing: :equal,
    core: DrawnCore {
      thickness: 1,
      conductivity: 0,
      capacity: 0,
      contact: none,
      has_changed: true,
    },
    film: 2,
  }

  threshold = thaw.threshold(:highest(1))
  (end, steps) = each((1e5, Steps.adaptive(0.1)), (1e9, Steps.fixed(5e4)))
  expect solve(thaw.build(0.0), [end], [threshold], steps).crossings[0] is none
}

test "a liquid that starts at another layer's melting point has met it, however it's rounded" (
  drawn: DrawnMelting,
  above: Count,
) {
  melting = drawn.build()
  start = melting.point + F64(above)
  liquid = Layer {
    thickness: 1.0,
    material: Material { ..material_of(1.0), melting },
    initial: :uniform(start),
    cells: 3,
  }

  solid = Layer {
    ..liquid,
    material: Material { ..material_of(1.0), melting: Melting { ..melting, point: start } },
  }

  probe = each(Probe.at(0.0), Probe.mean(0), Probe.outer_face(0), Probe.lowest(1), Probe.highest(1))
  thresholds: List<Threshold> = [:rises_to(probe, start), :falls_to(probe, start)]
  expect solve(Problem { layers: [liquid, solid] }, [1.0], thresholds).crossings
    .all(crossing => crossing == 0.0)
}

// Radiation takes the place of the film, and works beside any contact.
fn DrawnThaw.radiating(self, seen: F64) -> Problem {
  var problem = @build(seen)
  for edit layer in problem.layers {
    if layer.contact_resistance > 0.0 { layer.contact_emissivity = 1.0 }
  }

  exposure = Exposure {
    coefficient: 0.0,
    fluid: :constant(seen),
    emissivity: 1.0,
    seen: :constant(seen),
  }

  Problem {
    ..problem,
    outer: :exposed(exposure),
    scale: if @is_in_kelvin { :kelvin } else { :celsius },
  }
}

test "radiation brings a core to the melting point with the front too" (thaw: DrawnThaw) {
  set_time_limit(120s)
  problem = thaw.radiating(thaw.past(1.0))
  shell = problem.layers.size - 1
  probes: List<Probe> = [:at(0.0), thaw.laggard(0), :inner_face(shell), thaw.laggard(shell)]
  expect_arrival_with_front(thaw, problem, probes, shell * 4 * thaw.cells + 1)
}

test "seeing the melting point brings nothing to it" (thaw: DrawnThaw, length: Tick) {
  problem = thaw.radiating(thaw.point())
  shell = problem.layers.size - 1
  probes: List<Probe> = [
    :at(0.0),
    :outer_face(0),
    :inner_face(shell),
    :outer_face(shell),
    :mean(shell),
  ]
  end = 10.0 * 100.0.powi(length)
  solution =
    solve(problem, [end], probes.map(probe => thaw.threshold(probe)), any_steps(end / 200.0))
  expect solution.crossings.all(crossing => crossing is none)
}

test "nor does it in one vast step, at a surface or across a gap" {
  (scale, point) = each((TemperatureScale.celsius, 0.0), (TemperatureScale.kelvin, 273.15))
  melting = ice.melting.map(plain => Melting { ..plain, point, latent_heat: 1.0 })
  cold = Layer {
    ..sheet(ice, 0.001, point - 1e-6 * 1.5.powi(each(0..46))),
    material: Material { ..ice, melting },
    cells: 3,
  }

  (mild, wall) = (Schedule.constant(point), Layer { ..sheet(steel, 0.05, point), cells: 1 })
  exposed =
    Boundary.exposed(Exposure { coefficient: 0.0, fluid: mild, emissivity: 1.0, seen: mild })
  problem = each(
    Problem { layers: [cold], outer: exposed, scale },
    Problem { layers: [cold], inner: exposed, scale },
    Problem {
      layers: [cold, Layer { ..wall, contact_resistance: 1e3, contact_emissivity: 1.0 }],
      outer: :held(mild),
      scale,
    },
    Problem {
      layers: [wall, Layer { ..cold, contact_resistance: 1e3, contact_emissivity: 1.0 }],
      inner: :held(mild),
      scale,
    },
  )

  melted = solve(problem, [1e15], steps: :fixed(1e15)).profiles[0].melted
  expect melted.all(share => share < 1e-9)
}
