// Thresholds at a melting point, which a core creeps up to long before it melts or freezes.

import diffusion {
  Boundary, Layer, Material, Melting, Probe, Problem, Shape, Spacing, Steps, Threshold, solve,
}
import ../src/samples { ice, material_of, steel }
import ./drawn { Count, DrawnMelting, Power, Tick }

fn ice_layer(thickness: F64, value: F64) -> Layer {
  Layer { thickness, material: ice(), initial: :uniform(value) }
}

fn ball_in_air(layers: [Layer], air: F64) -> Problem {
  Problem { shape: :sphere, layers, outer: :convective(20.0, :constant(air)) }
}

fn expect_crossings(problem: Problem, expected: [(Threshold, F64)], share: F64) {
  steps = Steps.adaptive(each(1e-3, 1e-4, 1e-6))
  crossings = solve(problem, [2e4], expected.map(pair => pair.0), steps).crossings
  for i, (_, time) in expected {
    expect crossings[i] is some(found) and found.is_near(time, share * time)
  }
}

test "an ice ball's middle rises to 0 when the melting gets there, whatever the tolerance" {
  expected: List<(Threshold, F64)> = [
    (:rises_to(:at(0.0), 0.0), 9086.0),
    (:rises_to(:lowest(0), 0.0), 9086.0),
    (:rises_to(:outer_face(0), 0.0), 439.0),
  ]
  expect_crossings(ball_in_air([ice_layer(0.02, -18.0)], 20.0), expected, 0.01)
}

test "a water ball's middle falls to 0 when the freezing gets there" {
  expected: List<(Threshold, F64)> = [
    (:falls_to(:at(0.0), 0.0), 7359.0),
    (:falls_to(:highest(0), 0.0), 7359.0),
  ]
  expect_crossings(ball_in_air([ice_layer(0.02, 18.0)], -20.0), expected, 0.01)
}

test "a steel core rises to 0 when the ice around it has gone" {
  layers = [Layer { ..steel(-18.0), thickness: 0.005 }, ice_layer(0.015, -18.0)]
  expect_crossings(ball_in_air(layers, 20.0), [(:rises_to(:at(0.0), 0.0), 8392.0)], 0.01)
}

test "ice that's heated all through rises to 0 when it begins to melt, and not when it ends" {
  (start, time) = each((-18.0, 378.0), (0.0, 0.0))
  problem = Problem { layers: [Layer { ..ice_layer(0.02, start), source: :constant(1e5) }] }
  probes: List<Probe> = [:at(0.0), :at(0.007), :outer_face(0), :lowest(0), :highest(0), :mean(0)]
  expect_crossings(problem, probes.map(probe => (Threshold.rises_to(probe, 0.0), time)), 0.001)
}

// What lies inside a shell that melts.
data DrawnCore {
  thickness: Power,
  conductivity: Power,
  capacity: Power,
  contact: Power?,
  // It has then changed phase already, at a point of its own.
  has_changed: Bool,
}

// A shell that's all in one phase, and that will be driven toward the other from outside.
data DrawnThaw {
  shape: Shape,
  melting: DrawnMelting,
  is_in_kelvin: Bool,
  is_freezing: Bool,
  // How far from the melting point it starts.
  distance: Power,
  cells: Count,
  spacing: Spacing,
  core: DrawnCore?,
  film: Power?,
}

fn DrawnThaw.point(self) -> F64 {
  F64(@melting.point) + if @is_in_kelvin { 273.15 } else { 0.0 }
}

// The value that's this far past the melting point, in the direction that the body is driven.
fn DrawnThaw.past(self, degrees: F64) -> F64 {
  @point() + if @is_freezing { -degrees } else { degrees }
}

fn DrawnThaw.threshold(self, probe: Probe) -> Threshold {
  if @is_freezing { :falls_to(probe, @point()) } else { :rises_to(probe, @point()) }
}

// The layer's extreme that gets to the melting point last.
fn DrawnThaw.laggard(self, layer: Int) -> Probe {
  if @is_freezing { :highest(layer) } else { :lowest(layer) }
}

fn DrawnThaw.build(self, outside: F64) -> Problem {
  (melting, start) =
    (Melting { ..@melting.build(), point: @point() }, @past(-(10.0.powi(@distance))))
  shell = Layer {
    thickness: 1.0,
    material: Material { ..material_of(1.0), melting },
    initial: :uniform(start),
    cells: 4 * @cells,
    spacing: @spacing,
  }

  outer: Boundary = if @film is some(power) {
    :convective(10.0.powi(power), :constant(outside))
  } else {
    :held(:constant(outside))
  }

  core = @core else return Problem { shape: @shape, layers: [shell], outer }
  material = Material {
    ..material_of(10.0.powi(core.conductivity), 10.0.powi(core.capacity)),
    melting: if core.has_changed { Melting { ..melting, point: @past(-200.0) } } else { none },
  }

  layers = [
    Layer { ..shell, thickness: 10.0.powi(core.thickness), material },
    Layer { ..shell, contact_resistance: core.contact.map(power => 10.0.powi(power)) else 0.0 },
  ]
  Problem { shape: @shape, layers, outer }
}

fn any_steps(length: F64) -> Steps {
  each(Steps.adaptive(0.1), Steps.adaptive(1e-3), Steps.fixed(length))
}

test "a core reaches the melting point once the front is within a cell of it, and not before" (
  thaw: DrawnThaw,
) {
  problem = thaw.build(thaw.past(1.0))
  shell = problem.layers.size - 1
  probes: List<Probe> = [:at(0.0), thaw.laggard(0), :inner_face(shell), thaw.laggard(shell)]
  times = List.filled_by(120, i => 1e-3 * 1.3.powi(i))
  solution = solve(problem, times, probes.map(probe => thaw.threshold(probe)), any_steps(1e11))

  // This is the shell's second cell from the inside.
  cell = solution.grid.layers[shell].first + 1
  for i, probe in probes {
    time = solution.crossings[i] else panic("it all gets there in the end")
    for profile in solution.profiles {
      changed = if thaw.is_freezing { 1.0 - profile.melted[cell] } else { profile.melted[cell] }
      if changed < 0.5 { expect time > profile.time }
      if profile.measure(probe).is_near(thaw.past(1.0), 1.0 - 1e-7) { expect time <= profile.time }
    }
  }
}

test "surroundings at the melting point bring nothing to it but a held surface" (
  thaw: DrawnThaw,
  length: Tick,
) {
  problem = thaw.build(thaw.point())
  shell = problem.layers.size - 1
  surface = problem.layers.sum(layer => layer.thickness)
  within: List<Probe> = [
    :at(0.0),
    :at(surface - 1e-3),
    :outer_face(0),
    :inner_face(shell),
    :mean(0),
    :mean(shell),
    thaw.laggard(shell),
  ]
  on_surface: List<Probe> = [
    :at(surface),
    :outer_face(shell),
    if thaw.is_freezing { :lowest(shell) } else { :highest(shell) },
  ]
  probes = within.filter(probe => not on_surface.has(probe)) + on_surface
  end = 10.0 * 100.0.powi(length)
  crossings = solve(
    problem,
    [end],
    probes.map(probe => thaw.threshold(probe)),
    any_steps(end / 200.0),
  ).crossings
  for i, probe in probes {
    expect crossings[i] == if thaw.film is none and on_surface.has(probe) { 0.0 } else { none }
  }
}
