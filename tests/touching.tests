// Layers that start at different values, and meet at a mean of them.

import diffusion {
  Initial, Layer, Material, Melting, Probe, Problem, Shape, Spacing, Steps, Threshold, solve,
}
import ../src/samples {
  are_near, carried_on, concrete, foam, ice, is_near_by_share, material_of, melting_at, sheet, skin,
  steel, wood,
}
import ./helpers/drawn { Level, Power, Stuff, Tick }

fn hand_on_wood(contact_resistance: F64 = 0.0) -> Problem {
  Problem {
    layers: [sheet(skin, 0.02, 33.0), Layer { ..sheet(wood, 0.005, 80.0), contact_resistance }],
  }
}

test "skin meets hot wood at their weighted mean, from time 0 on" {
  for profile in solve(hand_on_wood(), [0.0, 1e-6, 1e-3, 1.0]).profiles {
    expect profile.faces[0].outer.is_near(42.55, 0.94)
  }
}

test "the wood doesn't burn it, whatever the contact" {
  burns: List<Threshold> = [:rises_to(:outer_face(0), 44.0), :rises_to(:highest(0), 44.0)]
  crossings = solve(hand_on_wood(each(0.0, 1e-5, 1e-4)), [60.0], burns).crossings
  expect crossings.all(crossing => crossing is none)
}

test "wood that's kept hot does burn it, later" {
  problem = Problem { ..hand_on_wood(), outer: :held(:constant(80.0)) }
  crossing = solve(problem, [600.0], [:rises_to(:outer_face(0), 44.0)]).crossings[0]
  expect is_near_by_share(crossing, 111.9, 0.02)
}

test "a thick plate and a thin one of the same steel meet halfway" {
  plates = Problem { layers: [sheet(steel, 0.2, 20.0), sheet(steel, 0.01, 100.0)] }
  solution = solve(plates, [0.0, 1e5], [:rises_to(:highest(0), 62.0)])
  expect solution.profiles[0].measure(:at(0.2)).is_near(60.0, 1.6)
  expect solution.crossings[0] is none
}

test "steel that's just above 0 doesn't bring cold ice to its melting point" {
  block = sheet(ice, 0.05, -18.0)
  problem = Problem { layers: [block, sheet(steel, 0.01, 2.0)] }
  expect solve(problem, [1e5], [:rises_to(:highest(0), 0.0)]).crossings[0] is none
}

test "a wall that starts steady stays so" {
  wall = Problem {
    layers: [
      Layer { ..sheet(concrete, 0.1, 0.0), initial: :linear(20.0, 18.5) },
      Layer { ..sheet(foam, 0.03, 0.0), initial: :linear(18.5, -2.5) },
    ],
    inner: :held(:constant(20.0)),
    outer: :held(:constant(-2.5)),
  }

  for profile in solve(wall, [0.0, 1000.0]).profiles {
    expect profile.measure(:at(0.1)).is_near(18.5, 1e-6)
    expect are_near(profile.flows, [21.0, 21.0, 21.0], 1e-6)
  }
}

type Cells = Int where 1 <= it <= 60
type Medium = plain | solute | solid | liquid

data DrawnSide {
  medium: Medium,
  thickness: Power,
  conductivity: Power,
  capacity: Power,
  cells: Cells,
  spacing: Spacing,
  // How much warmer its far face starts than the one that touches.
  tilt: Level?,
}

fn DrawnSide.effusivity(self) -> F64 { 3.0.powi(@conductivity + @capacity).sqrt() }

fn DrawnSide.diffusivity(self) -> F64 { 3.0.powi(@conductivity - @capacity) }

fn DrawnSide.width(self) -> F64 { 3.0.powi(@thickness) }

// One that can melt stays in one phase, and the other is quite unlike it.
fn DrawnSide.material(self) -> Material {
  (conductivity, capacity) = (3.0.powi(@conductivity), 3.0.powi(@capacity))
  own = material_of(conductivity, capacity)
  melting =
    melting_at(100.0, liquid_conductivity: conductivity, liquid_specific_heat: own.specific_heat)
  match @medium {
    :plain => own
    :solute => Material.for_solute(@diffusivity(), capacity)
    :solid => Material {
      ..own,
      melting: Melting { ..melting, point: 9000.0, liquid_conductivity: 50.0 },
    }
    :liquid => Material { ..material_of(50.0), melting }
  }
}

fn DrawnSide.build(self, initial: Initial) -> Layer {
  Layer { thickness: @width(), material: @material(), initial, cells: @cells, spacing: @spacing }
}

// Two layers that touch, of which the inner one starts at 300 there.
data DrawnTouch {
  shape: Shape,
  inner: DrawnSide,
  outer: DrawnSide,
  difference: Power,
  is_outer_warmer: Bool,
  contact: Tick?,
  has_gap: Bool,
}

fn DrawnTouch.rise(self) -> F64 {
  10.0.powi(@difference) * if @is_outer_warmer { 1.0 } else { -1.0 }
}

fn DrawnTouch.mean(self) -> F64 {
  300.0 + @rise() * @outer.effusivity() / (@inner.effusivity() + @outer.effusivity())
}

// Until then, neither far face is felt at the contact.
fn DrawnTouch.duration(self) -> F64 {
  0.1 * min(
    @inner.width().powi(2) / @inner.diffusivity(),
    @outer.width().powi(2) / @outer.diffusivity(),
  )
}

fn DrawnTouch.times(self) -> List<F64> {
  [0.0] + List.filled_by(24, i => @duration() / 2.0.powi(i))
}

// A shell is wide enough that its curve isn't felt either.
fn DrawnTouch.build(self, is_tilted: Bool) -> Problem {
  tilts = [@inner, @outer].map(side => if is_tilted { F64(side.tilt else 0) } else { 0.0 })
  end = 300.0 + @rise()
  Problem {
    shape: @shape,
    inner_position: 1e4,
    layers: [
      @inner.build(:linear(300.0 + tilts[0], 300.0)),
      Layer {
        ..@outer.build(:linear(end, end + tilts[1])),
        contact_resistance: @contact.map(decades => 10.0 * 0.1.powi(decades)) else 0.0,
        contact_emissivity: if @has_gap and @contact is not none { 0.9 } else { 0.0 },
      },
    ],
    scale: :kelvin,
  }
}

// Each layer's face, its extreme, and a point just inside it, going 2% past the mean.
fn DrawnTouch.excesses(self) -> List<Threshold> {
  (contact, slack) = (1e4 + @inner.width(), 0.02 * @rise().abs())
  inner: List<Probe> = [Probe.outer_face(0), Probe.at(contact - 1e-4 * @inner.width())]
  outer: List<Probe> = [Probe.inner_face(1), Probe.at(contact + 1e-4 * @outer.width())]
  (cold, warm) = if @is_outer_warmer {
    (inner + [Probe.highest(0)], outer + [Probe.lowest(1)])
  } else {
    (outer + [Probe.highest(1)], inner + [Probe.lowest(0)])
  }

  cold.map(probe => Threshold.rises_to(probe, @mean() + slack))
    + warm.map(probe => Threshold.falls_to(probe, @mean() - slack))
}

test "touching takes neither layer past the mean, for any cells, contact and steps" (
  touch: DrawnTouch,
  halvings: Tick?,
) {
  steps = halvings.map(n => Steps.fixed(touch.duration() / 2.0.powi(n))) else Steps.adaptive(1e-4)
  times = each(touch.times(), [touch.duration()])
  solution = solve(touch.build(is_tilted: false), times, touch.excesses(), steps)
  expect solution.crossings.all(crossing => crossing is none)
  for profile in solution.profiles {
    for threshold in touch.excesses() {
      expect match threshold {
        :rises_to(probe, limit) => profile.measure(probe) < limit
        :falls_to(probe, limit) => profile.measure(probe) > limit
      }
    }
  }
}

test "nor does it bring one to a melting point that's just past the mean" (
  drawn: DrawnTouch,
  liquid: (Power, Power),
) {
  touch = DrawnTouch {
    ..drawn,
    inner: DrawnSide { ..drawn.inner, medium: :plain },
    is_outer_warmer: true,
  }

  var problem = touch.build(is_tilted: false)
  point = touch.mean() + 0.02 * touch.rise()
  edit solid = problem.layers[0].material
  solid.melting = Melting {
    point,
    latent_heat: 1.0,
    liquid_conductivity: solid.conductivity * 3.0.powi(liquid.0),
    liquid_specific_heat: solid.specific_heat * 3.0.powi(liquid.1),
  }

  expect solve(problem, [touch.duration()], [:rises_to(:highest(0), point)]).crossings[0] is none
}

test "a warm sheet, however thin, never takes a deep block past the mean" (
  stuffs: (Stuff, Stuff),
  quarterings: Tick,
  spacing: Spacing,
) {
  (of_block, of_sheet) = (stuffs.0.material, stuffs.1.material)
  [block, thin] = [of_block, of_sheet].map(material => {
    capacity = material.density * material.specific_heat
    (material.conductivity * capacity).sqrt()
  }) else panic("there are two")

  // Heat takes at least as long to soak through the block.
  ratio = (of_sheet.conductivity / thin) / (of_block.conductivity / block)
  problem = Problem {
    layers: [
      Layer { ..sheet(of_block, 0.1, 0.0), spacing },
      Layer { ..sheet(of_sheet, 0.1 * ratio / 4.0.powi(quarterings), 1.0), spacing },
    ],
  }

  threshold = Threshold.rises_to(:highest(0), thin / (block + thin) + 0.02)
  expect solve(problem, [1e9], [threshold]).crossings[0] is none
}

test "straight-line starts meet at the mean of their ends" (drawn: DrawnTouch) {
  touch = DrawnTouch { ..drawn, contact: none }
  problem = touch.build(is_tilted: true)
  for profile in solve(problem, touch.times()).profiles {
    // Once heat moves, so do the slopes: as far as it has soaked in, and to the middle of a cell.
    sloped = [touch.inner, touch.outer].sum(side => {
      depth = (side.diffusivity() * profile.time).sqrt() / side.width()
      F64(side.tilt else 0).abs() * (2.0 * depth + 0.5 / F64(side.cells))
    })

    allowed = if profile.time == 0.0 { 1e-8 } else { 0.02 * touch.rise().abs() + sloped }
    expect profile.faces[0].outer.is_near(touch.mean(), allowed)
    expect profile.faces[1].inner.is_near(touch.mean(), allowed)
  }
}

test "a source still takes the contact past the mean, on time" (
  drawn: DrawnTouch,
  quarterings: Tick,
) {
  touch = DrawnTouch { ..drawn, contact: none }
  sides = [touch.inner, touch.outer]
  var problem = touch.build(is_tilted: false)

  // In this time, the sources raise both layers by ten times the starting difference.
  (time, rise) = (0.5 * touch.duration() / 4.0.powi(quarterings), 10.0 * touch.rise().abs())
  for i, side in sides {
    problem.layers[i].source = :constant(3.0.powi(side.capacity) * rise / time)
  }

  // It may be out by up to that difference, but only until heat has soaked through a cell.
  is_soaked =
    sides.all(side => time * side.diffusivity() > 9.0 * (side.width() / F64(side.cells)).powi(2))
  threshold = Threshold.rises_to(:outer_face(0), touch.mean() + rise)
  crossing = solve(problem, [2.0 * time], [threshold]).crossings[0]
  expect is_near_by_share(crossing, time, if is_soaked { 0.002 } else { 0.1 })
}

test "a contact's faces differ by its resistance times its flow" (drawn: DrawnTouch) {
  touch = DrawnTouch { ..drawn, shape: :slab, has_gap: false }
  problem = touch.build(is_tilted: true)
  for profile in solve(problem, touch.times()).profiles {
    drop = profile.flows[1] * problem.layers[1].contact_resistance
    expect (profile.faces[0].outer - profile.faces[1].inner).is_near(drop, 1e-8)
  }
}

// The same start, given cell by cell.
fn cell_by_cell(problem: Problem) -> Problem {
  start = solve(problem, [0.0])
  Problem { ..problem, layers: carried_on(problem.layers, start.grid, start.profiles[0].values) }
}

test "a steady wall reads the same as it does cell by cell, when it's then disturbed" (
  drawn: DrawnTouch,
  flow: Level,
  push: Level,
) {
  touch = DrawnTouch { ..drawn, shape: :slab, has_gap: false }
  var problem = touch.build(is_tilted: false), value = 300.0
  for i, side in [touch.inner, touch.outer] {
    inner = value - 0.1 * F64(flow) * problem.layers[i].contact_resistance
    value = inner - 0.1 * F64(flow) * side.width() / 3.0.powi(side.conductivity)
    problem.layers[i].initial = :linear(inner, value)
  }

  problem.layers[0].source = :constant(F64(push) / touch.duration())
  given = solve(cell_by_cell(problem), touch.times()).profiles
  for i, profile in solve(problem, touch.times()).profiles {
    expect profile.faces[0].outer.is_near(given[i].faces[0].outer, 1e-7)
    expect profile.faces[1].inner.is_near(given[i].faces[1].inner, 1e-7)
  }
}

test "a layer that's given cell by cell meets one that isn't" {
  var problem = hand_on_wood()
  (layer, value) = each((0, 33.0), (1, 80.0))
  problem.layers[layer].initial = :per_cell(List.filled_by(50, i => value + 1e-3 * F64(i % 49)))
  expect solve(problem, [0.0]).profiles[0].faces[0].outer.is_near(42.55, 0.01)
}
