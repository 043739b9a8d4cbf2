// Generated problems, of every shape and with every kind of boundary.

import diffusion {
  Boundary, Change, Layer, Material, Melting, Problem, Schedule, Shape, Side, Steps,
}
import ../../src/samples { aluminum, concrete, foam, glass, material_of, skin, steel, wood }

pub type Level = Int where -5 <= it <= 5
pub type Tick = Int where 0 <= it <= 8
pub type Count = Int where 1 <= it <= 6
pub type Power = Int where -2 <= it <= 2

fn decade(power: Power) -> F64 { 10.0.powi(power) }

// A real material that doesn't melt.
pub table Stuff | material: Material {
  skin          | skin
  wood          | wood
  steel         | steel
  glass         | glass
  foam          | foam
  aluminum      | aluminum
  concrete      | concrete
}

pub type DrawnSteps = adaptive | loosely_adaptive | fixed(Power)

pub fn DrawnSteps.build(self) -> Steps {
  match self {
    :adaptive => :adaptive(1e-3)
    :loosely_adaptive => :adaptive(0.5)
    :fixed(power) => :fixed(10.0 * decade(power))
  }
}

pub type DrawnSchedule =
  | constant(Level)
  | jump(Tick, Level, Level)
  | ramp(Tick, Power, Level, Level)

pub fn DrawnSchedule.build(self) -> Schedule {
  match self {
    :constant(level) => :constant(F64(level))
    :jump(at, from, to) => :steps([(-1.0, F64(from)), (F64(at), F64(to))])
    :ramp(at, length, from, to) =>
      :linear([(F64(at), F64(from)), (F64(at) + decade(length), F64(to))])
  }
}

pub type DrawnBoundary =
  | insulated
  | held(DrawnSchedule)
  | flux(DrawnSchedule)
  | convective(Power, DrawnSchedule)

fn DrawnBoundary.build(self, is_passive: Bool) -> Boundary {
  match self {
    :insulated => :insulated
    :held(value) => :held(value.build())
    :flux(flux) => if is_passive { :insulated } else { :flux(flux.build()) }
    :convective(film, fluid) => :convective(decade(film), fluid.build())
  }
}

pub data DrawnMelting {
  point: Level,
  latent_heat: Power,
  conductivity: Power,
  specific_heat: Power,
}

pub fn DrawnMelting.build(self) -> Melting {
  Melting {
    point: F64(@point),
    latent_heat: decade(@latent_heat),
    liquid_conductivity: decade(@conductivity),
    liquid_specific_heat: decade(@specific_heat),
  }
}

pub data DrawnLayer {
  thickness: Power,
  conductivity: Power,
  capacity: Power,
  cells: Count,
  initial: (Level, Level),
  contact: Power?,
  source: DrawnSchedule?,
  melting: DrawnMelting?,
}

fn DrawnLayer.build(self, is_first: Bool, is_passive: Bool) -> Layer {
  Layer {
    thickness: decade(@thickness),
    material: Material {
      ..material_of(decade(@conductivity), decade(@capacity)),
      melting: @melting.map(drawn => drawn.build()),
    },
    cells: @cells,
    initial: :linear(F64(@initial.0), F64(@initial.1)),
    contact_resistance: if @contact is some(power) and not is_first { decade(power) } else { 0.0 },
    source: if @source is some(source) and not is_passive {
      source.build()
    } else {
      :constant(0.0)
    },
  }
}

pub data DrawnProblem {
  shape: Shape,
  hollow: Power?,
  layers: (DrawnLayer, DrawnLayer?, DrawnLayer?),
  inner: DrawnBoundary,
  outer: DrawnBoundary,
  change: (Tick, Side, DrawnBoundary)?,
}

// A passive problem has no sources or given fluxes.
pub fn DrawnProblem.build(self, is_passive: Bool = false) -> Problem {
  var layers: List<Layer> = [@layers.0.build(true, is_passive)]
  if @layers.1 is some(layer) { layers.push(layer.build(false, is_passive)) }
  if @layers.2 is some(layer) { layers.push(layer.build(false, is_passive)) }

  has_inner = @shape == :slab or @hollow is not none
  var changes = List<Change>()
  if @change is some((at, side, boundary)) and (has_inner or side == :outer) {
    changes.push(Change { time: F64(at), side, boundary: boundary.build(is_passive) })
  }

  Problem {
    shape: @shape,
    inner_position: @hollow.map(power => decade(power)) else 0.0,
    layers,
    inner: if has_inner { @inner.build(is_passive) } else { :insulated },
    outer: @outer.build(is_passive),
    changes,
  }
}
