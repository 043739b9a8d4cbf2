// Generated problems that radiate. They are the plain ones, from absolute zero to 1000 K.

import diffusion {
  Boundary, Change, Exposure, Initial, Melting, Problem, Schedule, Side, TemperatureScale,
}
import ./drawn { DrawnProblem, DrawnSchedule, Power, Tick }

pub type Emissivity = Int where 0 <= it <= 4

pub data DrawnExposure {
  film: Power?,
  fluid: DrawnSchedule,
  emissivity: Emissivity,
  seen: DrawnSchedule,
  absorbed: DrawnSchedule?,
}

pub data DrawnRadiant {
  plain: DrawnProblem,
  scale: TemperatureScale,
  inner: DrawnExposure?,
  outer: DrawnExposure?,
  change: (Tick, DrawnExposure)?,
  // For each contact that has a resistance.
  gap: Emissivity,
}

pub fn DrawnRadiant.zero(self) -> F64 {
  if @scale == :celsius { -273.15 } else { 0.0 }
}

pub fn DrawnRadiant.temperature(self, level: F64) -> F64 { @zero() + 100.0 * (level + 5.0) }

fn mapped(schedule: Schedule, convert: fn(F64) -> F64) -> Schedule {
  match schedule {
    :constant(value) => :constant(convert(value))
    :linear(points) => :linear(points.map(((time, value)) => (time, convert(value))))
    :steps(points) => :steps(points.map(((time, value)) => (time, convert(value))))
    :repeating(_, _) => panic("no drawn schedule repeats")
  }
}

fn DrawnRadiant.temperatures(self, schedule: Schedule) -> Schedule {
  mapped(schedule, level => @temperature(level))
}

// It only heats, so that nothing can fall below absolute zero.
fn heating(schedule: Schedule) -> Schedule { mapped(schedule, level => 100.0 * level.abs()) }

fn DrawnRadiant.converted(self, boundary: Boundary) -> Boundary {
  match boundary {
    :held(value) => :held(@temperatures(value))
    :flux(flux) => :flux(heating(flux))
    :convective(coefficient, fluid) => :convective(coefficient, @temperatures(fluid))
    else => boundary
  }
}

fn DrawnRadiant.exposed(self, drawn: DrawnExposure, is_passive: Bool) -> Boundary {
  :exposed(Exposure {
    coefficient: drawn.film.map(power => 10.0.powi(power)) else 0.0,
    fluid: @temperatures(drawn.fluid.build()),
    emissivity: 1.0 - F64(drawn.emissivity) / 4.0,
    seen: @temperatures(drawn.seen.build()),
    absorbed: if drawn.absorbed is some(flux) and not is_passive {
      heating(flux.build())
    } else {
      :constant(0.0)
    },
  })
}

pub fn DrawnRadiant.build(self, is_passive: Bool = false) -> Problem {
  var problem = Problem { ..@plain.build(is_passive), scale: @scale }
  for edit layer in problem.layers {
    :linear(inner, outer) = layer.initial else panic("that's how a start is drawn")
    layer.initial = Initial.linear(@temperature(inner), @temperature(outer))
    layer.source = heating(layer.source)
    layer.material.melting = layer.material.melting.map(melting => Melting {
      ..melting,
      point: @temperature(melting.point),
      latent_heat: 100.0 * melting.latent_heat,
    })

    if layer.contact_resistance > 0.0 { layer.contact_emissivity = 1.0 - F64(@gap) / 4.0 }
  }

  for edit change in problem.changes { change.boundary = @converted(change.boundary) }
  problem.inner = @converted(problem.inner)
  problem.outer = @outer.map(drawn => @exposed(drawn, is_passive)) else @converted(problem.outer)
  if @inner is some(drawn) and (problem.shape == :slab or problem.inner_position > 0.0) {
    problem.inner = @exposed(drawn, is_passive)
  }

  if @change is some((at, drawn)) {
    problem.changes.push(Change {
      time: F64(at),
      side: Side.outer,
      boundary: @exposed(drawn, is_passive),
    })
  }

  problem
}
