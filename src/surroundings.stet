// What drives the body at each time: its two boundaries and its sources.

import ./body { Body }
import ./failure { Failure, check, check_not_negative }
import ./problem { Boundary, Problem, Side }
import ./schedule { Curve }
import ./shape { Shape }

// A boundary at one instant, for its whole surface.
pub type Link =
  // The rate at which heat enters the body.
  | supplied(F64)
  // A value outside, and the resistance between it and the surface.
  | resisted(F64, F64)

pub fn Link.held_value(self) -> F64? {
  if self is :resisted(value, resistance) and resistance == 0.0 { value } else { none }
}

// There's a source for each layer, per unit of volume.
pub data Conditions { inner: Link, outer: Link, sources: List<F64> }

// What a boundary's curve stands for: a flux through an area, or a value behind a resistance.
type Coupling = area(F64) | resistance(F64)

// A boundary, from a time until the next period begins.
data Period { from: F64, coupling: Coupling, curve: Curve }

pub type Surroundings { inner: List<Period>, outer: List<Period>, sources: List<Curve> }

pub fn Surroundings.new(problem: Problem, body: Body) -> Surroundings fails Failure {
  var sources = List<Curve>()
  for index, layer in problem.layers {
    sources.push(Curve.new(layer.source, "layers[{index}].source"))
  }

  spans = body.grid.layers
  Surroundings {
    inner: periods_of(problem, :inner, spans[0].inner),
    outer: periods_of(problem, :outer, spans[spans.size - 1].outer),
    sources,
  }
}

fn periods_of(problem: Problem, side: Side, position: F64) -> List<Period> fails Failure {
  first = match side {
    :inner => problem.inner
    :outer => problem.outer
  }

  var periods: List<Period> = [period_of(0.0, first, problem.shape, position, side.name)]
  for index, change in problem.changes {
    if change.side != side { continue }
    field = "changes[{index}]"
    check_not_negative(change.time, "{field}.time")
    periods.push(
      period_of(change.time, change.boundary, problem.shape, position, "{field}.boundary")
    )
  }

  // Adding 0 turns -0 into 0, which would otherwise sort before the first period.
  periods.sort_by(period => period.from + 0.0)
  periods
}

fn period_of(from: F64, boundary: Boundary, shape: Shape, position: F64, field: Str) -> Period
    fails Failure {
  check(boundary is :insulated or not shape.is_center(position), field, :insulated_center)
  area = shape.area(position)
  insulated = Period { from, coupling: :area(area), curve: Curve.new(:constant(0.0), field) }
  match boundary {
    :insulated => insulated
    :flux(flux) => Period { from, coupling: :area(area), curve: Curve.new(flux, field) }
    :held(value) => Period { from, coupling: :resistance(0.0), curve: Curve.new(value, field) }
    :convective(coefficient, fluid) => {
      check_not_negative(coefficient, "{field}.coefficient")
      curve = Curve.new(fluid, field)
      if coefficient == 0.0 { return insulated }
      Period { from, coupling: :resistance(1.0 / (coefficient * area)), curve }
    }
  }
}

// The times at which anything bends or jumps, in no order. No step may pass over one.
pub fn Surroundings.corners(self) -> List<F64> {
  (@inner + @outer).flat_map(period => period.curve.corners() + [period.from])
    + @sources.flat_map(curve => curve.corners())
}

// The conditions within a step that begins at `start`. Values are read at one time, and fluxes and
// sources at another, so that a scheme can add those up exactly.
pub fn Surroundings.during(self, start: F64, value_time: F64, supply_time: F64) -> Conditions {
  Conditions {
    inner: period_at(@inner, start).link(start, value_time, supply_time),
    outer: period_at(@outer, start).link(start, value_time, supply_time),
    sources: @sources.map(curve => curve.value(start, supply_time)),
  }
}

// The conditions at one time, within a step that begins at `start`.
pub fn Surroundings.at(self, start: F64, time: F64) -> Conditions { @during(start, time, time) }

// Whether a step of this length would be one of the first two after an abrupt change. That's the
// start, a new boundary, a jump, or a ramp so much shorter than the step that it acts as a jump.
// Going by time, and not by a count, stops two tiny steps from using up the damping.
pub fn Surroundings.is_unsettled(self, start: F64, length: F64) -> Bool {
  since = start - 1.5 * length
  has_jumped = @sources.any(curve => curve.has_jumped(since, start, length / 2.0))
  has_jumped
    or period_at(@inner, start).is_unsettled(since, start, length)
    or period_at(@outer, start).is_unsettled(since, start, length)
}

fn Period.is_unsettled(self, since: F64, start: F64, length: F64) -> Bool {
  @from > since or @curve.has_jumped(since, start, length / 2.0)
}

fn period_at(periods: [Period], time: F64) -> read Period {
  periods[periods.partition_point(period => period.from <= time) - 1]
}

fn Period.link(self, start: F64, value_time: F64, supply_time: F64) -> Link {
  match @coupling {
    :area(area) => :supplied(area * @curve.value(start, supply_time))
    :resistance(resistance) => :resisted(@curve.value(start, value_time), resistance)
  }
}
