// One boundary, for as long as it's in force on its side.

import ./body { Body }
import ./conditions { Link }
import ./curve { Curve, Ramp }
import ./events
import ./exposed { Exposed }
import ./failure { Failure, check, check_not_negative, check_share }
import ./problem { Boundary, Problem, Side }
import ./radiation { Radiator }

// Where each of a boundary's curves is kept. The driver is its flux, its held value or its fluid.
// The other two are an exposed surface's. One that a boundary has no use for is a constant 0.
const driver = 0
const seen = 1
const absorbed = 2

// What the driver stands for.
type Coupling =
  // A flux, through this area.
  | flux(F64)
  // A value, behind this resistance.
  | value(F64)
  // The fluid at an exposed surface, which has this area, film conductance and radiator.
  | exposed(F64, F64, Radiator?)

// It's in force until the next on its side takes over. Entries are numbered in events.stet.
pub type Stint {
  pub readonly from: F64,
  pub readonly entry: ProofOnly<Int>,
  coupling: Coupling,
  curves: [Curve; 3],
}

pub spec fn Stint.is_from(self, problem: Problem, side: Side) -> Bool {
  events.is_on(problem, side, @entry)
    and @from == events.start_of(problem, @entry)
    and @follows(events.boundary_of(problem, side, @entry))
}

pub spec fn Stint.follows(self, boundary: Boundary) -> Bool {
  opaque

  identical(@curves[driver].given, events.driver_of(boundary))
    and identical(@curves[seen].given, events.seen_by(boundary))
    and identical(@curves[absorbed].given, events.absorbed_by(boundary))
}

pub spec fn Stint.has_corner_at(self, time: F64) -> Bool {
  @from == time or any curve in @curves { curve.given.has_point_at(time) }
}

spec fn Stint.repeats_at(self, time: F64) -> Bool {
  any curve in @curves { curve.given.repeats_at(time) }
}

pub fn Stint.new(
  from: F64,
  boundary: Boundary,
  body: Body,
  position: F64,
  field: Str,
  entry: ProofOnly<Int>,
) -> Stint fails Failure {
  claim if succeeds {
    identical(result.from, from) and result.entry == entry and result.follows(boundary)
  }

  check(boundary is :insulated or not body.shape.is_center(position), field, :insulated_center)
  area = body.shape.area(position)
  still = Curve.new(:constant(0.0), field)
  var stint = Stint { from, entry, coupling: :flux(area), curves: [still, still, still] }
  match boundary {
    :insulated => {}
    :flux(flux) => stint.curves[driver] = Curve.new(flux, field)
    :held(value) => {
      stint.coupling = :value(0.0)
      stint.curves[driver] = Curve.new(value, field)
    }
    :convective(coefficient, fluid) => {
      check_not_negative(coefficient, "{field}.coefficient")
      curve = Curve.new(fluid, field)
      if coefficient == 0.0 { return stint }
      stint.coupling = :value(1.0 / (coefficient * area))
      stint.curves[driver] = curve
    }
    :exposed(exposure) => {
      check_not_negative(exposure.coefficient, "{field}.coefficient")
      fluid = Curve.new(exposure.fluid, "{field}.fluid")
      check_share(exposure.emissivity, "{field}.emissivity")
      view = Curve.new(exposure.seen, "{field}.seen")
      radiator = Radiator.of(exposure.emissivity, area, body.absolute_zero)
      stint.coupling = :exposed(area, exposure.coefficient * area, radiator)
      if exposure.coefficient != 0.0 { stint.curves[driver] = fluid }
      if exposure.emissivity != 0.0 { stint.curves[seen] = view }
      stint.curves[absorbed] = Curve.new(exposure.absorbed, "{field}.absorbed")
    }
  }

  stint
}

// Refuses a cycle that's too fine for the clock at `end`.
pub fn Stint.check_until(self, end: F64) fails Failure {
  for curve in @curves { curve.check_until(end) }
}

// Its start, and the corners of its curves that don't repeat.
pub fn Stint.corners(self) -> List<F64> {
  claim every time: F64 {
    if @has_corner_at(time) { result.has(time) }
  }

  var corners = List<F64>()
  for curve in @curves { corners.append(curve.corners()) }
  corners.push(@from)
  corners
}

// The first corner after `now` of its curves that repeat, or infinity.
pub fn Stint.next_repeat(self, now: F64) -> F64 {
  proved require now >= 0.0
  claim now <= result
  claim every time: F64 {
    if @repeats_at(time) and now < time { result <= time }
  }

  var next = F64.infinity()
  for curve in @curves { next = min(next, curve.next_repeat(now)) }
  next
}

// Whether it took over after `since`, or a curve has jumped since then, as `Curve.has_jumped` says.
pub fn Stint.has_jumped(self, since: F64, now: F64, duration: F64) -> Bool {
  @from > since or @curves.any(curve => curve.has_jumped(since, now, duration))
}

// The ramp that its given or absorbed flux is on just after `start`. `until` is the stint's end.
pub fn Stint.ramp(self, start: F64, until: F64) -> Ramp? {
  match @coupling {
    :flux(area) => (try @curves[driver].ramp(start, @from, until)).times(area)
    :exposed(area, _, _) => (try @curves[absorbed].ramp(start, @from, until)).times(area)
    :value(_) => none
  }
}

// The boundary within a step that begins at `start`, as `Surroundings.during` reads it.
pub fn Stint.link(self, start: F64, value_time: F64, supply_time: F64) -> Link {
  match @coupling {
    :flux(area) => :supplied(area * @curves[driver].value(start, supply_time))
    :value(resistance) => :resisted(@curves[driver].value(start, value_time), resistance)
    :exposed(area, film, radiator) => {
      supply = area * @curves[absorbed].value(start, supply_time)
      if film == 0.0 and radiator is none { return :supplied(supply) }
      :exposed(Exposed {
        film,
        fluid: @curves[driver].value(start, value_time),
        radiator,
        seen: @curves[seen].value(start, value_time),
        absorbed: supply,
      })
    }
  }
}
