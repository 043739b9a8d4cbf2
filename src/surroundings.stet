// What drives the body at each time: its two boundaries and its sources.

import ./body { Body }
import ./curve { Curve, Ramp }
import ./events
import ./exposed { Exposed }
import ./failure { Failure, check, check_not_negative, check_share }
import ./problem { Boundary, Problem, Side }
import ./radiation { Radiator }

// A boundary at one instant, for its whole surface.
pub type Link =
  // The rate at which heat enters the body.
  | supplied(F64)
  // A value outside, and the resistance between it and the surface.
  | resisted(F64, F64)
  | exposed(Exposed)

pub fn Link.held_value(self) -> F64? {
  if self is :resisted(value, resistance) and resistance == 0.0 { value } else { none }
}

// The heat that enters whatever the surface's value is.
pub fn Link.supply(self) -> F64 {
  match self {
    :supplied(rate) => rate
    :resisted(_, _) => 0.0
    :exposed(exposed) => exposed.absorbed
  }
}

// There's a source for each layer, per unit of volume.
pub data Conditions { inner: Link, outer: Link, sources: List<F64> }

// Surfaces are numbered as flows are, from the inner one through the interfaces to the outer one.
pub fn Conditions.gives_flux_at(self, surface: Int) -> Bool {
  (surface == 0 and @inner is :supplied(_)) or (surface == @sources.size and @outer is :supplied(_))
}

pub fn Conditions.is_exposed_at(self, surface: Int) -> Bool {
  (surface == 0 and @inner is :exposed(_)) or (surface == @sources.size and @outer is :exposed(_))
}

// What a boundary's curve stands for.
type Coupling =
  // A flux through an area.
  | area(F64)
  // A value behind a resistance.
  | resistance(F64)
  // The fluid at an exposed surface, which has this area, film conductance and radiator.
  | exposed(F64, F64, Radiator?)

// A boundary, from a time until the next period begins. Entries are numbered in events.stet.
data Period {
  from: F64,
  coupling: Coupling,
  curve: Curve,
  seen: Curve,
  absorbed: Curve,
  entry: ProofOnly<Int>,
}

pub type Surroundings {
  inner: List<Period>,
  outer: List<Period>,
  sources: List<Curve>,
  pub readonly given: ProofOnly<Problem>,
}
  claim are_periods_of(@inner, @given, :inner) and are_periods_of(@outer, @given, :outer)
  claim @sources.size == @given.layers.size
    and every i, curve in @sources { identical(curve.given, @given.layers[i].source) }

// There's a period for each of the side's boundaries, in the order that they take over.
spec fn are_periods_of(periods: [Period], problem: Problem, side: Side) -> Bool {
  (every period in periods { period.is_from(problem, side) })
    and (every entry in 0..=problem.changes.size {
      if events.is_on(problem, side, entry) { has_entry(periods, entry) }
    })
    and every j in 0..periods.size {
      every i in 0..j { events.precedes(problem, periods[i].entry, periods[j].entry) }
    }
}

spec fn has_entry(periods: [Period], entry: Int) -> Bool {
  any period in periods { period.entry == entry }
}

spec fn Period.is_from(self, problem: Problem, side: Side) -> Bool {
  events.is_on(problem, side, @entry)
    and @from == events.start_of(problem, @entry)
    and @follows(events.boundary_of(problem, side, @entry))
}

spec fn Period.follows(self, boundary: Boundary) -> Bool {
  opaque

  identical(@curve.given, events.driver_of(boundary))
    and identical(@seen.given, events.seen_by(boundary))
    and identical(@absorbed.given, events.absorbed_by(boundary))
}

pub fn Surroundings.new(problem: Problem, body: Body) -> Surroundings fails Failure {
  claim if succeeds { identical(result.given, problem) }

  var sources = List<Curve>()
  for index, layer in problem.layers {
    sources.push(Curve.new(layer.source, "layers[{index}].source"))
  }

  spans = body.grid.layers
  Surroundings {
    inner: periods_of(problem, body, :inner, spans[0].inner),
    outer: periods_of(problem, body, :outer, spans[spans.size - 1].outer),
    sources,
    given: proof_only(problem),
  }
}

fn periods_of(problem: Problem, body: Body, side: Side, position: F64) -> List<Period>
    fails Failure {
  claim if succeeds { are_periods_of(result, problem, side) }

  first = match side {
    :inner => problem.inner
    :outer => problem.outer
  }

  var periods: List<Period> = [period_of(0.0, first, body, position, side.name, proof_only(0))]
  for index, change in problem.changes {
    invariant every period in periods {
      period.is_from(problem, side) and period.entry <= index and period.from.is_finite()
    }

    invariant every entry in 0..=index {
      if events.is_on(problem, side, entry) { has_entry(periods, entry) }
    }

    if change.side != side { continue }
    field = "changes[{index}]"
    check_not_negative(change.time, "{field}.time")
    periods.push(
      period_of(
        change.time,
        change.boundary,
        body,
        position,
        "{field}.boundary",
        proof_only(index + 1),
      )
    )
  }

  sort_by_start(edit periods)
  periods
}

// Of two periods that begin together, the one that was listed first stays first.
fn sort_by_start(edit periods: List<Period>) {
  proved require every period in periods { period.from.is_finite() }
  proved require every j in 0..periods.size {
    every i in 0..j { periods[i].entry < periods[j].entry }
  }

  claim every period in periods {
    any given in old periods { identical(period, given) }
  }

  claim every given in old periods { has_entry(periods, given.entry) }
  claim every j in 0..periods.size {
    every i in 0..j {
      periods[i].from < periods[j].from
        or (periods[i].from == periods[j].from and periods[i].entry < periods[j].entry)
    }
  }

  // Adding 0 turns -0 into 0, which would otherwise sort before the first period.
  periods.sort_by(period => period.from + 0.0)
  prove every period in periods { period.from.is_finite() and period.from + 0.0 == period.from }
}

fn period_of(
  from: F64,
  boundary: Boundary,
  body: Body,
  position: F64,
  field: Str,
  entry: ProofOnly<Int>,
) -> Period fails Failure {
  claim if succeeds {
    identical(result.from, from) and result.entry == entry and result.follows(boundary)
  }

  check(boundary is :insulated or not body.shape.is_center(position), field, :insulated_center)
  area = body.shape.area(position)
  still = Curve.new(:constant(0.0), field)
  insulated = Period {
    from,
    entry,
    coupling: :area(area),
    curve: still,
    seen: still,
    absorbed: still,
  }

  match boundary {
    :insulated => insulated
    :flux(flux) => Period { ..insulated, curve: Curve.new(flux, field) }
    :held(value) => Period {
      ..insulated,
      coupling: :resistance(0.0),
      curve: Curve.new(value, field),
    }
    :convective(coefficient, fluid) => {
      check_not_negative(coefficient, "{field}.coefficient")
      curve = Curve.new(fluid, field)
      if coefficient == 0.0 { return insulated }
      Period { ..insulated, coupling: :resistance(1.0 / (coefficient * area)), curve }
    }
    :exposed(exposure) => {
      check_not_negative(exposure.coefficient, "{field}.coefficient")
      fluid = Curve.new(exposure.fluid, "{field}.fluid")
      check_share(exposure.emissivity, "{field}.emissivity")
      seen = Curve.new(exposure.seen, "{field}.seen")
      radiator = Radiator.of(exposure.emissivity, area, body.absolute_zero)
      Period {
        from,
        entry,
        coupling: :exposed(area, exposure.coefficient * area, radiator),
        curve: if exposure.coefficient == 0.0 { still } else { fluid },
        seen: if exposure.emissivity == 0.0 { still } else { seen },
        absorbed: Curve.new(exposure.absorbed, "{field}.absorbed"),
      }
    }
  }
}

// Refuses a cycle that's too fine for the clock, at any time that it's in force before `horizon`.
pub fn Surroundings.check_until(self, horizon: F64) fails Failure {
  for curve in @sources { curve.check_until(horizon) }
  check_periods(@inner, horizon)
  check_periods(@outer, horizon)
}

fn check_periods(periods: [Period], horizon: F64) fails Failure {
  for i, period in periods {
    end = min(periods.get(i + 1)?.from else horizon, horizon)
    if end <= period.from { continue }
    period.curve.check_until(end)
    period.seen.check_until(end)
    period.absorbed.check_until(end)
  }
}

// The times at which anything bends or jumps, in no order. No step may pass over one. Those that
// repeat never run out, so they're left to `next_repeat`.
pub fn Surroundings.corners(self) -> List<F64> {
  claim every time: F64 {
    if events.has_corner_at(@given, time) { result.has(time) }
  }

  var corners = corners_of(@inner) + corners_of(@outer)
  spec of_sides = corners
  for n, curve in @sources {
    invariant every time: F64 {
      if of_sides.has(time) or any i in 0..n { @sources[i].given.has_point_at(time) } {
        corners.has(time)
      }
    }

    corners.append(curve.corners())
  }

  corners
}

fn corners_of(periods: [Period]) -> List<F64> {
  claim every time: F64 {
    if any period in periods { period.has_corner_at(time) } { result.has(time) }
  }

  var corners = List<F64>()
  for period in periods {
    corners.append(period.curve.corners())
    corners.append(period.seen.corners())
    corners.append(period.absorbed.corners())
    corners.push(period.from)
  }

  corners
}

spec fn Period.has_corner_at(self, time: F64) -> Bool {
  @from == time
    or @curve.given.has_point_at(time)
    or @seen.given.has_point_at(time)
    or @absorbed.given.has_point_at(time)
}

// The first time after `now` that a repeating schedule bends or jumps, or infinity. Only the
// boundaries that are in force count, or one that had been replaced would end steps forever.
pub fn Surroundings.next_repeat(self, now: F64) -> F64 {
  proved require now >= 0.0
  claim now <= result

  // A boundary that takes over first is a corner, and may repeat from then on.
  claim every time: F64 {
    if events.repeats_at(@given, time) and now < time {
      result <= time or any corner: F64 {
        events.has_corner_at(@given, corner) and now < corner <= time
      }
    }
  }

  var next = min(
    side_repeat(@inner, now, @given, proof_only(Side.inner)),
    side_repeat(@outer, now, @given, proof_only(Side.outer)),
  )
  spec of_sides = next
  for n, curve in @sources {
    invariant now <= next <= of_sides
    invariant every time: F64 {
      if now < time and any i in 0..n { @sources[i].given.repeats_at(time) } { next <= time }
    }

    next = min(next, curve.next_repeat(now))
  }

  next
}

fn side_repeat(
  periods: [Period],
  now: F64,
  problem: ProofOnly<Problem>,
  side: ProofOnly<Side>,
) -> F64 {
  proved require now >= 0.0 and are_periods_of(periods, problem, side)
  claim now <= result
  claim every time: F64 {
    if events.side_repeats_at(problem, side, time) and now < time {
      result <= time or any period in periods { now < period.from <= time }
    }
  }

  period_at(periods, now).next_repeat(now)
}

fn Period.next_repeat(self, now: F64) -> F64 {
  proved require now >= 0.0
  claim now <= result
  claim every time: F64 {
    if @repeats_at(time) and now < time { result <= time }
  }

  min(@curve.next_repeat(now), min(@seen.next_repeat(now), @absorbed.next_repeat(now)))
}

spec fn Period.repeats_at(self, time: F64) -> Bool {
  @curve.given.repeats_at(time) or @seen.given.repeats_at(time) or @absorbed.given.repeats_at(time)
}

// The conditions within a step that begins at `start`. Values are read at one time, and fluxes and
// sources at another, so that a scheme can add those up exactly.
pub fn Surroundings.during(self, start: F64, value_time: F64, supply_time: F64) -> Conditions {
  Conditions {
    inner: period_at(@inner, start).link(start, value_time, supply_time),
    outer: period_at(@outer, start).link(start, value_time, supply_time),
    sources: @sources.map(curve => curve.value(start, supply_time)),
  }
}

// The conditions at one time, within a step that begins at `start`.
pub fn Surroundings.at(self, start: F64, time: F64) -> Conditions { @during(start, time, time) }

// What's ramping just after `start`, among the sources and then the two sides' given or absorbed
// fluxes. Each peak is for a whole layer or surface, and is reached by `horizon`.
pub fn Surroundings.ramps(self, body: Body, start: F64, horizon: F64) -> List<Ramp?> {
  var ramps = List<Ramp?>()
  for layer, span in body.grid.layers {
    found = @sources[layer].ramp(start, 0.0, horizon)
    ramps.push(found.map(ramp => ramp.times(body.shape.volume(span.inner, span.outer))))
  }

  ramps.push(side_ramp(@inner, start, horizon))
  ramps.push(side_ramp(@outer, start, horizon))
  ramps
}

fn side_ramp(periods: [Period], start: F64, horizon: F64) -> Ramp? {
  next = periods.partition_point(period => period.from <= start)
  period = periods[next - 1]
  until = min(periods.get(next)?.from else horizon, horizon)
  match period.coupling {
    :area(area) => (try period.curve.ramp(start, period.from, until)).times(area)
    :exposed(area, _, _) => (try period.absorbed.ramp(start, period.from, until)).times(area)
    :resistance(_) => none
  }
}

// Whether a step of this length would be one of the first two after an abrupt change. That's the
// start, a new boundary, a jump, or a ramp so much shorter than the step that it acts as a jump.
// Going by time, and not by a count, stops two tiny steps from using up the damping.
pub fn Surroundings.is_unsettled(self, start: F64, length: F64) -> Bool {
  claim if events.follows_abrupt_change(@given, start, length) { result }

  since = start - 1.5 * length
  has_jumped = @sources.any(curve => curve.has_jumped(since, start, length / 2.0))
  has_jumped
    or period_at(@inner, start).is_unsettled(since, start, length)
    or period_at(@outer, start).is_unsettled(since, start, length)
}

fn Period.is_unsettled(self, since: F64, start: F64, length: F64) -> Bool {
  @from > since
    or @curve.has_jumped(since, start, length / 2.0)
    or @seen.has_jumped(since, start, length / 2.0)
    or @absorbed.has_jumped(since, start, length / 2.0)
}

fn period_at(periods: [Period], time: F64) -> read Period {
  periods[periods.partition_point(period => period.from <= time) - 1]
}

fn Period.link(self, start: F64, value_time: F64, supply_time: F64) -> Link {
  match @coupling {
    :area(area) => :supplied(area * @curve.value(start, supply_time))
    :resistance(resistance) => :resisted(@curve.value(start, value_time), resistance)
    :exposed(area, film, radiator) => {
      absorbed = area * @absorbed.value(start, supply_time)
      if film == 0.0 and radiator is none { return :supplied(absorbed) }
      (fluid, seen) = (@curve.value(start, value_time), @seen.value(start, value_time))
      :exposed(Exposed { film, fluid, radiator, seen, absorbed })
    }
  }
}
