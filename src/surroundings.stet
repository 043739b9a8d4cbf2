// What drives the body at each time: its two boundaries and its sources.

import ./body { Body }
import ./conditions { Conditions, Link }
import ./curve { Curve, Ramp }
import ./events
import ./exposed { Exposed }
import ./failure { Failure, check, check_not_negative, check_share }
import ./problem { Boundary, Problem, Side }
import ./radiation { Radiator }

// What a boundary's curve stands for.
type Coupling =
  // A flux, through this area.
  | flux(F64)
  // A value, behind this resistance.
  | value(F64)
  // The fluid at an exposed surface, which has this area, film conductance and radiator.
  | exposed(F64, F64, Radiator?)

// A boundary's time in force, which lasts until the next on its side takes over. Entries are
// numbered in events.stet.
data Stint {
  from: F64,
  coupling: Coupling,
  curve: Curve,
  seen: Curve,
  absorbed: Curve,
  entry: ProofOnly<Int>,
}

pub type Surroundings {
  inner: List<Stint>,
  outer: List<Stint>,
  sources: List<Curve>,
  pub readonly given: ProofOnly<Problem>,
}
  claim are_stints_of(@inner, @given, :inner) and are_stints_of(@outer, @given, :outer)
  claim @sources.size == @given.layers.size
    and every i, curve in @sources { identical(curve.given, @given.layers[i].source) }

// There's a stint for each of the side's boundaries, in the order that they take over.
spec fn are_stints_of(stints: [Stint], problem: Problem, side: Side) -> Bool {
  (every stint in stints { stint.is_from(problem, side) })
    and (every entry in 0..=problem.changes.size {
      if events.is_on(problem, side, entry) { has_entry(stints, entry) }
    })
    and every j in 0..stints.size {
      every i in 0..j { events.precedes(problem, stints[i].entry, stints[j].entry) }
    }
}

spec fn has_entry(stints: [Stint], entry: Int) -> Bool {
  any stint in stints { stint.entry == entry }
}

spec fn Stint.is_from(self, problem: Problem, side: Side) -> Bool {
  events.is_on(problem, side, @entry)
    and @from == events.start_of(problem, @entry)
    and @follows(events.boundary_of(problem, side, @entry))
}

spec fn Stint.follows(self, boundary: Boundary) -> Bool {
  opaque

  identical(@curve.given, events.driver_of(boundary))
    and identical(@seen.given, events.seen_by(boundary))
    and identical(@absorbed.given, events.absorbed_by(boundary))
}

pub fn Surroundings.new(problem: Problem, body: Body) -> Surroundings fails Failure {
  claim if succeeds { identical(result.given, problem) }

  var sources = List<Curve>()
  for index, layer in problem.layers {
    sources.push(Curve.new(layer.source, "layers[{index}].source"))
  }

  spans = body.grid.layers
  Surroundings {
    inner: stints_of(problem, body, :inner, spans[0].inner),
    outer: stints_of(problem, body, :outer, spans[spans.size - 1].outer),
    sources,
    given: proof_only(problem),
  }
}

fn stints_of(problem: Problem, body: Body, side: Side, position: F64) -> List<Stint> fails Failure {
  claim if succeeds { are_stints_of(result, problem, side) }

  first = match side {
    :inner => problem.inner
    :outer => problem.outer
  }

  var stints: List<Stint> = [stint_of(0.0, first, body, position, side.name, proof_only(0))]
  for index, change in problem.changes {
    invariant every stint in stints {
      stint.is_from(problem, side) and stint.entry <= index and stint.from.is_finite()
    }

    invariant every entry in 0..=index {
      if events.is_on(problem, side, entry) { has_entry(stints, entry) }
    }

    if change.side != side { continue }
    field = "changes[{index}]"
    check_not_negative(change.time, "{field}.time")
    stints.push(
      stint_of(
        change.time,
        change.boundary,
        body,
        position,
        "{field}.boundary",
        proof_only(index + 1),
      )
    )
  }

  sort_by_start(edit stints)
  stints
}

// Of two stints that begin together, the one that was listed first stays first.
fn sort_by_start(edit stints: List<Stint>) {
  proved require every stint in stints { stint.from.is_finite() }
  proved require every j in 0..stints.size {
    every i in 0..j { stints[i].entry < stints[j].entry }
  }

  claim every stint in stints {
    any given in old stints { identical(stint, given) }
  }

  claim every given in old stints { has_entry(stints, given.entry) }
  claim every j in 0..stints.size {
    every i in 0..j {
      stints[i].from < stints[j].from
        or (stints[i].from == stints[j].from and stints[i].entry < stints[j].entry)
    }
  }

  // Adding 0 turns -0 into 0, which would otherwise sort before the first stint.
  stints.sort_by(stint => stint.from + 0.0)
  prove every stint in stints { stint.from.is_finite() and stint.from + 0.0 == stint.from }
}

fn stint_of(
  from: F64,
  boundary: Boundary,
  body: Body,
  position: F64,
  field: Str,
  entry: ProofOnly<Int>,
) -> Stint fails Failure {
  claim if succeeds {
    identical(result.from, from) and result.entry == entry and result.follows(boundary)
  }

  check(boundary is :insulated or not body.shape.is_center(position), field, :insulated_center)
  area = body.shape.area(position)
  still = Curve.new(:constant(0.0), field)
  insulated = Stint {
    from,
    entry,
    coupling: :flux(area),
    curve: still,
    seen: still,
    absorbed: still,
  }

  match boundary {
    :insulated => insulated
    :flux(flux) => Stint { ..insulated, curve: Curve.new(flux, field) }
    :held(value) => Stint { ..insulated, coupling: :value(0.0), curve: Curve.new(value, field) }
    :convective(coefficient, fluid) => {
      check_not_negative(coefficient, "{field}.coefficient")
      curve = Curve.new(fluid, field)
      if coefficient == 0.0 { return insulated }
      Stint { ..insulated, coupling: :value(1.0 / (coefficient * area)), curve }
    }
    :exposed(exposure) => {
      check_not_negative(exposure.coefficient, "{field}.coefficient")
      fluid = Curve.new(exposure.fluid, "{field}.fluid")
      check_share(exposure.emissivity, "{field}.emissivity")
      seen = Curve.new(exposure.seen, "{field}.seen")
      radiator = Radiator.of(exposure.emissivity, area, body.absolute_zero)
      Stint {
        from,
        entry,
        coupling: :exposed(area, exposure.coefficient * area, radiator),
        curve: if exposure.coefficient == 0.0 { still } else { fluid },
        seen: if exposure.emissivity == 0.0 { still } else { seen },
        absorbed: Curve.new(exposure.absorbed, "{field}.absorbed"),
      }
    }
  }
}

// Refuses a cycle that's too fine for the clock, at any time that it's in force before `horizon`.
pub fn Surroundings.check_until(self, horizon: F64) fails Failure {
  for curve in @sources { curve.check_until(horizon) }
  check_stints(@inner, horizon)
  check_stints(@outer, horizon)
}

fn check_stints(stints: [Stint], horizon: F64) fails Failure {
  for i, stint in stints {
    end = min(stints.get(i + 1)?.from else horizon, horizon)
    if end <= stint.from { continue }
    stint.curve.check_until(end)
    stint.seen.check_until(end)
    stint.absorbed.check_until(end)
  }
}

// The times at which anything bends or jumps, in no order. No step may pass over one. Those that
// repeat never run out, so they're left to `next_repeat`.
pub fn Surroundings.corners(self) -> List<F64> {
  claim every time: F64 {
    if events.has_corner_at(@given, time) { result.has(time) }
  }

  var corners = corners_of(@inner) + corners_of(@outer)
  spec of_sides = corners
  for n, curve in @sources {
    invariant every time: F64 {
      if of_sides.has(time) or any i in 0..n { @sources[i].given.has_point_at(time) } {
        corners.has(time)
      }
    }

    corners.append(curve.corners())
  }

  corners
}

fn corners_of(stints: [Stint]) -> List<F64> {
  claim every time: F64 {
    if any stint in stints { stint.has_corner_at(time) } { result.has(time) }
  }

  var corners = List<F64>()
  for stint in stints {
    corners.append(stint.curve.corners())
    corners.append(stint.seen.corners())
    corners.append(stint.absorbed.corners())
    corners.push(stint.from)
  }

  corners
}

spec fn Stint.has_corner_at(self, time: F64) -> Bool {
  @from == time
    or @curve.given.has_point_at(time)
    or @seen.given.has_point_at(time)
    or @absorbed.given.has_point_at(time)
}

// The first time after `now` that a repeating schedule bends or jumps, or infinity. Only the
// boundaries that are in force count, or one that had been replaced would end steps forever.
pub fn Surroundings.next_repeat(self, now: F64) -> F64 {
  proved require now >= 0.0
  claim now <= result

  // A boundary that takes over first is a corner, and may repeat from then on.
  claim every time: F64 {
    if events.repeats_at(@given, time) and now < time {
      result <= time or any corner: F64 {
        events.has_corner_at(@given, corner) and now < corner <= time
      }
    }
  }

  var next = min(
    side_repeat(@inner, now, @given, proof_only(Side.inner)),
    side_repeat(@outer, now, @given, proof_only(Side.outer)),
  )
  spec of_sides = next
  for n, curve in @sources {
    invariant now <= next <= of_sides
    invariant every time: F64 {
      if now < time and any i in 0..n { @sources[i].given.repeats_at(time) } { next <= time }
    }

    next = min(next, curve.next_repeat(now))
  }

  next
}

fn side_repeat(
  stints: [Stint],
  now: F64,
  problem: ProofOnly<Problem>,
  side: ProofOnly<Side>,
) -> F64 {
  proved require now >= 0.0 and are_stints_of(stints, problem, side)
  claim now <= result
  claim every time: F64 {
    if events.side_repeats_at(problem, side, time) and now < time {
      result <= time or any stint in stints { now < stint.from <= time }
    }
  }

  stint_at(stints, now).next_repeat(now)
}

fn Stint.next_repeat(self, now: F64) -> F64 {
  proved require now >= 0.0
  claim now <= result
  claim every time: F64 {
    if @repeats_at(time) and now < time { result <= time }
  }

  min(@curve.next_repeat(now), min(@seen.next_repeat(now), @absorbed.next_repeat(now)))
}

spec fn Stint.repeats_at(self, time: F64) -> Bool {
  @curve.given.repeats_at(time) or @seen.given.repeats_at(time) or @absorbed.given.repeats_at(time)
}

// The conditions within a step that begins at `start`. Values are read at one time, and fluxes and
// sources at another, so that a scheme can add those up exactly.
pub fn Surroundings.during(self, start: F64, value_time: F64, supply_time: F64) -> Conditions {
  Conditions {
    inner: stint_at(@inner, start).link(start, value_time, supply_time),
    outer: stint_at(@outer, start).link(start, value_time, supply_time),
    sources: @sources.map(curve => curve.value(start, supply_time)),
  }
}

// The conditions at one time, within a step that begins at `start`.
pub fn Surroundings.at(self, start: F64, time: F64) -> Conditions { @during(start, time, time) }

// What's ramping just after `start`, among the sources and then the two sides' given or absorbed
// fluxes. Each peak is for a whole layer or surface, and is reached by `horizon`.
pub fn Surroundings.ramps(self, body: Body, start: F64, horizon: F64) -> List<Ramp?> {
  var ramps = List<Ramp?>()
  for layer, span in body.grid.layers {
    found = @sources[layer].ramp(start, 0.0, horizon)
    ramps.push(found.map(ramp => ramp.times(body.shape.volume(span.inner, span.outer))))
  }

  ramps.push(side_ramp(@inner, start, horizon))
  ramps.push(side_ramp(@outer, start, horizon))
  ramps
}

fn side_ramp(stints: [Stint], start: F64, horizon: F64) -> Ramp? {
  next = stints.partition_point(stint => stint.from <= start)
  stint = stints[next - 1]
  until = min(stints.get(next)?.from else horizon, horizon)
  match stint.coupling {
    :flux(area) => (try stint.curve.ramp(start, stint.from, until)).times(area)
    :exposed(area, _, _) => (try stint.absorbed.ramp(start, stint.from, until)).times(area)
    :value(_) => none
  }
}

// Whether a step of this length would be one of the first two after an abrupt change. That's the
// start, a new boundary, a jump, or a ramp so much shorter than the step that it acts as a jump.
// Going by time, and not by a count, stops two tiny steps from using up the damping.
pub fn Surroundings.is_unsettled(self, start: F64, length: F64) -> Bool {
  claim if events.follows_abrupt_change(@given, start, length) { result }

  since = start - 1.5 * length
  has_jumped = @sources.any(curve => curve.has_jumped(since, start, length / 2.0))
  has_jumped
    or stint_at(@inner, start).is_unsettled(since, start, length)
    or stint_at(@outer, start).is_unsettled(since, start, length)
}

fn Stint.is_unsettled(self, since: F64, start: F64, length: F64) -> Bool {
  @from > since
    or @curve.has_jumped(since, start, length / 2.0)
    or @seen.has_jumped(since, start, length / 2.0)
    or @absorbed.has_jumped(since, start, length / 2.0)
}

fn stint_at(stints: [Stint], time: F64) -> read Stint {
  stints[stints.partition_point(stint => stint.from <= time) - 1]
}

fn Stint.link(self, start: F64, value_time: F64, supply_time: F64) -> Link {
  match @coupling {
    :flux(area) => :supplied(area * @curve.value(start, supply_time))
    :value(resistance) => :resisted(@curve.value(start, value_time), resistance)
    :exposed(area, film, radiator) => {
      absorbed = area * @absorbed.value(start, supply_time)
      if film == 0.0 and radiator is none { return :supplied(absorbed) }
      (fluid, seen) = (@curve.value(start, value_time), @seen.value(start, value_time))
      :exposed(Exposed { film, fluid, radiator, seen, absorbed })
    }
  }
}
