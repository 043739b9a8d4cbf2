// What drives the body at each time: its two boundaries and its sources.

import ./body { Body }
import ./conditions { Conditions }
import ./curve { Curve, Ramp }
import ./events
import ./failure { Failure, check_not_negative }
import ./problem { Problem, Side }
import ./stint { Stint }

pub type Surroundings {
  inner: List<Stint>,
  outer: List<Stint>,
  sources: List<Curve>,
  pub readonly given: ProofOnly<Problem>,
}
  claim are_stints_of(@inner, @given, :inner) and are_stints_of(@outer, @given, :outer)
  claim @sources.size == @given.layers.size
    and every i, curve in @sources { identical(curve.given, @given.layers[i].source) }

// There's a stint for each of the side's boundaries, in the order that they take over.
spec fn are_stints_of(stints: [Stint], problem: Problem, side: Side) -> Bool {
  (every stint in stints { stint.is_from(problem, side) })
    and (every entry in 0..=problem.changes.size {
      if events.is_on(problem, side, entry) { has_entry(stints, entry) }
    })
    and every j in 0..stints.size {
      every i in 0..j { events.precedes(problem, stints[i].entry, stints[j].entry) }
    }
}

spec fn has_entry(stints: [Stint], entry: Int) -> Bool {
  any stint in stints { stint.entry == entry }
}

pub fn Surroundings.new(problem: Problem, body: Body) -> Surroundings fails Failure {
  claim if succeeds { identical(result.given, problem) }

  var sources = List<Curve>()
  for index, layer in problem.layers {
    sources.push(Curve.new(layer.source, "layers[{index}].source"))
  }

  spans = body.grid.layers
  Surroundings {
    inner: stints_of(problem, body, :inner, spans[0].inner),
    outer: stints_of(problem, body, :outer, spans[spans.size - 1].outer),
    sources,
    given: proof_only(problem),
  }
}

fn stints_of(problem: Problem, body: Body, side: Side, position: F64) -> List<Stint> fails Failure {
  claim if succeeds { are_stints_of(result, problem, side) }

  first = match side {
    :inner => problem.inner
    :outer => problem.outer
  }

  var stints: List<Stint> = [Stint.new(0.0, first, body, position, side.name, proof_only(0))]
  for index, change in problem.changes {
    invariant every stint in stints {
      stint.is_from(problem, side) and stint.entry <= index and stint.from.is_finite()
    }

    invariant every entry in 0..=index {
      if events.is_on(problem, side, entry) { has_entry(stints, entry) }
    }

    if change.side != side { continue }
    field = "changes[{index}]"
    check_not_negative(change.time, "{field}.time")
    stints.push(
      Stint.new(
        change.time,
        change.boundary,
        body,
        position,
        "{field}.boundary",
        proof_only(index + 1),
      )
    )
  }

  sort_by_start(edit stints)
  stints
}

// Of two stints that begin together, the one that was listed first stays first.
fn sort_by_start(edit stints: List<Stint>) {
  proved require every stint in stints { stint.from.is_finite() }
  proved require every j in 0..stints.size {
    every i in 0..j { stints[i].entry < stints[j].entry }
  }

  claim every stint in stints {
    any given in old stints { identical(stint, given) }
  }

  claim every given in old stints { has_entry(stints, given.entry) }
  claim every j in 0..stints.size {
    every i in 0..j {
      stints[i].from < stints[j].from
        or (stints[i].from == stints[j].from and stints[i].entry < stints[j].entry)
    }
  }

  // Adding 0 turns -0 into 0, which would otherwise sort before the first stint.
  stints.sort_by(stint => stint.from + 0.0)
  prove every stint in stints { stint.from.is_finite() and stint.from + 0.0 == stint.from }
}

// Refuses a cycle that's too fine for the clock, at any time that it's in force before `horizon`.
pub fn Surroundings.check_until(self, horizon: F64) fails Failure {
  for curve in @sources { curve.check_until(horizon) }
  check_stints(@inner, horizon)
  check_stints(@outer, horizon)
}

fn check_stints(stints: [Stint], horizon: F64) fails Failure {
  for i, stint in stints {
    end = end_of(stints, i, horizon)
    if stint.from < end { stint.check_until(end) }
  }
}

// The times at which anything bends or jumps, in no order. No step may pass over one. Those that
// repeat never run out, so they're left to `next_repeat`.
pub fn Surroundings.corners(self) -> List<F64> {
  claim every time: F64 {
    if events.has_corner_at(@given, time) { result.has(time) }
  }

  var corners = corners_of(@inner) + corners_of(@outer)
  spec of_sides = corners
  for n, curve in @sources {
    invariant every time: F64 {
      if of_sides.has(time) or any i in 0..n { @sources[i].given.has_point_at(time) } {
        corners.has(time)
      }
    }

    corners.append(curve.corners())
  }

  corners
}

fn corners_of(stints: [Stint]) -> List<F64> {
  claim every time: F64 {
    if any stint in stints { stint.has_corner_at(time) } { result.has(time) }
  }

  var corners = List<F64>()
  for stint in stints { corners.append(stint.corners()) }
  corners
}

// The first time after `now` that a repeating schedule bends or jumps, or infinity. Only the
// boundaries that are in force count, or one that had been replaced would end steps forever.
pub fn Surroundings.next_repeat(self, now: F64) -> F64 {
  proved require now >= 0.0
  claim now <= result

  // A boundary that takes over first is a corner, and may repeat from then on.
  claim every time: F64 {
    if events.repeats_at(@given, time) and now < time {
      result <= time or any corner: F64 {
        events.has_corner_at(@given, corner) and now < corner <= time
      }
    }
  }

  var next = min(
    side_repeat(@inner, now, @given, proof_only(Side.inner)),
    side_repeat(@outer, now, @given, proof_only(Side.outer)),
  )
  spec of_sides = next
  for n, curve in @sources {
    invariant now <= next <= of_sides
    invariant every time: F64 {
      if now < time and any i in 0..n { @sources[i].given.repeats_at(time) } { next <= time }
    }

    next = min(next, curve.next_repeat(now))
  }

  next
}

fn side_repeat(
  stints: [Stint],
  now: F64,
  problem: ProofOnly<Problem>,
  side: ProofOnly<Side>,
) -> F64 {
  proved require now >= 0.0 and are_stints_of(stints, problem, side)
  claim now <= result
  claim every time: F64 {
    if events.side_repeats_at(problem, side, time) and now < time {
      result <= time or any stint in stints { now < stint.from <= time }
    }
  }

  stint_at(stints, now).next_repeat(now)
}

// The conditions within a step that begins at `start`. Values are read at one time, and fluxes and
// sources at another, so that a scheme can add those up exactly.
pub fn Surroundings.during(self, start: F64, value_time: F64, supply_time: F64) -> Conditions {
  Conditions {
    inner: stint_at(@inner, start).link(start, value_time, supply_time),
    outer: stint_at(@outer, start).link(start, value_time, supply_time),
    sources: @sources.map(curve => curve.value(start, supply_time)),
  }
}

// The conditions at one time, within a step that begins at `start`.
pub fn Surroundings.at(self, start: F64, time: F64) -> Conditions { @during(start, time, time) }

// What's ramping just after `start`, among the sources and then the two sides' given or absorbed
// fluxes. Each peak is for a whole layer or surface, and is reached by `horizon`.
pub fn Surroundings.ramps(self, body: Body, start: F64, horizon: F64) -> List<Ramp?> {
  var ramps = List<Ramp?>()
  for layer, span in body.grid.layers {
    found = @sources[layer].ramp(start, 0.0, horizon)
    ramps.push(found.map(ramp => ramp.times(body.shape.volume(span.inner, span.outer))))
  }

  ramps.push(side_ramp(@inner, start, horizon))
  ramps.push(side_ramp(@outer, start, horizon))
  ramps
}

fn side_ramp(stints: [Stint], start: F64, horizon: F64) -> Ramp? {
  index = index_at(stints, start)
  stints[index].ramp(start, end_of(stints, index, horizon))
}

// Whether a step of this length would be one of the first two after an abrupt change. That's the
// start, a new boundary, a jump, or a ramp so much shorter than the step that it acts as a jump.
// Going by time, and not by a count, stops two tiny steps from using up the damping.
pub fn Surroundings.is_unsettled(self, start: F64, length: F64) -> Bool {
  claim if events.follows_abrupt_change(@given, start, length) { result }

  (since, duration) = (start - 1.5 * length, length / 2.0)
  @sources.any(curve => curve.has_jumped(since, start, duration))
    or stint_at(@inner, start).has_jumped(since, start, duration)
    or stint_at(@outer, start).has_jumped(since, start, duration)
}

fn stint_at(stints: [Stint], time: F64) -> read Stint { stints[index_at(stints, time)] }

// Which stint is in force just after this time.
fn index_at(stints: [Stint], time: F64) -> Int {
  stints.partition_point(stint => stint.from <= time) - 1
}

// When the next stint takes over from this one, or else the run ends.
fn end_of(stints: [Stint], index: Int, horizon: F64) -> F64 {
  min(stints.get(index + 1)?.from else horizon, horizon)
}
