// One step in time, made of two implicit stages of equal length.

import ./body { Body }
import ./bounds { overshoots }
import ./emitter { emitters, has_reversed, is_below_zero, radiant_flows }
import ./events { follows_abrupt_change, is_smooth }
import ./ledger { Tally }
import ./melt { Melt }
import ./stage { Stage, solve_stage }
import ./surroundings { Conditions, Surroundings }
import ./swing { Trial }
import ./trend { Trend }

// `share` is each stage's length, as a part of the step. Fluxes and sources are read at the other
// two parts, which makes their totals exact.
table Scheme | share: F64       | early_supply: F64 | late_supply: F64 {
  // Two halves of backward Euler. It's of first order, and never overshoots.
  damped     | 0.5              | 0.25              | 0.75
  // Alexander's scheme. It's of second order and L-stable, but a sharp profile can make it
  // overshoot.
  accurate   | 1.0 - 0.5.sqrt() | 1.0 - 0.5.sqrt()  | 1.0
}

pub data Step {
  start: F64,
  end: F64,
  is_damped: Bool,
  // The body after the first stage, and at the end.
  midway: Stage,
  after: Stage,
  values: List<F64>,
  // For each cell, how much the second stage's change differs from the first's. That's about the
  // error of a first-order step.
  errors: List<F64>,
  // How far an outside value, as the stages read it, is from its mean over the step.
  bias: F64,
  // The most that a temperature which radiates changes over the step, as a share of its size.
  radiant_drift: F64,
  // What the outer side of each surface gained and lost through it, and each layer from its source.
  passed: List<Tally>,
  generated: List<Tally>,
  // The net heat that radiation carried outward through each surface. It's empty if nothing
  // radiates.
  radiated: List<F64>,
}

pub fn Step.length(self) -> F64 { @end - @start }

// How far through the step `midway` is.
pub fn Step.share(self) -> F64 {
  if @is_damped { Scheme.damped.share } else { Scheme.accurate.share }
}

pub fn take_step(
  body: Body,
  surroundings: Surroundings,
  before: Stage,
  start: F64,
  end: F64,
) -> Step {
  require start < end

  // No step passes over a change, or a point of a schedule.
  proved require is_smooth(surroundings.given, start, end)
  claim if follows_abrupt_change(surroundings.given, start, end - start) { result.is_damped }

  if not surroundings.is_unsettled(start, end - start) {
    step = step_by(:accurate, body, surroundings, before, start, end)
    limits = [surroundings.at(start, start), surroundings.at(start, end)]
    trial = Trial {
      body,
      before,
      midway: step.midway,
      after: step.after,
      share: Scheme.accurate.share,
    }

    oscillates = overshoots(body, body.values(before.levels), step.values, limits, end - start)
      or is_below_zero(body, limits[1], step.after.faces, 0.0)
      or trial.changes_phase()
      or trial.swings(surroundings, start, end)
    if not oscillates {
      if body.absolute_zero is none { return step }

      // A face can be carried past what warms it with no turn to show for it. So radiation only
      // changes its direction if it does in a damped step too.
      found = emitters(body, limits[1], step.after.faces)
      if not has_reversed(found, emitters(body, limits[0], before.faces)) { return step }
      damped = step_by(:damped, body, surroundings, before, start, end)
      return if has_reversed(found, emitters(body, limits[1], damped.after.faces)) {
        damped
      } else {
        step
      }
    }
  }

  step_by(:damped, body, surroundings, before, start, end)
}

fn step_by(
  scheme: Scheme,
  body: Body,
  surroundings: Surroundings,
  before: Stage,
  start: F64,
  end: F64,
) -> Step {
  claim result.is_damped == (scheme == :damped)

  levels = before.levels
  length = end - start
  share = scheme.share
  early = surroundings.during(start, start + share * length, start + scheme.early_supply * length)
  first = solve_stage(body, levels, share * length, early)

  // The first stage's rates carry the body to where the second stage begins.
  reach = (1.0 - share) / share
  base = List.filled_by(levels.size, i => levels[i] + reach * (first.levels[i] - levels[i]))
  late = surroundings.during(start, end, end - (1.0 - scheme.late_supply) * length)
  second = solve_stage(body, base, share * length, late)

  rises = List.filled_by(levels.size, i => first.levels[i] - levels[i])
  var errors = List.filled_by(levels.size, i => (second.levels[i] - base[i] - rises[i]).abs())
  if body.melts.any(melt => melt is not none) {
    // Rates have a corner at a change of phase, and both stages miss one that comes early in the
    // step. A much shorter stage sees the rates before it.
    glance = share * length / 8.0
    opening = solve_stage(body, levels, glance, surroundings.at(start, start + glance))
    for i, rise in rises {
      glimpsed = opening.levels[i] - levels[i]
      unseen = body.melt_of(i).map(melt => unseen_approach(melt, levels[i], glimpsed)) else 0.0
      errors[i] = max(errors[i], max((8.0 * glimpsed - rise).abs() / 2.0, unseen))
    }
  }

  passed = List.filled_by(first.flows.size, i => {
    trend = scheme.trend(first.flows[i], second.flows[i])

    // A given flux really is a straight line, as a source is.
    ends = if late.gives_flux_at(i) { trend.ends() } else { (before.flows[i], second.flows[i]) }
    trend.tally(ends, length)
  })

  generated = List.filled_by(body.grid.layers.size, i => {
    volume = body.shape.volume(body.grid.layers[i].inner, body.grid.layers[i].outer)
    trend = scheme.trend(early.sources[i] * volume, late.sources[i] * volume)
    trend.tally(trend.ends(), length)
  })

  var radiated = List<F64>(), radiant_drift = 0.0
  if body.absolute_zero is not none {
    (from, to) = (radiant_flows(body, early, first), radiant_flows(body, late, second))
    radiated = List.filled_by(from.size, i => length * scheme.trend(from[i], to[i]).mean)
    later = emitters(body, late, second.faces)
    for i, emitter in emitters(body, early, first.faces) {
      radiant_drift = max(radiant_drift, emitter.drift(later[i]) / (1.0 - share))
    }
  }

  Step {
    start,
    end,
    is_damped: scheme == :damped,
    errors,
    bias: if scheme == :damped { bias_of_halves(early, late) } else { 0.0 },
    radiant_drift,
    values: body.values(second.levels),
    passed,
    generated,
    radiated,
    midway: first,
    after: second,
  }
}

// A rise that gets halfway to a change of phase doesn't show how fast the cell set out. Then the
// whole way there is in doubt.
fn unseen_approach(melt: Melt, level: F64, rise: F64) -> F64 {
  var unseen = 0.0
  for mark in [melt.point, melt.top()] {
    if melt.passes(mark, level, level + 2.0 * rise) { unseen = max(unseen, (mark - level).abs()) }
  }

  unseen
}

// Each half of a damped step reads an outside value at its end, and so is ahead of a ramp's mean.
fn bias_of_halves(early: Conditions, late: Conditions) -> F64 {
  var bias = 0.0
  for links in [(early.inner, late.inner), (early.outer, late.outer)] {
    if links is (:resisted(from, _), :resisted(to, _)) { bias = max(bias, (to - from).abs() / 2.0) }
    if links is (:exposed(from), :exposed(to)) {
      bias = max(bias, max((to.fluid - from.fluid).abs(), (to.seen - from.seen).abs()) / 2.0)
    }
  }

  bias
}

// The mean has the weights that the cells were advanced by.
fn Scheme.trend(self, early: F64, late: F64) -> Trend {
  Trend {
    mean: (1.0 - @share) * early + @share * late,
    rise: (late - early) / (@late_supply - @early_supply),
  }
}
