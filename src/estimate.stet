// Estimates a step's errors from its stages.

import ./body { Body }
import ./conditions { Conditions }
import ./emitter { emitters }
import ./melt { Melt }
import ./scheme { Stages }
import ./stage { solve_stage }
import ./surroundings { Surroundings }

// A glance is a stage that's this many times shorter than a step's own.
const glances_per_stage = 8.0

pub data Estimate {
  // For each cell, how much the second stage's change differs from the first's. That's about the
  // error of a first-order step.
  errors: List<F64>,
  // How far an outside value, as the stages read it, is from its mean over the step.
  bias: F64,
  // The most that a temperature which radiates changes over the step, as a share of its size.
  radiant_drift: F64,
}

// `levels` are the cells' at the start of the step.
pub fn Estimate.of(
  body: Body,
  surroundings: Surroundings,
  levels: [F64],
  stages: Stages,
) -> Estimate {
  Estimate {
    errors: cell_errors(body, surroundings, levels, stages),
    bias: if stages.scheme == :damped { bias_of_halves(stages.early, stages.late) } else { 0.0 },
    radiant_drift: radiant_drift(body, stages),
  }
}

fn cell_errors(body: Body, surroundings: Surroundings, levels: [F64], stages: Stages) -> List<F64> {
  (first, base, second) = (stages.first.levels[..], stages.base[..], stages.second.levels[..])
  var errors =
    List.filled_by(levels.size, i => (second[i] - base[i] - (first[i] - levels[i])).abs())
  if body.melts.all(melt => melt is none) { return errors }

  // Rates have a corner at a change of phase, and both stages miss one that comes early in the
  // step. A glance sees the rates before it.
  (start, glance) = (stages.start, stages.scheme.share * stages.length / glances_per_stage)
  opening = solve_stage(body, levels, glance, surroundings.at(start, start + glance))
  for i, level in levels {
    (rise, glimpsed) = (first[i] - level, opening.levels[i] - level)
    unseen = body.melt_of(i).map(melt => unseen_approach(melt, level, glimpsed)) else 0.0
    errors[i] = max(errors[i], max((glances_per_stage * glimpsed - rise).abs() / 2.0, unseen))
  }

  errors
}

// A rise that gets halfway to a change of phase doesn't show how fast the cell set out. Then the
// whole way there is in doubt.
fn unseen_approach(melt: Melt, level: F64, rise: F64) -> F64 {
  var unseen = 0.0
  for mark in [melt.point, melt.top()] {
    if melt.passes(mark, level, level + 2.0 * rise) { unseen = max(unseen, (mark - level).abs()) }
  }

  unseen
}

// Each half of a damped step reads an outside value at its end, and so is ahead of a ramp's mean.
fn bias_of_halves(early: Conditions, late: Conditions) -> F64 {
  var bias = 0.0
  for links in [(early.inner, late.inner), (early.outer, late.outer)] {
    if links is (:resisted(from, _), :resisted(to, _)) { bias = max(bias, (to - from).abs() / 2.0) }
    if links is (:exposed(from), :exposed(to)) {
      bias = max(bias, max((to.fluid - from.fluid).abs(), (to.seen - from.seen).abs()) / 2.0)
    }
  }

  bias
}

fn radiant_drift(body: Body, stages: Stages) -> F64 {
  if body.absolute_zero is none { return 0.0 }
  later = emitters(body, stages.late, stages.second.faces)
  var drift = 0.0
  for i, emitter in emitters(body, stages.early, stages.first.faces) {
    drift = max(drift, emitter.drift(later[i]) / (1.0 - stages.scheme.share))
  }

  drift
}
