// One step in time, and whether it has to be damped.

import ./body { Body }
import ./bounds { overshoots }
import ./conditions { Conditions }
import ./emitter { emitters, has_reversed, is_below_zero }
import ./estimate { Estimate }
import ./events { follows_abrupt_change, is_smooth }
import ./exchange { Exchange }
import ./scheme { Scheme }
import ./stage { Stage }
import ./surroundings { Surroundings }
import ./swing { Trial }

pub data Step {
  start: F64,
  end: F64,
  is_damped: Bool,
  // The body after the first stage, and at the end.
  midway: Stage,
  after: Stage,
  values: List<F64>,
  estimate: Estimate,
  exchange: Exchange,
}

pub fn Step.length(self) -> F64 { @end - @start }

// How far through the step `midway` is.
pub fn Step.share(self) -> F64 {
  if @is_damped { Scheme.damped.share } else { Scheme.accurate.share }
}

// The step is accurate unless there's one of three reasons to damp it: it follows an abrupt change,
// it would oscillate, or it would falsely reverse radiation.
pub fn take_step(
  body: Body,
  surroundings: Surroundings,
  before: Stage,
  start: F64,
  end: F64,
) -> Step {
  require start < end

  // No step passes over a change, or a point of a schedule.
  proved require is_smooth(surroundings.given, start, end)
  claim if follows_abrupt_change(surroundings.given, start, end - start) { result.is_damped }

  if surroundings.is_unsettled(start, end - start) {
    return step_by(:damped, body, surroundings, before, start, end)
  }

  accurate = step_by(:accurate, body, surroundings, before, start, end)
  ends = [surroundings.at(start, start), surroundings.at(start, end)]
  if accurate.oscillates(body, surroundings, before, ends) {
    return step_by(:damped, body, surroundings, before, start, end)
  }

  // A face can be carried past what warms it with no turn to show for it. So radiation only changes
  // its direction if it does in a damped step too.
  if body.absolute_zero is none { return accurate }
  found = emitters(body, ends[1], accurate.after.faces)
  if not has_reversed(found, emitters(body, ends[0], before.faces)) { return accurate }
  damped = step_by(:damped, body, surroundings, before, start, end)
  is_false_reversal = has_reversed(found, emitters(body, ends[1], damped.after.faces))
  if is_false_reversal { damped } else { accurate }
}

// Whether an accurate step shows any sign of having gone too far. `ends` are the conditions at its
// start and at its end.
fn Step.oscillates(
  self,
  body: Body,
  surroundings: Surroundings,
  before: Stage,
  ends: [Conditions],
) -> Bool {
  trial = Trial { body, before, midway: @midway, after: @after, share: @share() }
  overshoots(body, body.values(before.levels), @values, ends, @length())
    or is_below_zero(body, ends[1], @after.faces, 0.0)
    or trial.changes_phase()
    or trial.swings(surroundings, @start, @end)
}

fn step_by(
  scheme: Scheme,
  body: Body,
  surroundings: Surroundings,
  before: Stage,
  start: F64,
  end: F64,
) -> Step {
  claim result.is_damped == (scheme == :damped)

  stages = scheme.solve_stages(body, surroundings, before.levels, start, end)
  Step {
    start,
    end,
    is_damped: scheme == :damped,
    values: body.values(stages.second.levels),
    estimate: Estimate.of(body, surroundings, before.levels, stages),
    exchange: Exchange.of(body, before.flows, stages),
    midway: take stages.first,
    after: take stages.second,
  }
}
