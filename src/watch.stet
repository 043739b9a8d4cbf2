// Finds when thresholds are first crossed.

import ./arrival { Arrival }
import ./body { Body }
import ./failure { Failure, check_finite }
import ./probe { Probe, View, check_probe }
import ./stage { Stage, solve_stage }
import ./step { Step }
import ./surroundings { Surroundings }
import ./temperatures { check_temperature }
import ./touch { Touch }

// It's crossed as soon as the probe is at or past the number, which may be at time 0. After that,
// creeping up to a melting point doesn't count: the probe has to pass it, or be where melting or
// freezing has begun.
pub type Threshold = rises_to(Probe, F64) | falls_to(Probe, F64)

fn Threshold.is_met(self, view: View) -> Bool {
  match self {
    :rises_to(probe, target) => view.measure(probe) >= target
    :falls_to(probe, target) => view.measure(probe) <= target
  }
}

fn Threshold.is_at_melting_point(self, body: Body) -> Bool {
  (:rises_to(probe, target) | :falls_to(probe, target)) = self
  probe is not :melted(_) and body.melts.any(melt => melt?.point == target)
}

// The body over one step, or at one instant if `start` and `end` are equal.
pub data Passage {
  body: read Body,
  surroundings: read Surroundings,
  touches: [Touch],
  start: F64,
  end: F64,
  before: read Stage,
  after: read Stage,
  // The run's greatest `passing_margin` so far.
  margin: F64,
}

// Heat is interpolated, and not temperature, which has a corner wherever melting starts or ends.
fn Passage.levels_at(self, time: F64) -> List<F64> {
  if time == @end { return copy @after.levels }
  (before, after, share) = (@before.levels[..], @after.levels[..], @share_at(time))
  List.filled_by(before.size, i => before[i] + share * (after[i] - before[i]))
}

// A shift goes along the same straight line as the faces that it mends, and ends just as it is in a
// profile.
fn Passage.shift_at(self, touch: Touch, now: Stage, time: F64) -> F64 {
  if time == @end { return touch.shift(now, time) }
  (before, after) = (touch.shift(@before, @start), touch.shift(@after, @end))
  before + @share_at(time) * (after - before)
}

fn Passage.share_at(self, time: F64) -> F64 { (time - @start) / (@end - @start) }

fn Passage.which_are_met(self, thresholds: [Threshold], time: F64) -> List<Bool> {
  levels = @levels_at(time)
  conditions = @surroundings.at(@start, time)
  var now = solve_stage(@body, levels, 0.0, conditions)

  // Touching faces are mended as in a profile, so that the two agree on whether a threshold is met.
  for touch in @touches { touch.apply(@body, @shift_at(touch, now, time), edit now) }

  (values, melted) = (@body.values(levels), @body.melted(levels))
  view = View { body: @body, values, melted, faces: now.faces }
  thresholds.map(threshold => {
    if not threshold.is_at_melting_point(@body) { return threshold.is_met(view) }
    (:rises_to(probe, point) | :falls_to(probe, point)) = threshold
    is_rising = threshold is :rises_to(_, _)
    arrival = Arrival {
      view,
      conditions,
      margin: @margin,
      capacity: @body.greatest_capacity(),
      point,
      is_rising,
    }

    if time == 0.0 { arrival.is_met_at_start(probe) } else { arrival.is_met_later(probe) }
  })
}

// Bisects for a threshold that's met at the end, until the clock can't tell the times apart.
fn Passage.crossing(self, threshold: Threshold) -> F64 {
  proved require @start <= @end
  claim @start <= result <= @end
  claim result == @end or @which_are_met([threshold], result)[0]

  var early = @start, late = @end
  loop {
    invariant @start <= early and early <= late and late <= @end
    invariant late == @end or @which_are_met([threshold], late)[0]

    middle = early + (late - early) / 2.0
    if not (early < middle < late) { return late }
    if @which_are_met([threshold], middle)[0] { late = middle } else { early = middle }
  }
}

pub type Watch { thresholds: List<Threshold>, pub readonly crossings: List<F64?> }
  claim @crossings.size == @thresholds.size

pub spec fn are_within(crossings: [F64?], end: F64) -> Bool {
  every crossing in crossings {
    if crossing is some(time) { 0.0 <= time <= end }
  }
}

pub fn Watch.new(thresholds: [Threshold], body: Body) -> Watch fails Failure {
  for index, threshold in thresholds {
    (:rises_to(probe, target) | :falls_to(probe, target)) = threshold
    check_probe(probe, body, "thresholds[{index}]")
    check_finite(target, "thresholds[{index}]")
    if body.absolute_zero is some(zero) and probe is not :melted(_) {
      check_temperature(target, zero, "thresholds[{index}]")
    }
  }

  Watch { thresholds, crossings: List.filled(thresholds.size, none) }
}

pub fn Watch.look(edit self, passage: Passage) {
  proved require passage.start <= passage.end

  // A later crossing never replaces the first.
  claim @crossings.size == old @crossings.size
  claim every i in 0..@crossings.size {
    if (old @crossings)[i] is not none { identical(@crossings[i], (old @crossings)[i]) }
  }

  // A new one lies in the passage, and is found just when its threshold is met at the end.
  claim every i in 0..@crossings.size {
    if (old @crossings)[i] is none {
      (@crossings[i] is not none) == passage.which_are_met(@thresholds, passage.end)[i]
        and if @crossings[i] is some(time) { passage.start <= time <= passage.end }
    }
  }

  if @crossings.all(crossing => crossing is not none) { return }
  for i, is_met in passage.which_are_met(@thresholds, passage.end) {
    if is_met and @crossings[i] is none { @crossings[i] = passage.crossing(@thresholds[i]) }
  }
}

// A crossing is looked for along a straight line through the step. This is the most that a probe
// strayed from that line, beyond `noise`, as a share of its distance from a threshold that it has
// yet to cross.
pub fn Watch.blur(self, body: Body, before: Stage, step: Step, noise: F64) -> F64 {
  var waiting = List<Threshold>()
  for i, threshold in @thresholds {
    if @crossings[i] is none { waiting.push(threshold) }
  }

  if waiting.is_empty() { return 0.0 }
  (first, last) = (distances(waiting, body, before), distances(waiting, body, step.after))
  var worst = 0.0
  for i, midway in distances(waiting, body, step.midway) {
    bend = (midway - (first[i] + step.share() * (last[i] - first[i]))).abs() - noise
    if bend > 0.0 { worst = max(worst, bend / first[i].abs()) }
  }

  worst
}

// How far each probe is above its threshold.
//
// Unlike a profile or a crossing, this doesn't mend touching faces. It's only used to judge a step,
// and mending is a way to read a face that mustn't change the steps or the cells. Nor does it bend
// the line that a crossing is looked for on, since `shift_at` is straight too.
fn distances(thresholds: [Threshold], body: Body, stage: Stage) -> List<F64> {
  (values, melted) = (body.values(stage.levels), body.melted(stage.levels))
  view = View { body, values, melted, faces: stage.faces }
  thresholds.map(threshold => {
    (:rises_to(probe, target) | :falls_to(probe, target)) = threshold
    view.measure(probe) - target
  })
}
