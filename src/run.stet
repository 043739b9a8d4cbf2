// Carries a body forward in time.

import ./accuracy { Accuracy }
import ./body { Body }
import ./conditions { Conditions }
import ./conduction { Faces, supplied_drop }
import ./emitter { is_below_zero, radiant_flows }
import ./events { has_corner_at, is_smooth }
import ./failure { Failure }
import ./ledger { Account, Ledger, close_ledger, enter_step }
import ./pace { Pace }
import ./problem { Layer }
import ./profile { Profile, profile_of }
import ./ramps { Ramps }
import ./rounding { passing_margin }
import ./seen { Seen }
import ./stage { Stage, solve_stage }
import ./step { Step, take_step }
import ./surroundings { Surroundings }
import ./touch { Touch, find_touches }
import ./traces { TraceFilter }
import ./watch { Passage, Watch, are_within }

pub type Run {
  body: Frozen<Body>,
  pub readonly surroundings: Surroundings,
  corners: List<F64>,
  touches: List<Touch>,
  pace: Pace,
  seen: Seen,
  ramps: Ramps,
  trace_filter: TraceFilter = TraceFilter {},
  state: Stage,
  accounts: List<Account>,
  radiated: List<F64>,
  pub readonly watch: Watch,
  pub readonly time: F64 = 0.0,
  last_step_start: F64 = 0.0,
  // The greatest `passing_margin` so far. It's only kept for a body that melts or radiates.
  margin: F64 = 0.0,
  pub readonly step_count: Int = 0,
  pub readonly damped_step_count: Int = 0,
}
  claim 0.0 <= @time and are_within(@watch.crossings, @time)
  // Every corner is listed, in order, so a binary search finds the next one.
  claim every time: F64 {
    if has_corner_at(@surroundings.given, time) { @corners.has(time) }
  }
  claim every j in 0..@corners.size {
    every i in 0..j { @corners[j].is_nan() or @corners[i] <= @corners[j] }
  }
  claim every method { identical(@surroundings, old @surroundings) }
  claim every method { @watch.crossings.size == old @watch.crossings.size }

pub fn Run.new(
  layers: [Layer],
  take body: Body,
  take surroundings: Surroundings,
  pace: Pace,
  take watch: Watch,
  horizon: F64,
) -> Run {
  proved require are_within(watch.crossings, 0.0)
  claim identical(result.surroundings, old surroundings)
  claim result.time == 0.0 and result.watch.crossings.size == (old watch).crossings.size

  accounts = List.filled(body.grid.layers.size, Account {})
  state = solve_stage(body, body.initial, 0.0, surroundings.at(0.0, 0.0))
  var run = Run {
    accounts,
    radiated: List.filled(body.grid.layers.size + 1, 0.0),
    corners: surroundings.corners().sorted(),
    touches: find_touches(layers, body, state),
    seen: Seen.new(body),
    ramps: Ramps.new(horizon),
    state,
    body: Frozen.of(body),
    surroundings,
    pace,
    watch,
  }

  run.observe_instant()
  run
}

pub fn Run.advance_to(edit self, time: F64, max_steps: Int) fails Failure {
  require @time <= time
  claim if succeeds { @time == time }

  while @time < time {
    corner = @corners.get(@corners.partition_point(each => each <= @time)) else time
    stop = min(min(corner, @surroundings.next_repeat(@time)), time)
    @observe_instant()
    @check_above_zero(@state.faces, @time, @time)
    while @time < stop {
      // No corner lies before the stop, so no step toward it can pass over one.
      invariant is_smooth(@surroundings.given, @time, stop)

      if @step_count >= max_steps { fail :too_many_steps(@time) }
      @step_toward(stop, due: time)
    }
  }
}

// At a corner, a surface can jump before any cell has moved.
fn Run.observe_instant(edit self) {
  @state = solve_stage(@body, @state.levels, 0.0, @surroundings.at(@time, @time))
  @seen.observe(@body, @body.values(@state.levels), @state.faces)
  @widen_margin(@time)
  @watch.look(Passage {
    body: @body,
    surroundings: @surroundings,
    touches: @touches,
    start: @time,
    end: @time,
    before: @state,
    after: @state,
    margin: @margin,
  })
}

// Rounding stays in the values after whatever caused it has stopped.
fn Run.widen_margin(edit self, time: F64) {
  slack = @body.melts.filter_map(melt => melt.map(each => each.slack())).max()
  if slack is none and @body.absolute_zero is none { return }
  drop = supplied_drop(@body, @surroundings.at(@time, time))
  @margin = max(@margin, passing_margin(@seen.noise(@body), slack else 0.0, drop))
}

// The faces are at `time`, within a step that begins at `start`.
fn Run.check_above_zero(self, faces: [Faces], start: F64, time: F64) fails Failure {
  if @body.absolute_zero is none { return }
  if is_below_zero(@body, @surroundings.at(start, time), faces, @margin) {
    fail :below_absolute_zero(time)
  }
}

// Tries one step. If it isn't accurate enough, the body stays as it was. The next profile is
// `due` at the stop or later.
fn Run.step_toward(edit self, stop: F64, due: F64) fails Failure {
  require @time < stop
  proved require is_smooth(@surroundings.given, @time, stop)
  claim if succeeds { old @time <= @time <= stop }

  end = @pace.next_end(@time, stop)
  var step = take_step(@body, @surroundings, @state, @time, end)
  if not are_finite(step.estimate.errors) { fail :overflow(@time) }
  if not @accepts(step, stop, due) { return }

  @seen.observe(@body, step.values, step.after.faces)
  @trace_filter.drop_traces(edit step.after.levels)
  @widen_margin(end)

  // Only a damped step's first stage is a state that the body passes through.
  if step.is_damped {
    @check_above_zero(step.midway.faces, @time, @time + (end - @time) / 2.0)
  }

  @check_above_zero(step.after.faces, @time, end)
  @watch.look(Passage {
    body: @body,
    surroundings: @surroundings,
    touches: @touches,
    start: @time,
    end,
    before: @state,
    after: step.after,
    margin: @margin,
  })

  enter_step(edit @accounts, step.exchange.passed, step.exchange.generated)
  for surface, heat in step.exchange.radiated { @radiated[surface] += heat }
  @state = take step.after
  @last_step_start = @time
  @time = end
  @step_count += 1
  if step.is_damped { @damped_step_count += 1 }
}

// A fixed step is always kept. An adaptive one is judged by the worst of its errors.
fn Run.accepts(edit self, step: Step, stop: F64, due: F64) -> Bool {
  tolerance = @pace.tolerance else return true
  noise = @seen.noise(@body)
  blur = @watch.blur(@body, @state, step, noise)
  of_values = Accuracy { body: @body, step, tolerance, noise }.error_ratio(@seen.spreads(), blur)

  @ramps.observe(@body, @surroundings, @time)
  of_ramps = @ramps.error_ratio(@state, step, tolerance, due)
  @pace.accepts(step, max(of_values, of_ramps), stop)
}

// At the time of an abrupt change, this shows the body just before it.
pub fn Run.profile(self) -> Profile fails Failure {
  claim if succeeds { identical(result.time, @time) and result.conserves_heat() }

  conditions = @surroundings.at(@last_step_start, @time)
  now = @present(conditions)
  profile =
    profile_of(@body, @time, now, radiant_flows(@body, conditions, now), @ledger(now.levels))
  if not is_finite(profile) { fail :overflow(@time) }
  @check_above_zero(now.faces, @last_step_start, @time)
  if not profile.ledger.is_balanced() { fail :unbalanced(@time) }
  profile
}

// An instant's flow is a difference over half a cell's resistance, and in a foil that's mostly
// rounding. So the flows are the last step's own, but where there's a given or an absorbed flux,
// which it may have read early.
fn Run.present(self, conditions: Conditions) -> Stage {
  var now = solve_stage(@body, @state.levels, 0.0, conditions)
  for surface, flow in @state.flows {
    if not (conditions.gives_flux_at(surface) or conditions.is_exposed_at(surface)) {
      now.flows[surface] = flow
    }
  }

  // Only what the caller reads is mended. The run goes on from its own faces.
  for touch in @touches { touch.apply(@body, touch.shift(now, @time), edit now) }

  now
}

fn is_finite(profile: Profile) -> Bool {
  are_finite(profile.values)
    and are_finite(profile.flows)
    and are_finite(profile.radiation)
    and are_finite(profile.ledger.radiated)
    and profile.ledger.tolerance.is_finite()
    and profile.faces.all(faces => are_finite([faces.inner, faces.outer]))
}

fn Run.ledger(self, levels: [F64]) -> Ledger {
  claim identical(
    result.tolerance,
    1e-9 * (@body.heat_held(levels, @body.grid.cells.size) + result.exchanged()),
  )

  var accounts = @accounts, held = 0.0
  for i, cell in @body.grid.cells {
    invariant identical(held, @body.heat_held(levels, i))

    capacity = @body.nodes[i].capacity
    (before, now) = (@body.initial[i], levels[i])
    latent =
      @body.melt_of(i).map(melt => melt.latent * (melt.melted(now) - melt.melted(before))) else 0.0
    accounts[cell.layer].latent += capacity * latent
    accounts[cell.layer].sensible += capacity * (now - before - latent)
    held += capacity * max(now.abs(), before.abs())
  }

  close_ledger(accounts, @radiated, held)
}

fn are_finite(numbers: [F64]) -> Bool { numbers.all(number => number.is_finite()) }
