// Tells a false oscillation from a real turn, wherever it lies in the body's range.
//
// If part of a body settles in much less than a step, the accurate scheme carries it past where it
// should settle, and it ends the step on its way back. A real peak or trough also ends a step on
// its way back. The two differ in what comes next: a real turn gathers speed, and a false one dies
// away. So when something has turned, the body is followed a little past the end of the step.

import ./body { Body }
import ./conditions { Conditions }
import ./emitter { emitters }
import ./range { Range }
import ./rounding { step_noise }
import ./stage { Stage, solve_stage }
import ./surroundings { Surroundings }

// Whatever the accurate scheme overshoots keeps less than 2 - √2 of its speed from stage to stage.
const dying_share = 0.6

// A cell's level, or the flow through a surface. On a steady ramp, a flow can swing though no cell
// ever turns.
type Gauge = level(Size) | flow(Size)

inline fn Gauge.of(self, stage: Stage) -> F64 {
  match self {
    :level(cell) => stage.levels[cell]
    :flow(surface) => stage.flows[surface]
  }
}

// An accurate step: the body at its start and after each stage, and each stage's share of the time.
pub data Trial {
  body: read Body,
  before: read Stage,
  midway: read Stage,
  after: read Stage,
  share: F64,
}

// Rates change abruptly where a cell or a face changes phase, and the scheme carries the old ones
// on. That overshoot may be slow to come back, so the change of phase is the only sure sign of it.
pub fn Trial.changes_phase(self) -> Bool {
  for layer, span in @body.grid.layers {
    melt = @body.melts[layer] else continue
    (before, after) = (@before.faces[layer], @after.faces[layer])
    if melt.passes(melt.point, before.inner, after.inner) { return true }
    if melt.passes(melt.point, before.outer, after.outer) { return true }
    for i in span.first..span.end {
      (from, to) = (@before.levels[i], @after.levels[i])
      if melt.passes(melt.point, from, to) or melt.passes(melt.top(), from, to) { return true }
    }
  }

  false
}

pub fn Trial.swings(self, surroundings: Surroundings, start: F64, end: F64) -> Bool {
  duration = @share * (end - start)
  var turns = @turns(duration)
  if turns.is_empty() { return false }

  ahead = surroundings.at(start, end + duration)
  next = solve_stage(@body, @after.levels, duration, ahead)
  dying = dying_share / (dying_share + (1.0 - dying_share) * @weakening(ahead))
  turns.retain(turn => turn.share_kept(@after, next) < dying)
  if turns.any(turn => turn.gauge is :level(_)) { return true }

  // At a corner in a schedule, a flow can seem to turn though it hasn't overshot. So it only counts
  // if it's still on its way back, and then slows again.
  turns.retain(turn => turn.share_kept(@after, next) > 0.0)
  if turns.is_empty() { return false }

  last = solve_stage(@body, next.levels, duration, surroundings.at(start, end + 2.0 * duration))
  turns.any(turn => turn.share_kept(next, last) < dying * turn.share_kept(@after, next))
}

// Radiation is weaker at a colder face, so it can pull back much more slowly than it pushed. This
// is the least share of its strongest pull in the step that any face has had.
fn Trial.weakening(self, conditions: Conditions) -> F64 {
  var least = 1.0
  for emitter in emitters(@body, conditions, @after.faces) {
    values = Range.of(
      [@before.faces[emitter.layer], @midway.faces[emitter.layer], @after.faces[emitter.layer]].map(
        faces => faces.on(emitter.side)
      )
    )
    least = min(least, emitter.tangent_at(values.low) / emitter.tangent_at(values.high))
  }

  least
}

// A gauge that ended the step on its way back, and how far it rose in the second stage.
data Turn { gauge: Gauge, rise: F64 }

// How much of its speed the turn still has in a later stage.
fn Turn.share_kept(self, from: Stage, to: Stage) -> F64 {
  (@gauge.of(to) - @gauge.of(from)) / @rise
}

// The turns that are too large to be rounding.
fn Trial.turns(self, duration: F64) -> List<Turn> {
  turns = @turned_cells() + @turned_flows()
  if turns.is_empty() { return turns }

  degrees = step_noise(Range.of(@body.values(@after.levels)).magnitude(), @body.grain())
  noises = @body.melts.map(melt => melt.map(each => each.level_noise(degrees)) else degrees)
  var heat_noise = 0.0
  for i, cell in @body.grid.cells { heat_noise += @body.nodes[i].capacity * noises[cell.layer] }
  turns.filter(
    turn => turn.rise.abs() > match turn.gauge {
      :level(cell) => noises[@body.grid.cells[cell].layer]
      :flow(_) => heat_noise / duration
    }
  )
}

// A cell that its neighbors are pulling along is left out. Otherwise every step would look ahead
// for as long as a real turn was spreading through a layer.
fn Trial.turned_cells(self) -> List<Turn> {
  var turns = List<Turn>()
  for i in 0..@after.levels.size {
    if @turn_of(:level(i)) is some(turn) and not @is_pulled(i, turn.rise) { turns.push(turn) }
  }

  turns
}

fn Trial.turned_flows(self) -> List<Turn> {
  var turns = List<Turn>()
  for i in 0..@after.flows.size {
    if @turn_of(:flow(i)) is some(turn) { turns.push(turn) }
  }

  turns
}

inline fn Trial.turn_of(self, gauge: Gauge) -> Turn? {
  rise = @late_rise(gauge)
  net = gauge.of(@after) - gauge.of(@before)
  if rise < 0.0 < net or net < 0.0 < rise { Turn { gauge, rise } } else { none }
}

// The rise in the second stage, which begins where the first one's rate had led.
inline fn Trial.late_rise(self, gauge: Gauge) -> F64 {
  before = gauge.of(@before)
  gauge.of(@after) - (before + (1.0 - @share) / @share * (gauge.of(@midway) - before))
}

// Whether conduction within a layer is adding to a cell's rise, or to its fall.
fn Trial.is_pulled(self, cell: Size, rise: F64) -> Bool {
  span = @body.grid.layers[@body.grid.cells[cell].layer]
  if cell == span.first or cell == span.end - 1 { return false }
  nodes = @body.nodes
  inward = nodes[cell - 1].outer_resistance + nodes[cell].inner_resistance
  outward = nodes[cell].outer_resistance + nodes[cell + 1].inner_resistance
  pull =
    (@late_rise(:level(cell - 1)) - rise) / inward + (@late_rise(:level(cell + 1)) - rise) / outward
  pull / rise > 0.0
}
