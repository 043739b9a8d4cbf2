// One backward Euler stage, with melting and radiation.
//
// If each cell's phase at the end of the stage were known, the stage would be linear. So the phases
// are guessed, and corrected until the answer agrees with them. Correcting every cell at once can
// go round in circles. The order here is that of nested policy iteration, in which the temperatures
// move one way in each loop, so it always ends, and on the exact answer.
//
// Radiation is settled around all that, by Newton's method on the faces' temperatures. Every round
// conserves heat, so only the law of radiation waits for the last one. If that's slow, it's nested
// too. A tangent at a layer's outer face makes every outward flow too small, and one at an inner
// face makes them too large. So when the first kind are settled for each move of the second, the
// flows move one way in each loop.

import ./body { Body }
import ./conditions { Conditions }
import ./conduction { Conducted, Faces, Line, Linearized, Scale, conduct }
import ./emitter { emitters }
import ./melt { Melt, Phase }
import ./problem { Side }

// Moving every face at once is quickest, and nearly always takes far fewer rounds than this.
const eager_rounds = 24

// A round takes at least a quarter off a face that's too hot, so this many reach any rounding.
const patient_rounds = 128

// The body at the end of a stage. Its faces and flows are as in a profile.
pub data Stage { levels: List<F64>, faces: List<Faces>, flows: List<F64> }

// What a stage has to solve, with radiation following its tangents at the `guessed` faces.
data Task {
  body: read Body,
  base: [F64],
  duration: F64,
  conditions: read Conditions,
  guessed: List<Faces>,
}

// A guess at the phases, and the answer that follows from it. Each layer has two faces.
data Guess { phases: List<Phase>, liquid_faces: List<Bool>, stage: Stage }

// A cell that was guessed to be in one phase has left it.
table Correction   | from: Phase | to: Phase {
  began_melting    | :solid      | :melting
  froze            | :melting    | :solid
  began_freezing   | :liquid     | :melting
  finished_melting | :melting    | :liquid
}

// A stage that takes no time leaves the cells as they are, and finds their faces and flows.
pub fn solve_stage(body: Body, base: [F64], duration: F64, conditions: Conditions) -> Stage {
  if body.absolute_zero is none {
    return Task { body, base, duration, conditions, guessed: [] }.settle_phases()
  }

  var levels = copy base, rest = copy conditions
  put_in_sources(body, duration, edit levels, edit rest.sources)
  var task = Task {
    body,
    base: levels,
    duration,
    conditions: rest,
    guessed: first_guess(body, base),
  }

  var stage = task.settle_phases()
  task.settle_radiation(edit stage)
  stage
}

// The ladder carries a source's heat past every face, and its rounding with it, which can keep a
// radiating face from settling. So where the stage is too short for that heat to leave its layer,
// it's put straight into the cells.
fn put_in_sources(body: Body, duration: F64, edit levels: [F64], edit sources: [F64]) {
  for layer, span in body.grid.layers {
    if sources[layer] == 0.0 { continue }
    nodes = body.nodes[span.first..span.end]
    resistance = nodes.sum(node => node.inner_resistance + node.outer_resistance)
    if duration >= resistance * nodes.sum(node => node.capacity) { continue }
    for i, node in nodes {
      levels[span.first + i] += sources[layer] * node.volume * (duration / node.capacity)
    }

    sources[layer] = 0.0
  }
}

// Each face is taken to be at its cell's value.
fn first_guess(body: Body, base: [F64]) -> List<Faces> {
  zero = body.absolute_zero else panic("only radiation needs a guess")
  body.grid.layers.map(span => Faces {
    inner: max(body.value(span.first, base[span.first]), zero),
    outer: max(body.value(span.end - 1, base[span.end - 1]), zero),
  })
}

// Rounding alone can keep a face moving, so each loop's slack widens once it has had rounds enough.
fn Task.settle_radiation(edit self, edit stage: Stage) {
  for _ in 0..eager_rounds {
    if not @move_tangents(edit stage, Side.all, 0) { return }
  }

  var rounds = 0
  loop {
    var nested_rounds = 0
    while @move_tangents(edit stage, [:outer], nested_rounds) { nested_rounds += 1 }
    if not @move_tangents(edit stage, [:inner], rounds) { return }
    rounds += 1
  }
}

// Guesses anew at the radiating faces on these sides of their layers, and solves again. Returns
// false if they were all close enough.
fn Task.move_tangents(edit self, edit stage: Stage, sides: [Side], rounds: Int) -> Bool {
  var moving = emitters(@body, @conditions, @guessed)
  moving.retain(emitter => sides.has(emitter.side))

  // A face has the rounding of where it began, however near 0 it ends.
  size = max(magnitude(stage.faces), magnitude(first_guess(@body, @base)))
  (grain, widening) = (@body.grain(), 2.0.powi(max(rounds - patient_rounds, 0)))
  is_off = moving.any(
    emitter => emitter.miss(stage.faces) > (emitter.harmless_miss(size) + grain) * widening
  )
  if not is_off { return false }

  for emitter in moving {
    @guessed[emitter.layer].set(emitter.side, emitter.next_guess(stage.faces))
  }

  stage = @settle_phases()
  true
}

fn magnitude(faces: [Faces]) -> F64 {
  var size = 0.0
  for each in faces { size = max(size, max(each.inner.abs(), each.outer.abs())) }
  size
}

// This always starts from the phases that the stage began in. After a long stage at the melting
// point, any phases fit to within rounding, so those that a poor tangent had melted would stay
// melted.
fn Task.settle_phases(self) -> Stage {
  phases = @body.phases(@base)
  liquid_faces = @body.grid.layers.flat_map(span => [
    phases[span.first] == :liquid,
    phases[span.end - 1] == :liquid,
  ])
  var guess = Guess { stage: @solve(phases, liquid_faces), phases, liquid_faces }
  @settle_faces(edit guess)
  guess.stage
}

// Finds which faces are liquid, by Murty's rule of changing the first that's wrong. Rounding alone
// can keep changing a face that's at the melting point, so each change widens that face's slack.
// It widens slowly, since a face may rightly change once for each of the others.
fn Task.settle_faces(self, edit guess: Guess) {
  @settle_cells(edit guess)
  var widenings = List.filled(guess.liquid_faces.size, 1.0)
  while @first_wrong_face(guess, widenings) is some(face) {
    guess.liquid_faces[face] = not guess.liquid_faces[face]
    widenings[face] *= 1.0 + 2.0 / F64(widenings.size)
    guess.stage = @solve(guess.phases, guess.liquid_faces)
    @settle_cells(edit guess)
  }
}

fn Task.first_wrong_face(self, guess: Guess, widenings: [F64]) -> Size? {
  for face, is_liquid in guess.liquid_faces {
    melt = @body.melts[face / 2] else continue
    faces = guess.stage.faces[face / 2]
    above = (if face % 2 == 0 { faces.inner } else { faces.outer }) - melt.point
    wrong_by = if is_liquid { -above } else { above }
    if wrong_by > melt.face_slack() * widenings[face] { return face }
  }

  none
}

// Finds the cells' phases, given the faces'.
fn Task.settle_cells(self, edit guess: Guess) {
  @settle_solid(edit guess)
  while @correct(edit guess, :began_freezing) { @settle_solid(edit guess) }
  while @correct(edit guess, :finished_melting) { @settle_solid(edit guess) }
}

// Finds which cells are solid, given which are liquid.
fn Task.settle_solid(self, edit guess: Guess) {
  while @correct(edit guess, :began_melting) {}
  while @correct(edit guess, :froze) {}
}

// Makes one kind of correction wherever it's due, and solves again. Returns false if none was.
fn Task.correct(self, edit guess: Guess, correction: Correction) -> Bool {
  var has_changed = false
  for layer, span in @body.grid.layers {
    melt = @body.melts[layer] else continue
    for i in span.first..span.end {
      if guess.phases[i] == correction.from and correction.is_due(melt, guess.stage.levels[i]) {
        guess.phases[i] = correction.to
        has_changed = true
      }
    }
  }

  if has_changed { guess.stage = @solve(guess.phases, guess.liquid_faces) }

  has_changed
}

fn Correction.is_due(self, melt: Melt, level: F64) -> Bool {
  match self {
    :began_melting => level > melt.point + melt.slack()
    :froze => level < melt.point - melt.slack()
    :began_freezing => level < melt.top() - melt.slack()
    :finished_melting => level > melt.top() + melt.slack()
  }
}

fn Task.solve(self, phases: [Phase], liquid_faces: [Bool]) -> Stage {
  var lines = @base.map(level => Line { potential: level, slope: 1.0 })
  var scales = List.filled(liquid_faces.size, Scale {})
  for layer, span in @body.grid.layers {
    melt = @body.melts[layer] else continue
    for i in span.first..span.end { lines[i] = line_of(melt, phases[i], @base[i]) }
    for face in [2 * layer, 2 * layer + 1] {
      ratio = if liquid_faces[face] { melt.conductivity_ratio } else { 1.0 }
      scales[face] = Scale { origin: melt.point, ratio }
    }
  }

  Conducted { rises, faces, flows } =
    conduct(@body, Linearized { lines, scales, guessed: @guessed }, @duration, @conditions)
  Stage { levels: List.filled_by(rises.size, i => @base[i] + rises[i]), faces, flows }
}

// A phase's line runs on past its own levels, since the cell may begin the stage in another.
// Potentials are measured from the melting point, so that a poor conductor's keep their digits.
fn line_of(melt: Melt, phase: Phase, level: F64) -> Line {
  match phase {
    :solid => Line { potential: level - melt.point, slope: 1.0 }
    :melting => Line { potential: 0.0, slope: 0.0 }
    :liquid => {
      slope = melt.liquid_slope * melt.conductivity_ratio
      Line { potential: slope * (level - melt.top()), slope }
    }
  }
}
