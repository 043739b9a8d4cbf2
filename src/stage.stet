// One backward Euler stage, with melting.
//
// If each cell's phase at the end of the stage were known, the stage would be linear. So the phases
// are guessed, and corrected until the answer agrees with them. Correcting every cell at once can
// go round in circles. The order here is that of nested policy iteration, in which the temperatures
// move one way in each loop, so it always ends, and on the exact answer.

import ./body { Body }
import ./conduction { Conducted, Faces, Line, conduct }
import ./melt { Melt, Phase }
import ./surroundings { Conditions }

// The body at the end of a stage. Its faces and flows are as in a profile.
pub data Stage { levels: List<F64>, faces: List<Faces>, flows: List<F64> }

// What a stage has to solve.
data Task { body: read Body, base: [F64], duration: F64, conditions: read Conditions }

// A guess at the phases, and the answer that follows from it.
data Guess { phases: List<Phase>, stage: Stage }

// A cell that was guessed to be in one phase has left it.
table Correction   | from: Phase | to: Phase {
  began_melting    | :solid      | :melting
  froze            | :melting    | :solid
  began_freezing   | :liquid     | :melting
  finished_melting | :melting    | :liquid
}

// A stage that takes no time leaves the cells as they are, and finds their faces and flows.
pub fn solve_stage(body: Body, base: [F64], duration: F64, conditions: Conditions) -> Stage {
  task = Task { body, base, duration, conditions }
  phases = body.phases(base)
  var guess = Guess { stage: task.solve(phases), phases }
  task.settle_solid(edit guess)
  while task.correct(edit guess, :began_freezing) { task.settle_solid(edit guess) }
  while task.correct(edit guess, :finished_melting) { task.settle_solid(edit guess) }
  guess.stage
}

// Finds which cells are solid, given which are liquid.
fn Task.settle_solid(self, edit guess: Guess) {
  while @correct(edit guess, :began_melting) {}
  while @correct(edit guess, :froze) {}
}

// Makes one kind of correction wherever it's due, and solves again. Returns false if none was.
fn Task.correct(self, edit guess: Guess, correction: Correction) -> Bool {
  var has_changed = false
  for layer, span in @body.grid.layers {
    melt = @body.melts[layer] else continue
    for i in span.first..span.end {
      if guess.phases[i] == correction.from and correction.is_due(melt, guess.stage.levels[i]) {
        guess.phases[i] = correction.to
        has_changed = true
      }
    }
  }

  if has_changed { guess.stage = @solve(guess.phases) }
  has_changed
}

fn Correction.is_due(self, melt: Melt, level: F64) -> Bool {
  match self {
    :began_melting => level > melt.point + melt.slack()
    :froze => level < melt.point - melt.slack()
    :began_freezing => level < melt.top() - melt.slack()
    :finished_melting => level > melt.top() + melt.slack()
  }
}

fn Task.solve(self, phases: [Phase]) -> Stage {
  var lines = @base.map(level => Line { value: level, slope: 1.0 })
  for layer, span in @body.grid.layers {
    melt = @body.melts[layer] else continue
    for i in span.first..span.end { lines[i] = line_of(melt, phases[i], @base[i]) }
  }

  Conducted { rises, faces, flows } = conduct(@body, lines, @duration, @conditions)
  Stage { levels: List.filled_by(rises.size, i => @base[i] + rises[i]), faces, flows }
}

// A phase's line runs on past its own levels, since the cell may begin the stage in another.
fn line_of(melt: Melt, phase: Phase, level: F64) -> Line {
  match phase {
    :solid => Line { value: level, slope: 1.0 }
    :melting => Line { value: melt.point, slope: 0.0 }
    :liquid => Line {
      value: melt.point + melt.liquid_slope * (level - melt.top()),
      slope: melt.liquid_slope,
    }
  }
}
