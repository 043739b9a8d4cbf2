import ./conduction { Faces }
import ./material { Material }
import ./problem { Layer, Problem }
import ./samples { material_of, melting_at, unit_layer }

fn stage_of(levels: [F64], inner: F64 = 0.0, outer: F64 = 0.0) -> Stage {
  Stage { levels, faces: [Faces { inner, outer }], flows: [0.0, 0.0] }
}

test "a change of phase is seen in a cell and at each face, in both directions" {
  // The cell melts between the levels 1 and 3.
  melting = melting_at(1.0)
  layer = Layer { ..unit_layer(cells: 1), material: Material { ..material_of(1.0), melting } }
  body = Body.new(Problem { layers: [layer] })
  (cold, warm, is_change) = each(
    (stage_of([0.0]), stage_of([2.0]), true),
    (stage_of([2.0]), stage_of([4.0]), true),
    (stage_of([0.0]), stage_of([0.0], inner: 2.0), true),
    (stage_of([0.0]), stage_of([0.0], outer: 2.0), true),
    (stage_of([1.5]), stage_of([2.5]), false),
    (stage_of([1.0 - 1e-15]), stage_of([1.0 + 1e-15]), false),
  )

  trial = Trial { body, before: cold, midway: cold, after: warm, share: 0.5 }
  expect trial.changes_phase() == is_change
  expect Trial { ..trial, before: warm, after: cold }.changes_phase() == is_change
}

test "a turn inside a layer is followed up, unless its neighbors are pulling it along" {
  sign = each(1.0, -1.0)
  body = Body.new(Problem { layers: [unit_layer(cells: 3)] })
  (neighbor, count) = each((1.0, 1), (3.0, 0))
  before = stage_of([0.0, 0.0, 0.0])
  midway = stage_of([0.0, -5.0 * sign, 0.0])
  after = stage_of([0.0, -4.0 * sign, neighbor * sign])
  expect Trial { body, before, midway, after, share: 0.5 }.turned_cells().size == count
}
