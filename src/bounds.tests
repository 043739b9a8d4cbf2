import ./material { Material }
import ./problem { Layer, Problem }
import ./samples { melting_at, unit_layer }

test "supplies excuse what they could add to a cell in the step, and no more" {
  sign = each(1.0, -1.0)
  body = Body.new(Problem { layers: [unit_layer(cells: 2)] })
  off = Conditions { inner: :supplied(0.0), outer: :supplied(0.0), sources: [0.0] }
  on = Conditions { ..off, outer: :supplied(2.0 * sign), sources: [sign] }
  ends = each([on, off], [off, on])
  (value, is_too_far) = each((-0.001, true), (0.0, false), (15.0, false), (15.001, true))
  expect overshoots(body, [0.0, 0.0], [0.0, value * sign], ends, 3.0) == is_too_far
}

test "a source is allowed for in the phase that it warms fastest" {
  (liquid_specific_heat, most) = each((0.125, 4.0), (2.0, 1.0))
  melting = melting_at(0.0, liquid_specific_heat: liquid_specific_heat)
  layer = unit_layer(cells: 1)
  body = Body.new(Problem {
    layers: [Layer { ..layer, material: Material { ..layer.material, melting } }],
  })

  ends = [Conditions { inner: :supplied(0.0), outer: :supplied(0.0), sources: [1.0] }]
  expect not overshoots(body, [0.0], [most], ends, 1.0)
  expect overshoots(body, [0.0], [most + 0.001], ends, 1.0)
}
