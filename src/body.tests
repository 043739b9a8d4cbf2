import math { pi }
import ./problem { Initial }
import ./samples { are_near, material_of, unit_layer }

fn body_of(layer: Layer) -> Body { Body.new(Problem { layers: [unit_layer(), layer] }) }

test "a pipe's cells add up to its capacity and its resistance" {
  layer = Layer { ..unit_layer(), material: material_of(4.0, 3.0) }
  body = Body.new(Problem { shape: :cylinder, inner_position: 1.0, layers: [layer] })
  expect body.nodes.sum(node => node.capacity).is_near(9.0 * pi, 1e-12)
  resistance = body.nodes.sum(node => node.inner_resistance + node.outer_resistance)
  expect resistance.is_near(2.0.ln() / (8.0 * pi), 1e-12)
}

test "a contact is spread over its area" {
  layers = [unit_layer(), Layer { ..unit_layer(), contact_resistance: pi }]
  expect are_near(Body.new(Problem { shape: :sphere, layers }).contacts, [0.0, 0.25], 1e-15)
}

test "each kind of start gives the values at the cells' centers" {
  initial = each(Initial.linear(0.0, 4.0), Initial.per_cell([1.0, 3.0]))
  layers = [unit_layer(7.0, 1), Layer { ..unit_layer(cells: 2), initial }]
  expect Body.new(Problem { layers }).initial == [7.0, 1.0, 3.0]
}

test "a bad layer is refused by name" {
  layer = unit_layer()
  bad = each(-1.0, F64.nan(), F64.infinity())
  expect body_of(Layer { ..layer, material: material_of(bad) }) fails :invalid(
    "layers[1].material.conductivity",
    :positive,
  )
  expect body_of(Layer { ..layer, material: material_of(1.0, bad) }) fails :invalid(
    "layers[1].material.specific_heat",
    :positive,
  )
  expect body_of(Layer { ..layer, contact_resistance: bad }) fails :invalid(
    "layers[1].contact_resistance",
    :not_negative,
  )
  expect body_of(unit_layer(F64.nan())) fails :invalid("layers[1].initial", :finite)
  expect body_of(Layer { ..layer, initial: :per_cell([1.0]) }) fails :invalid(
    "layers[1].initial",
    :one_per_cell,
  )
}

test "the first layer has no contact" {
  expect Body.new(Problem {
    layers: [Layer { ..unit_layer(), contact_resistance: 1.0 }],
  }) fails :invalid("layers[0].contact_resistance", :no_contact)
}

test "only a slab can begin below 0" {
  problem = Problem { inner_position: -0.5, layers: [unit_layer()] }
  expect Body.new(problem).grid.layers[0].outer == 0.5
  expect Body.new(Problem { ..problem, shape: :sphere }) fails :invalid(
    "inner_position",
    :not_negative,
  )
}
