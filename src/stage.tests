import ./material { Material, Melting }
import ./problem { Layer, Problem }
import ./samples { are_near, material_of, unit_layer }
import ./shape { Shape }
import ./surroundings { Link }

type Small = Int where -9 <= it <= 9
type Positive = Int where 1 <= it <= 5

data DrawnMelting { point: Small, latent_heat: Positive, specific_heat: Positive }

data DrawnLayer {
  conductivity: Positive,
  cells: Positive,
  contact: Positive,
  value: Small,
  source: Small,
  melting: DrawnMelting?,
}

type DrawnLink = supplied(Small) | held(Small) | film(Small, Positive)

fn DrawnLink.link(self) -> Link {
  match self {
    :supplied(rate) => :supplied(F64(rate))
    :held(value) => :resisted(F64(value), 0.0)
    :film(value, resistance) => :resisted(F64(value), F64(resistance))
  }
}

fn DrawnLayer.material(self) -> Material {
  melting = @melting.map(drawn => Melting {
    point: F64(drawn.point),
    latent_heat: F64(drawn.latent_heat),
    liquid_specific_heat: F64(drawn.specific_heat) / 4.0,
  })

  Material { ..material_of(F64(@conductivity)), melting }
}

fn drawn_body(shape: Shape, drawn: [DrawnLayer]) -> Body {
  layers = List.filled_by(drawn.size, i => Layer {
    ..unit_layer(F64(drawn[i].value), drawn[i].cells),
    material: drawn[i].material(),
    contact_resistance: if i == 0 { 0.0 } else { F64(drawn[i].contact - 1) },
  })

  Body.new(Problem { shape, inner_position: 0.5, layers })
}

fn plain_inflow(link: Link, value: F64, half_cell: F64) -> F64 {
  match link {
    :supplied(rate) => rate
    :resisted(outside, resistance) => (outside - value) / (resistance + half_cell)
  }
}

// The outward flow at each cell's inner edge, and then at the outer surface, by Fourier's law.
fn plain_flows(body: Body, values: [F64], conditions: Conditions) -> List<F64> {
  nodes = body.nodes
  var flows: List<F64> = [plain_inflow(conditions.inner, values[0], nodes[0].inner_resistance)]
  for i in 1..values.size {
    layer = body.grid.cells[i].layer
    contact = if layer == body.grid.cells[i - 1].layer { 0.0 } else { body.contacts[layer] }
    resistance = nodes[i - 1].outer_resistance + contact + nodes[i].inner_resistance
    flows.push((values[i - 1] - values[i]) / resistance)
  }

  last = values.size - 1
  flows + [-plain_inflow(conditions.outer, values[last], nodes[last].outer_resistance)]
}

// A plain flow divides a difference of values by a resistance, which magnifies their rounding.
fn flow_tolerance(body: Body) -> F64 {
  1e-11 / (body.nodes.map(node => node.outer_resistance).min() else panic("a body has cells"))
}

test "a stage meets each cell's implicit balance" (
  shape: Shape,
  first: DrawnLayer,
  rest: [DrawnLayer],
  inner: DrawnLink,
  outer: DrawnLink,
) {
  drawn = [first] + rest
  body = drawn_body(shape, drawn)
  sources = drawn.map(layer => F64(layer.source))
  conditions = Conditions { inner: inner.link(), outer: outer.link(), sources }
  duration = each(0.0, 0.01, 3.0)
  stage = solve_stage(body, body.initial, duration, conditions)

  flows = plain_flows(body, body.values(stage.levels), conditions)
  for i, node in body.nodes {
    rate = flows[i] - flows[i + 1] + sources[body.grid.cells[i].layer] * node.volume
    expect (stage.levels[i] - body.initial[i]).is_near(rate * duration / node.capacity, 1e-8)
  }

  at_surfaces = body.grid.layers.map(span => flows[span.first]) + [flows[flows.size - 1]]
  expect are_near(stage.flows, at_surfaces, flow_tolerance(body))
}

test "a very long stage reaches a wall's steady state, with a drop across the contact" {
  layers = [
    unit_layer(),
    Layer { ..unit_layer(), material: material_of(0.5), contact_resistance: 3.0 },
  ]
  body = Body.new(Problem { layers })
  inner = each(Link.resisted(100.0, 0.0), Link.supplied(10.0))
  conditions = Conditions { inner, outer: :resisted(0.0, 4.0), sources: [0.0, 0.0] }
  stage = solve_stage(body, body.initial, 1e30, conditions)
  expect are_near(stage.flows, [10.0, 10.0, 10.0], 1e-11)
  expect are_near(
    stage.faces.flat_map(faces => [faces.inner, faces.outer]),
    [100.0, 90.0, 60.0, 40.0],
    1e-11,
  )
}
