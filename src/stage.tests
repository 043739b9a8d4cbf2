import ./body { Node }
import ./conditions { Link }
import ./exposed { Exposed }
import ./material { Material, Melting }
import ./problem { Layer, Problem }
import ./radiation { Radiator }
import ./samples { are_near, material_of, unit_layer }
import ./shape { Shape }

type Small = Int where -9 <= it <= 9
type Positive = Int where 1 <= it <= 5

data DrawnMelting {
  point: Small,
  latent_heat: Positive,
  conductivity: Positive,
  specific_heat: Positive,
}

data DrawnLayer {
  conductivity: Positive,
  cells: Positive,
  contact: Positive,
  value: Small,
  source: Small,
  melting: DrawnMelting?,
  has_gap: Bool = false,
}

type DrawnLink =
  | supplied(Small)
  | held(Small)
  | film(Small, Positive)
  | exposed(Small, Positive, Small, Small)

fn DrawnLink.link(self) -> Link {
  match self {
    :supplied(rate) => :supplied(F64(rate))
    :held(value) => :resisted(F64(value), 0.0)
    :film(value, resistance) => :resisted(F64(value), F64(resistance))
    :exposed(fluid, film, seen, absorbed) => :exposed(Exposed {
      film: F64(film - 1),
      fluid: F64(fluid),
      radiator: Radiator { strength: 1e-8, zero: -273.15 },
      seen: 30.0 * F64(seen),
      absorbed: F64(absorbed),
    })
  }
}

fn DrawnLayer.material(self) -> Material {
  melting = @melting.map(drawn => Melting {
    point: F64(drawn.point),
    latent_heat: F64(drawn.latent_heat),
    liquid_conductivity: F64(drawn.conductivity * drawn.conductivity) / 4.0,
    liquid_specific_heat: F64(drawn.specific_heat) / 4.0,
  })

  Material { ..material_of(F64(@conductivity)), melting }
}

fn drawn_body(shape: Shape, drawn: [DrawnLayer]) -> Body {
  layers = List.filled_by(drawn.size, i => Layer {
    ..unit_layer(F64(drawn[i].value), drawn[i].cells),
    material: drawn[i].material(),
    contact_resistance: if i == 0 { 0.0 } else { F64(drawn[i].contact - 1) },
    contact_emissivity: if i > 0 and drawn[i].contact > 1 and drawn[i].has_gap { 0.5 } else { 0.0 },
  })

  Body.new(Problem { shape, inner_position: 0.5, layers, scale: :celsius })
}

// Fourier's law, with the conductivity of whichever phase each temperature on the way is in.
fn plain_flow(material: Material, from: F64, to: F64, solid_resistance: F64) -> F64 {
  melting = material.melting else return (from - to) / solid_resistance
  in_solid = min(from, melting.point) - min(to, melting.point)
  in_liquid = max(from, melting.point) - max(to, melting.point)
  (in_solid + in_liquid * melting.liquid_conductivity / material.conductivity) / solid_resistance
}

// The outward flow at each edge of a layer's cells.
fn plain_flows(material: Material, nodes: [Node], values: [F64], faces: Faces) -> List<F64> {
  points = [faces.inner] + values + [faces.outer]
  List.filled_by(nodes.size + 1, i => {
    resistance =
      (nodes.get(i - 1)?.outer_resistance else 0.0) + (nodes.get(i)?.inner_resistance else 0.0)
    plain_flow(material, points[i], points[i + 1], resistance)
  })
}

fn plain_radiation(radiator: Radiator?, from: F64, to: F64) -> F64 {
  strength = radiator?.strength else 0.0
  strength * ((from + 273.15).powi(4) - (to + 273.15).powi(4))
}

fn meets(link: Link, surface: F64, inflow: F64, tolerance: F64) -> Bool {
  match link {
    :supplied(rate) => inflow.is_near(rate, tolerance)
    :resisted(outside, resistance) =>
      surface.is_near(outside - inflow * resistance, 1e-9 + tolerance * resistance)
    :exposed(exposed) => {
      radiated = plain_radiation(exposed.radiator, exposed.seen, surface)
      inflow.is_near(
        exposed.film * (exposed.fluid - surface) + radiated + exposed.absorbed,
        tolerance,
      )
    }
  }
}

// A plain flow divides a difference of values by a resistance, which magnifies their rounding.
fn flow_tolerance(body: Body) -> F64 {
  1e-11 / (body.nodes.map(node => node.outer_resistance).min() else panic("a body has cells"))
}

fn expect_balance(
  shape: Shape,
  drawn: [DrawnLayer],
  inner: DrawnLink,
  outer: DrawnLink,
  duration: F64,
) {
  var body = drawn_body(shape, drawn)
  if inner is :exposed(_, _, _, _) or outer is :exposed(_, _, _, _) { body.absolute_zero = -273.15 }
  sources = drawn.map(layer => F64(layer.source))
  conditions = Conditions { inner: inner.link(), outer: outer.link(), sources }
  stage = solve_stage(body, body.initial, duration, conditions)

  values = body.values(stage.levels)
  tolerance = flow_tolerance(body)
  for layer, span in body.grid.layers {
    nodes = body.nodes[span.first..span.end]
    flows =
      plain_flows(drawn[layer].material(), nodes, values[span.first..span.end], stage.faces[layer])
    for i, node in nodes {
      rate = flows[i] - flows[i + 1] + sources[layer] * node.volume
      rise = stage.levels[span.first + i] - body.initial[span.first + i]
      expect rise.is_near(rate * duration / node.capacity, 1e-8)
    }

    expect are_near(stage.flows[layer..layer + 2], [flows[0], flows[nodes.size]], tolerance)
    if layer > 0 {
      contact = Link.resisted(stage.faces[layer - 1].outer, body.contacts[layer])
      radiated =
        plain_radiation(body.gaps[layer], stage.faces[layer - 1].outer, stage.faces[layer].inner)
      expect meets(contact, stage.faces[layer].inner, stage.flows[layer] - radiated, tolerance)
    }
  }

  expect meets(conditions.inner, stage.faces[0].inner, stage.flows[0], tolerance)
  expect meets(
    conditions.outer,
    stage.faces[drawn.size - 1].outer,
    -stage.flows[drawn.size],
    tolerance,
  )
}

test "a stage meets each cell's implicit balance" (
  shape: Shape,
  first: DrawnLayer,
  rest: [DrawnLayer],
  inner: DrawnLink,
  outer: DrawnLink,
) {
  expect_balance(shape, [first] + rest, inner, outer, each(0.0, 0.01, 3.0))
}

test "a very long stage reaches a wall's steady state, with a drop across the contact" {
  layers = [
    unit_layer(),
    Layer { ..unit_layer(), material: material_of(0.5), contact_resistance: 3.0 },
  ]
  body = Body.new(Problem { layers })
  inner = each(Link.resisted(100.0, 0.0), Link.supplied(10.0))
  conditions = Conditions { inner, outer: :resisted(0.0, 4.0), sources: [0.0, 0.0] }
  stage = solve_stage(body, body.initial, 1e30, conditions)
  expect are_near(stage.flows, [10.0, 10.0, 10.0], 1e-11)
  expect are_near(
    stage.faces.flat_map(faces => [faces.inner, faces.outer]),
    [100.0, 90.0, 60.0, 40.0],
    1e-11,
  )
}

test "many layers that rest at their melting point are settled quickly" {
  melting = DrawnMelting { point: 2, latent_heat: 2, conductivity: 1, specific_heat: 4 }
  resting = DrawnLayer { conductivity: 3, cells: 2, contact: 3, value: 2, source: 0, melting }
  cold = DrawnMelting { point: -6, latent_heat: 4, conductivity: 2, specific_heat: 5 }
  first = DrawnLayer { conductivity: 3, cells: 1, contact: 5, value: -9, source: 3, melting: cold }
  body = drawn_body(:slab, [first] + List.filled(125, resting))
  sources = [3.0] + List.filled(125, 0.0)
  conditions = Conditions { inner: :supplied(6.0), outer: :resisted(8.0, 0.0), sources }
  expect solve_stage(body, body.initial, 3.0, conditions).levels[120].is_near(2.0, 1e-9)
}

test "a face that rightly changes many times still ends on the right side" {
  melting = DrawnMelting { point: 0, latent_heat: 1, conductivity: 1, specific_heat: 2 }
  cold = DrawnLayer { conductivity: 1, cells: 1, contact: 1, value: -7, source: 4, melting }
  apart = DrawnLayer { ..cold, contact: 5 }
  first = DrawnLayer {
    conductivity: 2,
    cells: 1,
    contact: 1,
    value: 4,
    source: -1,
    melting: DrawnMelting { point: 3, latent_heat: 2, conductivity: 2, specific_heat: 1 },
  }

  drawn = [first] + List.filled(6, cold) + [
    DrawnLayer { ..cold, contact: 2 },
    apart,
    apart,
    DrawnLayer { ..apart, cells: 2 },
    apart,
    DrawnLayer { ..apart, value: 0, source: 2, melting: none },
    DrawnLayer { ..cold, value: 0, source: 0, melting: none },
  ]
  expect_balance(:slab, drawn, :supplied(0), :held(0), 3.0)
}
