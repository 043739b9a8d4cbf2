// A problem's layers, checked and turned into a chain of capacities and resistances.

import ./failure { Failure, check, check_finite, check_not_negative, check_share }
import ./grid { Cell, Cut, Grid, Span, cut_layers }
import ./material { check_material }
import ./melt { Melt, Phase }
import ./problem { Layer, Problem }
import ./radiation { Radiator }
import ./shape { Shape }
import ./temperatures { absolute_zero_of }
import ./traces { drop_starting_traces }

// A contact with no gap is a vacuum if it resists this many times more than its two layers.
const vacuum_ratio = 1e9

// A cell's part in the chain. Each resistance is from the cell's center to that edge.
pub data Node { volume: F64, capacity: F64, inner_resistance: F64, outer_resistance: F64 }

pub data Body {
  shape: Shape,
  grid: Grid,
  nodes: List<Node>,
  // For each layer, the resistance of its whole contact with the layer before it.
  contacts: List<F64>,
  // For each layer, what radiates across that contact.
  gaps: List<Radiator?>,
  // For each layer, the resistance to conduction from its inner face to the outer surface.
  onward: List<F64>,
  // For each layer, which compartment it's in. Vacuums part them, and they count from 0.
  compartments: List<Size>,
  melts: List<Melt?>,
  // Each cell's level at time 0.
  initial: List<F64>,
  // This is none unless the problem radiates.
  absolute_zero: F64?,
}

// The layers begin where the caller said, and each has the caller's thickness and number of cells.
pub spec fn is_grid_of(grid: Grid, problem: Problem) -> Bool {
  grid.layers.size == problem.layers.size
    and grid.layers[0].inner == problem.inner_position
    and every i, layer in problem.layers { grid.layers[i].measures(layer.thickness, layer.cells) }
}

pub fn Body.new(problem: Problem) -> Body fails Failure {
  claim if succeeds { is_grid_of(result.grid, problem) }

  shape = problem.shape
  check_finite(problem.inner_position, "inner_position")
  if shape != :slab { check_not_negative(problem.inner_position, "inner_position") }
  cuts = problem.layers.map(layer => Cut {
    thickness: layer.thickness,
    cells: layer.cells,
    spacing: layer.spacing,
  })

  grid = cut_layers(problem.inner_position, cuts)
  absolute_zero = absolute_zero_of(problem)

  var nodes = List<Node>(), contacts = List<F64>(), gaps = List<Radiator?>(), initial = List<F64>()
  for index, layer in problem.layers {
    field = "layers[{index}]"
    span = grid.layers[index]
    check_material(layer.material, "{field}.material")
    for cell in grid.cells[span.first..span.end] { nodes.push(node_of(shape, layer, span, cell)) }
    contacts.push(contact_of(layer, index, shape.area(span.inner)))
    gaps.push(gap_of(layer, "{field}.contact_emissivity", shape.area(span.inner), absolute_zero))
    initial.append(initial_levels(layer, "{field}.initial"))
  }

  drop_starting_traces(edit initial)
  melts = problem.layers.map(layer => Melt.of(layer.material))
  if melts.any(each => each is some(melt) and not melt.is_representable()) { fail :overflow(0.0) }
  onward = onward_resistances(grid, nodes, contacts)
  compartments = compartments_of(grid, nodes, contacts, gaps)
  Body { shape, grid, nodes, contacts, gaps, onward, compartments, melts, initial, absolute_zero }
}

pub fn Body.values(self, levels: [F64]) -> List<F64> {
  var values = copy levels
  for layer, span in @grid.layers {
    melt = @melts[layer] else continue
    for edit value in values[span.first..span.end] { value = melt.value(value) }
  }

  values
}

pub fn Body.value(self, cell: Size, level: F64) -> F64 {
  @melt_of(cell).map(melt => melt.value(level)) else level
}

pub fn Body.melted(self, levels: [F64]) -> List<F64> {
  List.filled_by(levels.size, i => @melt_of(i).map(melt => melt.melted(levels[i])) else 0.0)
}

pub fn Body.phases(self, levels: [F64]) -> List<Phase> {
  var phases = List.filled(levels.size, Phase.solid)
  for layer, span in @grid.layers {
    melt = @melts[layer] else continue
    for i in span.first..span.end { phases[i] = melt.phase(levels[i]) }
  }

  phases
}

// The size of the heat in the first cells, each now or at the start, whichever is greater.
pub spec fn Body.heat_held(self, levels: [F64], count: Int) -> F64 {
  if not (0 < count <= min(levels.size, min(@nodes.size, @initial.size))) { return 0.0 }
  last = count - 1
  @heat_held(levels, last) + @nodes[last].capacity * max(levels[last].abs(), @initial[last].abs())
}

// The coarsest rounding that melting adds to any value.
pub fn Body.grain(self) -> F64 {
  @melts.filter_map(melt => melt.map(each => each.grain())).max() else 0.0
}

pub fn Body.melt_of(self, cell: Size) -> Melt? { @melts[@grid.cells[cell].layer] }

// Whether a vacuum lies between this layer and the one before it.
pub fn Body.has_vacuum(self, layer: Size) -> Bool {
  layer > 0 and @compartments[layer - 1] != @compartments[layer]
}

pub fn Body.compartment_count(self) -> Size { @compartments[@compartments.size - 1] + 1 }

// How fast this power would change a cell's value, in the phase that has the least capacity.
pub fn Body.fastest_rate(self, cell: Size, power: F64) -> F64 {
  slope = @melt_of(cell).map(melt => max(melt.liquid_slope, 1.0)) else 1.0
  slope * (power / @nodes[cell].capacity)
}

// The whole body's heat capacity, with each cell in the phase that has the most.
pub fn Body.greatest_capacity(self) -> F64 {
  var total = 0.0
  for layer, span in @grid.layers {
    slope = @melts[layer].map(melt => min(melt.liquid_slope, 1.0)) else 1.0
    total += @nodes[span.first..span.end].sum(node => node.capacity) / slope
  }

  total
}

// About how long the quickest cell takes to follow its neighbors.
pub fn Body.quickest_time(self) -> F64 {
  @nodes.map(node => node.capacity * node.outer_resistance).min() else panic("a body has cells")
}

fn node_of(shape: Shape, layer: Layer, span: Span, cell: Cell) -> Node {
  center = cell.center()

  // A shell's formula is exact for a flow that passes through it. Nothing passes through the center
  // of a core, where the profile is a parabola and the area of the edge gives the exact flow.
  (inner, outer) = if not shape.is_center(span.inner) {
    (shape.resistance(cell.inner, center), shape.resistance(center, cell.outer))
  } else {
    inward = if cell.inner == 0.0 { 0.0 } else { (center - cell.inner) / shape.area(cell.inner) }
    (inward, (cell.outer - center) / shape.area(cell.outer))
  }

  volume = shape.volume(cell.inner, cell.outer)
  Node {
    volume,
    capacity: volume * layer.material.density * layer.material.specific_heat,
    inner_resistance: inner / layer.material.conductivity,
    outer_resistance: outer / layer.material.conductivity,
  }
}

fn onward_resistances(grid: Grid, nodes: [Node], contacts: [F64]) -> List<F64> {
  var onward = List.filled(contacts.size, 0.0), total = 0.0
  for layer, span in reverse grid.layers {
    total += nodes[span.first..span.end].sum(node => node.inner_resistance + node.outer_resistance)
    onward[layer] = total
    total += contacts[layer]
  }

  onward
}

fn compartments_of(grid: Grid, nodes: [Node], contacts: [F64], gaps: [Radiator?]) -> List<Size> {
  var compartments: List<Size> = [0]
  for layer in 1..grid.layers.size {
    beside = nodes[grid.layers[layer - 1].first..grid.layers[layer].end]
    resistance = beside.sum(node => node.inner_resistance + node.outer_resistance)
    is_vacuum = gaps[layer] is none and contacts[layer] > vacuum_ratio * resistance
    compartments.push(compartments[layer - 1] + if is_vacuum { 1 } else { 0 })
  }

  compartments
}

fn contact_of(layer: Layer, index: Size, area: F64) -> F64 fails Failure {
  field = "layers[{index}].contact_resistance"
  check_not_negative(layer.contact_resistance, field)
  if index > 0 { return layer.contact_resistance / area }

  // Someone who sets this probably means the contact with the next layer, and wouldn't get it.
  check(layer.contact_resistance == 0.0, field, :no_contact)
  0.0
}

fn gap_of(layer: Layer, field: Str, area: F64, absolute_zero: F64?) -> Radiator? fails Failure {
  check_share(layer.contact_emissivity, field)
  check(layer.contact_emissivity == 0.0 or layer.contact_resistance > 0.0, field, :no_gap)
  Radiator.of(layer.contact_emissivity, area, absolute_zero)
}

fn initial_levels(layer: Layer, field: Str) -> List<F64> fails Failure {
  meltable = Melt.of(layer.material)
  values = match layer.initial {
    :uniform(value) => List.filled(layer.cells, value)
    :linear(inner, outer) => List.filled_by(
      layer.cells,
      i => inner + (outer - inner) * layer.spacing.center(i, layer.cells),
    )
    :per_cell(given) => copy given
    :melting(share) => {
      melt = meltable else fail :invalid(field, :meltable)
      check_share(share, field)
      return List.filled(layer.cells, melt.point + share * melt.latent)
    }
  }

  check(values.size == layer.cells, field, :one_per_cell)
  for value in values { check_finite(value, field) }
  if meltable is some(melt) { values.map(value => melt.level(value)) } else { values }
}
