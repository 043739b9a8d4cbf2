// Numbers that can be measured on a body.

import ./body { Body }
import ./conduction { Faces }
import ./failure { Failure, check }
import ./grid { Span }
import ./problem { Side }
import ./range { Range }
import ./rounding { rounding_share }

// All but the first take a layer's index.
pub type Probe =
  // The value at a position. On an interface that has a contact resistance, name a face instead.
  | at(F64)
  | inner_face(Int)
  | outer_face(Int)
  | lowest(Int)
  | highest(Int)
  // The mean value, by volume.
  | mean(Int)
  // The share of the volume that's liquid.
  | melted(Int)

pub fn check_probe(probe: Probe, body: Body, field: Str) fails Failure {
  spans = body.grid.layers
  match probe {
    :at(position) => {
      (low, high) = (spans[0].inner, spans[spans.size - 1].outer)
      slack = slack_at(high, spans)
      check(low - slack <= position <= high + slack, field, :in_body)
    }
    :inner_face(layer)
      | :outer_face(layer)
      | :lowest(layer)
      | :highest(layer)
      | :mean(layer)
      | :melted(layer) => check(0 <= layer < spans.size, field, :in_body)
  }
}

// The caller's sum of the thicknesses up to a face may differ from the grid's by this much
// rounding.
fn slack_at(face: F64, spans: [Span]) -> F64 {
  (rounding_share + F64(spans.size) * F64.epsilon()) * max(spans[0].inner.abs(), face.abs())
}

// What probes are measured on.
pub data View { body: read Body, values: [F64], melted: [F64], faces: [Faces] }

// The probe must have been checked.
pub fn View.measure(self, probe: Probe) -> F64 {
  match probe {
    :at(position) => @value_at(position)
    :inner_face(layer) => @faces[layer].inner
    :outer_face(layer) => @faces[layer].outer
    :lowest(layer) => @range(layer).low
    :highest(layer) => @range(layer).high
    :mean(layer) => @mean(layer, @values)
    :melted(layer) => @mean(layer, @melted)
  }
}

fn View.range(self, layer: Size) -> Range {
  span = @body.grid.layers[layer]
  var range = Range.of(@values[span.first..span.end])
  range.include(@faces[layer].inner)
  range.include(@faces[layer].outer)
  range
}

// Summing differences from the first cell makes the mean of a uniform layer exact.
fn View.mean(self, layer: Size, numbers: [F64]) -> F64 {
  span = @body.grid.layers[layer]
  volume = @body.shape.volume(span.inner, span.outer)
  var offset = 0.0
  for i in span.first..span.end {
    offset += (@body.nodes[i].volume / volume) * (numbers[i] - numbers[span.first])
  }

  numbers[span.first] + offset
}

// A place where a value is known: a cell's center, or one of a layer's faces.
pub type Site = cell(Size) | face(Size, Side)

pub fn View.value_of(self, site: Site) -> F64 {
  match site {
    :cell(cell) => @values[cell]
    :face(layer, :inner) => @faces[layer].inner
    :face(layer, :outer) => @faces[layer].outer
  }
}

fn View.position_of(self, site: Site) -> F64 {
  match site {
    :cell(cell) => @body.grid.cells[cell].center()
    :face(layer, :inner) => @body.grid.layers[layer].inner
    :face(layer, :outer) => @body.grid.layers[layer].outer
  }
}

fn View.layer_at(self, position: F64) -> Size {
  spans = @body.grid.layers
  spans[1..].partition_point(span => span.inner - slack_at(span.inner, spans) <= position)
}

// The nearest site on each side, and never one across an interface. On a face, both are that face.
pub fn View.sites_around(self, position: F64) -> (Site, Site) {
  (spans, layer) = (@body.grid.layers, @layer_at(position))
  span = spans[layer]
  (inner, outer) = (Site.face(layer, :inner), Site.face(layer, :outer))
  if position <= span.inner + slack_at(span.inner, spans) { return (inner, inner) }
  if position >= span.outer - slack_at(span.outer, spans) { return (outer, outer) }

  cells = @body.grid.cells[span.first..span.end]
  next = span.first + cells.partition_point(cell => cell.center() <= position)
  (
    if next == span.first { inner } else { :cell(next - 1) },
    if next == span.end { outer } else { :cell(next) },
  )
}

fn View.value_at(self, position: F64) -> F64 {
  sites = @sites_around(position)
  (before, after) = (@value_of(sites.0), @value_of(sites.1))
  if sites.0 == sites.1 { return before }
  (from, to) = (@position_of(sites.0), @position_of(sites.1))

  // In a shell, going by resistance is exact for a steady flow.
  is_core = @body.shape.is_center(@body.grid.layers[@layer_at(position)].inner)
  shape = if is_core { :slab } else { @body.shape }
  before + (after - before) * (shape.resistance(from, position) / shape.resistance(from, to))
}
