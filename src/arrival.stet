// Decides whether a probe has reached a melting point.
//
// A core creeps up to that value long before the front arrives, so its reading is no guide: it's
// short by less and less, until rounding closes the gap. A probe has to pass the point by more than
// rounding could, or be where the change of phase has begun.

import ./conditions { Conditions }
import ./probe { Probe, Site, View }
import ./problem { Side }
import ./rounding { least_arrival_share }

pub data Arrival {
  view: View,
  conditions: read Conditions,
  // The most that rounding can carry a value past the point.
  margin: F64,
  // The body's `greatest_capacity`.
  capacity: F64,
  point: F64,
  // Otherwise it falls to the point, and the change of phase is freezing.
  is_rising: Bool,
}

// Nothing has crept yet at time 0, so a probe that reads the point was put there by the caller. A
// liquid's reading may be a rounding off what they gave.
pub fn Arrival.is_met_at_start(self, probe: Probe) -> Bool {
  @excess(@view.measure(probe)) >= -@margin
}

pub fn Arrival.is_met_later(self, probe: Probe) -> Bool {
  if @excess(@view.measure(probe)) > @margin { return true }
  match probe {
    :at(position) => {
      (before, after) = @view.sites_around(position)
      @has_reached_or_touches(before) and @has_reached_or_touches(after)
    }
    :inner_face(layer) => @has_reached_or_touches(:face(layer, :inner))
    :outer_face(layer) => @has_reached_or_touches(:face(layer, :outer))
    :lowest(layer) | :highest(layer) => {
      sites = @cells_of(layer) + [Site.face(layer, :inner), Site.face(layer, :outer)]
      is_first_there = (probe is :highest(_)) == @is_rising
      if is_first_there {
        sites.any(site => @has_reached(site))
      } else {
        sites.all(site => @has_reached(site))
      }
    }
    :mean(layer) => @cells_of(layer).all(site => @has_reached(site))
    :melted(_) => panic("a share has no melting point")
  }
}

// How far past the point a value is.
fn Arrival.excess(self, value: F64) -> F64 { @forward(value - @point) }

fn Arrival.forward(self, rise: F64) -> F64 {
  if @is_rising { rise } else { -rise }
}

fn Arrival.cells_of(self, layer: Size) -> List<Site> {
  span = @view.body.grid.layers[layer]
  List.filled_by(span.end - span.first, i => Site.cell(span.first + i))
}

// Two faces in perfect contact are one place, whichever of them is named.
fn Arrival.has_reached_or_touches(self, site: Site) -> Bool {
  if @has_reached(site) { return true }
  contacts = @view.body.contacts
  match site {
    :face(layer, :inner) if layer > 0 =>
      contacts[layer] == 0.0 and @has_reached(:face(layer - 1, :outer))
    :face(layer, :outer) if layer + 1 < contacts.size =>
      contacts[layer + 1] == 0.0 and @has_reached(:face(layer + 1, :inner))
    else => false
  }
}

fn Arrival.has_reached(self, site: Site) -> Bool {
  excess = @excess(@view.value_of(site))
  excess > @margin or match site {
    :cell(cell) => @has_begun(cell)
    :face(layer, side) => @has_reached_face(layer, side, excess)
  }
}

// This is for a face that hasn't passed the point.
fn Arrival.has_reached_face(self, layer: Size, side: Side, excess: F64) -> Bool {
  (span, nodes) = (@view.body.grid.layers[layer], @view.body.nodes)
  (cell, resistance, link, is_surface) = match side {
    :inner => (span.first, nodes[span.first].inner_resistance, @conditions.inner, span.first == 0)
    :outer => (
      span.end - 1,
      nodes[span.end - 1].outer_resistance,
      @conditions.outer,
      span.end == nodes.size,
    )
  }

  if is_surface and link.held_value() is not none { return excess >= 0.0 }

  // The next layer can make an interface creep, however much of the cell has changed. A front shows
  // itself there by passing the point, so that only leaves a source. It can't across a vacuum.
  is_free = is_surface or @view.body.has_vacuum(if side == :inner { layer } else { layer + 1 })
  if not is_free and @power(cell) == 0.0 { return false }

  // A face that's kept cold hasn't begun to melt, even with slush behind it. But if the cell's
  // source makes up for all that the face draws off, the melting is within that cell of it.
  @has_begun(cell) and -excess <= @power(cell) * resistance + @margin
}

// Whether a cell has begun to change phase at this point. One that a source is driving has begun
// with its first trace. Any other gets its heat by conduction, which also brings it the rounding of
// the whole body.
fn Arrival.has_begun(self, cell: Size) -> Bool {
  melt = @view.body.melt_of(cell) else return false
  if melt.point != @point { return false }
  changed = if @is_rising { @view.melted[cell] } else { 1.0 - @view.melted[cell] }
  if @power(cell) > 0.0 { return changed > 0.0 }
  latent_heat = melt.latent * @view.body.nodes[cell].capacity
  changed > least_arrival_share + @margin * (@capacity / latent_heat)
}

// How hard a cell's source drives it toward the point.
fn Arrival.power(self, cell: Size) -> F64 {
  source = @conditions.sources[@view.body.grid.cells[cell].layer]
  max(@forward(source), 0.0) * @view.body.nodes[cell].volume
}
