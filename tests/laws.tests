// Profiles against the laws of an exposed surface and a gap, as the caller would work them out.

import diffusion { Boundary, Problem, Profile, Schedule, Shape, Side, Steps, solve }
import math { pi }
import ../src/samples { are_near }
import ./helpers/drawn { DrawnSteps }
import ./helpers/drawn_radiant { DrawnRadiant }

const sigma = 5.670374419e-8

// Just before `time`, or at the start just after it.
fn has_begun(from: F64, time: F64) -> Bool { from < time or from == 0.0 }

fn value_at(schedule: Schedule, time: F64) -> F64 {
  match schedule {
    :constant(value) => value
    :steps(points) => points.last_where(point => has_begun(point.0, time))?.1 else points[0].1
    :linear(points) => {
      (from, to) = (points[0], points[1])
      from.1 + (to.1 - from.1) * ((time - from.0) / (to.0 - from.0)).clamp(0.0, 1.0)
    }
    :repeating(_, _) => panic("no drawn schedule repeats")
  }
}

fn boundary_at(problem: Problem, side: Side, time: F64) -> Boundary {
  changes = problem.changes.filter(change => change.side == side and has_begun(change.time, time))
  first = if side == :inner { problem.inner } else { problem.outer }
  changes.sorted_by(change => change.time).last()?.boundary else first
}

fn area_of(shape: Shape, radius: F64) -> F64 {
  match shape {
    :slab => 1.0
    :cylinder => 2.0 * pi * radius
    :sphere => 4.0 * pi * radius * radius
  }
}

// A square meter's outward terms, and how much one degree at a face could change them.
data Law { radiation: F64, others: List<F64>, per_degree: F64 }

fn law_at(problem: Problem, zero: F64, profile: Profile, surface: Int) -> Law? {
  if 0 < surface < problem.layers.size {
    layer = problem.layers[surface]
    if layer.contact_emissivity == 0.0 { return none }
    (inner, outer) = (profile.faces[surface - 1].outer - zero, profile.faces[surface].inner - zero)
    return Law {
      radiation: layer.contact_emissivity * sigma * (inner.powi(4) - outer.powi(4)),
      others: [(inner - outer) / layer.contact_resistance],
      per_degree: 1.0 / layer.contact_resistance + 4.0 * sigma * max(inner, outer).powi(3),
    }
  }

  (side, outward, face) = if surface == 0 {
    (Side.inner, 1.0, profile.faces[0].inner)
  } else {
    (Side.outer, -1.0, profile.faces[surface - 1].outer)
  }

  :exposed(exposure) = boundary_at(problem, side, profile.time) else return none
  [fluid, seen, absorbed] = [exposure.fluid, exposure.seen, exposure.absorbed].map(
    schedule => value_at(schedule, profile.time)
  ) else panic("there are three")
  Law {
    radiation: outward * exposure.emissivity * sigma
      * ((seen - zero).powi(4) - (face - zero).powi(4)),
    others: [outward * exposure.coefficient * (fluid - face), outward * absorbed],
    per_degree: exposure.coefficient + 4.0 * sigma * (max(seen, face) - zero).powi(3),
  }
}

// For a square meter of the layers on each side, in the phase that conducts worst.
fn resistance_beside(problem: Problem, surface: Int) -> F64 {
  problem.layers[max(surface - 1, 0)..min(surface + 1, problem.layers.size)].sum(layer => {
    solid = layer.material.conductivity
    layer.thickness / min(solid, layer.material.melting?.liquid_conductivity else solid)
  })
}

test "a profile's flows and radiation follow the laws at its faces, however long the steps" (
  drawn: DrawnRadiant,
  steps: DrawnSteps,
) {
  problem = drawn.build()
  (times, chosen) =
    each(([0.0, 0.7, 3.0, 9.5], steps.build()), ([0.005, 50.0, 1e4, 1e7], Steps.fixed(1e7)))
  solution = solve(problem, times, steps: chosen)
  spans = solution.grid.layers

  // The most that the drawn sources and an inner flux can put in.
  (inner, outer) = (spans[0].inner, spans[spans.size - 1].outer)
  supplied = 500.0 * (problem.shape.volume(inner, outer) + area_of(problem.shape, inner))
  for profile in solution.profiles {
    // Values are rounded in proportion to the largest of them, and so are flows.
    flow_rounding = 1e-14 * (supplied + profile.flows.sum(flow => flow.abs()))
    rounding = 1e-12 * (profile.values + [1000.0]).sorted().reversed()[0]
    for surface, flow in profile.flows {
      law = law_at(problem, drawn.zero(), profile, surface) else {
        expect profile.radiation[surface] == 0.0
        continue
      }

      area = area_of(problem.shape, spans.get(surface)?.inner else spans[surface - 1].outer)
      largest = (law.others + [law.radiation]).map(term => term.abs()).sorted().reversed()[0]

      // A face is worked out from its cell and the flow between them.
      at_face = rounding + flow_rounding / area * resistance_beside(problem, surface)
      allowed = 1e-6 * largest + at_face * law.per_degree + flow_rounding / area
      expect (flow / area).is_near(law.radiation + law.others.sum(), allowed)
      expect (profile.radiation[surface] / area).is_near(law.radiation, allowed)
    }
  }
}

test "Celsius and kelvin give the same temperatures" (drawn: DrawnRadiant) {
  [celsius, kelvin] = diffusion.TemperatureScale.all.map(scale => {
    problem = DrawnRadiant { ..drawn, scale }.build(is_passive: true)

    // Whether a step is damped can turn on a rounding, but the first always is.
    solve(problem, [0.005], steps: :fixed(1.0)).profiles[0].values
  }) else panic("there are two scales")

  expect are_near(celsius.map(value => value + 273.15), kelvin, 1e-7)
}
