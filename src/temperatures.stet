// A problem that radiates needs true temperatures: a scale, and nothing below absolute zero.

import ./failure { Failure, check }
import ./problem { Boundary, Problem }
import ./schedule { Schedule }

// The problem's absolute zero, or none if it doesn't radiate.
pub fn absolute_zero_of(problem: Problem) -> F64? fails Failure {
  radiates = emits(problem.inner)
    or emits(problem.outer)
    or problem.changes.any(change => emits(change.boundary))
    or problem.layers.any(layer => layer.contact_emissivity > 0.0)
  if not radiates { return none }
  scale = problem.scale else fail :invalid("scale", :named_scale)
  check_temperatures(problem, scale.absolute_zero)
  scale.absolute_zero
}

fn emits(boundary: Boundary) -> Bool {
  boundary is :exposed(exposure) and exposure.emissivity > 0.0
}

fn check_temperatures(problem: Problem, zero: F64) fails Failure {
  for index, layer in problem.layers {
    if layer.material.melting is some(melting) {
      check_temperature(melting.point, zero, "layers[{index}].material.melting.point")
    }

    given: List<F64> = match layer.initial {
      :uniform(value) => [value]
      :linear(inner, outer) => [inner, outer]
      :per_cell(values) => values
      :melting(_) => []
    }

    field = "layers[{index}].initial"
    for value in given { check_temperature(value, zero, field) }
  }

  check_boundary(problem.inner, zero, "inner")
  check_boundary(problem.outer, zero, "outer")
  for index, change in problem.changes {
    check_boundary(change.boundary, zero, "changes[{index}].boundary")
  }
}

fn check_boundary(boundary: Boundary, zero: F64, field: Str) fails Failure {
  match boundary {
    :insulated | :flux(_) => {}
    :held(schedule) | :convective(_, schedule) => check_schedule(schedule, zero, field)
    :exposed(exposure) => {
      check_schedule(exposure.fluid, zero, "{field}.fluid")
      check_schedule(exposure.seen, zero, "{field}.seen")
    }
  }
}

fn check_schedule(schedule: Schedule, zero: F64, field: Str) fails Failure {
  match schedule {
    :constant(value) => check_temperature(value, zero, field)
    :linear(points) | :steps(points) | :repeating(_, :linear(points) | :steps(points)) => for i, (
      _,
      value,
    ) in points {
      check_temperature(value, zero, "{field}[{i}].value")
    }
  }
}

// A NaN is left for the check that every number gets.
pub fn check_temperature(value: F64, zero: F64, field: Str) fails Failure {
  check(not (value < zero), field, :temperature)
}
