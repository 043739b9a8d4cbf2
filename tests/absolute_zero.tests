// Absolute zero, in what's given and in what a run comes to.

import diffusion {
  Boundary, Change, Exposure, Initial, Layer, Material, Problem, Schedule, Side, TemperatureScale,
  Threshold, solve,
}
import ../src/samples { melting_at, unit_layer }

fn exposure(emissivity: F64) -> Exposure {
  Exposure { coefficient: 0.0, fluid: :constant(1.0), emissivity, seen: :constant(1.0) }
}

// The value is put in each place that takes a temperature in turn, and that place's field is
// returned.
fn giving(value: F64, plain: Problem) -> (Problem, Text) {
  layer = plain.layers[0]
  melting = melting_at(value)
  initial = each(
    Initial.uniform(value),
    Initial.linear(value, 900.0),
    Initial.linear(900.0, value),
    Initial.per_cell([1.0, value]),
  )
  (schedule, point) = each(
    (Schedule.constant(value), ""),
    (Schedule.linear([(0.0, 1.0), (9.0, value)]), "[1].value"),
    (Schedule.steps([(0.0, value), (9.0, 1.0)]), "[0].value"),
    (Schedule.repeating(9.0, :linear([(0.0, 1.0), (9.0, value)])), "[1].value"),
    (Schedule.repeating(9.0, :steps([(0.0, value), (5.0, 1.0)])), "[0].value"),
  )

  (boundary, part) = each(
    (Boundary.held(schedule), ""),
    (Boundary.convective(0.0, schedule), ""),
    (Boundary.exposed(Exposure { ..exposure(0.0), fluid: schedule }), ".fluid"),
    (Boundary.exposed(Exposure { ..exposure(0.0), seen: schedule }), ".seen"),
  )

  each(
    (Problem { ..plain, layers: [layer, Layer { ..layer, initial }] }, "layers[1].initial"),
    (
      Problem {
        ..plain,
        layers: [Layer { ..layer, material: Material { ..layer.material, melting } }],
      },
      "layers[0].material.melting.point",
    ),
    (Problem { ..plain, inner: boundary }, "inner{part}{point}"),
    (
      Problem { ..plain, changes: [Change { time: 5.0, side: :outer, boundary }] },
      "changes[0].boundary{part}{point}",
    ),
  )
}

fn slab(scale: TemperatureScale, emissivity: F64) -> Problem {
  Problem { layers: [unit_layer(1.0, 2)], outer: :exposed(exposure(emissivity)), scale }
}

fn any_scale() -> (TemperatureScale, F64) {
  each((TemperatureScale.kelvin, 0.0), (TemperatureScale.celsius, -273.15))
}

test "any temperature below absolute zero is refused by its field" {
  (scale, zero) = any_scale()
  (problem, field) = giving(zero - 1e-9, slab(scale, 1.0))
  expect solve(problem, [1.0]) fails :invalid(found, :temperature) and found == field
}

test "absolute zero itself is allowed, and so is anything where nothing radiates" {
  (scale, zero) = any_scale()
  (value, emissivity) = each((zero, 1.0), (zero - 100.0, 0.0))
  expect solve(giving(value, slab(scale, emissivity)).0, [10.0], steps: :fixed(2.0)) succeeds
}

test "a threshold is a temperature too, unless it's a melted share" {
  problem = slab(:kelvin, 1.0)
  allowed: List<Threshold> = [:falls_to(:mean(0), 0.0), :falls_to(:melted(0), -1.0)]
  expect solve(problem, [1.0], allowed) succeeds
  expect solve(problem, [1.0], [:falls_to(:mean(0), -1.0)]) fails :invalid(
    "thresholds[0]",
    :temperature,
  )
}

test "a flux fails the run as soon as it drags a radiating face below absolute zero" {
  drain = Schedule.constant(-1e3)
  drained = Boundary.exposed(Exposure { ..exposure(1.0), absorbed: drain })
  problem = Problem {
    ..slab(:kelvin, 0.0),
    changes: [Change { time: 2.0, side: each(Side.all), boundary: drained }],
  }

  expect solve(problem, [2.0]) succeeds
  expect solve(problem, [3.0]) fails :below_absolute_zero(time) and time == 2.0
  expect solve(Problem { ..problem, outer: drained }, [0.0]) fails :below_absolute_zero(time)
    and time == 0.0
}

test "either face of a gap fails the run, and a face that doesn't radiate may go below" {
  (layer, sink) = (unit_layer(1.0, 2), Layer { ..unit_layer(1.0, 2), source: :constant(-1.0) })
  (first, second) = each((sink, layer), (layer, sink))
  apart = Layer { ..second, contact_resistance: 1e6 }
  gap = Problem { layers: [first, Layer { ..apart, contact_emissivity: 1.0 }], scale: :kelvin }
  expect solve(gap, [2.0], steps: :fixed(0.3)) fails :below_absolute_zero(time) and 0.9 < time < 1.3

  wall = Problem {
    ..slab(:kelvin, 1.0),
    layers: [sink, Layer { ..layer, contact_resistance: 1e6 }],
  }

  expect solve(wall, [2.0]).profiles[0].values[0] < -0.9
}

test "a dip below absolute zero isn't forgiven because the step ends above it" {
  pulse = Layer { ..unit_layer(1.0, 2), source: :linear([(0.0, -8.0), (2.0, 12.0)]) }
  problem = Problem { ..slab(:kelvin, 1.0), layers: [pulse] }
  expect solve(problem, [2.0], steps: :fixed(2.0)) fails :below_absolute_zero(time) and time == 1.0
}
