// Compares the solver with solutions that are known in closed form.

import diffusion { Layer, Problem, Shape, Spacing, solve }
import math { pi }
import ../src/samples { material_of, unit_layer }

// The first zeros of the Bessel function J0, each with the value of J1 there.
const bessel_zeros = [
  (2.404825557695773, 0.5191474972894669),
  (5.520078110286311, -0.3402648065583681),
  (8.653727912911013, 0.2714522999283819),
]

// The middle of a unit body that began at 1, and whose surface is held at 0. It's for times from
// 0.1.
fn quenched_middle(shape: Shape, time: F64) -> F64 {
  var total = 0.0
  for n, (zero, j1) in bessel_zeros {
    sign = (-1.0).powi(n)
    (weight, root) = match shape {
      :slab => (2.0 * sign / ((F64(n) + 0.5) * pi), (F64(n) + 0.5) * pi)
      :cylinder => (2.0 / (zero * j1), zero)
      :sphere => (2.0 * sign, F64(n + 1) * pi)
    }

    total += weight * (-root * root * time).exp()
  }

  total
}

fn quench(shape: Shape, cells: Int, spacing: Spacing = :graded) -> Problem {
  Problem {
    shape,
    layers: [Layer { ..unit_layer(1.0, cells), spacing }],
    outer: :held(:constant(0.0)),
  }
}

test "a quenched body's middle follows the series" {
  shape = each(Shape.all)
  for profile in solve(quench(shape, 100), [0.1, 0.2, 0.5], steps: :fixed(0.001)).profiles {
    expect profile.faces[0].inner.is_near(quenched_middle(shape, profile.time), 1e-4)
  }
}

fn middle_at(problem: Problem, time: F64, step: F64) -> F64 {
  solve(problem, [time], steps: :fixed(step)).profiles[0].faces[0].inner
}

test "halving the cells quarters their error" {
  shape = each(Shape.all)

  // It takes more graded cells to follow the curve of their widths.
  (spacing, coarse) = each((Spacing.equal, 20), (Spacing.graded, 50))
  errors = [coarse, 2 * coarse].map(
    cells => middle_at(quench(shape, cells, spacing), 0.2, 1e-4) - quenched_middle(shape, 0.2)
  )
  expect (errors[0] / errors[1]).is_near(4.0, 0.2)
}

test "halving the steps quarters their error" {
  problem = quench(each(Shape.all), 20)
  errors = [2e-3, 1e-3].map(step => middle_at(problem, 0.3, step) - middle_at(problem, 0.3, 5e-5))
  expect (errors[0] / errors[1]).is_near(4.0, 0.2)
}

test "a loaded cable settles at the textbook temperatures" {
  core = Layer { ..unit_layer(), source: :constant(8.0) }
  sheath = Layer {
    ..unit_layer(cells: 3),
    thickness: 9.0,
    material: material_of(0.5),
    contact_resistance: 0.25,
  }

  cable = Problem {
    shape: :cylinder,
    layers: [core, sheath],
    outer: :convective(2.0, :constant(20.0)),
  }

  profile = solve(cable, [1e6], steps: :fixed(1e4)).profiles[0]

  power = 8.0 * pi
  surface = 20.0 + power / (2.0 * pi * 10.0 * 2.0)
  under_sheath = surface + power * 10.0.ln() / (2.0 * pi * 0.5)
  expect profile.flows[0] == 0.0 and profile.flows[2].is_near(power, 1e-9)
  expect profile.faces[1].outer.is_near(surface, 1e-9)
  expect profile.faces[1].inner.is_near(under_sheath, 1e-9)
  expect profile.faces[0].outer.is_near(under_sheath + 1.0, 1e-9)
  expect profile.faces[0].inner.is_near(under_sheath + 1.0 + 2.0, 1e-9)
}

test "the middle of a slab lags behind a steady ramp" {
  problem = Problem { layers: [unit_layer()], outer: :held(:linear([(0.0, 0.0), (100.0, 200.0)])) }
  expect solve(problem, [50.0], steps: :fixed(0.5)).profiles[0].faces[0].inner.is_near(99.0, 1e-6)
}

test "a solute is shared between two media by their partition" {
  layers = [
    Layer { ..unit_layer(8.0), material: diffusion.Material.for_solute(1.0) },
    Layer { ..unit_layer(0.0), material: diffusion.Material.for_solute(0.1, partition: 3.0) },
  ]
  profile = solve(Problem { layers }, [1e3], steps: :fixed(5.0)).profiles[0]
  expect profile.values.all(value => value.is_near(2.0, 1e-9))
}
