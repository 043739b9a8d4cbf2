// Compares melting fronts with Neumann's solution, and with the limit of a very large latent heat.

import diffusion { Boundary, Layer, Material, Problem, Shape, Steps, solve }
import math { pi }
import ../src/samples { are_near, ice, material_of, melting_at, sheet, unit_layer }
import ./helpers/drawn { Count, DrawnMelting, DrawnSteps, Power, Tick }

// A phase's conductivity and diffusivity, and how far it's driven from the melting point.
data Region { conductivity: F64, diffusivity: F64, degrees: F64 }

fn solid(degrees: F64) -> Region {
  Region { conductivity: 2.2, diffusivity: 2.2 / 2.1e6, degrees }
}

fn water(degrees: F64) -> Region {
  Region { conductivity: 0.56, diffusivity: 0.56 / 4.2e6, degrees }
}

// The depth of the front between a phase that grows from the surface and one that goes on forever.
fn neumann_depth(near: Region, far: Region, time: F64) -> F64 {
  var low = 0.0, high = 1e-3
  for _ in 0..60 {
    pace = (low + high) / 2.0
    (a, b) = (pace / near.diffusivity.sqrt(), pace / far.diffusivity.sqrt())
    arriving =
      near.conductivity * near.degrees * (-a * a).exp() / (a.erf() * (pi * near.diffusivity).sqrt())
    leaving =
      far.conductivity * far.degrees * (-b * b).exp() / (b.erfc() * (pi * far.diffusivity).sqrt())
    if arriving - leaving > 334e6 * pace { low = pace } else { high = pace }
  }

  2.0 * low * time.sqrt()
}

test "a pond freezes, and ice thaws, as Neumann says" {
  (surface, start, near, far) = each(
    (-20.0, 4.0, solid(20.0), water(4.0)),
    (40.0, -10.0, water(40.0), solid(10.0)),
    (40.0, 0.0, water(40.0), solid(0.0)),
  )
  top = Layer { ..sheet(ice, 0.1, start), cells: 100 }
  problem = Problem {
    layers: [top, Layer { ..top, thickness: 1.0 }],
    inner: :held(:constant(surface)),
  }

  steps = each(Steps.adaptive(1e-3), Steps.fixed(600.0))
  for profile in solve(problem, [2e4, 4e4], steps: steps).profiles {
    expect profile.fronts.size == 1 and profile.fronts[0].layer == 0
    expect profile.fronts[0].position.is_near(neumann_depth(near, far, profile.time), 2e-4)
  }
}

fn slow_melter() -> Layer {
  melting = melting_at(0.0, latent_heat: 1e4)
  Layer {
    ..unit_layer(),
    material: Material { conductivity: 3.0, density: 1.0, specific_heat: 1.0, melting },
  }
}

test "a ball melts inward at the pace of steady conduction" {
  problem = Problem { shape: :sphere, layers: [slow_melter()], outer: :held(:constant(1.0)) }
  radius = 0.51
  time = 1e4 * (1.0 / 6.0 - radius.powi(2) / 2.0 + radius.powi(3) / 3.0)
  fronts = solve(problem, [time]).profiles[0].fronts
  expect fronts.size == 1 and fronts[0].position.is_near(radius, 1e-3)
}

test "a slab that's warmed on both sides has two fronts" {
  problem = Problem {
    layers: [slow_melter()],
    inner: :flux(:constant(1.0)),
    outer: :flux(:constant(2.0)),
  }

  fronts = solve(problem, [1100.0]).profiles[0].fronts
  expect fronts.size == 2
  expect fronts[0].position.is_near(0.11, 1e-4) and fronts[1].position.is_near(0.78, 1e-4)
}

test "a front can lie between two cells, and slush has none" {
  sharp = Layer { ..slow_melter(), cells: 2, initial: :per_cell([1.0, -1.0]) }
  expect solve(Problem { layers: [sharp] }, [0.0]).profiles[0].fronts.map(front => front.position)
    == [0.5]
  slush = Layer { ..slow_melter(), source: :constant(7.0) }
  expect solve(Problem { layers: [slush, slush] }, [100.0]).profiles[0].fronts.is_empty()
}

test "a front is still there when the ice and the water have both settled at 0" {
  problem = Problem {
    layers: [sheet(ice, 0.1, 0.0)],
    inner: :flux(:steps([(0.0, 1000.0), (10_354.0, 0.0)])),
  }

  fronts = solve(problem, [1e6]).profiles[0].fronts
  expect fronts.size == 1 and fronts[0].position.is_near(0.031, 1e-9)
}

test "two fronts are both there until they meet" {
  flux = Boundary.flux(:constant(1.0))
  problem = Problem { layers: [Layer { ..slow_melter(), cells: 5 }], inner: flux, outer: flux }
  fronts = solve(problem, [4500.0]).profiles[0].fronts
  expect are_near(fronts.map(front => front.position), [0.45, 0.55], 1e-4)
}

test "fronts enclose what's left, when each side has melted or frozen a part and then rested" (
  shape: Shape,
  drawn: DrawnMelting,
  cells: Count,
  parts: (Tick, Tick),
) {
  melting = drawn.build()
  (start, sign) = each((0.0, 1.0), (1.0, -1.0))
  material = Material { ..material_of(1.0), melting }

  // With fewer cells, a sphere's last two could both be partly melted, which is just how slush
  // looks.
  layer = Layer { thickness: 1.0, material, initial: :melting(start), cells: 8 + cells }
  whole = shape.volume(1.0, 2.0)
  volumes = [parts.0, parts.1].map(part => whole * (F64(part) + 0.1) / 18.0)
  heats = volumes.map(volume => sign * volume * material.density * melting.latent_heat)
  problem = Problem {
    shape,
    inner_position: 1.0,
    layers: [layer],
    inner: :flux(:steps([(0.0, heats[0] / shape.area(1.0)), (1.0, 0.0)])),
    outer: :flux(:steps([(0.0, heats[1] / shape.area(2.0)), (1.0, 0.0)])),
  }

  for profile in solve(problem, [0.5, 2.0, 1e9]).profiles {
    expect profile.fronts.size == 2
    left = whole * (1.0 - (profile.measure(:melted(0)) - start).abs())
    expect shape.volume(profile.fronts[0].position, profile.fronts[1].position).is_near(left, 1e-6)
  }
}

test "a layer that's warmed or cooled on one side has one front, until it's all changed" (
  shape: Shape,
  drawn: DrawnMelting,
  cells: Count,
  film: Power,
  distance: Tick,
  steps: DrawnSteps,
) {
  (melting, sign) = (drawn.build(), each(1.0, -1.0))
  layer = Layer {
    ..unit_layer(melting.point - sign * F64(distance), 3 * cells),
    material: Material { ..material_of(1.0), melting },
  }

  outer = Boundary.convective(10.0.powi(film), :constant(melting.point + sign))
  times = List.filled_by(12, i => 0.01 * 2.0.powi(i))
  for profile in solve(
    Problem { shape, layers: [layer], outer },
    times,
    steps: steps.build(),
  ).profiles {
    expect profile.fronts.size == if 0.0 < profile.measure(:melted(0)) < 1.0 { 1 } else { 0 }
  }
}
