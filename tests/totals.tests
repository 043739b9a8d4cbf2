// A ledger can balance and still be wrong, since heat that passes through the body is on both sides
// of it. These check the totals themselves.

import diffusion { Layer, Material, Problem, Steps, solve }

// It passes 5.917 W/(m² K) to a room at 20 °C, and lags the air outside by 265 s.
fn window(dawn: F64, dusk: F64) -> Problem {
  glass = Material { conductivity: 1.0, density: 2500.0, specific_heat: 840.0 }
  Problem {
    layers: [Layer { thickness: 0.004, material: glass, initial: :uniform(20.0) }],
    inner: :convective(8.0, :constant(20.0)),
    outer: :convective(25.0, :linear([(0.0, dawn), (43_200.0, dusk)])),
  }
}

test "a window passes the right heat on a day that warms steadily" {
  steps = Steps.adaptive(each(1e-4, 1e-6))
  ledger = solve(window(20.0, 40.0), [43_200.0], steps: steps).profiles[0].ledger
  expect ledger.inner().lost.is_near(2.525e6, 1e3)
}
