// A ledger can balance and still be wrong, since heat that passes through the body is on both sides
// of it. These check the totals themselves.

import diffusion { Layer, Ledger, Material, Problem, Profile, Steps, solve }
import ./drawn { DrawnProblem, Level, Power }

// It passes 5.917 W/(m² K) to a room at 20 °C, and lags the air outside by 265 s.
fn window(dawn: F64, dusk: F64) -> Problem {
  glass = Material { conductivity: 1.0, density: 2500.0, specific_heat: 840.0 }
  Problem {
    layers: [Layer { thickness: 0.004, material: glass, initial: :uniform(20.0) }],
    inner: :convective(8.0, :constant(20.0)),
    outer: :convective(25.0, :linear([(0.0, dawn), (43_200.0, dusk)])),
  }
}

test "a window passes the right heat on a day that warms steadily" {
  steps = Steps.adaptive(each(1e-4, 1e-6))
  ledger = solve(window(20.0, 40.0), [43_200.0], steps: steps).profiles[0].ledger
  expect ledger.inner().lost.is_near(2.525e6, 1e3)
}

test "a window's morning loss and afternoon gain don't cancel" {
  steps = Steps.adaptive(each(1e-4, 1e-6))
  room_side = solve(window(0.0, 40.0), [43_200.0], steps: steps).profiles[0].ledger.inner()
  expect room_side.gained.is_near(1.278e6, 1e3)
  expect room_side.lost.is_near(1.247e6, 1e3)
}

// A wall at rest, whose weather then drifts one way and another, over a moment or an age.
data DrawnSeason {
  wall: DrawnProblem,
  films: (Power, Power),
  weather: (Level, Level),
  length: Power,
}

fn DrawnSeason.end(self) -> F64 { 1e3.powi(@length + 1) }

fn DrawnSeason.build(self) -> Problem {
  weather = [(0.0, 0.0), (@end() / 4.0, F64(@weather.0)), (@end(), F64(@weather.1))]
  layers = @wall.build(is_passive: true).layers
  Problem {
    shape: @wall.shape,
    inner_position: 1.0,
    layers: layers.map(layer => Layer { ..layer, initial: :uniform(0.0) }),
    inner: :convective(10.0.powi(@films.0), :constant(0.0)),
    outer: :convective(10.0.powi(@films.1), :linear(weather)),
  }
}

// So many profiles leave no room for a long step.
fn DrawnSeason.watched_closely(self) -> List<Profile> {
  solve(@build(), List.filled_by(401, i => @end() * F64(i) / 400.0)).profiles
}

// In still weather, all that's exchanged is rounding.
fn allowed_error(ledger: Ledger) -> F64 {
  3e-3 * [ledger.inner(), ledger.outer()].sum(tally => tally.gained + tally.lost) + ledger.tolerance
}

test "the heat through each surface is what a closely watched run finds" (season: DrawnSeason) {
  found = solve(season.build(), [season.end()]).profiles[0].ledger
  expected = season.watched_closely()[400].ledger
  allowed = allowed_error(expected)
  for i, account in found.layers {
    expect account.inner.net().is_near(expected.layers[i].inner.net(), allowed)
    expect account.outer.net().is_near(expected.layers[i].outer.net(), allowed)
  }
}
