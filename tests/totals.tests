// A ledger can balance and still be wrong, since heat that passes through the body is on both sides
// of it. These check the totals themselves.

import diffusion {
  Boundary, Exposure, Layer, Ledger, Material, Problem, Profile, Schedule, Steps, Tally, solve,
}
import ../src/samples { glass, sheet, steel, unit_layer }
import ./helpers/drawn { DrawnProblem, Level, Power }
import ./helpers/drawn_radiant { DrawnRadiant }

// It passes 5.917 W/(m² K) to a room at 20 °C, and lags the air outside by 265 s.
fn window(dawn: F64, dusk: F64) -> Problem {
  Problem {
    layers: [sheet(Material { ..glass, specific_heat: 840.0 }, 0.004, 20.0)],
    inner: :convective(8.0, :constant(20.0)),
    outer: :convective(25.0, :linear([(0.0, dawn), (43_200.0, dusk)])),
  }
}

test "a window passes the right heat on a day that warms steadily" {
  steps = Steps.adaptive(each(1e-4, 1e-6))
  ledger = solve(window(20.0, 40.0), [43_200.0], steps: steps).profiles[0].ledger
  expect ledger.inner().lost.is_near(2.525e6, 1e3)
}

test "a window's morning loss and afternoon gain don't cancel" {
  steps = Steps.adaptive(each(1e-4, 1e-6))
  room_side = solve(window(0.0, 40.0), [43_200.0], steps: steps).profiles[0].ledger.inner()
  expect room_side.gained.is_near(1.278e6, 1e3)
  expect room_side.lost.is_near(1.247e6, 1e3)
}

// A wall at rest, whose weather then drifts one way and another, over a moment or an age.
data DrawnSeason {
  wall: DrawnProblem,
  films: (Power, Power),
  weather: (Level, Level),
  length: Power,
}

fn DrawnSeason.end(self) -> F64 { 1e3.powi(@length + 1) }

fn DrawnSeason.build(self) -> Problem {
  weather = [(0.0, 0.0), (@end() / 4.0, F64(@weather.0)), (@end(), F64(@weather.1))]
  layers = @wall.build(is_passive: true).layers
  Problem {
    shape: @wall.shape,
    inner_position: 1.0,
    layers: layers.map(layer => Layer { ..layer, initial: :uniform(0.0) }),
    inner: :convective(10.0.powi(@films.0), :constant(0.0)),
    outer: :convective(10.0.powi(@films.1), :linear(weather)),
  }
}

// So many profiles leave no room for a long step.
fn DrawnSeason.watched_closely(self) -> List<Profile> {
  solve(@build(), List.filled_by(401, i => @end() * F64(i) / 400.0)).profiles
}

// In still weather, all that's exchanged is rounding.
fn allowed_error(ledger: Ledger) -> F64 {
  3e-3 * [ledger.inner(), ledger.outer()].sum(tally => tally.gained + tally.lost) + ledger.tolerance
}

test "the heat through each surface is what a closely watched run finds" (season: DrawnSeason) {
  found = solve(season.build(), [season.end()]).profiles[0].ledger
  expected = season.watched_closely()[400].ledger
  allowed = allowed_error(expected)
  for i, account in found.layers {
    expect account.inner.net().is_near(expected.layers[i].inner.net(), allowed)
    expect account.outer.net().is_near(expected.layers[i].outer.net(), allowed)
  }
}

test "each gain and each loss is what a closely watched run adds up to" (season: DrawnSeason) {
  found = solve(season.build(), [season.end()]).profiles[0].ledger
  ledgers = season.watched_closely().map(profile => profile.ledger)
  for i, tally in tallies_of(found) {
    var gained = 0.0, lost = 0.0
    for n in 1..ledgers.size {
      heat = tallies_of(ledgers[n])[i].net() - tallies_of(ledgers[n - 1])[i].net()
      gained += max(heat, 0.0)
      lost += max(-heat, 0.0)
    }

    expect tally.gained.is_near(gained, allowed_error(ledgers[400]))
    expect tally.lost.is_near(lost, allowed_error(ledgers[400]))
  }
}

fn tallies_of(ledger: Ledger) -> List<Tally> {
  ledger.layers.flat_map(account => [account.inner, account.outer, account.source])
}

test "a flux or a source that turns round is split exactly, however long the steps" {
  (from, to) = each((3.0, -1.0), (-1.0, 3.0), (1.0, -1.0), (0.1, -5.0), (-5.0, 0.1))
  ramp = Schedule.linear([(0.0, from), ((to - from).abs(), to)])
  problem = Problem {
    layers: [Layer { ..unit_layer(cells: 3), source: ramp }],
    inner: :flux(ramp),
    outer: :flux(ramp),
  }

  steps = Steps.fixed(each(0.7, 100.0))
  for tally in tallies_of(solve(problem, [(to - from).abs()], steps: steps).profiles[0].ledger) {
    expect tally.gained.is_near(max(from, to).powi(2) / 2.0, 1e-12)
    expect tally.lost.is_near(min(from, to).powi(2) / 2.0, 1e-12)
  }
}

test "a flow that only dies away isn't said to turn round" {
  problem = Problem { layers: [sheet(steel, 0.05, 850.0)], outer: :held(:constant(30.0)) }
  steps = each(Steps.adaptive(1e-4), Steps.fixed(100.0), Steps.fixed(1000.0))
  expect solve(problem, [1000.0], steps: steps).profiles[0].ledger.outer().gained == 0.0
}

// The foil keeps up with any ramp, so its cells show no error however long the step.
test "a foil radiates the area under the fourth power, whichever side of it ramps" {
  ramp = Schedule.linear([(0.0, 300.0), (1e6, 1300.0)])
  (still, fixed) = (Schedule.constant(300.0), Boundary.held(:constant(300.0)))
  foil = Layer { ..sheet(steel, 1e-7, 300.0), cells: 3 }
  exposed = Exposure { coefficient: 0.0, fluid: still, emissivity: 1.0, seen: still }
  behind = Layer { ..foil, contact_resistance: 1.0, contact_emissivity: 1.0 }
  (layers, inner, outer, sign) = each(
    ([foil][..], Boundary.held(ramp), Boundary.exposed(exposed), 1.0),
    (
      [foil][..],
      Boundary.held(:steps([(0.0, 1300.0), (1e-9, 300.0)])),
      Boundary.exposed(Exposure { ..exposed, seen: ramp }),
      -1.0,
    ),
    ([foil, behind][..], Boundary.held(ramp), fixed, 1.0),
  )

  ledger = solve(Problem { layers, inner, outer, scale: :kelvin }, [1e6]).profiles[0].ledger
  expected = 5.670374419e-8 * 1e6 * ((1300.0.powi(5) - 300.0.powi(5)) / 5000.0 - 300.0.powi(4))
  expect (sign * ledger.radiated[1] / expected).is_near(1.0, 1e-3)
}

test "the heat that's radiated is what a closely watched run finds" (
  drawn: DrawnRadiant,
  weather: (Level, Level),
  film: Power?,
  is_sky_still: Bool,
  length: Power,
) {
  (end, rest) = (1e3.powi(length + 1), drawn.temperature(-2.0))
  ramp = Schedule.linear([
    (0.0, rest),
    (end / 4.0, drawn.temperature(F64(weather.0))),
    (end, drawn.temperature(F64(weather.1))),
  ])
  problem = Problem {
    shape: drawn.plain.shape,
    inner_position: 1.0,
    layers: drawn.build(is_passive: true).layers
      .map(layer => Layer { ..layer, initial: :uniform(rest) }),
    inner: :held(:constant(rest)),
    outer: :exposed(Exposure {
      coefficient: film.map(power => 100.0.powi(power)) else 0.0,
      fluid: ramp,
      emissivity: 1.0,
      seen: if is_sky_still { :constant(rest) } else { ramp },
    }),
    scale: drawn.scale,
  }

  found = solve(problem, [end]).profiles[0].ledger
  ledgers = solve(problem, List.filled_by(401, i => end * F64(i) / 400.0)).profiles
    .map(profile => profile.ledger)
  expected = ledgers[400]
  var radiated = 0.0
  for n in 1..ledgers.size {
    for i, heat in ledgers[n].radiated { radiated += (heat - ledgers[n - 1].radiated[i]).abs() }
  }

  for i, heat in found.radiated {
    expect heat.is_near(expected.radiated[i], allowed_error(expected) + 3e-3 * radiated)
  }

  expect found.outer().net().is_near(expected.outer().net(), allowed_error(expected))
}
