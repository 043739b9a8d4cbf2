# Reviews

Bugs 1, 2, 4, 5 and 6 below have since been fixed, and their cases are in tests/. For bug 3, README.md
now makes a narrower promise. The named gaps still stand.

## 2027-01-08, of commit 02e1283

Four bugs. None needs a repeating schedule, and the ticket's six cases pass.

I called the package from a separate program. Besides cases by hand, I ran over 30,000 generated
problems, most of real materials, with every shape and boundary, melting, gaps, cycles and late
times. Some were only checked for failures and stalls. The others were compared with tighter steps,
more cells, their mirror images, the law at a gap, the range of their surroundings, or a dense record
of their peaks. That showed bug 1, and otherwise only the errors that steps and cells are said to have.

Below, cells and steps are the defaults, a side is insulated unless it's given, and materials are
conductivity, density and specific heat. Steel is 45, 7850, 480.

### Bugs, worst first

**1. A radiating body that settles at 0 °C all but hangs the run.**
- Input: a window, in Celsius. It's two layers of 0.004 m of glass (1, 2500, 750) at 20, and the second
  has a `contact_resistance` of 0.17 and a `contact_emissivity` of 0.8. The inner side has a film of 8
  to air at 0, and the outer a film of 25 to air at 0. Ask for a profile every hour until 720 h.
- Right: it's at 0 all through, in a fraction of a second. The same problem in kelvin takes 0.1 s and
  1,247 steps, and README.md says that a settled body costs little.
- Seen: no answer after 7 minutes, even with `max_steps: 5000`. Until 240 h takes 0.05 s, and until
  288 h hadn't ended after 150 s.
- Exposed surfaces and fixed steps do it too. Of 600 ordinary plates and walls with surroundings at
  0 °C, and 365 to 1,440 profiles or fixed steps, 251 were still running when I stopped them at 2 s.

**2. Heated ice behind a vacuum reaches its melting point at time 0, or never.**
- Input: 0.02 m of ice at -18 (2.2, 1000, 2100, melting at 0 with 334,000, to a liquid of 0.56 and
  4200), with a source of 100,000. Outside it is 0.001 m of steel at -18, with a `contact_resistance`
  of 1e30, which is README.md's vacuum, and no emissivity. Ask for `:rises_to(:at(0.0), 0.0)` by 5000 s.
- Right: 378 s, which is 18 × 1000 × 2100 / 100,000. A `contact_emissivity` of 1e-6 gives that.
- Seen: 0, though the profile at time 0 reads -18. A resistance of 1e12 does the same.
- In place of the source, let a flux of 2000 into the inner surface from 100 s on. Then
  `:rises_to(:at(0.01), 0.0)` should be 2454 s. It's none, though that probe reads 144 at 10,000 s.
  Both break rule 5 of NOTES.md.

**3. A coated surface crosses its threshold up to half too early.**
- Input: 0.00002 m of aluminum (237, 2700, 900) and then 0.3 m of wood (0.12, 500, 1500), all at 20,
  with a flux of 40,000 into the inner surface. Ask for `:rises_to(:inner_face(0), 100.0)`.
- Right: 0.430 s within 5%, by rule 7, since heat has soaked right through the surface's layer. That's
  the exact solution by Laplace transform, and 3,000 cells a layer agree.
- Seen: 0.251 s, with no warning.
- 0.001 m of steel on 10 m of soil (2, 1800, 1100), at 20 under a flux of 800, rises to 23 at 33.8 s,
  for 64.6. 0.0001 m of paint (0.2, 1200, 1500) on 0.5 m of concrete (1.4, 2300, 880), at 20 with a
  film of 50 to gas at 800, rises to 55 at 0.514 s, for 0.633.
- In each, heat hasn't yet soaked in a 150th of the layer behind. The rule doesn't ask for that.

**4. Beside a vacuum, a radiating face goes far below absolute zero, and the run succeeds.**
- Input: in kelvin, 0.01 m of steel at 300 with a source of -500,000. Outside it is 0.001 m of steel at
  300, with a `contact_resistance` of 1e30 and no emissivity. The inner surface is exposed, with no
  film and an emissivity of 0.9, and sees 300. Ask for a profile at 10,000 s.
- Right: `:below_absolute_zero` at about 2420 s, by rule 11. A `contact_emissivity` of 1e-6 gives that.
- Seen: a solution, with the exposed face at -922 K.

### Named gaps, for the owner to decide

- **Decimal times can land on the wrong side of a cycle's jump,** in some cycles and not in others. Take
  0.01 m of steel at 20, with its outer surface held at repeating steps.
  - With (0, 100), (0.15, 20) and a period of 0.3, profiles at 0.3, 0.6 and 1.2 s show that surface at
    20, with about 0.5 MW/m² flowing out. Those at 0.9, 1.8 and 2.7 s show 100, with 484 MW/m² flowing in.
  - With (0, 20), (0.05, 100) and a period of 0.1, in a `Change` at 0.4 s, the surface rises to 90 at
    0.45 s. In a `Change` at 0.3 s it does so at once, where a user would expect 0.35 s.
- **Rounding decides a threshold that's exactly on a plateau.** The ticket's case 3 has a mean of 30
  from 1200 s on, but `:rises_to(:mean(0), 30.0)` gives 4200 s, when the next pulse begins.
- **A surface that melts before it crosses** is still a third early, as README.md says: 11.9 s for 18.5.
- **The stall in a melting sphere,** which an earlier session left open, is still there. One case took
  2.7 million steps and 20 s. I only saw it with made-up materials, so I don't count it.

These gaps showed no harm: a brief peak with adaptive steps (one that passed its threshold by 0.001 was
found), a held foil's flow one rounding after another time, and refusing a nanosecond's pulse after a year.

## 2027-01-08, a second review, of commit 5cf7786

Two more bugs. The code hasn't changed, so the four above still stand.

I called the package from a separate program, and looked where the first review didn't: layers that
start at different values, reported flows, solutes, `:linear`, `:per_cell` and `:melting` starts, layers
of one to three cells, and size. I ran 5,000 generated problems with values exactly at 0 or at a melting
point, none of which radiated. None failed or stalled. I compared about 1,000 that melt with the same
problem shifted by 273.15, and about 2,700 with a tolerance of 1e-7. The differences that I followed up
were traces beside the range of values, slivers of a front, or a grazed threshold. Both bugs came from
cases by hand. The conventions below are the first review's.

### Bugs, worst first

**5. Two layers that start at different temperatures cross, at time 0, a threshold that they never reach.**
- Input: a hand on hot wood. It's 0.02 m of skin (0.37, 1100, 3400) at 33, and then 0.005 m of wood
  (0.12, 500, 1500) at 80. Ask for `:rises_to(:outer_face(0), 48.0)` by 60 s.
- Right: none. Two bodies in contact meet at the mean of their temperatures, weighted by
  √(conductivity × density × specific heat). That's 42.55, and it only falls from there. The package's
  own profile at 1 s reads 42.60.
- Seen: 0, and the profile at time 0 has that face at 59.5. `:highest(0)` does the same. Both are
  unchanged with 100 or 5,000 cells a layer and with tighter steps, so README.md's check confirms the
  wrong answer. This breaks rule 5 of NOTES.md. Rule 7's exception is for a surface, and not an interface.
- It also hides a real crossing. With the wood's outer surface held at 80, the skin rises to 44 at
  112 s, going by dense profiles. The crossing is 0.
- 0.05 m of ice at -18 (as in bug 2) against 0.01 m of steel at 2 never gets above -0.83, but
  `:rises_to(:highest(0), 0.0)` is 0. 0.2 m of steel at 20 against 0.01 m of steel at 100 meets at 60, but
  reads 96.2 and rises to 90 at 0. A solute does it too, reading 0.5 for 0.09.

**6. While a source or a flux ramps, a profile's flow can be a quarter short, or go the wrong way.**
- Input: a heated panel. It's 0.1 m of foam (0.03, 30, 1400) that starts at `:linear(-10.0, 20.0)`, and
  then 0.001 m of aluminum (237, 2700, 900) at 20. The inner surface is held at -10, and the outer at 20.
  The aluminum's source has straight lines through (0, 0) and (3600, 200,000). Ask for a profile at 3600 s.
- Right: 191 W/m² flows out of the outer surface. The source makes 200, the foam takes 9, and the
  aluminum stores next to nothing. A tolerance of 1e-9 gives that.
- Seen: 141, with no warning. It's still 141 with twice the cells and a tenth of the tolerance, so
  README.md's check confirms this one too.
- With the ramp going down from 200,000 to 0, it's 41 outward, where 9 inward is right.
- 0.005 m of steel starts at 800, with its outer surface held at 20. The flux into its inner surface has
  straight lines through (600, 0) and (4200, 1000). At 4200 s, 1000 flows in and 833 out, for 999.7. Starting
  at 20 gives 999.7, though the quench was over within a minute.
- A film of 5000 in place of a held surface does it too. The temperatures are within their tolerance,
  and the ledger's net heat is right. README.md only warns of ramps with fixed steps.

### Named gaps, for the owner to decide

- **A brief flash crosses a threshold that it never reaches.** README.md says that an early crossing may be
  too early, but not that it may be invented. 0.3 m of wood at 20 gets a flux of 1,000,000 from 1 s to
  1.001 s. Its surface peaks at 139, but reads 1881 and rises to 300 at 1 s. So it does with 100 and 200 cells.
- **A brief pulse loosens the steps for the rest of the run,** since the tolerance is a share of the range
  so far. 0.2 m of concrete at 20 takes 100,000 J/m² in 1 ms. At 600 s its surface has risen by 1.444,
  for 1.368. If the pulse takes 1 µs, it's 1.715.
- **A `:linear` start's own end values aren't met at time 0.** For 0.1 m of concrete at
  `:linear(100.0, 20.0)`, `:rises_to(:highest(0), 100.0)` is none, since that face reads 99.94.
- **Long fixed steps through many melting cells are slow,** as README.md warns. 1 m of water at 4 in
  20,000 cells, freezing for ten steps of a week, hadn't ended after 100 s.

These showed no harm: a drained solute's crossing down to 1e-13 of its start, a settled ledger at 1e20 s,
20 million fixed steps, 20,000 thresholds (11 s), 10,000 layers, a year of hourly `Change`s, a year of
freezing and thawing, carrying on a run by `:per_cell`, and cutting a freezing layer in two.
