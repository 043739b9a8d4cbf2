# Reviews

## 2027-01-08, of commit 02e1283

Four bugs. None needs a repeating schedule, and the ticket's six cases pass.

I called the package from a separate program. Besides cases by hand, I ran over 30,000 generated
problems, most of real materials, with every shape and boundary, melting, gaps, cycles and late
times. Some were only checked for failures and stalls. The others were compared with tighter steps,
more cells, their mirror images, the law at a gap, the range of their surroundings, or a dense record
of their peaks. That showed bug 1, and otherwise only the errors that steps and cells are said to have.

Below, cells and steps are the defaults, a side is insulated unless it's given, and materials are
conductivity, density and specific heat. Steel is 45, 7850, 480.

### Bugs, worst first

**1. A radiating body that settles at 0 °C all but hangs the run.**
- Input: a window, in Celsius. It's two layers of 0.004 m of glass (1, 2500, 750) at 20, and the second
  has a `contact_resistance` of 0.17 and a `contact_emissivity` of 0.8. The inner side has a film of 8
  to air at 0, and the outer a film of 25 to air at 0. Ask for a profile every hour until 720 h.
- Right: it's at 0 all through, in a fraction of a second. The same problem in kelvin takes 0.1 s and
  1,247 steps, and README.md says that a settled body costs little.
- Seen: no answer after 7 minutes, even with `max_steps: 5000`. Until 240 h takes 0.05 s, and until
  288 h hadn't ended after 150 s.
- Exposed surfaces and fixed steps do it too. Of 600 ordinary plates and walls with surroundings at
  0 °C, and 365 to 1,440 profiles or fixed steps, 251 were still running when I stopped them at 2 s.

**2. Heated ice behind a vacuum reaches its melting point at time 0, or never.**
- Input: 0.02 m of ice at -18 (2.2, 1000, 2100, melting at 0 with 334,000, to a liquid of 0.56 and
  4200), with a source of 100,000. Outside it is 0.001 m of steel at -18, with a `contact_resistance`
  of 1e30, which is README.md's vacuum, and no emissivity. Ask for `:rises_to(:at(0.0), 0.0)` by 5000 s.
- Right: 378 s, which is 18 × 1000 × 2100 / 100,000. A `contact_emissivity` of 1e-6 gives that.
- Seen: 0, though the profile at time 0 reads -18. A resistance of 1e12 does the same.
- In place of the source, let a flux of 2000 into the inner surface from 100 s on. Then
  `:rises_to(:at(0.01), 0.0)` should be 2454 s. It's none, though that probe reads 144 at 10,000 s.
  Both break rule 5 of NOTES.md.

**3. A coated surface crosses its threshold up to half too early.**
- Input: 0.00002 m of aluminum (237, 2700, 900) and then 0.3 m of wood (0.12, 500, 1500), all at 20,
  with a flux of 40,000 into the inner surface. Ask for `:rises_to(:inner_face(0), 100.0)`.
- Right: 0.430 s within 5%, by rule 7, since heat has soaked right through the surface's layer. That's
  the exact solution by Laplace transform, and 3,000 cells a layer agree.
- Seen: 0.251 s, with no warning.
- 0.001 m of steel on 10 m of soil (2, 1800, 1100), at 20 under a flux of 800, rises to 23 at 33.8 s,
  for 64.6. 0.0001 m of paint (0.2, 1200, 1500) on 0.5 m of concrete (1.4, 2300, 880), at 20 with a
  film of 50 to gas at 800, rises to 55 at 0.514 s, for 0.633.
- In each, heat hasn't yet soaked in a 150th of the layer behind. The rule doesn't ask for that.

**4. Beside a vacuum, a radiating face goes far below absolute zero, and the run succeeds.**
- Input: in kelvin, 0.01 m of steel at 300 with a source of -500,000. Outside it is 0.001 m of steel at
  300, with a `contact_resistance` of 1e30 and no emissivity. The inner surface is exposed, with no
  film and an emissivity of 0.9, and sees 300. Ask for a profile at 10,000 s.
- Right: `:below_absolute_zero` at about 2420 s, by rule 11. A `contact_emissivity` of 1e-6 gives that.
- Seen: a solution, with the exposed face at -922 K.

### Named gaps, for the owner to decide

- **Decimal times can land on the wrong side of a cycle's jump,** in some cycles and not in others. Take
  0.01 m of steel at 20, with its outer surface held at repeating steps.
  - With (0, 100), (0.15, 20) and a period of 0.3, profiles at 0.3, 0.6 and 1.2 s show that surface at
    20, with about 0.5 MW/m² flowing out. Those at 0.9, 1.8 and 2.7 s show 100, with 484 MW/m² flowing in.
  - With (0, 20), (0.05, 100) and a period of 0.1, in a `Change` at 0.4 s, the surface rises to 90 at
    0.45 s. In a `Change` at 0.3 s it does so at once, where a user would expect 0.35 s.
- **Rounding decides a threshold that's exactly on a plateau.** The ticket's case 3 has a mean of 30
  from 1200 s on, but `:rises_to(:mean(0), 30.0)` gives 4200 s, when the next pulse begins.
- **A surface that melts before it crosses** is still a third early, as README.md says: 11.9 s for 18.5.
- **The stall in a melting sphere,** which an earlier session left open, is still there. One case took
  2.7 million steps and 20 s. I only saw it with made-up materials, so I don't count it.

These gaps showed no harm: a brief peak with adaptive steps (one that passed its threshold by 0.001 was
found), a held foil's flow one rounding after another time, and refusing a nanosecond's pulse after a year.
