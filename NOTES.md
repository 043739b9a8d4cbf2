# Notes

## Rules that must always hold
1. Every cell lies within exactly one layer, and the cells fill the layers that I gave, with no gaps.
2. Each time that I ask for gets exactly one profile, in the order that I asked.
3. No heat appears or vanishes: the change in stored heat, melting included, matches the flows and
   sources within the ledger's tolerance.
4. No step passes over a change, and an abrupt one is followed by damped steps. False oscillations are
   damped anywhere in the body, and stopping one comes before accuracy. One is a high or low that nothing
   explains, or a turn in a value or a flow that comes from the step's length.
5. Nothing gets hotter or colder than the body and its surroundings already were, beyond rounding and
   what a heater or cooler could do in the time. What a surface sees counts among its surroundings, and
   radiation never carries anything past the temperature of what warms or cools it.
6. Each threshold gets one answer: the first time in the run at which it was crossed, or none. Rounding
   never decides when a thawing or freezing core reaches its melting point.
7. A problem that makes no sense is refused, with the field that's wrong. That includes one that radiates
   and names no scale, or gives a temperature below absolute zero. A run fails if a radiating face is
   dragged below that by more than rounding. I never get NaN as an answer.
8. A surface that suddenly meets a flux or a film, or is suddenly exposed, crosses a threshold within 5%
   of the right time, with the default cells and steps, once heat has soaked in a 150th of its layer.
   Once heat has soaked more than half through that layer, this also needs a 150th of the next, and so on
   through the body, each by its own diffusivity. For anything but a flux on a slab, read two fifths for
   that half. It doesn't cover a surface that melts or freezes before it crosses.
9. However long the steps, a profile's flows at exposed surfaces and gaps, and their radiation, follow
   their laws at the faces that it reports, to a millionth of the largest term, beyond rounding.
10. A repeating schedule goes through the same values in every cycle, however many have passed.
11. Layers that touch never cross a threshold clearly beyond the value at which they meet, unless
    something else takes them there. "Clearly" is 2% of the starting difference. That doesn't cover a
    contact that melts or freezes, or the starts given cell by cell that README.md leaves out.
12. Neither my choice of scale nor a layer beyond a vacuum changes my answer, or leaves me without one.
    A body that settles at 0 °C costs about what it does in kelvin. On either side of a vacuum, crossings
    and the failure below absolute zero come when they would with an insulated surface there, to within
    the steps' own error.
13. With the default steps, a ramp in a source, a flux or an absorbed flux puts a profile's flows out by
    at most 1% of the most that it supplies, in any cycle and whatever happened earlier in the run. That
    most is the larger end of its straight piece, for the whole layer or surface, and only the part that's
    in force during the run counts. A jump with no ramp gets no such promise.

## Other rules

### Layers and melting
- A solid cylinder's or sphere's inner boundary must be insulated, and the first layer can't have a
  contact resistance.
- A cell that starts exactly at its melting point is solid, unless `:melting` says otherwise.
- A value becomes 0 once it's both within 10^-100 of 0 and below one part in 10^100 of the largest so
  far. So does a starting value that's within 10^-200 of 0.

### Schedules and changes
- A schedule's points must be in order. Unless it repeats, its first and last values hold before and
  after them. Its times count from 0 even inside a `Change`. Of two changes to a side at one time, the
  last listed wins.
- A schedule whose film coefficient or emissivity is 0 is still checked, though it's then ignored.
- If a cycle's point is later than the period, the refusal names that point, and not the period.
- A cycle's point never falls after the next cycle has begun. One at the period falls just where the next
  begins, so its value lasts no time. That may also go for a point within 16 roundings of the period.
- When a cycle is judged too brief for the clock, a pulse counts with its ramps. A quick ramp alone isn't
  refused, and may become a jump.

### Profiles and ledgers
- Times may be in any order, and one that's repeated gets a profile each time. No times give no
  profiles, but are refused if there are thresholds.
- A profile at the time of a jump shows the body just before it. One at time 0 has the starting
  cells, with the faces and flows that the first boundaries give them.
- Where layers start out of step, both faces of their contact are read as moved by the same amount, so
  the drop across it still goes with its flow. Across a resistance, a face may so begin at the mean, and
  not at its own start.
- A front is reported inside a layer, and never at an interface or in slush that's melting all through.
  The edge of slush, and two fronts that share a cell, are only placed to within that cell.
- `:at` on an interface reads the outer of the two layers.
- A flow that turns round inside a step is split into a gain and a loss along a straight line.
- For the ledger's tolerance, heat exchanged counts at every face of every layer.

### Thresholds
- Asking for a threshold may change a profile, within the tolerance of adaptive steps.
- A threshold that's crossed and uncrossed inside a single step is missed, even an adaptive one. One that's
  only approached, such as the air's own temperature, may be met by rounding, unless it's a melting point.
- A threshold is at a melting point only if the two numbers are equal, and never for `:melted`. Melting
  at some other point doesn't count toward it.
- A face that's kept cold hasn't reached the melting point, even with slush behind it. Two faces in
  perfect contact reach it together, but `:lowest`, `:highest` and `:mean` only count their own layer.

### Radiation
- A problem radiates even if its only emissivity is in a `Change` that never takes over. A scale is
  ignored in a problem that doesn't radiate.
- The temperatures that can't be below absolute zero include melting points, both ends of a `:linear`
  start, ignored schedules, and thresholds other than `:melted`.
- A radiating face is either face of a gap, or a surface while its emissivity is above 0. Only those
  fail a run, so a sink may still take any other part of the body below absolute zero.
- The time of that failure is the end of the first step, or half of a damped step, that went below.
