# Notes

## Open questions
- Is a promise for coated surfaces that's a little narrower again acceptable? You accepted one "if it's
  true", with the next layer counting once heat is more than half through. That's true of a flux on a slab.
  But with a strong film, or at a small cavity, a crossing at just under a half can be 10% out when the next
  layer is very thick. So for anything but a flux on a slab, rule 7 counts the next layer from two fifths.

## Rules that must always hold
1. Every cell lies within exactly one layer, and the cells fill the layers that I gave, with no gaps.
2. Each time that I ask for gets exactly one profile, in the order that I asked.
3. No heat appears or vanishes: the change in stored heat, melting included, matches the flows and
   sources within tolerance.
4. No step passes over a change, and an abrupt one is followed by damped steps. False oscillations are
   damped anywhere in the body. Nothing gets hotter or colder than the body and its surroundings already
   were, beyond rounding and what a heater or cooler could do in the time. What a surface sees counts
   among its surroundings.
5. Each threshold gets one answer: the first time in the run at which it was crossed, or none.
6. A problem that makes no sense is refused, with the field that's wrong. I never get NaN as an answer.
7. A surface that suddenly meets a flux or a film, or is suddenly exposed, crosses a threshold within 5%
   of the right time, with the default cells and steps, once heat has soaked in a 150th of its layer.
   Once heat has soaked more than half through that layer, this also needs a 150th of the next, and so on
   through the body, each by its own diffusivity. For anything but a flux on a slab, read two fifths for
   that half. It doesn't cover a surface that melts or freezes before it crosses.
8. Rounding never decides when a thawing or freezing core reaches its melting point.
9. However long the steps, a profile's flows at exposed surfaces and gaps, and their radiation, follow
   their laws at the faces that it reports, to a millionth of the largest term, beyond rounding.
10. Radiation never carries anything past the temperature of what warms or cools it.
11. A problem that radiates names its scale, and is refused for any temperature that it gives below
    absolute zero. A run fails if a radiating face is dragged below that by more than rounding.
12. A repeating schedule goes through the same values in every cycle, however many have passed.
13. Layers that touch never cross a threshold clearly beyond the value at which they meet, unless
    something else takes them there. "Clearly" is 2% of the starting difference. That doesn't cover a
    contact that melts or freezes, or the starts given cell by cell that README.md leaves out.
14. Neither my choice of scale nor a layer beyond a vacuum changes my answer, or leaves me without one.
    A body that settles at 0 °C costs about what it does in kelvin. On either side of a vacuum, crossings
    and the failure below absolute zero come when they would with an insulated surface there.
15. With the default steps, a ramp in a source, a flux or an absorbed flux puts a profile's flows out by
    at most 1% of the most that it supplies, in any cycle and whatever happened earlier in the run.

## Other rules
- "Within tolerance" is one part in 10^9 of the heat that the body holds and has exchanged. Heat held
  counts from a value of 0, and heat exchanged counts at every face of every layer. Each layer is held
  to that same tolerance, which is loose for a foil.
- A false oscillation is a high or low that nothing explains, or a turn in a value or a flow that comes
  from the step's length. Stopping one comes before accuracy.
- The solver chooses the steps, unless the caller fixes their length. Fixed steps are the caller's
  choice, and aren't shortened where they mislead.
- A value becomes 0 once it's both within 10^-100 of 0 and below one part in 10^100 of the largest so
  far. So does a starting value that's within 10^-200 of 0.
- `solve` puts no limit on the cells, so a problem can ask for all of the memory.
- Melting happens at one temperature, with no change of density and no flow. No other property
  changes with temperature, and nor does an emissivity.
- Times may be in any order, and one that's repeated gets a profile each time. No times give no
  profiles, but are refused if there are thresholds.
- A profile at the time of a jump shows the body just before it. One at time 0 has the starting
  cells, with the faces and flows that the first boundaries give them.
- Where layers start out of step, both faces of their contact are moved by the same amount, so the drop
  across it still goes with its flow. Across a resistance, a face may so begin at the mean, and not at
  its own start. The cells and the ledger aren't touched.
- Abrupt changes are the start, a `Change`, a jump in any schedule, and a ramp shorter than half a step.
  A cycle whose last value isn't its first jumps at the end of every period.
- Steps end on every requested time and every point of a schedule, so no pulse is missed. A
  schedule whose film coefficient or emissivity is 0 is checked, and then ignored. A repeating one
  only ends steps while its boundary is in force.
- A schedule's points must be in order. Unless it repeats, its first and last values hold before and
  after them. Its times, and its cycles, count from 0 even inside a `Change`. Of two changes to a side at
  one time, the last listed wins.
- A period must be finite and above 0. A cycle's first point must be at 0, and none may be later than the
  period. If one is, the refusal names that point, and not the period.
- A cycle's last value holds until the period is over, so a step that's at the period itself lasts no time.
- In cycle `n`, a point falls at `n × period + time` as floats work that out, but never after the next
  cycle has begun. One at the period falls just where the next begins.
- A cycle is refused if its period, or a pulse in it, is shorter than 16 roundings of the latest time that
  it's in force in the run. A pulse counts with its ramps. A quick ramp alone may become a jump, and a
  step that's within 16 roundings of the period may last no time.
- A solid cylinder's or sphere's inner boundary must be insulated, and the first layer can't have a
  contact resistance.
- Every layer is graded alike, at an interface or a solid's center as at a surface.
- A cell that starts exactly at its melting point is solid, unless `:melting` says otherwise.
- A front is reported inside a layer, and never at an interface or in slush that's melting all through.
  The edge of slush, and two fronts that share a cell, are only placed to within that cell.
- `:at` on an interface reads the outer of the two layers.
- Adaptive steps shorten near a threshold, so asking for one may change a profile within the tolerance.
- "The most that a ramp supplies" is the larger end of its straight piece, for the whole layer or surface.
  Only the part that's in force during the run counts. A jump with no ramp gets no such promise.
- A threshold that's already met is crossed at time 0. One that's crossed and uncrossed inside a single
  step is missed. One that's only approached, such as the air's own temperature, may be met by rounding,
  unless it's a melting point.
- A threshold is at a melting point only if the two numbers are equal, and never for `:melted`. Melting
  at some other point doesn't count toward it.
- A face that's kept cold hasn't reached the melting point, even with slush behind it. Two faces in
  perfect contact reach it together, but `:lowest`, `:highest` and `:mean` only count their own layer.
- A flow that turns round inside a step is split into a gain and a loss along a straight line.
- A problem radiates even if its only emissivity is in a `Change` that never takes over. A scale is
  ignored in a problem that doesn't radiate.
- The temperatures that can't be below absolute zero include melting points, both ends of a `:linear`
  start, ignored schedules, and thresholds other than `:melted`.
- A radiating face is either face of a gap, or a surface while its emissivity is above 0. Only those
  fail a run, so a sink may still take any other part of the body below absolute zero.
- The time of that failure is the end of the first step, or half of a damped step, that went below.
- Both sides of a vacuum take the same steps, so their answers match an insulated surface's to within
  the steps' own error, and not to the bit.
- An absorbed flux isn't counted as radiation, even if it's sunshine.
