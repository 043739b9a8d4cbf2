# Notes

## Open questions
- SPEC.md gives no figure for "within tolerance". It's taken as one part in 10^9 of the heat that
  the body holds and has exchanged.
- SPEC.md doesn't say who chooses the steps. The solver does, unless the caller fixes their length.

## Rules that must always hold
1. Every cell lies within exactly one layer, and the cells leave no gaps.
2. Each time that I ask for gets exactly one profile, in the order that I asked.
3. No heat appears or vanishes: the change in stored heat, melting included, matches the flows and
   sources within tolerance.
4. An abrupt change is followed by damped steps, and with no heater or cooler nothing gets hotter or
   colder than the body and its surroundings already were.
5. A threshold's time is the first at which it was crossed.
6. A problem that makes no sense is refused, with the field that's wrong. I never get NaN as an answer.
