# Notes

## Open questions about the spec
- **May pedestrians finish crossing during the yellow?** Some agencies allow it. The spec doesn't say, so the safer reading is taken: the walk and its clearance both end before the yellow starts.
- **Is a crossing protected when nobody has pushed the button?** Yes, in every cycle. Plans are fixed-time.
- **May the planner move a left turn after the through traffic?** Only where the street file says so. A lagging turn can trap a driver who is turning across traffic on a yellow, and the file doesn't say where that's allowed.
- **What if a ring has no side-street phase, as at a T?** It waits in red, in a dummy phase 4 or 8, so that it still reaches the barrier with the other ring.

## Rules that must always hold
1. Conflicting traffic never has a green together: both rings cross each barrier at the same moment.
2. Signals never drift apart: all share one allowed cycle, and each ring fills it exactly.
3. Nobody is caught in the intersection: every split holds its minimum green, its pedestrians' whole crossing time, and then its whole yellow and all-red.
4. A street is refused only if no allowed cycle fits, and then the signals named are exactly those that don't fit.
5. A reported band can be driven: a car that enters it and keeps to the given speeds meets a green at every signal, even where a green wraps past the cycle's end.
6. A slip in an input file, such as a misspelled crossing, is refused and never passed over.
