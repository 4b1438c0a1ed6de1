# Notes

## Open questions about the spec
None.

## Rules that must always hold
1. Conflicting traffic never has a green together: both rings cross each barrier at the same moment.
2. Signals never drift apart: all share one cycle, and each ring fills it exactly. The planner only picks an allowed one.
3. Nobody is caught in the intersection: every split holds its minimum green, its pedestrians' whole crossing time, and then its whole yellow and all-red.
4. A street whose file has no slip is refused only if no allowed cycle fits, and then the signals named are exactly those that don't fit.
5. A reported band can be driven: a car that enters it and keeps to the given speeds meets a green at every signal, even where a green wraps past the cycle's end.
6. A slip in an input file, such as a misspelled or `null` crossing, or a yellow, walk or clearance that's needed and is 0, is refused and never passed over.
7. No timing sheet has a yellow over 0 and under 3 s, or a crossing's walk or clearance under 4 s, without a warning that names it.
8. A plan marked best is safe and has an allowed cycle, and no such plan beside it is better.
9. If any safe plan with an allowed cycle keeps every v/c within 0.9 and every minor delay within `--max-delay`, then the planner's plan is within that limit. A minor phase has traffic, and isn't 2 or 6.
10. No minor phase exceeds the limit without its warning, or its plan's remark in `cycles` and `compare`.
11. A limit never cuts into a crossing or a clearance, or gets a street refused. Without one, delay has no part in any plan or rank.
12. With `--whole-seconds`, every split and offset that's printed, saved or drawn is a whole number of seconds. The rules above still hold, and in 4 and 9 only plans whose splits are whole count.
13. Given a saved plan, and the same weight and delay limit, `check` prints the same bands and timing sheets that `plan` did.
14. No signal is over capacity if any safe splits in that cycle would keep it within capacity. With `--whole-seconds`, only whole splits count.
15. Given the same options, `plan --cycle N` gives the plan on that row of `cycles`.
16. A command that's refused, or can't write one of its files, leaves every file as it was, within the limits that README.md gives.

## Other rules that a user would notice
- Pedestrians finish before the yellow, in every cycle: the walk and its clearance both end before it starts, whether or not anybody has pushed the button.
- A turn lags only where the street file permits, since a lagging turn can trap a driver who is turning across traffic on a yellow.
- A ring with no side-street phase, as at a T, waits in red, so that it still reaches the barrier with the other ring.
- The score ignores how the bands are divided, so in `compare` a less even plan can beat the planner's own.
- Input has no size limit.
- Each direction keeps a band of at least 4 s, or all that its narrowest green allows if that's less. If there's no room for both, the direction with more weight (outbound in a tie) gets a one-way wave.
- A weight of 100 or 0 gives one direction its widest possible band, and the other what is left, if that makes a band of 4 s.
- With `--whole-seconds`, the rules here for the bands' widths, spare green and turn orders hold before the offsets are rounded. That can take up to 0.9 s from a band, and leave it under 4 s.
- With `--whole-seconds`, a refusal gives what each signal needs in whole seconds, and says which phases' minimums were rounded up for that.
- A band under 4 s in a direction that has any weight, a phase over capacity, and a loaded plan whose cycle isn't an allowed one each get a warning, and the exit code is still 0.
- Warnings of short times follow those, in the street's order of signals, then by phase number, then yellow, walk and clearance. `cycles`, `compare` and the picture don't show them.
- Warnings of delays over the limit come last, by signal and then phase number. They name the limit that was given, even where a signal was timed for a higher one. `delay` shows no other warnings.
- The remarks of `cycles` and `compare` come in this order: best, over capacity, over the delay limit, no useful two-way band, not an allowed cycle. A figure that's missing is "-".
- Delays are worked out exactly and then rounded up to a tenth. Levels, ranks and the limit go by the rounded delay, so one that's just at the limit is within it. "On green" is rounded down, but only for printing.
- A phase over capacity is level F whatever its delay, but a signal's or the street's level goes by its mean delay alone. The street's mean is taken over all its phases, and not over its signals' means.
- `delay` accepts `--outbound-weight`, as every command does, but the weight has no part in a delay.
- Trips are rounded against the band, so it can be a tenth or two of a second narrower than the true one, and is never wider. Bands' percentages and scores are rounded down, and v/c up.
- Plans are ranked by their scores to a tenth of a percent, and their v/c to a thousandth, so a smaller difference is a tie.
- A weight that comes from the counts is rounded to the nearest percent, but a direction with any through traffic gets at least 1. With no through traffic, the weights are even.
- The first signal's offset is 0 in a plan that the program finds. Where a signal has green to spare, it's left evenly around the bands.
- A turn that may run either way leads, unless that would narrow the bands, or make another turn lag in its place. Side-street turns always lead.
- A phase's v/c uses its displayed green, and counts no turns that are made outside their own phase.
- A `null` for an `order`, a distance or a stretch's own speed is the same as leaving it out. Any other number can't be `null`.
- A name is one line of printable text, without U+FFFE or U+FFFF, which an SVG can't hold. Signals' names must differ by more than case. A plan file lists the street's signals by their exact names, in order.
- Numbers are limited, to keep the arithmetic exact: times to an hour (a minimum green is at least 1 s), distances to 100,000, speeds from 1 to 1,000, volumes to 100,000, lanes to 100 and saturation flows to 10,000. There can be any number of signals.
- The SVG grows wider to hold long names. Its legend cuts a name as the labels do, and a cut name can have 59 columns, since a wide character isn't split.
- In the SVG, no two signals' labels overlap, and they keep the street's order. The bars stay to scale, so those of very close signals can cover each other.
- `--save` and `--svg` replace an existing file, unless the same command reads it or names it for both. Then the command is refused.
