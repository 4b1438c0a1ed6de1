# Notes

## Open questions about the spec
None.

## Rules that must always hold
These hold with any options. With `--whole-seconds`, rules 4, 8 and 9 count only whole splits.

1. Conflicting traffic never has a green together: both rings cross each barrier at the same moment.
2. Signals never drift apart: all share one cycle, and each ring fills it exactly. The planner only picks an allowed one.
3. Nobody is caught in the intersection: in every cycle, every split holds its minimum green and its pedestrians' whole crossing time, whether or not anybody has pushed the button, and then its whole yellow and all-red. A delay limit never cuts into these.
4. A street is refused in just two cases, and never for a delay limit. Either its file has a slip, or no allowed cycle fits, and then the signals named are exactly those that don't fit.
5. A slip in an input file, such as a misspelled or `null` crossing, or a yellow, walk or clearance that's needed and is 0, is never passed over.
6. A reported band can be driven: a car that enters it and keeps to the given speeds meets a green at every signal, even where a green wraps past the cycle's end.
7. A plan marked best is safe and has an allowed cycle, and no such plan beside it is better.
8. In a plan that the planner makes, no signal is over capacity if any safe splits in that cycle would keep it within capacity.
9. If any safe plan with an allowed cycle keeps every v/c within 0.9 and every minor delay within `--max-delay`, then the planner's plan is within that limit. Without a limit, delay has no part in any plan or rank.
10. No timing sheet has a yellow over 0 and under 3 s, or a crossing's walk or clearance under 4 s, without a warning that names it.
11. No minor phase exceeds the delay limit without its warning, or its plan's remark in `cycles` and `compare`.
12. With `--whole-seconds`, every split and offset that's printed, saved or drawn is a whole number of seconds.
13. The commands agree. Given the same weight and delay limit, `check` prints the same bands and timing sheets for a saved plan that `plan` did. Given the same options, `plan --cycle N` gives the plan on that row of `cycles`.
14. A command that's refused, or can't write one of its files, leaves every file as it was, within the limits that README.md gives.

## Other rules that a user would notice

### Bands and offsets
- Each direction keeps a band of at least 4 s, or all that its narrowest green allows if that's less. If there's no room for both, the direction with more weight (outbound in a tie) gets a one-way wave.
- A weight of 100 or 0 gives one direction its widest possible band, and the other what is left, if that makes a band of 4 s.
- A weight that comes from the counts is rounded to the nearest percent, but a direction with any through traffic gets at least 1. With no through traffic, the weights are even.
- The first signal's offset is 0 in a plan that the program finds. Where a signal has green to spare, it's left evenly around the bands.
- A lagging turn can trap a driver who is turning across traffic on a yellow. So a turn that may run either way leads, unless that would narrow the bands, or make another turn lag in its place. Side-street turns always lead.
- With `--whole-seconds`, these rules hold before the offsets are rounded. That can take up to 0.9 s from a band, and leave it under 4 s.

### Figures
- Trips are rounded against the band, so it can be a tenth or two of a second narrower than the true one, and is never wider.
- Bands' percentages, scores and "On green" are printed rounded down, and v/c up. A figure that's missing is "-".
- Plans are ranked by their scores to a tenth of a percent, and their v/c to a thousandth, so a smaller difference is a tie.
- A phase's v/c counts no turns that are made outside their own phase.
- Levels, ranks and the limit go by the rounded delay, so one that's just at the limit is within it. A signal's or the street's level goes by its mean delay alone, even if it has a phase over capacity.
- The weight has no part in what `delay` prints.

### Warnings and messages
- `plan` and `check` give their warnings in the order below. Within a kind, they go by the street's order of signals, and then by phase number. `delay` gives only the last kind, and `cycles`, `compare` and the picture give none.
  1. A loaded plan's cycle isn't an allowed one.
  2. A direction that has any weight has a band under 4 s.
  3. A phase is over capacity.
  4. A phase has a short yellow, walk or clearance, in that order.
  5. A minor phase is over the delay limit. This names the limit that was given, even where its signal was timed for a higher one.
- The remarks of `cycles` and `compare` come in this order: best, over capacity, over the delay limit, no useful two-way band, not an allowed cycle.
- With `--whole-seconds`, a refusal gives what each signal needs in whole seconds, and says which phases' minimums were rounded up for that.

### Files
- A file can be of any size, with any number of signals. Only its numbers are limited, to keep the arithmetic exact: times to an hour (a minimum green is at least 1 s), distances to 100,000, speeds from 1 to 1,000, volumes to 100,000, lanes to 100 and saturation flows to 10,000.
- A `null` for an `order`, a distance or a stretch's own speed is the same as leaving it out. Any other number can't be `null`.
- A name is one line of printable text, without U+FFFE or U+FFFF, which an SVG can't hold. Signals' names must differ by more than case. A plan file lists the street's signals by their exact names, in order.
- `--save` and `--svg` replace an existing file, unless the same command reads it or names it for both. Then the command is refused.

### The picture
- It grows wider to hold long signal names. Its legend cuts a name as the labels do, and a cut name can have 59 columns, since a wide character isn't split.
- Signals' labels keep the street's order when they move apart. The bars stay to scale, so those of very close signals can cover each other.
