# Reviews

## 2027-01-06, after `--whole-seconds`

One small bug, in the picture. No unsafe split, undrivable band, panic or damaged input was found.

### What was tried
- 8,000 random streets of 1 to 6 signals, with and without weights, limits and `--whole-seconds`. The
  6,133 that fit both ways were checked against a new model: rings, minimums, bands, whole numbers,
  warnings of overload and delay, that `cycles` marks the cycle of `plan`, and that `check` prints
  the same. Then 30,000 single signals, for where rounding meets the delay limit.
- Odd numbers, `null`s, repeated keys, a byte-order mark, files cut short or doubled, hand-written
  plans at the edges of their rules, and names with markup, wide, combining and joining characters.
- Outputs that are links to an input or to each other, a missing folder, a full disk, and pipes.
- test/size.sh's largest streets. No group of commands took over 7 s.

### Bug
**A long street name runs off the SVG, and takes the cycle's length with it.**
- Input: examples/harbor-avenue.json, with the street's `name` changed to "Martin Luther King Jr
  Boulevard from 11th Street to 26th Street, weekday PM peak, proposed retiming with the January 2027
  counts". Run `plan` with `--svg`.
- Right answer: a title that's inside the picture. NOTES.md says "The SVG grows wider to hold long
  names".
- What it did: the picture is still 1,250 pixels wide. The title, which ends in ": cycle 120 s", has
  141 columns and starts at x = 210. So it ends at 1,338 even at 8 pixels a column, and its bold
  20-pixel font is wider than that. This was read from the SVG's text, since no renderer was at hand.

### For the owner to decide
Each of these follows the ticket or README.md, but could hurt a user.

1. **Should a phase "for pedestrians only" stop the other ring's traffic, or get a warning?** The name
   suggests an all-walk phase, but it isn't one. Give a signal phases 2, 6, 4 and 8 with traffic, and
   `{"phase": 3, "volume": 0, "yellow": 0, "all_red": 0, "crossing": {"walk": 7, "clearance": 20}}`.
   Phase 8's cars have a green for all 27 s of that crossing, and there's no warning. README.md now
   says so, under "Lights".
2. **Should rounding give way where it overloads phase 2 or 6?** There's always a warning, but a
   better plan in whole seconds can be missed.
   - On Harbor Avenue, each `--cycle` from 81 to 84 is within capacity in tenths, and over it with
     `--whole-seconds`. At 83, Market Street's phase 2 goes from a v/c of 0.96 to 1.06. Splits of 11,
     31, 10 and 31 in both of its rings would keep every v/c within 0.99.
   - Adding `--max-delay` can then make both the load and the delay worse. On the street below,
     `plan --whole-seconds` picks 60 s, with a worst v/c of 0.86 and a worst minor delay of 39.4 s.
     With `--max-delay 30` too, it picks 50 s, with 1.12 and 43.8 s. A limit took the worst v/c from
     within 0.9 to over 1 on 87 of the 30,000 single signals.

     ```json
     {"name": "M", "units": "us", "speed": 30, "cycle": {"min": 50, "max": 60, "step": 10},
      "signals": [{"name": "Oak", "phases": [
        {"phase": 1, "volume": 60, "yellow": 3.5, "all_red": 1},
        {"phase": 2, "volume": 220, "yellow": 3.5, "all_red": 1},
        {"phase": 6, "volume": 470, "yellow": 3.5, "all_red": 2},
        {"phase": 3, "volume": 80, "yellow": 4, "all_red": 2},
        {"phase": 4, "volume": 450, "yellow": 3.5, "all_red": 2}]}]}
     ```
3. **Should `plan --cycle N` always give the plan on that row of `cycles`?** Take the street
   `long_crossing` in src/main.tests, with `--whole-seconds --max-delay 18`. `cycles` shows 60 s as
   best, with bands of 5 s and a v/c of 0.87. `plan --cycle 60` gives bands of 4 s and a v/c of 1.09.
   It's rare: on none of the random streets did the best row differ in this way.
4. **Is it acceptable that whole seconds can cost much more than "a little"?** Of the random streets
   that fit in tenths, 65 were refused in whole seconds, 12 lost a delay limit that they had kept, and
   19 lost a band of 4 s, at least one of them altogether. Each had its message or warning. In four,
   all with a limit, the bands lost over 30% of their share of the cycle, which gets no warning.
5. **Should a command that fails leave every output as it was?** `plan --save old.json --svg
   missing/x.svg` exits with 3 and prints no plan, but has already replaced old.json.

## 2027-01-07, a second look at the same code

One more small bug, also in the picture. No wrong plan, band or delay was found, and no panic. The
bug and the five questions above are still open.

### What was tried
- The SVG in a real font, drawn by librsvg in DejaVu Sans: Harbor Avenue, cycles up to 240 s, close
  signals, and long, Arabic, Hebrew and Vietnamese names. This confirms the bug above: a street name
  of 94 characters is already enough to lose the cycle's length.
- 5,998 random streets of 4 to 14 signals, against a different search for offsets and turn orders.
  None had a wider pair of bands, a missed two-way wave or a needless lagging turn. Described from
  its other end, each with uneven weights got the same cycle, and the same bands to a tenth.
- `delay` and `compare` on those plans, after changing their offsets, splits and turn orders, against
  README.md's formula with platoons counted a tenth at a time.
- The ticket's "every answer is as before": 3,000 streets through all five commands, against a build
  from before the ticket. Every output, saved plan and picture was the same, byte for byte.
- 6,000 streets that mix the least and the greatest numbers allowed, with every option. With a limit
  and in whole seconds, 60 signals and 271 cycles took 0.1 s, and 3,000 signals took 7 s.
- About 60 slips and odd forms in the street file, other encodings, repeated and misplaced options,
  swapped files, and 41 runs that saved to one file at once.

### Bug
**In a long cycle, the SVG hides the end of a short phase's label, so it shows the wrong split.**
- Input: `plan --svg` on this street.

  ```json
  {"name": "M", "units": "us", "speed": 30, "cycle": {"min": 240, "max": 240},
   "signals": [{"name": "Oak", "phases": [
     {"phase": 1, "volume": 20, "yellow": 3.5, "all_red": 2},
     {"phase": 5, "volume": 20, "min_green": 4, "yellow": 3, "all_red": 0.5},
     {"phase": 2, "volume": 900, "yellow": 4, "all_red": 1},
     {"phase": 6, "volume": 800, "yellow": 4, "all_red": 1},
     {"phase": 4, "volume": 200, "yellow": 4, "all_red": 1}]}]}
  ```
- Right answer: rings whose labels read "1: 10.5 s" and "5: 7.5 s", as on the timing sheet. Both
  splits are at their minimums, so any shorter figure is an unsafe one.
- What it did: once drawn, they read "1: 10." and "5: 7", and nothing shows that the second was cut.
  With `--cycle 200`, half of the last 5 in "5: 7.5" is hidden. The SVG's text has both labels
  whole, and the timing sheet is right.

### For the owner to decide
Each of these follows README.md or NOTES.md, but could hurt a user. The numbers go on from above.

6. **Should a signal with any v/c over 0.9 drop `--max-delay` for all of its phases?** On the street
   below, `plan --max-delay 60` leaves phase 5 with a delay of 110.9 s, and warns of it. Yet phase 6,
   in the same ring, has a v/c of only 0.38. Moving 3.4 s from it to phase 5 keeps the limit, at
   56.7 s, with the same worst v/c of 0.91, and `compare` marks that plan best. With 550 cars in phase
   4, in place of 570, the planner keeps the limit itself.

   ```json
   {"name": "M", "units": "us", "speed": 30, "cycle": {"min": 100, "max": 100},
    "signals": [{"name": "Oak", "phases": [
      {"phase": 2, "volume": 900, "yellow": 4, "all_red": 1},
      {"phase": 5, "volume": 90, "yellow": 4, "all_red": 1},
      {"phase": 6, "volume": 300, "yellow": 4, "all_red": 1},
      {"phase": 4, "volume": 570, "yellow": 4, "all_red": 1}]}]}
   ```
7. **Should a count of 0 be enough to turn off the check on a yellow?** In that street, give phase 4
   a `volume` of 0, a crossing, and a `yellow` of 0.4, a slip for 4. It's then taken to be for
   pedestrians only, so the sheet has a "side through" with a yellow of 0.4 s and no warning. A quiet
   side street can have a count of 0 at night, and still have drivers.
8. **Should the light direction get its 4 s at any cost?** Take two signals 660 ft apart, at 30 mph
   and a cycle of 60 s, each with 500 cars outbound and 5 inbound. Every phase has a yellow of 4 and
   an all-red of 1, and phase 4 has 100 cars, a walk of 7 and a clearance of 23. `plan` gives 99% of
   the through traffic a band of 6 s, so that the rest can have 4 s. `--outbound-weight 100` gives it
   20 s, and cuts the street's delay from 27.8 s to 19.8 s, but nothing hints at that, and `compare`
   marks the first plan best. On 60 of the 5,998 streets, a one-way wave would have scored over twice
   as much.
9. **Should a limit that can't be kept go on narrowing the bands?** On Harbor Avenue, `--max-delay 50`
   and `--max-delay 20` both end with a worst minor delay of 55 s. But the second takes the score from
   28.6% to 23.1%, and the street's delay from 22.7 s to 24.7 s.

## 2027-01-07, what became of these

Both bugs are fixed. The owner had questions 2, 3, 5 and 7 treated as bugs, and those are fixed too.
The rest are settled as the program stands.
