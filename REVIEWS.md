# Reviews

## 2027-01-06, after `--whole-seconds`

One small bug, in the picture. No unsafe split, undrivable band, panic or damaged input was found.

### What was tried
- 8,000 random streets of 1 to 6 signals, with and without weights, limits and `--whole-seconds`. The
  6,133 that fit both ways were checked against a new model: rings, minimums, bands, whole numbers,
  warnings of overload and delay, that `cycles` marks the cycle of `plan`, and that `check` prints
  the same. Then 30,000 single signals, for where rounding meets the delay limit.
- Odd numbers, `null`s, repeated keys, a byte-order mark, files cut short or doubled, hand-written
  plans at the edges of their rules, and names with markup, wide, combining and joining characters.
- Outputs that are links to an input or to each other, a missing folder, a full disk, and pipes.
- test/size.sh's largest streets. No group of commands took over 7 s.

### Bug
**A long street name runs off the SVG, and takes the cycle's length with it.**
- Input: examples/harbor-avenue.json, with the street's `name` changed to "Martin Luther King Jr
  Boulevard from 11th Street to 26th Street, weekday PM peak, proposed retiming with the January 2027
  counts". Run `plan` with `--svg`.
- Right answer: a title that's inside the picture. NOTES.md says "The SVG grows wider to hold long
  names".
- What it did: the picture is still 1,250 pixels wide. The title, which ends in ": cycle 120 s", has
  141 columns and starts at x = 210. So it ends at 1,338 even at 8 pixels a column, and its bold
  20-pixel font is wider than that. This was read from the SVG's text, since no renderer was at hand.

### For the owner to decide
Each of these follows the ticket or README.md, but could hurt a user.

1. **Should a phase "for pedestrians only" stop the other ring's traffic, or get a warning?** The name
   suggests an all-walk phase, but it isn't one. Give a signal phases 2, 6, 4 and 8 with traffic, and
   `{"phase": 3, "volume": 0, "yellow": 0, "all_red": 0, "crossing": {"walk": 7, "clearance": 20}}`.
   Phase 8's cars have a green for all 27 s of that crossing, and there's no warning. README.md now
   says so, under "Lights".
2. **Should rounding give way where it overloads phase 2 or 6?** There's always a warning, but a
   better plan in whole seconds can be missed.
   - On Harbor Avenue, each `--cycle` from 81 to 84 is within capacity in tenths, and over it with
     `--whole-seconds`. At 83, Market Street's phase 2 goes from a v/c of 0.96 to 1.06. Splits of 11,
     31, 10 and 31 in both of its rings would keep every v/c within 0.99.
   - Adding `--max-delay` can then make both the load and the delay worse. On the street below,
     `plan --whole-seconds` picks 60 s, with a worst v/c of 0.86 and a worst minor delay of 39.4 s.
     With `--max-delay 30` too, it picks 50 s, with 1.12 and 43.8 s. A limit took the worst v/c from
     within 0.9 to over 1 on 87 of the 30,000 single signals.

     ```json
     {"name": "M", "units": "us", "speed": 30, "cycle": {"min": 50, "max": 60, "step": 10},
      "signals": [{"name": "Oak", "phases": [
        {"phase": 1, "volume": 60, "yellow": 3.5, "all_red": 1},
        {"phase": 2, "volume": 220, "yellow": 3.5, "all_red": 1},
        {"phase": 6, "volume": 470, "yellow": 3.5, "all_red": 2},
        {"phase": 3, "volume": 80, "yellow": 4, "all_red": 2},
        {"phase": 4, "volume": 450, "yellow": 3.5, "all_red": 2}]}]}
     ```
3. **Should `plan --cycle N` always give the plan on that row of `cycles`?** Take the street
   `long_crossing` in src/main.tests, with `--whole-seconds --max-delay 18`. `cycles` shows 60 s as
   best, with bands of 5 s and a v/c of 0.87. `plan --cycle 60` gives bands of 4 s and a v/c of 1.09.
   It's rare: on none of the random streets did the best row differ in this way.
4. **Is it acceptable that whole seconds can cost much more than "a little"?** Of the random streets
   that fit in tenths, 65 were refused in whole seconds, 12 lost a delay limit that they had kept, and
   19 lost a band of 4 s, at least one of them altogether. Each had its message or warning. In four,
   all with a limit, the bands lost over 30% of their share of the cycle, which gets no warning.
5. **Should a command that fails leave every output as it was?** `plan --save old.json --svg
   missing/x.svg` exits with 3 and prints no plan, but has already replaced old.json.
