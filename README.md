# greenwave

greenwave is a command that times the traffic signals along a street, so that cars in both
directions can pass them all without stopping. It's meant for a traffic engineer. You give it the
distances between the signals, the speeds, the traffic counts, and the times that pedestrians and
drivers need to clear each intersection. It gives you a timing sheet for each signal, and it never
shortens a pedestrian crossing, a yellow or an all-red to make a plan work.

## The words that it uses

- The *cycle* is the time that a signal takes to serve everyone once. All the signals share it.
- A *phase* is one movement's turn, such as the through traffic in one direction, or a left turn. It
  shows a green, a yellow, and then an *all-red*, in which the intersection clears.
- A *split* is a phase's share of the cycle, including its yellow and all-red.
- An *offset* is when a signal starts its cycle, on a clock that the whole street shares.
- A *ring* is a sequence of phases. Each signal runs two rings at once, so that movements which don't
  conflict can go together. Both cross a *barrier* at the same moment, to pass from the main street's
  phases to the side street's, or back.
- A *band* is a span of time in which a car can enter the street and, at the given speeds, meet a
  green at every signal. There's one for each direction, *outbound* and *inbound*.
- A phase's *v/c* is its volume of traffic over its capacity. Above 1, its queue keeps growing.
- A *plan* is a cycle, with every signal's splits and offset, and the order of its left turns.

## Timing a street

First describe the street in a JSON file, as "The street file" explains below. This example uses
examples/main-street.json, which has two signals. From the top of the project, build the program and
ask it for a plan:

```sh
stet build && cp tmp/main tmp/greenwave && PATH="$PWD/tmp:$PATH"
greenwave plan examples/main-street.json --save tmp/best.json --svg tmp/best.svg
```

The second command prints this:

```text
Main Street: cycle 90 s
Outbound band: 48.5 s (53.8%), passing Oak from 9 s to 57.5 s
Inbound band: 56.1 s (62.3%), passing Elm from 54 s to 20.1 s of the next cycle
Score: 57.8% of the cycle, weighted 53% outbound and 47% inbound

Outbound  0 s                                                       90 s
  Oak     |......################################---...................|
  Elm     |=============---..........################################==|
Inbound   0 s                                                       90 s
  Elm     |#############---..........==========########################|
  Oak     |#####################################=---...................|
(# band, = other green, - yellow, . red)

Oak: offset 0 s
  Ring  Phase               Start  Split  Minimum  Green  Yellow  All-red   v/c
  1     1 inbound left        0.0    9.0      9.0    5.0     3.0      1.0  0.90
  1     2 outbound through    9.0   54.0     10.5   48.5     4.0      1.5  0.42
  1     4 side through       63.0   27.0     27.0   21.5     3.5      2.0  0.47
  2     6 inbound through     0.0   63.0     10.5   57.5     4.0      1.5  0.31
  2     8 waits in red       63.0   27.0

Elm: offset 39 s
  Ring  Phase               Start  Split  Minimum  Green  Yellow  All-red   v/c
  1     2 outbound through    0.0   76.1     10.0   71.1     4.0      1.0  0.29
  1     4 waits in red       76.1   13.9
  2     6 inbound through     0.0   76.1     10.0   71.1     4.0      1.0  0.25
  2     8 side through       76.1   13.9     10.5    8.4     3.5      2.0  0.90
```

The best of the street's allowed cycles is 90 s. An outbound car that passes Oak between 9 s and
57.5 s into the cycle will meet a green at Elm too. The score is the mean of the two bands, weighted
by their traffic, as a share of the cycle. Any warnings would come just below it.

The diagram shows one cycle of each signal's main-street light. Under it are the timing sheets, which
have what you enter in each signal's controller, in seconds. `--save` has also written the plan as
JSON, and `--svg` has drawn a time-space diagram and the rings, which you can open in a browser.

If no allowed cycle fits, `plan` names each signal that's responsible, and the phases that take the
time.

## Trying other plans

Four more commands help you to choose among plans. These lines go on from the example above. For a
longer street, try examples/harbor-avenue.json.

```sh
greenwave cycles examples/main-street.json
greenwave plan examples/main-street.json --cycle 70 --outbound-weight 70 --save tmp/peak.json
greenwave check examples/main-street.json tmp/peak.json
greenwave compare examples/main-street.json tmp/best.json tmp/peak.json
greenwave delay examples/main-street.json tmp/best.json
```

- `cycles` rates the best plan at each allowed cycle.
- `check` lists every rule that a saved or hand-written plan breaks, or else prints it as `plan` does.
  It takes `--svg` too.
- `compare` rates saved plans side by side, and marks the best by step 3 of "How a plan is chosen".
  That ignores how the bands are divided, so a plan that favors the heavier direction more can beat
  the planner's own. Only safe plans with an allowed cycle compete. If there's none, none is marked.
- `delay` estimates how long cars wait under a saved plan, and the level of service from A to F, for
  the street, each signal and each phase with traffic. It refuses what `check` does.

These options change what the planner looks for:

- `--cycle SECONDS`, on `plan`, replaces the street's allowed cycles.
- `--outbound-weight PERCENT`, on every command, says how much the outbound band counts. The inbound
  band gets the rest.
- `--max-delay SECONDS`, on every command, limits the delay of *minor* phases, which are the side
  streets and turns that have traffic: any but phases 2 and 6. The limit is a whole number from 1 to
  3600. A phase over it gets a warning from `plan`, `check` and `delay`, and its plan gets a remark
  from `cycles` and `compare`. Neither changes the exit code. With a limit or without, `cycles` and
  `compare` show the street's delay, and the longest minor delay as "Worst minor".
- `--whole-seconds`, on `plan` and `cycles` only, gives every split and offset in whole seconds, for
  controllers that take no tenths. All that's printed, saved or drawn is then of the rounded plan.
  Yellows, all-reds and the Minimum column keep their tenths, so a green may have them too.

A command exits with 1 if no cycle fits or a plan is unsafe, 2 for bad input, and 3 if it can't write.

## What's proved, and what's only tested

Stet's compiler proves the promises below for any street and any plan, whether the planner found it
or it was loaded. Each ends with where its claims are in src/. Those on capacity, delay and whole
seconds use the terms that src/terms.stet defines.

- **Rings.** Both cross each barrier together and fill the cycle exactly. Each runs its phases back
  to back, with left turns only in a permitted order. A loaded plan is accepted exactly when it
  keeps these rules and every split holds its minimum. (See `Plan` and `Draft.approve` in plan.stet,
  and timing.stet.)
- **Lights.** Of two phases in the same ring, or on opposite sides of a barrier, one always has a
  red, and its all-red passes before the other moves. Every phase gets a green in every cycle, which
  lasts for its minimum and its whole crossing, and its whole yellow follows. A crossing is
  protected just as its phase is: even in a phase for pedestrians only, the other ring's cars can
  have a green. (See the end of plan.stet.)
- **Bands.** A car that enters a band at any microsecond, and keeps to the given speeds, meets a
  green at every signal, even where a green wraps past the cycle's end. That plan's greens hold no
  wider band, once trips are rounded out to tenths of a second. (See `bands.band`.)
- **Refusals.** The planner gives up only when some signal has no safe timing in any allowed cycle,
  and the signals that it picks out are exactly those. (See `planner.best_plan` and
  `planner.misfits`.)
- **The cycle.** The planner picks an allowed one. None of the plans that it makes for the other
  allowed cycles is better, by step 3 of "How a plan is chosen". A plan with other splits may be.
  (See `planner.best_plan`.)
- **Capacity.** In a plan that the planner makes, no signal is over capacity if any safe splits in
  that cycle would keep it within capacity, with a delay limit or without. (See `planner.plan_at`.)
- **The delay limit.** If any safe plan with an allowed cycle keeps every v/c within 0.9 and every
  minor delay within the limit, the planner's plan is within the limit. A limit never cuts into a
  crossing or a clearance, or gets a street refused. (See `planner.best_plan`.)
- **Over capacity, or over the limit.** A v/c is over 1 exactly when more traffic arrives than the
  green lets through. The phases picked for a delay warning are exactly the minor ones over the
  limit, and a plan is rated as over the limit exactly when it has such a phase. (See `splits.load`,
  `plan_delay.long_waits` and `rating.rate`.)
- **Whole seconds.** With `--whole-seconds`, the planner gives only whole splits and offsets in any
  whole cycle. The rules above still hold, but "Refusals", "Capacity" and "The delay limit" then
  count only whole splits. So a street can be refused, overloaded or over a limit where it wouldn't
  be in tenths. (See `planner.plan_at` and `planner.best_plan`.)
- **The best mark.** `compare` rates a plan exactly when it's safe. A rated plan is picked for the
  mark exactly when its cycle is allowed and no such plan beside it is better. (See
  `comparison.of_draft` and `comparison.best_marks`.)
- **Weights.** The counts leave a direction with no weight exactly when it has no through traffic
  and the other has some. (See `rating.share_by_counts`.)
- **Files.** Once a street's or a plan's JSON is decoded, every number goes to its own signal, phase
  or link unchanged. It's then refused exactly when it breaks a rule of its format, such as a phase
  that's listed twice, or time for one that the signal lacks. A saved plan's JSON has its exact
  times. (See `street_file.parse`, `plan_file.parse` and `plan_file.encode`.)
- **Safety times.** A street is refused if it has a `null` crossing, a walk or a clearance of 0, or
  a yellow of 0 in a phase that isn't for pedestrians only. (See `street_file.parse`.)

The proofs start from decoded JSON and end at the plan, its bands and the text that `--save` writes.
They're about calls that return, so the program isn't proved never to panic. As it runs, it checks
the limits on a file's numbers, and its own arithmetic and indexes.

The rest is only tested:

- **Decoding.** Tests cover the fields' names, defaults and limits. They show that a misspelled field
  is refused, that a `null` crossing is told from a missing one, and that a saved plan loads again.
- **The search.** That the planner's offsets and turn orders give the widest bands, divided by the
  weights, is tested against trying every one, on two or three signals. Tests also cover how spare
  time is shared among the splits, and the exact weights that come from the counts.
- **The figures.** Ranks and the delay limit go by a v/c's exact value, and by the delay in the
  proofs. Both are tested against exact fractions, the delay by the formula under "How delay is
  estimated". Platoons, means and levels are tested too.
- **The time that a limit takes.** That it takes no more than it needs, and the limit that a signal
  falls back on when it's short of time, are tested against trying every limit and every split.
- **Rounding.** Tests show that `--whole-seconds` follows the steps under "In whole seconds", and
  that `plan --cycle` then gives the plan on that row of `cycles`.
- **All that's printed or drawn.** That's the timing sheets, the band lines, both diagrams, the tables
  with their remarks and best mark, the messages, and every warning, including those of short safety
  times. Nothing checks how the SVG looks in a real font.
- **Options and files.** Tests cover the options and the exit codes, and show that no input is
  overwritten or file left half written. That a command that fails changes no file is tested with
  each call to a simulated disk failing in turn.

`stet prove` runs the proofs, and `stet test --scripts` runs the tests. Those of whole commands are in
src/commands/, and these scripts run the built program:

- test/drive.py runs all five commands on 300 random streets. It checks the figures, the warnings and
  the SVG's shapes against test/model.py, which has this page's rules in exact fractions. It checks
  that signals' labels are apart and inside the picture, at 8 pixels a column, and that the title and
  the phases' labels have the room that "The picture" gives them.
- test/pictures.py checks the pictures of 150 streets with long names and cycles in the same way.
- test/whole_seconds.py audits `plan` and `cycles` with that option on 200 more streets, and checks
  that `check` prints the same for the saved plan.
- test/outputs.py writes to real links, pipes and devices, and test/lost_output.sh to a full one.
- test/size.sh runs the commands on 1,000 signals, and on numbers at their limits.

## The street file

This is examples/main-street.json:

```json
{
  "name": "Main Street", "units": "us", "speed": 30,
  "cycle": {"min": 60, "max": 90, "step": 5},
  "signals": [
    {"name": "Oak", "phases": [
      {"phase": 1, "volume": 90, "yellow": 3, "all_red": 1, "order": "either"},
      {"phase": 2, "volume": 800, "lanes": 2, "yellow": 4, "all_red": 1.5},
      {"phase": 6, "volume": 700, "lanes": 2, "yellow": 4, "all_red": 1.5},
      {"phase": 4, "volume": 200, "yellow": 3.5, "all_red": 2,
       "crossing": {"walk": 7, "clearance": 14.5}}]},
    {"name": "Elm", "distance": 1320, "inbound_speed": 25, "phases": [
      {"phase": 2, "volume": 810, "lanes": 2, "yellow": 4, "all_red": 1},
      {"phase": 6, "volume": 710, "lanes": 2, "yellow": 4, "all_red": 1},
      {"phase": 8, "volume": 150, "yellow": 3.5, "all_red": 2}]}]
}
```

`units` is `us` (feet and mph) or `metric` (meters and km/h). Times are in seconds. Cycles are whole,
and `step` defaults to 1. Other times, distances and speeds may have one decimal place.

List the signals in the order that *outbound* traffic meets them. Each after the first has its
`distance` from the one before, and may give that stretch its own `outbound_speed` or `inbound_speed`.
Phases have the standard NEMA numbers. A signal needs 2, 6 and at least one side-street phase.

|        | Main street                        | Side street       |
|--------|------------------------------------|-------------------|
| Ring 1 | 1 inbound left, 2 outbound through | 3 left, 4 through |
| Ring 2 | 5 outbound left, 6 inbound through | 7 left, 8 through |

| A phase's field     | Meaning                                                    | Default |
|---------------------|------------------------------------------------------------|---------|
| `volume`            | vehicles an hour                                           | needed  |
| `yellow`, `all_red` | its clearance intervals                                    | needed  |
| `crossing`          | the `walk` and the flashing `clearance` that run with it   | none    |
| `min_green`         | its shortest green                                         | 5       |
| `lanes`             | how many lanes it has                                      | 1       |
| `saturation_flow`   | vehicles an hour of green, for each lane                   | 1800    |
| `order`             | for 1 and 5: `lead`, `lag`, or `either` to have it chosen  | `lead`  |

Leave out `crossing` where nobody crosses. A `null` one is refused, and so is a `walk` or a
`clearance` of 0. A `yellow` of 0 is refused unless the phase is *for pedestrians only*: a
side-street phase with a `volume` of 0 and a crossing. An `all_red` may be 0.

`plan` and `check` warn of every yellow that's over 0 and under 3 s, even in a phase for pedestrians
only, and of any walk or clearance under 4 s. A warning changes no timing, rank or exit code.

## The plan file

`--save` writes a plan in this form, and you can write one by hand. `lagging` lists the left turns
that run after the through movement in their ring.

```json
{"cycle": 80, "signals": [
  {"name": "Oak", "offset": 0, "splits": {"2": 42, "1": 10, "4": 28, "6": 52, "8": 28}, "lagging": [1]},
  {"name": "Elm", "offset": 35.5, "splits": {"2": 60, "4": 20, "6": 60, "8": 20}}]}
```

A split includes its yellow and all-red. An offset is when the signal's first main-street phases
start. A ring with no side-street phase waits in red, in a dummy phase 4 or 8, as Oak's 8 does here.

## How a plan is chosen

1. **Splits.** A phase's minimum is the longer of its minimum green and its crossing, plus its
   yellow and all-red. Side streets and left turns get enough to run at a v/c of 0.9, and the main
   street's through phases get the rest. If time is short, rivals get equal v/c. With `--max-delay`,
   a minor phase needs the shortest split that keeps the limit too. If those needs don't fit beside
   phases 2 and 6, at their minimums and a v/c of 0.9, that signal alone is timed for the lowest
   whole-second limit that fits. If none does, it's timed as without a limit.
2. **Offsets and left-turn order.** An exact search finds the widest total of the two bands for those
   splits. It's divided by the directions' weights, which are their shares of the through counts
   unless `--outbound-weight` is given. A band is all green, and assumes that no queue is waiting.
3. **Cycle.** Every allowed cycle is tried. The least overloaded wins, where any v/c up to 1 counts
   the same; then, with `--max-delay`, the lowest worst minor delay, where any up to the limit, or
   none, counts the same; then one with a band of at least 4 s each way; then the highest score,
   which is the weighted mean band as a share of the cycle; then the shortest. Without a limit, delay
   doesn't count, so long cycles tend to win: give one, or set `max` to the longest that you'd accept.

### In whole seconds

With `--whole-seconds`, each cycle's plan is rounded before it's ranked, so another cycle may win,
and the bands may be a little narrower.
- After step 1, phases 1, 3, 4, 5, 7 and 8 are rounded up. If a ring then has less side-street time
  than the other, its last side-street phase, or its wait in red, gains the difference. Phases 2 and
  6 each give up what the rest of their ring gained.
- After step 2, each offset is rounded to the nearest second, with a half going up. One that reaches
  the cycle's length becomes 0.

Rounding gives way in two cases, which are decided for each signal and each cycle alone:
- If a signal's minimums don't fit a cycle once each is rounded up, that cycle is too short for it.
  So a street that only just fits in tenths can be refused.
- If they fit, but rounding would leave phase 2 or 6 under its minimum, or with a v/c over 1, that
  signal is *divided afresh*: by step 1, with each minimum and need rounded up. It keeps the delay
  limit that it has in tenths if that puts no v/c over 1, and otherwise gets the lowest limit that
  doesn't, if any.

## How delay is estimated

A phase with traffic has this delay, in seconds a car, rounded up to a tenth:

    (C − g)(1 − P) / (2(1 − min(1, X)·g/C)) + 225(X − 1 + √((X − 1)² + 16X/c))

C is the cycle and g the displayed green. The capacity c is lanes × saturation flow × g/C, and X is
volume/c, unrounded. P is the share of cars that arrive on green.

Cars arrive evenly through the cycle, except for a *platoon* at phases 2 and 6, after the direction's
first signal. Its volume is the lesser of this phase's and the same phase's at the signal just
upstream. It leaves there evenly throughout that green, and arrives after the stretch's trip at its
given speed, rounded down to a tenth.

A signal's or the street's delay is the mean of its phases' rounded delays, weighted by volume, and
rounded up likewise. Levels A to E go up to and include 10, 20, 35, 55 and 80 s. Anything more is F,
and so is a phase over capacity.

**The estimate leaves out:**
- Queues left from earlier. It covers 15 minutes that start with none, so a phase that stays over
  capacity for longer has more delay than it shows.
- Queues that block a turn's lane or the signal upstream, and traffic that an overloaded signal holds
  back from the next.
- A platoon's real shape. It doesn't bunch at the start of its green or spread out on the way, and
  cars that turn onto the street form none.
- Peaks within the hour, and greens that detectors extend or skip.
- Turns on red or through gaps, and time lost to pedestrians, buses or parking, unless the saturation
  flow allows for it. The time lost as a queue starts is taken to be made up in the yellow.
- The delay of pedestrians and cyclists.

## The picture

The picture shows a signal's name whole up to 60 columns, and cuts a longer one to 60 in its middle,
with "…". Where signals are close, their labels move apart, and a thin line joins each that moved to
its bars. Every phase's label is whole, with nothing over it, allowing 7 pixels a column. One that's
too long for its bar goes above ring 1 or below ring 2, and a thin line joins it to the bar. The
title is never cut: the picture grows wider to hold it, allowing 14 pixels a column.

## When a command fails

A command that's refused, or can't write one of its files, changes no file and leaves no new one.
`--save` and `--svg` each write a hidden draft beside their file, and replace nothing until both are
on the disk. A link is followed, and stays a link. The limits are these:
- What has gone to a pipe or a device can't be recalled. That includes /dev/stdout, /dev/stderr and
  /dev/fd/N, even where they lead to a file.
- If only the printed report fails, the files stay written.
- If a draft then can't take its file's place, as on a failing disk, whatever was replaced is put
  back. It has its old contents, but a new date, and no longer shares them with a hard link. If even
  that fails, or the old file can't be read, the message names the file.
- Two names for one new file are only told to be the same once it exists, so it's there for a moment
  before the command is refused.
- A kill or a power cut leaves each file whole, but one may be new and the other old. Either of
  those, or a failing disk, can leave a hidden draft behind.
- Runs that write the same file at once don't take turns, and the last change to it wins.
