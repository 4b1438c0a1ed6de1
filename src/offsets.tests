fn choice(outbound: (Int, Int), inbound: (Int, Int)) -> Choice {
  Choice {
    outbound: Span { start: outbound.0, width: outbound.1 },
    inbound: Span { start: inbound.0, width: inbound.1 },
  }
}

// Measures a band by trying every moment of two cycles.
fn counted_width(windows: [Span], cycle: Int) -> Int {
  var run = 0, longest = 0
  for time in 0..2 * cycle {
    is_open = windows.all(window => (time - window.start).floor_mod(cycle) < window.width)
    run = if is_open { run + 1 } else { 0 }
    longest = max(longest, run)
  }

  longest
}

fn widths(signals: [Choices], placements: [Placement], cycle: Int) -> List<Int> {
  Direction.all.map(direction => {
    windows = List.filled_by(signals.size, at => {
      window = signals[at][placements[at].choice].window(direction)
      Span { ..window, start: window.start + placements[at].offset }
    })

    counted_width(windows, cycle)
  })
}

fn placed_widths(signals: [Choices], cycle: Cycle, share: Share) -> List<Int> {
  widths(signals, place(signals, cycle, share), cycle)
}

test "the directions divide the room by their weights, and each keeps a useful band" {
  // The second signal is a quarter of a cycle away, so the bands can only add up to one green.
  signals: List<Choices> = [[choice((0, 300), (0, 300))], [choice((-150, 300), (150, 300))]]
  expect placed_widths(signals, 600, 50) == [150, 150]
  expect placed_widths(signals, 600, 70) == [210, 90]
  expect placed_widths(signals, 600, 1) == [40, 260]
  expect placed_widths(signals, 600, 100) == [300, 0]
}

test "room that one direction can't use goes to the other" {
  expect placed_widths([[choice((0, 100), (0, 300))]], 600, 90) == [100, 300]
}

test "with no room for two bands, the heavier direction gets its whole green" {
  signals: List<Choices> = [[choice((0, 100), (0, 120))], [choice((-150, 140), (150, 130))]]
  expect placed_widths(signals, 600, 60) == [100, 0]
  expect placed_widths(signals, 600, 50) == [100, 0]
  expect placed_widths(signals, 600, 49) == [0, 120]
  expect placed_widths(signals, 600, 40) == [0, 120]
}

test "green to spare is left evenly before and after the bands" {
  first: Choices = [choice((0, 200), (0, 200))]
  expect place([first, [choice((0, 300), (0, 300))]], 600, 50)[1].offset == 550

  // In a one-way wave, the second green opens 2 s before the band, which it meets 15 s later.
  signals: List<Choices> = [[choice((0, 100), (0, 120))], [choice((-150, 140), (150, 130))]]
  expect place(signals, 600, 60)[1].offset == 130
}

test "a later choice is taken only if it helps" {
  first: Choices = [choice((0, 300), (0, 300))]
  expect place([first, [choice((0, 300), (100, 300)), first[0]]], 600, 50)[1].choice == 1
  expect place(
    [first, [choice((0, 400), (10, 400)), choice((0, 400), (0, 400))]],
    600,
    50,
  )[1].choice == 0
}

// A cycle of 12 steps, which is short enough to try every offset.
type Step = Int where 0 <= it < 12
type Steps = Int where 1 <= it < 12
data SmallSignal { outbound: Steps, inbound: Steps, starts: [(Step, Step); 2] }

fn scaled(small: [SmallSignal], scale: Int) -> List<Choices> {
  small.map(signal => {
    signal.starts.map(((outbound, inbound)) => {
      choice((outbound * scale, signal.outbound * scale), (inbound * scale, signal.inbound * scale))
    })
  })
}

test "no offsets and sequences give wider bands" (small: [SmallSignal; 3], share: Share) {
  signals = scaled(small, 1)
  var best = 0
  for picks in 0..8 {
    for offsets in 0..144 {
      placements = [
        Placement { choice: picks % 2, offset: 0 },
        Placement { choice: picks / 2 % 2, offset: offsets % 12 },
        Placement { choice: picks / 4, offset: offsets / 12 },
      ]
      found = widths(signals, placements, 12)
      if not found.has(0) { best = max(best, found.sum()) }
    }
  }

  // With steps of 4 s, every band above is a useful one.
  found = placed_widths(scaled(small, useful_width), 12 * useful_width, share)
  if best > 0 and 0 < share < 100 {
    expect found.sum() == best * useful_width and found.all(width => width >= useful_width)
  } else if share >= 50 {
    expect found[0] == small.map(signal => signal.outbound * useful_width).min()
  } else {
    expect found[1] == small.map(signal => signal.inbound * useful_width).min()
  }
}
