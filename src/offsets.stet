// Chooses offsets and left-turn sequences for the widest bands, once the splits are fixed.
//
// An offset moves a signal's outbound and inbound windows together, so whether a signal can pass
// both bands depends only on the gap between them: the time from the end of the outbound band to
// the start of the inbound one. At the gap that suits it best, the two bands can add up to both of
// its windows, and they lose a tenth for each tenth that the gap is longer. So the best gap for the
// street is one that suits some signal best, and trying each of those gives the exact optimum.

import ./bands { Span }
import ./street { Cycle, Time }
import ./travel { Direction }

// The percentage of the weight that outbound traffic gets.
pub type Share = Int where 0 <= it <= 100

// A band narrower than this, 4 s, carries hardly more than one car.
pub const useful_width = 40

// A signal's windows under one sequence, if its offset were 0.
pub data Choice { outbound: Span, inbound: Span }

// A signal's choices, most preferred first. They differ only in where the windows start.
pub type Choices = List<Choice> where not it.is_empty()

pub data Placement { choice: Size, offset: Time }

fn Choice.window(self, direction: Direction) -> Span {
  match direction {
    :outbound => @outbound
    :inbound => @inbound
  }
}

// The outbound band ends as its window does, and the inbound band starts as its own does.
fn Choice.best_gap(self) -> Int { @inbound.start - (@outbound.start + @outbound.width) }

fn Choice.excess(self, gap: Int, cycle: Cycle) -> Int { (gap - @best_gap()).floor_mod(cycle) }

// Returns the most that the two bands can add up to at this signal.
fn Choice.room(self, gap: Int, cycle: Cycle) -> Int {
  @outbound.width + @inbound.width - @excess(gap, cycle)
}

// A gap, and the most that the two bands can add up to with it.
data Wave { gap: Int, total: Int }

// Returns the position of a signal's most preferred choice that has room for the wave.
fn Wave.choice_among(self, choices: Choices, cycle: Cycle) -> Size {
  choices.find_where(choice => choice.room(@gap, cycle) >= @total)
    else panic("every signal has room for the wave")
}

// Returns none unless both directions can have some band. No wave can use more than `enough`.
fn widest_wave(signals: [Choices], cycle: Cycle, enough: Int) -> Wave? {
  gaps = signals.flat_map(choices => choices.map(choice => choice.best_gap().floor_mod(cycle)))
  var widest = List<Wave>()
  for gap in Set.of(gaps) {
    to_match = widest.first()?.total else 2
    var total = enough
    for choices in signals {
      room = choices.map(choice => choice.room(gap, cycle)).max() else panic("there's a choice")
      total = min(total, room)
      if total < to_match { break }
    }

    if total > to_match { widest.clear() }
    if total >= to_match { widest.push(Wave { gap, total }) }
  }

  // Of waves that are equally wide, take the one that strays least from the preferred choices.
  widest.min_by(wave => signals.sum(choices => Int(wave.choice_among(choices, cycle))))
}

fn narrowest_window(signals: [Choices], direction: Direction) -> Int {
  signals.map(choices => choices[0].window(direction).width).min() else panic("there's a signal")
}

// A direction is due a useful band, or its whole window if it has all of the weight.
fn due(weight: Share, limit: Int) -> Int {
  if weight == 100 { limit } else { min(useful_width, limit) }
}

// Returns the outbound band's part of `total`: its share, as far as both directions' narrowest
// windows allow, and leaving each what it's due. Returns none if there isn't enough for that.
fn outbound_width(total: Int, share: Share, outbound_limit: Int, inbound_limit: Int) -> Int? {
  least = max(due(share, outbound_limit), total - inbound_limit)
  most = min(outbound_limit, total - due(100 - share, inbound_limit))
  if least > most { return none }
  ((total * share + 50) / 100).clamp(least, most)
}

// Places a signal so that it passes an outbound band that starts at time 0, and the inbound band
// that goes with it. Any time to spare is left evenly before and after them.
fn place_two_way(choices: Choices, cycle: Cycle, wave: Wave, outbound: Int) -> Placement {
  at = wave.choice_among(choices, cycle)
  choice = choices[at]

  // These bound how long the outbound window may be open before its band starts.
  spare = choice.outbound.width - outbound
  least = max(0, spare - choice.excess(wave.gap, cycle))
  most = min(spare, choice.room(wave.gap, cycle) - wave.total)
  Placement { choice: at, offset: (-(least + most) / 2 - choice.outbound.start).floor_mod(cycle) }
}

// Places a signal so that the middle of its window is at time 0.
fn place_one_way(choices: Choices, cycle: Cycle, direction: Direction) -> Placement {
  window = choices[0].window(direction)
  Placement { choice: 0, offset: (-window.start - window.width / 2).floor_mod(cycle) }
}

// Returns a placement for each signal, with the first signal's offset at 0. If there's no room for
// a useful band in both directions, the one with more weight gets the widest that it can have.
pub fn place(signals: [Choices], cycle: Cycle, share: Share) -> List<Placement> {
  outbound_limit = narrowest_window(signals, :outbound)
  inbound_limit = narrowest_window(signals, :inbound)
  placements = if widest_wave(signals, cycle, outbound_limit + inbound_limit) is some(wave)
      and outbound_width(wave.total, share, outbound_limit, inbound_limit) is some(outbound) {
    signals.map(choices => place_two_way(choices, cycle, wave, outbound))
  } else {
    direction: Direction = if share >= 50 { :outbound } else { :inbound }
    signals.map(choices => place_one_way(choices, cycle, direction))
  }

  origin = placements[0].offset
  placements.map(placed => Placement {
    ..placed,
    offset: (placed.offset - origin).floor_mod(cycle),
  })
}
