// Times a whole street at each allowed cycle, and picks the best plan.

part proofs/planner

import ./bands
import ./delay { Limit }
import ./offsets { Choice, Choices, Share }
import ./plan { Plan }
import ./rating { Rating }
import ./rounding
import ./splits { shortest_cycle }
import ./street { Cycle, CycleRange, Signal, Street, Time }
import ./terms {
  all_splits_are_in, plan_is_in, plan_is_within_capacity, plan_is_within_delay_limit,
  plan_is_within_target_load, signal_can_be_within_capacity,
  signal_can_be_within_target_load_and_delay_limit, signal_is_within_capacity,
  signal_is_within_delay_limit, signal_is_within_target_load,
  street_can_be_within_target_load_and_delay_limit,
}
import ./timing { Precision, Splits, Timing, can_key_in, splits_are_safe }
import ./travel

pub fn longest_cycle(range: CycleRange) -> Cycle {
  claim range.allows(result)
  claim every cycle: Int {
    if range.allows(cycle) { cycle <= result }
  }

  range.limit - (range.limit - range.first) % range.step
}

// Returns the positions of the signals that need more than `cycle`.
pub fn misfits(road: Street, cycle: Cycle, precision: Precision) -> List<Int> {
  claim result == range_list(0, road.signals.size)
    .filter(at => shortest_cycle(road.signals[at], precision) > cycle)

  // A signal is never blamed if any splits of this precision are safe in this cycle, or a shorter.
  claim every at in result {
    every shorter: Cycle, shares: Splits {
      if shorter <= cycle and shares.are_in(precision) {
        not splits_are_safe(road.signals[at], shorter, shares)
      }
    }
  }

  var found = List<Int>()
  for at, signal in road.signals {
    if shortest_cycle(signal, precision) > cycle { found.push(at) }
  }

  found
}

fn splits_for(signal: Signal, cycle: Cycle, limit: Limit?, precision: Precision) -> Splits {
  proved require shortest_cycle(signal, precision) <= cycle
  claim splits_are_safe(signal, cycle, result)
  claim if can_key_in(cycle, precision) { result.are_in(precision) }
  claim if signal_can_be_within_capacity(signal, cycle, precision) {
    signal_is_within_capacity(signal, cycle, result)
  }

  claim if limit is some(most)
      and signal_can_be_within_target_load_and_delay_limit(signal, cycle, most, precision) {
    signal_is_within_delay_limit(signal, cycle, result, most)
      and signal_is_within_capacity(signal, cycle, result)
      and (precision is :whole_seconds or signal_is_within_target_load(signal, cycle, result))
  }

  match precision {
    :tenths => splits.divide_by_need(signal, cycle, limit, :tenths)
    :whole_seconds => rounding.round_or_divide_afresh(signal, cycle, limit)
  }
}

fn offset_for(offset: Time, cycle: Cycle, precision: Precision) -> Time {
  match precision {
    :tenths => offset
    :whole_seconds => rounding.round_offset(offset, cycle)
  }
}

// Returns the best plan with this cycle, or none if some signal needs a longer one.
pub fn plan_at(
  road: Street,
  cycle: Cycle,
  share: Share,
  limit: Limit?,
  precision: Precision,
) -> Plan? {
  claim (result is none) == road.signals.any(signal => shortest_cycle(signal, precision) > cycle)
  claim if result is some(timed) { timed.street == road and timed.cycle == cycle }
  claim if result is some(timed) and cycle % 10 == 0 { plan_is_in(timed, precision) }

  // No signal is over capacity if any safe splits of this precision would keep it within capacity.
  claim if result is some(timed) {
    every at, signal in road.signals {
      if signal_can_be_within_capacity(signal, cycle, precision) {
        signal_is_within_capacity(signal, cycle, timed.timings[at].splits)
      }
    }
  }

  // If any safe plan with this cycle keeps every v/c within 0.9 and every minor delay within the
  // limit, this one does, except that rounding may take phases 2 and 6 as far as a v/c of 1.
  claim if limit is some(most)
      and street_can_be_within_target_load_and_delay_limit(road, cycle, most, precision) {
    result is some(timed)
      and plan_is_within_delay_limit(timed, most)
      and plan_is_within_capacity(timed)
      and (precision is :whole_seconds or plan_is_within_target_load(timed))
  }

  if road.signals.any(signal => shortest_cycle(signal, precision) > cycle) { return none }

  proof each_signal_can_if_the_street_can(road, cycle, limit, precision)
  outbound = travel.arrivals(road, :outbound)
  inbound = travel.arrivals(road, :inbound)
  var timings = List<Timing>(), choices = List<Choices>()
  for at, signal in road.signals {
    shares = splits_for(signal, cycle, limit, precision)
    sequences = timing.permitted_sequences(signal)
    timings.push(Timing { offset: 0, splits: shares, sequence: sequences[0] })
    choices.push(sequences.map(sequence => {
      setting = Timing { offset: 0, splits: shares, sequence }
      Choice {
        outbound: bands.window(signal, setting, :outbound, outbound[at]),
        inbound: bands.window(signal, setting, :inbound, inbound[at]),
      }
    }))
  }

  for at, placed in offsets.place(choices, cycle, share) {
    timings[at].offset = offset_for(placed.offset, cycle, precision)
    timings[at].sequence = timing.permitted_sequences(road.signals[at])[placed.choice]
  }

  Plan.new(road, cycle, timings)
}

// The rating of the plan for one cycle. Only claims and tests call this.
fn rating_at(
  road: Street,
  cycle: Cycle,
  share: Share,
  limit: Limit?,
  precision: Precision,
) -> Rating? {
  rating.rate(try plan_at(road, cycle, share, limit, precision), share, limit)
}

spec fn is_beaten_at(
  rated: Rating,
  road: Street,
  cycle: Cycle,
  share: Share,
  limit: Limit?,
  precision: Precision,
) -> Bool {
  rating_at(road, cycle, share, limit, precision) is some(rival) and rating.is_better(rival, rated)
}

// Returns the best plan of all, or none if no allowed cycle fits every signal.
pub fn best_plan(road: Street, share: Share, limit: Limit?, precision: Precision) -> Plan? {
  claim (result is none)
    == road.signals.any(signal => shortest_cycle(signal, precision) > longest_cycle(road.cycles))
  claim if result is some(timed) { timed.street == road and road.cycles.allows(timed.cycle) }
  claim if result is some(timed) and timed.cycle % 10 == 0 { plan_is_in(timed, precision) }

  // It's the plan that `plan_at` makes for its cycle, so it keeps all that's claimed of those.
  claim if result is some(timed) {
    result == plan_at(road, timed.cycle, share, limit, precision)
  }

  // A street is never refused if anyone could have timed it safely, with this precision.
  claim every other: Cycle, timings: List<Timing> {
    if road.cycles.allows(other)
        and plan.all_are_safe(road, other, timings)
        and all_splits_are_in(timings, precision) {
      result is not none
    }
  }

  // No allowed cycle has a better plan.
  claim if result is some(timed) {
    chosen = rating.rate(timed, share, limit)
    every other: Cycle {
      if road.cycles.allows(other) {
        not is_beaten_at(chosen, road, other, share, limit, precision)
      }
    }
  }

  // If anyone could have kept every v/c within 0.9 and every minor delay within the limit, then
  // this plan is within the limit.
  claim if result is some(timed) and limit is some(most) {
    every other: Cycle {
      if road.cycles.allows(other)
          and street_can_be_within_target_load_and_delay_limit(road, other, most, precision) {
        plan_is_within_delay_limit(timed, most)
      }
    }
  }

  // If the longest cycle doesn't fit, no other can.
  longest = longest_cycle(road.cycles)
  var best = try plan_at(road, longest, share, limit, precision)
  var best_rating = rating.rate(best, share, limit)
  for cycle in road.cycles.first..longest by road.cycles.step {
    invariant rating.rate(best, share, limit) returns _
      and best_rating == rating.rate(best, share, limit)
    invariant every other: Cycle {
      if road.cycles.allows(other) and (other < cycle or other == longest) {
        not is_beaten_at(best_rating, road, other, share, limit, precision)
      }
    }

    invariant every other: Cycle {
      if road.cycles.allows(other)
          and (other < cycle or other == longest)
          and limit is some(most)
          and street_can_be_within_target_load_and_delay_limit(road, other, most, precision) {
        is_rated_within_capacity_and_delay_limit(best_rating)
      }
    }

    // The loop skips no allowed cycle.
    prove road.cycles.allows(cycle)
    prove every other: Cycle {
      if road.cycles.allows(other) and cycle < other { cycle + road.cycles.step <= other }
    } by {
      cycles_are_a_step_apart(road.cycles, cycle, other)
    }

    candidate = plan_at(road, cycle, share, limit, precision) else continue
    rated = rating.rate(candidate, share, limit)
    proof a_rating_shows_capacity_and_delay_limit_kept(candidate, share, limit)
    if rated.rank() < best_rating.rank() {
      best = candidate
      best_rating = rated
    }
  }

  best
}
