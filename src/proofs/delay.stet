// Lemmas about the formula for delay.

part of delay

proof fn the_queue_still_fits(
  movement: Movement,
  cycle: Int,
  scale: Int,
  green: Int,
  longer: Int,
  slack: Int,
  more_slack: Int,
) {
  require 0 <= scale, 0 <= green <= longer, slack <= more_slack
  require queue_fits(movement, cycle, green, slack, scale)
  claim queue_fits(movement, cycle, longer, more_slack, scale)

  (served, more_served) = (movement.saturation_flow * green, movement.saturation_flow * longer)
  (left, more_left) = (slack * served, more_slack * more_served)
  unserved = 4500 * (movement.volume * cycle - served)
  less_unserved = 4500 * (movement.volume * cycle - more_served)

  // The left factor grows, and so the whole product does.
  product_grows(slack, served, more_slack, more_served)
  product_grows(left, left - scale * unserved, more_left, more_left - scale * less_unserved)
}

proof fn a_longer_time_is_kept_too(approach: Approach, time: Int, longer: Int) {
  require time <= longer, approach.takes_at_most(time)
  claim approach.takes_at_most(longer)

  Approach { movement, cycle, green, on_green: Fraction { part, whole } } = approach
  (volume, flow) = (movement.volume, movement.saturation_flow)
  if volume * cycle >= flow * green {
    red_wait = (whole - part) * cycle
    the_queue_still_fits(
      movement,
      cycle,
      2 * whole,
      green,
      green,
      2 * whole * time - red_wait,
      2 * whole * longer - red_wait,
    )
  } else {
    red_wait = (whole - part) * (cycle - green) * flow
    scale = 2 * whole * (flow - volume)
    the_queue_still_fits(
      movement,
      cycle,
      scale,
      green,
      green,
      scale * time - red_wait,
      scale * longer - red_wait,
    )
  }
}

proof fn the_scale_cancels(
  movement: Movement,
  cycle: Int,
  green: Int,
  slack: Int,
  scale: Int,
  factor: Int,
) {
  require factor > 0, queue_fits(movement, cycle, green, slack, scale)
  claim queue_fits(movement, cycle, green, factor * slack, factor * scale)

  served = movement.saturation_flow * green
  (left, root) = (slack * served, scale * (9000 * cycle))
  product = left * (left - scale * (4500 * (movement.volume * cycle - served)))
  product_grows(factor * factor, root * (root * movement.volume), factor * factor, product)
}

// This is why spare time can go to any phase, and why the shortest green can be found by halving.
pub proof fn more_green_never_hurts(
  movement: Movement,
  cycle: Cycle,
  green: Int,
  longer: Int,
  time: Int,
) {
  require 0 <= green <= longer <= cycle, keeps_to(movement, cycle, green, time)
  claim keeps_to(movement, cycle, longer, time)

  (volume, flow) = (movement.volume, movement.saturation_flow)
  (red, shorter_red) = (cycle - green, cycle - longer)
  full_slack = 2 * cycle * time - red * cycle
  scale = 2 * cycle * (flow - volume)
  more_slack = scale * time - shorter_red * shorter_red * flow
  if volume * cycle >= flow * longer {
    // Both greens are at capacity or over it.
    more = 2 * cycle * time - shorter_red * cycle
    the_queue_still_fits(movement, cycle, 2 * cycle, green, longer, full_slack, more)
  } else if volume * cycle >= flow * green {
    // Only the shorter is, so its terms are brought to the other's scale.
    spare = flow - volume
    the_scale_cancels(movement, cycle, green, full_slack, 2 * cycle, spare)
    prove shorter_red * (shorter_red * flow) <= red * (cycle * spare)
    the_queue_still_fits(movement, cycle, scale, green, longer, spare * full_slack, more_slack)
  } else {
    slack = scale * time - red * red * flow
    the_queue_still_fits(movement, cycle, scale, green, longer, slack, more_slack)
  }
}
