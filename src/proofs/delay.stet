// Lemmas about the formula for delay.

part of delay

proof fn the_queue_still_fits(
  movement: Movement,
  cycle: Int,
  scale: Int,
  green: Int,
  longer: Int,
  slack: Int,
  more_slack: Int,
) {
  require 0 <= scale, 0 <= green <= longer, slack <= more_slack
  require queue_fits(movement, cycle, green, slack, scale)
  claim queue_fits(movement, cycle, longer, more_slack, scale)

  (served, more_served) = (movement.saturation_flow * green, movement.saturation_flow * longer)
  (left, more_left) = (slack * served, more_slack * more_served)
  unserved = 4500 * (movement.volume * cycle - served)
  less_unserved = 4500 * (movement.volume * cycle - more_served)

  // The left factor grows, and so the whole product does.
  product_grows(slack, served, more_slack, more_served)
  product_grows(left, left - scale * unserved, more_left, more_left - scale * less_unserved)
}

proof fn a_longer_time_is_kept_too(approach: Approach, time: Int, longer: Int) {
  require time <= longer, approach.takes_at_most(time)
  claim approach.takes_at_most(longer)

  Approach { movement, cycle, green, on_green: Fraction { part, whole } } = approach
  (volume, flow) = (movement.volume, movement.saturation_flow)
  if volume * cycle >= flow * green {
    red_wait = (whole - part) * cycle
    the_queue_still_fits(
      movement,
      cycle,
      2 * whole,
      green,
      green,
      2 * whole * time - red_wait,
      2 * whole * longer - red_wait,
    )
  } else {
    red_wait = (whole - part) * (cycle - green) * flow
    scale = 2 * whole * (flow - volume)
    the_queue_still_fits(
      movement,
      cycle,
      scale,
      green,
      green,
      scale * time - red_wait,
      scale * longer - red_wait,
    )
  }
}

// This is why spare time can go to any phase, and why the shortest green can be found by halving.
proof fn more_green_never_hurts(
  movement: Movement,
  cycle: Cycle,
  green: Int,
  longer: Int,
  time: Int,
) {
  require movement.volume * cycle < movement.saturation_flow * green, green <= longer <= cycle
  require keeps_to(movement, cycle, green, time)
  claim keeps_to(movement, cycle, longer, time)

  (volume, flow) = (movement.volume, movement.saturation_flow)
  scale = 2 * cycle * (flow - volume)
  (red, shorter_red) = (cycle - green, cycle - longer)
  the_queue_still_fits(
    movement,
    cycle,
    scale,
    green,
    longer,
    scale * time - red * red * flow,
    scale * time - shorter_red * shorter_red * flow,
  )
}
