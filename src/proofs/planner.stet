// Lemmas for the proofs about the planner's choice of a cycle.

part of planner

proof fn cycles_are_a_step_apart(range: CycleRange, shorter: Int, longer: Int) {
  require range.allows(shorter), range.allows(longer), shorter < longer
  claim shorter + range.step <= longer
}

spec fn is_rated_within_capacity_and_delay_limit(rated: Rating) -> Bool {
  rated.worst_load <= 1000 and rated.excess_delay == 0
}

proof fn a_rating_shows_capacity_and_delay_limit_kept(timed: Plan, share: Share, limit: Limit?) {
  claim if limit is some(most)
      and plan_is_within_capacity(timed)
      and plan_is_within_delay_limit(timed, most)
      and rating.rate(timed, share, limit) returns rated {
    is_rated_within_capacity_and_delay_limit(rated)
  }
}

proof fn each_signal_can_if_the_street_can(
  road: Street,
  cycle: Cycle,
  limit: Limit?,
  precision: Precision,
) {
  claim every signal in road.signals {
    if limit is some(most)
        and street_can_be_within_target_load_and_delay_limit(road, cycle, most, precision) {
      signal_can_be_within_target_load_and_delay_limit(signal, cycle, most, precision)
    }
  }
}
