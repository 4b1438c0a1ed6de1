// Sets plans side by side, and marks the best.

import unicode
import ./delay { Limit }
import ./figures { percent, seconds, tenths }
import ./offsets { Share }
import ./plan { Draft, Plan }
import ./plan_delay
import ./planner
import ./rating { Rating }
import ./report
import ./splits { full_load }
import ./street { Street }
import ./timing { Precision }

// Each is none if no phase that it covers has traffic.
pub data Delays { street: Int?, worst_minor: Int? }

// A plan's rating, or why there's no plan to rate.
pub type Outcome = rated(Rating, Delays) | refused(reason: Text)

pub data Entry { label: Text, outcome: Outcome }

fn outcome_of(timed: Plan, share: Share, limit: Limit?) -> Outcome {
  delays = Delays {
    street: plan_delay.of_street(timed),
    worst_minor: plan_delay.worst_minor(timed),
  }

  :rated(rating.rate(timed, share, limit), delays)
}

// Returns the best plan's rating at each allowed cycle.
pub fn by_cycle(road: Street, share: Share, limit: Limit?, precision: Precision) -> List<Entry> {
  var entries = List<Entry>()
  for cycle in road.cycles.first..=road.cycles.limit by road.cycles.step {
    outcome: Outcome = if planner.plan_at(road, cycle, share, limit, precision) is some(timed) {
      outcome_of(timed, share, limit)
    } else {
      names = planner.misfits(road, cycle, precision).map(at => road.signals[at].name)
      :refused("too short for {names.join(", ")}")
    }

    entries.push(Entry { label: seconds(cycle), outcome })
  }

  entries
}

pub fn of_draft(name: Str, draft: Draft, road: Street, share: Share, limit: Limit?) -> Entry {
  // Only a safe plan is rated, so no other can be marked best.
  claim (result.outcome is :rated(_, _)) == plan.all_are_safe(road, draft.cycle, draft.timings)
  claim if result.outcome is :rated(rated, _) {
    rated.cycle == draft.cycle
      and draft.approve(road) is some(timed)
      and rated == rating.rate(timed, share, limit)
  }

  label = "{name} ({seconds(draft.cycle)})"
  timed = draft.approve(road) else return Entry { label, outcome: :refused("unsafe") }
  Entry { label, outcome: outcome_of(timed, share, limit) }
}

spec fn deserves_the_mark(entry: Entry, road: Street, entries: [Entry]) -> Bool {
  entry.outcome is :rated(rated, _) and road.cycles.allows(rated.cycle) and every other in entries {
    if other.outcome is :rated(rival, _) and road.cycles.allows(rival.cycle) {
      not rating.is_better(rival, rated)
    }
  }
}

// Returns none for an entry that doesn't compete.
fn Entry.rank(self, road: Street) -> rating.Rank? {
  if @outcome is :rated(rated, _) and road.cycles.allows(rated.cycle) { rated.rank() } else { none }
}

fn best_marks(road: Street, entries: [Entry]) -> List<Bool> {
  // A plan is marked exactly when the street may run it, and may run no better one beside it.
  claim result.size == entries.size
  claim every at, entry in entries { result[at] == deserves_the_mark(entry, road, entries) }

  best = entries.filter_map(entry => entry.rank(road)).min()
  entries.map(entry => entry.rank(road) is some(rank) and rank == best)
}

pub fn describe(road: Street, share: Share, heading: Str, entries: [Entry]) -> Text {
  marks = best_marks(road, entries)
  var rows: List<List<Text>> = [
    [heading, "Outbound", "Inbound", "Score", "Worst v/c", "Delay", "Worst minor", ""],
  ]
  for at, entry in entries {
    rows.push(match entry.outcome {
      :rated(rated, delays) => [
        entry.label,
        "{tenths(rated.outbound)} s",
        "{tenths(rated.inbound)} s",
        percent(rated.score),
        figures.load(rated.worst_load),
        delay_cell(delays.street),
        delay_cell(delays.worst_minor),
        remarks(road, rated, is_best: marks[at]),
      ]
      :refused(reason) => [entry.label, "-", "-", "-", "-", "-", "-", reason]
    })
  }

  table_text =
    unicode.format_table(rows, [:left, :right, :right, :right, :right, :right, :right, :left])
  "{road.name}: bands {report.weights(share)}\n{table_text}"
}

fn delay_cell(delay: Int?) -> Text {
  if delay is some(time) { "{tenths(time)} s" } else { "-" }
}

fn remarks(road: Street, rated: Rating, is_best: Bool) -> Text {
  var found = List<Text>()
  if is_best { found.push("best") }
  if rated.worst_load > full_load { found.push("over capacity") }
  if rated.excess_delay > 0 { found.push("over the delay limit") }
  if rated.is_lopsided { found.push("no useful two-way band") }
  if not road.cycles.allows(rated.cycle) { found.push("not an allowed cycle") }
  found.join(", ")
}
