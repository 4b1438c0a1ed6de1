// greenwave times a street's traffic signals. Only this file reads or writes anything.

import cli
import io
import ./comparison
import ./offsets { Share }
import ./planner
import ./problems
import ./rating
import ./report
import ./street { CycleRange, Street }
import ./street_file

// Times a street's traffic signals for wide green bands in both directions.
data Options {
  weight: Share?,  // outbound traffic's weight, if not its share of the through counts
  command: Command,
}

type Command =
  | plan(street: cli.File, PlanOptions)  // find the best plan
  | cycles(street: cli.File)             // compare the best plans at each allowed cycle

data PlanOptions {
  cycle: street_file.WholeSeconds?,  // use this cycle in place of the street's allowed ones
}

Options is cli.Cli { weight as "--outbound-weight PERCENT", command as "COMMAND" }
PlanOptions is cli.Cli { cycle as "--cycle SECONDS" }

table Trouble | exit_code: u8 {
  unsafe      | 1
  bad_input   | 2
  lost_output | 3
}

data Failure { trouble: Trouble, message: Text }

fn bad_file(file: cli.File, reason: Str) -> Failure {
  Failure { trouble: :bad_input, message: "{file.text()}: {reason}" }
}

fn no_cycle_fits(road: Street) -> Failure {
  Failure { trouble: :unsafe, message: problems.no_cycle_fits(road) }
}

fn read_street(file: cli.File) -> Street {
  source = io.read(file.path()) catch e { fail bad_file(file, "{e.reason}") }
  street_file.parse(source) catch e { fail bad_file(file, e.message) }
}

fn print(text: Str) {
  io.write_stdout(text) catch e {
    fail Failure { trouble: :lost_output, message: "the output is incomplete: {e}" }
  }
}

fn run_plan(file: cli.File, options: PlanOptions, weight: Share?) {
  var road = read_street(file)
  if options.cycle is some(seconds) {
    road.cycles = CycleRange { ..road.cycles, first: seconds * 10, limit: seconds * 10 }
  }

  share = weight else rating.share_by_counts(road)
  best = planner.best_plan(road, share) else fail no_cycle_fits(road)
  print(report.describe(best, share))
}

fn run_cycles(file: cli.File, weight: Share?) {
  road = read_street(file)
  share = weight else rating.share_by_counts(road)
  entries = comparison.by_cycle(road, share)
  if entries.all(entry => entry.outcome is :refused(_)) { fail no_cycle_fits(road) }
  print(comparison.describe(road, share, "Cycle", entries))
}

fn run(options: Options) {
  match options.command {
    :plan(file, plan_options) => run_plan(file, plan_options, options.weight)
    :cycles(file) => run_cycles(file, options.weight)
  }
}

fn main() -> u8 {
  options = cli.read<Options>("greenwave") catch e { return cli.report(e) }
  run(options) catch failure {
    io.print_error("greenwave: {failure.message}")
    return failure.trouble.exit_code
  }

  0
}
