// greenwave times a street's traffic signals. Only this module reads or writes anything.

part outputs

import cli
import io
import ./comparison
import ./delay { Limit }
import ./delay_report
import ./offsets { Share }
import ./plan { Draft, Plan }
import ./plan_file
import ./planner
import ./problems
import ./rating
import ./report
import ./street { CycleRange, CycleSeconds, Street }
import ./street_file
import ./svg_diagram
import ./timing { Precision }

// Times a street's traffic signals for wide green bands in both directions.
// plan and cycles give splits and offsets in tenths, unless they're given --whole-seconds.
data Options {
  weight: Share?,            // outbound traffic's weight, if not its share of the through counts
  max_delay: LimitSeconds?,  // limit the delay of side streets and turns
  command: Command,
}

type Command =
  | plan(street: cli.File, PlanOptions)      // find the best plan
  | cycles(street: cli.File, CyclesOptions)  // compare the best plans at each allowed cycle
  // check that a plan is safe, and measure its bands
  | check(street: cli.File, plan: cli.File, CheckOptions)
  | compare(street: cli.File, plans: PlanFiles)  // set saved plans side by side
  | delay(street: cli.File, plan: cli.File)      // estimate a plan's delays and levels of service

type LimitSeconds = Int where 1 <= it <= 3600
type PlanFiles = List<cli.File> where it.size > 0

data PlanOptions {
  cycle: CycleSeconds?,  // use this cycle in place of the street's allowed ones
  save: cli.File?,       // also write the plan as JSON
  svg: cli.File?,        // also draw it
  whole_seconds: Bool,   // give splits and offsets in whole seconds
}

data CyclesOptions {
  whole_seconds: Bool,  // rate plans whose splits and offsets are whole seconds
}

data CheckOptions {
  svg: cli.File?,  // also draw the plan
}

Options is cli.Cli {
  weight as "--outbound-weight PERCENT", max_delay as "--max-delay SECONDS", command as "COMMAND"
}

PlanOptions is cli.Cli {
  cycle as "--cycle SECONDS",
  save as "--save FILE",
  svg as "--svg FILE",
  whole_seconds as "--whole-seconds"
}

CyclesOptions is cli.Cli { whole_seconds as "--whole-seconds" }
CheckOptions is cli.Cli { svg as "--svg FILE" }

table Trouble | exit_code: u8 {
  unsafe      | 1
  bad_input   | 2
  lost_output | 3
}

data Failure { trouble: Trouble, message: Text }

fn bad_file(file: cli.File, reason: Str) -> Failure {
  Failure { trouble: :bad_input, message: "{file.text()}: {reason}" }
}

fn no_cycle_fits(road: Street, precision: Precision) -> Failure {
  Failure { trouble: :unsafe, message: problems.no_cycle_fits(road, precision) }
}

fn read_street(file: cli.File) -> Street {
  source = io.read(file.path()) catch e { fail bad_file(file, "{e.reason}") }
  street_file.parse(source) catch e { fail bad_file(file, e.message) }
}

fn read_draft(file: cli.File, road: Street) -> Draft {
  source = io.read(file.path()) catch e { fail bad_file(file, "{e.reason}") }
  plan_file.parse(source, road) catch e { fail bad_file(file, e.message) }
}

fn read_safe_plan(file: cli.File, road: Street) -> Plan {
  draft = read_draft(file, road)
  draft.approve(road) else {
    lines = problems.faults(road, draft).join("\n")
    fail Failure { trouble: :unsafe, message: "{file.text()} isn't safe:\n{lines}" }
  }
}

fn print(text: Str) {
  io.write_stdout(text) catch e {
    fail Failure { trouble: :lost_output, message: "the output is incomplete: {e}" }
  }
}

fn precision_for(whole_seconds: Bool) -> Precision {
  if whole_seconds { :whole_seconds } else { :tenths }
}

fn run_plan(file: cli.File, options: PlanOptions, weight: Share?, limit: Limit?) {
  var road = read_street(file)
  if options.cycle is some(seconds) {
    road.cycles = CycleRange { ..road.cycles, first: seconds * 10, limit: seconds * 10 }
  }

  share = weight else rating.share_by_counts(road)
  precision = precision_for(options.whole_seconds)
  best = planner.best_plan(road, share, limit, precision) else fail no_cycle_fits(road, precision)
  var outputs = List<Output>()
  if options.save is some(target) {
    outputs.push(Output { file: target, text: plan_file.encode(best) })
  }

  if options.svg is some(target) {
    outputs.push(Output { file: target, text: svg_diagram.draw(best) })
  }

  write(outputs, inputs: [file])
  print(report.describe(best, share, limit))
}

fn run_cycles(file: cli.File, options: CyclesOptions, weight: Share?, limit: Limit?) {
  road = read_street(file)
  share = weight else rating.share_by_counts(road)
  precision = precision_for(options.whole_seconds)
  entries = comparison.by_cycle(road, share, limit, precision)
  if entries.all(entry => entry.outcome is :refused(_)) { fail no_cycle_fits(road, precision) }
  print(comparison.describe(road, share, "Cycle", entries))
}

fn run_check(
  file: cli.File,
  saved: cli.File,
  options: CheckOptions,
  weight: Share?,
  limit: Limit?,
) {
  road = read_street(file)
  timed = read_safe_plan(saved, road)
  if options.svg is some(target) {
    write([Output { file: target, text: svg_diagram.draw(timed) }], inputs: [file, saved])
  }

  print(report.describe(timed, weight else rating.share_by_counts(road), limit))
}

fn run_compare(file: cli.File, plans: [cli.File], weight: Share?, limit: Limit?) {
  road = read_street(file)
  share = weight else rating.share_by_counts(road)
  var entries = List<comparison.Entry>()
  for saved in plans {
    entries.push(comparison.of_draft(saved.text(), read_draft(saved, road), road, share, limit))
  }

  print(comparison.describe(road, share, "Plan", entries))
  if entries.any(entry => entry.outcome is :refused(_)) {
    fail Failure { trouble: :unsafe, message: "not every plan is safe; the check command says why" }
  }
}

fn run_delay(file: cli.File, saved: cli.File, limit: Limit?) {
  print(delay_report.describe(read_safe_plan(saved, read_street(file)), limit))
}

fn run(options: Options) {
  limit: Limit? = options.max_delay.map(seconds => seconds * 10)
  match options.command {
    :plan(file, plan_options) => run_plan(file, plan_options, options.weight, limit)
    :cycles(file, cycles_options) => run_cycles(file, cycles_options, options.weight, limit)
    :check(file, saved, check_options) =>
      run_check(file, saved, check_options, options.weight, limit)
    :compare(file, plans) => run_compare(file, plans, options.weight, limit)
    :delay(file, saved) => run_delay(file, saved, limit)
  }
}

fn main() -> u8 {
  options = cli.read<Options>("greenwave") catch e { return cli.report(e) }
  run(options) catch failure {
    io.print_error("greenwave: {failure.message}")
    return failure.trouble.exit_code
  }

  0
}
