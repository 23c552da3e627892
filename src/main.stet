// The command. It exits with 1 if a run fails, and with 2 for a wrong option.
import cli
import io
import ./report
import ./settings { Settings }
import ./simulation
import ./trace

// Simulates a dig whose tablets get permanent numbers for their finds from one registrar.
data Options {
  settings: Settings,
  trace: Bool,  // print each thing that happens
}

Options is cli.Cli

// Returns whether the run settled with no rule broken.
fn print_run(options: Options, print: fn([u8]) fails io.Error) -> Bool {
  outcome = simulation.run_watched(options.settings, (time, happening) => {
    if options.trace { print(trace.line(time, happening)) }
  })

  if options.trace { print("\n") }
  print(report.outcome_text(outcome))
  outcome.verdict is :settled
}

fn main() -> u8 {
  options = cli.read<Options>("findsync") catch e { return cli.report(e) }
  var passed = false
  io.with_stdout(print => passed = print_run(options, print))
  if passed { 0 } else { 1 }
}
