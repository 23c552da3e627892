// The command. It exits with 1 if a run fails, 2 for a wrong option and 3 if its output was lost.
import cli
import io
import ./report
import ./settings { Settings }
import ./simulation { Simulation }
import ./trace

type RunCount = Int where it >= 1

// Simulates a dig whose tablets get permanent numbers for their finds from one registrar.
data Options {
  settings: Settings,
  trace: Bool,      // print each thing that happens
  runs: RunCount?,  // try this many seeds, from --seed on, and print a line for each
}
  where not (trace and runs is not none), "--trace is for one run, so it can't go with --runs",
    if runs is some(count) { settings.seed.checked_add(count - 1) is not none },
    "--runs goes past the last seed"

Options is cli.Cli

// Returns whether the run settled with no rule broken.
fn print_run(
  options: Options,
  set_up: fn(Settings) -> Simulation,
  print: fn([u8]) fails io.Error,
) -> Bool {
  outcome = set_up(options.settings).run((time, happening) => {
    if options.trace { print(trace.line(time, happening)) }
  })

  if options.trace { print("\n") }
  print(report.outcome_text(outcome))
  outcome.verdict is :settled
}

// Returns whether every run settled with no rule broken.
fn print_runs(
  first: Settings,
  runs: RunCount,
  set_up: fn(Settings) -> Simulation,
  print: fn([u8]) fails io.Error,
) -> Bool {
  var passed = 0
  for i in 0..runs {
    seed = first.seed + i
    outcome = set_up(Settings { ..first, seed }).run((_, _) => {})
    if outcome.verdict is :settled { passed += 1 }
    print("seed {seed}: {report.verdict_text(outcome.verdict, outcome.ended)}\n")
  }

  print("Result: {passed.with_commas()} of {runs.with_noun("run", "runs")} passed\n")
  passed == runs
}

// No real run is known to fail, so the tests of failure pass a `set_up` that spoils some.
fn command(set_up: fn(Settings) -> Simulation) -> u8 {
  // Exit code 1 means that a run failed. A failure that left main would exit with 1 too.
  claim succeeds
  claim if result == 1 { print_run returned false or print_runs returned false }

  options = cli.read<Options>("findsync") catch e { return cli.report(e) }
  var passed = false
  io.with_stdout(print => {
    passed = match options.runs {
      some(runs) => print_runs(options.settings, runs, set_up, print)
      none => print_run(options, set_up, print)
    }
  }) catch e {
    return io.report(3, "findsync: output was lost: {e}")
  }

  if passed { 0 } else { 1 }
}

fn main() -> u8 { command(Simulation.new) }
