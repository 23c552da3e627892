// The command. It exits with 1 if a run fails, 2 for a wrong option or script and 3 if its output
// was lost.
import cli
import io
import ./player { play_script }
import ./report
import ./script { MalformedLine, Script }
import ./settings { Settings, TabletCount }
import ./simulation { Simulation }
import ./trace

type RunCount = Int where it >= 1

// Simulates a dig whose tablets get permanent numbers for their finds from one registrar.
data Options {
  settings: Settings,
  trace: Bool,        // print each thing that happens
  runs: RunCount?,    // try this many seeds, from --seed on, and print a line for each
  script: cli.File?,  // play the steps in this file instead, with no other option but --tablets
}
  where not (trace and runs is not none), "--trace is for one run, so it can't go with --runs",
    if runs is some(count) { settings.seed.checked_add(count - 1) is not none },
    "--runs goes past the last seed"

Options is cli.Cli

// Returns whether the run settled with no rule broken.
fn print_run(
  options: Options,
  set_up: fn(Settings) -> Simulation,
  print: fn([u8]) fails io.Error,
) -> Bool {
  outcome = set_up(options.settings).run((time, happening) => {
    if options.trace { print(trace.line(time, happening)) }
  })

  if options.trace { print("\n") }
  print(report.outcome_text(outcome))
  outcome.verdict is :settled
}

// Returns whether every run settled with no rule broken.
fn print_runs(
  first: Settings,
  runs: RunCount,
  set_up: fn(Settings) -> Simulation,
  print: fn([u8]) fails io.Error,
) -> Bool {
  var passed = 0
  for i in 0..runs {
    seed = first.seed + i
    outcome = set_up(Settings { ..first, seed }).run((_, _) => {})
    if outcome.verdict is :settled { passed += 1 }
    print("seed {seed}: {report.verdict_text(outcome.verdict, outcome.ended)}\n")
  }

  print("Result: {passed.with_commas()} of {runs.with_noun("run", "runs")} passed\n")
  passed == runs
}

// This goes by the arguments, since Options can't tell `--seed 1` from no `--seed` at all. A value
// can't pass for an option, as cli only takes one that starts with dashes after an `=`.
fn is_forbidden_with_script(argument: Str) -> Bool {
  (name, _) = argument.cut('=')
  name.starts_with("--") and name is not "--script" | "--tablets" | "--"
}

fn read_options() -> Options {
  options = cli.read<Options>("findsync")
  if options.script is not none and Env.args().any(argument => is_forbidden_with_script(argument)) {
    fail cli.invalid("findsync", "only --tablets may go with --script")
  }

  options
}

// Reads the whole script before it plays any of it, and returns the exit code.
fn script_command(path: Path, tablets: TabletCount) -> u8 {
  script = Script.read(path, tablets) catch e {
    return match e {
      MalformedLine(line) => io.report(2, "findsync: line {line.number}: {line.problem.message}")
      io.Error(reason) => io.report(2, "findsync: {reason}")
    }
  }

  play_script(script, text => io.write_stdout(text)) catch e { return report_lost_output(e) }

  0
}

fn report_lost_output(e: io.Error) -> u8 { io.report(3, "findsync: output was lost: {e}") }

// No real run is known to fail, so the tests of failure pass a `set_up` that spoils some.
fn command(set_up: fn(Settings) -> Simulation) -> u8 {
  // Exit code 1 means that a run failed. A failure that left main would exit with 1 too.
  claim succeeds
  claim if result == 1 { print_run returned false or print_runs returned false }

  options = read_options() catch e { return cli.report(e) }
  if options.script is some(file) { return script_command(file.path(), options.settings.tablets) }

  var passed = false
  io.with_stdout(print => {
    passed = match options.runs {
      some(runs) => print_runs(options.settings, runs, set_up, print)
      none => print_run(options, set_up, print)
    }
  }) catch e {
    return report_lost_output(e)
  }

  if passed { 0 } else { 1 }
}

fn main() -> u8 { command(Simulation.new) }
