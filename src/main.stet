// The command. It exits with 1 if a run fails, 2 for a wrong option, and 3 if output was lost.
import cli
import io
import ./report
import ./settings { Settings }
import ./simulation

// Simulates a dig whose tablets get permanent numbers for their finds from one registrar.
data Options { settings: Settings }

Options is cli.Cli

fn main() -> u8 {
  options = cli.read<Options>("findsync") catch e { return cli.report(e) }
  outcome = simulation.run(options.settings)
  io.write_stdout(report.outcome_text(outcome)) catch e {
    return io.report(3, "findsync: the output is incomplete: {e}")
  }

  if outcome.verdict is :settled { 0 } else { 1 }
}
