// finality [OPTIONS]
//
// Runs one simulation, and draws it. It exits with 1 if finalized blocks conflict.
import cli
import io
import ./options { Options }
import ./report
import ./simulation

fn main() -> u8 {
  options = cli.read<Options>("finality") catch e { return cli.report(e) }
  scenario = options.scenario() catch mistake {
    return cli.report(cli.invalid("finality", mistake.message))
  }

  finished = simulation.run(scenario)
  io.with_stdout(print => print(report.describe(finished, options.round))) catch e {
    return io.report(3, "finality: the output is incomplete: {e}")
  }

  if finished.cluster.conflict() is none { 0 } else { 1 }
}
