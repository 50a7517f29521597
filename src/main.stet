// finality [OPTIONS]
//
// Runs one simulation, and draws it. It exits with 1 if finalized blocks conflict.
import cli
import io
import ./log_format { format_log }
import ./options { Options }
import ./report
import ./simulation
import ./vote_log { VoteLog }

fn main() -> u8 {
  options = cli.read<Options>("finality") catch e { return cli.report(e) }
  scenario = options.scenario() catch mistake {
    return cli.report(cli.invalid("finality", mistake.message))
  }

  finished = simulation.run(scenario)

  // The log comes first, since a closed pipe ends the program as it prints.
  var record_error: io.Error? = none
  if options.record is some(file) {
    log = VoteLog.of(finished.cluster.world)
    io.save_or_print(file.path(), add => add(format_log(log))) catch e { record_error = e }
  }

  code =
    print_report(report.describe(finished, options.round), finished.cluster.conflict() is not none)

  if record_error is some(e) { io.report(3, "finality: the log wasn't written: {e}") } else { code }
}

// Returns the exit code.
fn print_report(text: Str, has_conflict: Bool) -> u8 {
  io.with_stdout(print => print(text)) catch e {
    return io.report(3, "finality: the output is incomplete: {e}")
  }

  if has_conflict { 1 } else { 0 }
}
