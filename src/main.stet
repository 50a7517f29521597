// finality [OPTIONS]
//
// Runs one simulation, or audits a log of votes, and draws it. It exits with 1 if finalized blocks
// conflict.
import cli
import io
import ./audit { Audit }
import ./log_format { LogError, LogParser, format_log }
import ./options { Options }
import ./report
import ./simulation
import ./view { Round }
import ./vote_log { VoteLog }

fn main() -> u8 {
  options = cli.read<Options>("finality") catch e { return cli.report(e) }
  arguments = Env.args().map(argument => "{argument}")
  options.check_combination(arguments) catch mistake { return refuse(mistake.message) }

  file = options.audit else return run_simulation(options)
  run_audit(file.path(), options.round, options.since)
}

fn run_simulation(options: Options) -> u8 {
  scenario = options.scenario() catch mistake { return refuse(mistake.message) }
  finished = simulation.run(scenario)

  // The log comes first, since a closed pipe ends the program as it prints.
  var record_error: io.Error? = none
  if options.record is some(file) {
    log = VoteLog.of(finished.cluster.world)
    io.save_or_print(file.path(), add => add(format_log(log))) catch e { record_error = e }
  }

  code =
    print_report(report.describe(finished, options.round), finished.cluster.conflict() is not none)

  if record_error is some(e) { io.report(3, "finality: the log wasn't written: {e}") } else { code }
}

// With no path, it reads standard input.
fn run_audit(path: Path?, only_round: Round?, since: Round?) -> u8 {
  log = read_log(path) catch e {
    return match e {
      LogError(error) => refuse(error.message())
      io.Error(error) => refuse("the log can't be read: {error}")
    }
  }

  audit = Audit.of(log, since)
  print_report(report.describe_audit(audit, only_round), audit.conflict is not none)
}

fn read_log(path: Path?) -> VoteLog {
  var parser = LogParser()
  for piece in io.reader_or_stdin(path) { parser.add(piece) }
  parser.finish()
}

fn refuse(message: LogLine) -> u8 { cli.report(cli.invalid("finality", message)) }

// Returns the exit code.
fn print_report(text: Str, has_conflict: Bool) -> u8 {
  io.with_stdout(print => print(text)) catch e {
    return io.report(3, "finality: the output is incomplete: {e}")
  }

  if has_conflict { 1 } else { 0 }
}
