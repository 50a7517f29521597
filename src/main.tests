// Helpers for the tests in command/, which run the real main on a simulated machine.
import server/scenarios { CommandResult }

pub fn with_tool(scene: fn()) { scenarios.run(main, autostart: false, scene) }

pub fn refusal_of(message: Str) -> CommandResult {
  CommandResult { exit_code: 2, stderr: "finality: {message} (see --help)\n" }
}

// The run.log of README.md, in which voters 2 and 3 split the history. command/record.tests checks
// that it's what the run records.
pub const readme_log = """
  weights 1,1,1,1
  block 1 0
  block 2 0
  block 3 2
  block 4 3
  block 5 4
  prevote 1 0 1
  prevote 1 1 0
  prevote 1 2 0
  prevote 1 2 1
  prevote 1 3 0
  prevote 1 3 1
  precommit 1 0 1
  precommit 1 1 0
  precommit 1 2 0
  precommit 1 2 1
  precommit 1 3 0
  precommit 1 3 1
  prevote 2 0 1
  prevote 2 1 3
  prevote 2 2 1
  prevote 2 2 3
  prevote 2 3 1
  prevote 2 3 3
  precommit 2 0 1
  precommit 2 1 3
  precommit 2 2 1
  precommit 2 2 3
  precommit 2 3 1
  precommit 2 3 3

  """
