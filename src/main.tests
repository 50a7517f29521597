// Helpers for the tests in command/, which run the real main on a simulated machine.
import server/scenarios { CommandResult }

pub fn with_tool(scene: fn()) { scenarios.run(main, autostart: false, scene) }

pub fn refusal_of(message: Str) -> CommandResult {
  CommandResult { exit_code: 2, stderr: "finality: {message} (see --help)\n" }
}

pub const split_run =
  "--voters 4 --double-voters 2,3 --partition 0-100:0/1 --block-interval 8 --forks 0"
