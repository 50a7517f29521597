// These tests run the real main on a simulated machine.
import server/scenarios { CommandResult, run_command }

fn with_tool(scene: fn()) { scenarios.run(main, autostart: false, scene) }

test "a run depends on its seed, and on nothing else" with scenarios {
  with_tool(() => {
    first = run_command("--loss 10")
    expect first.exit_code == 0
      and first.stderr == ""
      and first.stdout.contains("finalized at tick")
    expect run_command("--loss 10 --seed 1") == first
    expect run_command("--loss 10 --seed 2") != first
  })
}

test "conflicting finalized blocks give exit code 1" with scenarios {
  with_tool(() => {
    expect run_command("--double-voters 5-6 --partition 0-100:0-2/3-4").exit_code == 0
    expect run_command("--double-voters 4-6 --partition 0-100:0-1/2-3").exit_code == 1
  })
}

table Refusal | arguments: Str                    | message: Str {
  both        | "--voters 2 --weights 1,1"        | "give either --voters or --weights"
  weightless  | "--weights 1,0"                   | "--weights takes whole numbers from 1 up, as in 3,2,2,1"
  heavy       | "--weights 9223372036854775807,1" | "the weights have to add up to less than 2^63"
  stranger    | "--double-voters 7"               | "a list names a voter who doesn't exist (the first voter is 0)"
  all_liars   | "--voters 2 --double-voters 0-1"  | "at least one voter has to be honest"
  backward    | "--partition 9-1:0/1"             | "a partition has to heal after it begins"
  no_voters   | "--voters 0"                      | "--voters must be at least 1"
  no_delay    | "--delay 0"                       | "--delay must be at least 1"
  over_100    | "--loss 101"                      | "--loss must be 0 to 100"
}

test "a mistake in the options gives exit code 2, and says what's wrong" with scenarios {
  refusal = each(Refusal.all)
  with_tool(() => {
    expect run_command(refusal.arguments)
      == CommandResult { exit_code: 2, stderr: "finality: {refusal.message} (see --help)\n" }
  })
}

test "extreme numbers overflow nothing" with scenarios {
  arguments = each(
    "--weights 9223372036854775806,1",
    "--delay 4294967295 --block-interval 4294967295",
    "--round 9223372036854775807 --seed -9223372036854775808",
    "--partition 0-9223372036854775807:0/1",
    "--voters 1 --delay 1 --block-interval 1 --forks 100",
  )

  with_tool(() => { expect run_command(arguments).exit_code == 0 })
}
