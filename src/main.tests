// These tests run the real main on a simulated machine.
import server/scenarios { CommandResult, run_command }

const seed_7: [u8] = embed "../test/seed-7.txt"

fn with_tool(scene: fn()) { scenarios.run(main, autostart: false, scene) }

fn refused(message: Str) -> CommandResult {
  CommandResult { exit_code: 2, stderr: "calendar-puzzle: {message} (see --help)\n" }
}

test "it prints the pieces and solves the cruellest day" with scenarios {
  set_time_limit(120s)
  with_tool(() => {
    expect run_command("--seed 7 --threads 3") == CommandResult { stdout: seed_7.utf8_lossy() }
  })
}

test "it admits failure, and prints no pieces" with scenarios {
  message = "calendar-puzzle: with seed 7 and --tries 1, every set missed a date\n"
  with_tool(() => {
    expect run_command("--seed 7 --tries 1") == CommandResult { exit_code: 1, stderr: message }
  })
}

test "a number that's out of range is refused" with scenarios {
  with_tool(() => {
    expect run_command("--seed -1") == refused("--seed is out of range")
    expect run_command("--tries 0") == refused("--tries must be at least 1")
    expect run_command("--threads 0") == refused("--threads must be 1 to 256")
    expect run_command("--threads 257") == refused("--threads must be 1 to 256")
  })
}
