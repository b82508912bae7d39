// These tests run the real main on a simulated machine.
import server/scenarios { CommandResult, run_command }

const seed_7: [u8] = embed "../test/seed-7.txt"

fn with_tool(scene: fn()) { scenarios.run(main, autostart: false, scene) }

fn refused(message: Str) -> CommandResult {
  CommandResult { exit_code: 2, stderr: "calendar-puzzle: {message} (see --help)\n" }
}

test "it prints the pieces and solves the cruellest day" with scenarios {
  set_time_limit(120s)
  with_tool(() => {
    expect run_command("--seed 7 --threads 3") == CommandResult { stdout: seed_7.utf8_lossy() }
  })
}

test "it admits failure, and prints no pieces" with scenarios {
  message = "calendar-puzzle: with seed 7 and --tries 1, every set missed a date\n"
  with_tool(() => {
    expect run_command("--seed 7 --tries 1") == CommandResult { exit_code: 1, stderr: message }
    expect run_command("--seed 7 --tries 1 --date 01-01")
      == CommandResult { exit_code: 1, stderr: message }
  })
}

test "a number that's out of range is refused" with scenarios {
  with_tool(() => {
    expect run_command("--seed -1") == refused("--seed is out of range")
    expect run_command("--tries 0") == refused("--tries must be at least 1")
    expect run_command("--threads 0") == refused("--threads must be 1 to 256")
    expect run_command("--threads 257") == refused("--threads must be 1 to 256")
  })
}

fn printed(lines: Str) -> CommandResult { CommandResult { stdout: "{lines}\n" } }

test "it solves the date that's asked for" with scenarios {
  set_time_limit(120s)
  expected = """
    August 1 has 4 solutions.
    ┌───────────┬───────────┐
    │ h   h   h │ c   c   c │
    │   ┌───┬───┤       ┌───┤
    │ h │Aug│ d │ c   c │ f │
    ├───┼───┘   └───────┤   └───┐
    │ 1 │ d   d   d   d │ f   f │
    ├───┴───────────────┼───┐   │
    │ g   g   g   g   g │ e │ f │
    ├───────┬───────┬───┘   │   │
    │ b   b │ a   a │ e   e │ f │
    │       │       └───┐   └───┤
    │ b   b │ a   a   a │ e   e │
    │       │   ┌───────┴───────┘
    │ b   b │ a │
    └───────┴───┘
    """
  with_tool(() => {
    expect run_command("--seed 0 --date 08-01") == printed(expected)
  })
}

test "the cruellest day gets the report's solution" with scenarios {
  set_time_limit(120s)
  drawing = seed_7.utf8_lossy().lines().last_items(15).join("\n")
  with_tool(() => {
    expect run_command("--seed 7 --date 10-06") == printed("October 6 has 1 solution.\n{drawing}")
  })
}

test "a date has to exist, and needs a seed" with scenarios {
  with_tool(() => {
    for date in ["02-30", "13-01", "2-03", "ALL"] {
      expect run_command("--seed 7 --date {date}")
        == refused("--date must be all, or a date that exists, written as MM-DD")
    }

    expect run_command("--date 01-01") == refused("--date needs --seed")
  })
}

test "a hint draws only the first few pieces, and no board if there are none" with scenarios {
  set_time_limit(120s)
  expected = """
    October 6 has 1 solution.
    ┌───┬───┬───┬───┬───┬───┐
    │Jan│Feb│Mar│Apr│May│Jun│
    ├───┼───┼───┼───┼───┼───┤
    │Jul│Aug│Sep│Oct│Nov│Dec│
    ├───┼───┼───┼───┼───┼───┼───┐
    │ 1 │ 2 │ 3 │ 4 │ 5 │ 6 │ b │
    ├───┴───┼───┼───┼───┼───┘   │
    │ a   a │10 │11 │12 │ b   b │
    │       ├───┼───┼───┼───┐   │
    │ a   a │17 │18 │19 │20 │ b │
    │       ├───┼───┼───┼───┤   │
    │ a   a │24 │25 │26 │27 │ b │
    ├───┬───┼───┼───┴───┴───┴───┘
    │29 │30 │31 │
    └───┴───┴───┘
    """
  with_tool(() => {
    expect run_command("--seed 7 --date 10-06 --hint 2 --threads 3") == printed(expected)
    expect run_command("--seed 7 --date 10-06 --hint 0") == printed("October 6 has 1 solution.")
  })
}

test "a hint has to be in range, and needs a date" with scenarios {
  with_tool(() => {
    expect run_command("--seed 7 --date 01-01 --hint 9") == refused("--hint must be 0 to 8")
    expect run_command("--seed 7 --date 01-01 --hint -1") == refused("--hint must be 0 to 8")
    expect run_command("--seed 7 --hint 8") == refused("--hint needs --date")
  })
}
