// These tests run the real main on a simulated machine.
import server/scenarios { CommandResult, run_command, write_file }
import ./samples { empty_board }

const usage: [u8] = embed "../test/help.txt"
const seed_2: [u8] = embed "../test/seed-2.txt"  // Three dates tie for the fewest solutions.
const seed_7: [u8] = embed "../test/seed-7.txt"
const seed_7_of_10: [u8] = embed "../test/seed-7-kindest-10.txt"
const seed_6_of_1: [u8] = embed "../test/seed-6-kindest-1.txt"
const seed_9_of_18: [u8] = embed "../test/seed-9-kindest-18.txt"
const seed_445_of_5: [u8] = embed "../test/seed-445-kindest-5.txt"  // Sets 3 and 5 tie.

const seed_7_line = "Seed 7, after rejecting 1 set that missed a date."
const seed_7_of_10_line = "Seed 7, set 3, the kindest of 10."

// The solution for October 6, with which seed 7's report ends.
const seed_7_drawing = seed_7.utf8_lossy().lines().last_items(15).join("\n")

const example_board =
  ". . a a a .\n. . a a a .\n. . . . . . .\n. . . . g g .\n. . . . g . .\n. . . . g g .\n. . .\n"

// Its rows are right, but seed 7's piece c isn't a bar.
const misshapen_board = "......\n......\naaa....\naaa....\n.......\nccccc..\n...\n"

fn with_tool(scene: fn()) { scenarios.run(main, autostart: false, scene) }

fn run_with_board(marks: Str, options: Str) -> CommandResult {
  write_file("board.txt", marks)
  run_command("--seed 7 --placed board.txt {options}")
}

fn reported(file: [u8]) -> CommandResult { CommandResult { stdout: file.utf8_lossy() } }
fn printed(lines: Str) -> CommandResult { CommandResult { stdout: "{lines}\n" } }

fn gave_up(seed: u64, limit: Str) -> CommandResult {
  message = "with seed {seed} and {limit}, every set missed a date"
  CommandResult { exit_code: 1, stderr: "calendar-puzzle: {message}\n" }
}

fn refused(message: Str) -> CommandResult {
  CommandResult { exit_code: 2, stderr: "calendar-puzzle: {message} (see --help)\n" }
}

fn board_refused(message: Str) -> CommandResult {
  CommandResult { exit_code: 2, stderr: "calendar-puzzle: --placed: {message}\n" }
}

// The report

test "it prints the pieces and solves the cruellest day" with scenarios {
  with_tool(() => {
    expect run_command("--seed 7 --threads 3") == reported(seed_7)
  })
}

test "of the days that tie, the earliest is the cruellest" with scenarios {
  with_tool(() => {
    expect run_command("--seed 2 --threads 1") == reported(seed_2)
  })
}

test "it reports the kindest of the first sets" with scenarios {
  with_tool(() => {
    expect run_command("--seed 7 --kindest 10") == reported(seed_7_of_10)
    expect run_command("--seed 6 --kindest 1") == reported(seed_6_of_1)
    expect run_command("--seed 9 --kindest 18 --threads 3") == reported(seed_9_of_18)
    expect run_command("--seed 445 --kindest 5") == reported(seed_445_of_5)
  })
}

// Help with a date

test "it solves the date that's asked for" with scenarios {
  expected = """
    Seed 0, after rejecting 4 sets that missed a date.
    August 1 has 4 solutions.
    ┌───────────┬───────────┐
    │ h   h   h │ c   c   c │
    │   ┌───┬───┤       ┌───┤
    │ h │Aug│ d │ c   c │ f │
    ├───┼───┘   └───────┤   └───┐
    │ 1 │ d   d   d   d │ f   f │
    ├───┴───────────────┼───┐   │
    │ g   g   g   g   g │ e │ f │
    ├───────┬───────┬───┘   │   │
    │ b   b │ a   a │ e   e │ f │
    │       │       └───┐   └───┤
    │ b   b │ a   a   a │ e   e │
    │       │   ┌───────┴───────┘
    │ b   b │ a │
    └───────┴───┘
    """
  with_tool(() => {
    expect run_command("--seed 0 --date 08-01") == printed(expected)
  })
}

test "the cruellest day gets the report's solution" with scenarios {
  with_tool(() => {
    expect run_command("--seed 7 --date 10-06")
      == printed("{seed_7_line}\nOctober 6 has 1 solution.\n{seed_7_drawing}")
  })
}

test "a hint draws only the first few pieces, and no board if there are none" with scenarios {
  expected = """
    {seed_7_line}
    October 6 has 1 solution.
    ┌───┬───┬───┬───┬───┬───┐
    │Jan│Feb│Mar│Apr│May│Jun│
    ├───┼───┼───┼───┼───┼───┤
    │Jul│Aug│Sep│Oct│Nov│Dec│
    ├───┼───┼───┼───┼───┼───┼───┐
    │ 1 │ 2 │ 3 │ 4 │ 5 │ 6 │ b │
    ├───┴───┼───┼───┼───┼───┘   │
    │ a   a │10 │11 │12 │ b   b │
    │       ├───┼───┼───┼───┐   │
    │ a   a │17 │18 │19 │20 │ b │
    │       ├───┼───┼───┼───┤   │
    │ a   a │24 │25 │26 │27 │ b │
    ├───┬───┼───┼───┴───┴───┴───┘
    │29 │30 │31 │
    └───┴───┴───┘
    """
  with_tool(() => {
    expect run_command("--seed 7 --date 10-06 --hint 2 --threads 3") == printed(expected)
    expect run_command("--seed 7 --date 10-06 --hint 0")
      == printed("{seed_7_line}\nOctober 6 has 1 solution.")
  })
}

test "help says which puzzle it's for, so a forgotten N shows" with scenarios {
  with_tool(() => {
    expect run_command("--seed 7 --date 03-05 --hint 0")
      == printed("{seed_7_line}\nMarch 5 has 16 solutions.")
    expect run_command("--seed 7 --kindest 10 --date 03-05 --hint 0 --threads 3")
      == printed("{seed_7_of_10_line}\nMarch 5 has 69 solutions.")
  })
}

// Help with a board

test "pieces that can stay do, and a hint adds to them" with scenarios {
  marks = ". . a a a .\r\n. . a a a .\r\n\r\n. . . . . . .\r\n. . . . g g .\r\n. . . . g . .\r\n. . . . g g .\r\n. . ."
  expected = """
    {seed_7_line}
    February 29 has 26 solutions.
    Ways to finish: 1.
    ┌───┬───┬───────────┬───┐
    │Jan│Feb│ a   a   a │Jun│
    ├───┼───┤           ├───┤
    │Jul│Aug│ a   a   a │Dec│
    ├───┼───┼───┬───┬───┼───┼───┐
    │ 1 │ 2 │ 3 │ 4 │ 5 │ 6 │ b │
    ├───┼───┼───┼───┼───┴───┤   │
    │ 8 │ 9 │10 │11 │ g   g │ b │
    ├───┼───┼───┼───┤   ┌───┘   │
    │15 │16 │17 │18 │ g │ b   b │
    ├───┼───┼───┼───┤   └───┐   │
    │22 │23 │24 │25 │ g   g │ b │
    ├───┼───┼───┼───┴───────┴───┘
    │29 │30 │31 │
    └───┴───┴───┘
    """
  with_tool(() => {
    expect run_with_board(marks, "--date 02-29 --hint 1") == printed(expected)
  })
}

test "most of yesterday's solution has to come off" with scenarios {
  marks = ".aabgg\ncaabbg\ncaabgg.\nccebffd\nhceefdd\nheeffdd\nhhh\n"
  expected = """
    {seed_7_line}
    January 8 has 52 solutions.
    Take off: a, b, c, e, f, g.
    Ways to finish: 2.
    ┌───┬───┬───┬───┬───┬───┐
    │Jan│Feb│Mar│Apr│May│Jun│
    ├───┼───┼───┼───┼───┼───┤
    │Jul│Aug│Sep│Oct│Nov│Dec│
    ├───┼───┼───┼───┼───┼───┼───┐
    │ 1 │ 2 │ 3 │ 4 │ 5 │ 6 │ 7 │
    ├───┼───┼───┼───┼───┼───┼───┤
    │ 8 │ 9 │10 │11 │12 │13 │ d │
    ├───┼───┼───┼───┼───┼───┘   │
    │ h │16 │17 │18 │19 │ d   d │
    │   ├───┼───┼───┼───┤       │
    │ h │23 │24 │25 │26 │ d   d │
    │   └───┴───┼───┴───┴───────┘
    │ h   h   h │
    └───────────┘
    """
  with_tool(() => {
    expect run_with_board(marks, "--date 01-08 --hint 0") == printed(expected)
  })
}

test "one piece can be all that's in the way" with scenarios {
  marks = "......\n......\nhhh....\nh....gg\nh.....g\naaa..gg\naaa\n"
  expected = """
    {seed_7_line}
    January 20 has 69 solutions.
    Take off: a.
    Ways to finish: 1.
    ┌───┬───┬───┬───┬───┬───┐
    │Jan│Feb│Mar│Apr│May│Jun│
    ├───┼───┼───┼───┼───┼───┤
    │Jul│Aug│Sep│Oct│Nov│Dec│
    ├───┴───┴───┼───┼───┼───┼───┐
    │ h   h   h │ 4 │ 5 │ 6 │ 7 │
    │   ┌───┬───┼───┼───┼───┴───┤
    │ h │ 9 │10 │11 │12 │ g   g │
    │   ├───┼───┼───┼───┼───┐   │
    │ h │16 │17 │18 │19 │20 │ g │
    ├───┼───┼───┼───┼───┼───┘   │
    │22 │23 │24 │25 │26 │ g   g │
    ├───┼───┼───┼───┴───┴───────┘
    │29 │30 │31 │
    └───┴───┴───┘
    """
  with_tool(() => {
    expect run_with_board(marks, "--date 01-20 --hint 0") == printed(expected)
  })
}

test "pieces that come off are drawn where they belong" with scenarios {
  marks = "hhh...\nh....b\nh..bbbb\n.aaa.gg\n.aaa..g\ndd...gg\nddd\n"
  expected = """
    {seed_7_line}
    April 24 has 3 solutions.
    Take off: a, b, g.
    Ways to finish: 1.
    ┌───────────┬───┬───────┐
    │ h   h   h │Apr│ f   f │
    │   ┌───┬───┴───┴───┐   │
    │ h │ c │ a   a   a │ f │
    │   │   │           │   └───┐
    │ h │ c │ a   a   a │ f   f │
    ├───┘   ├───┬───────┴───────┤
    │ c   c │ e │ b   b   b   b │
    │   ┌───┘   └───┬───┐   ┌───┤
    │ c │ e   e   e │ g │ b │ g │
    ├───┴───┬───┐   │   └───┘   │
    │ d   d │24 │ e │ g   g   g │
    │       └───┼───┴───────────┘
    │ d   d   d │
    └───────────┘
    """
  with_tool(() => {
    expect run_with_board(marks, "--date 04-24") == printed(expected)
  })
}

test "an empty board has every way to finish, and a solved one has one" with scenarios {
  solved = "ggeddd\ngee.dd\nggeec.b\naaffcbb\naahfccb\naahffcb\nhhh"
  with_tool(() => {
    expect run_with_board(empty_board.trim_end(), "--date 01-08 --hint 0")
      == printed("{seed_7_line}\nJanuary 8 has 52 solutions.\nWays to finish: 52.")
    expect run_with_board(solved, "--date 10-06 --hint 0")
      == printed("{seed_7_line}\nOctober 6 has 1 solution.\nWays to finish: 1.\n{seed_7_drawing}")
  })
}

test "help is for the kindest set's pieces" with scenarios {
  marks = "aa.bbb\naaabbb\nfah.ccg\nffhcccg\nfehhddg\nfedddgg\neee\n"
  expected = """
    {seed_7_of_10_line}
    March 5 has 69 solutions.
    Take off: b, c, h.
    Ways to finish: 1.
    ┌───────┬───┬───────────┐
    │ a   a │Mar│ c   c   c │
    │       └───┤       ┌───┤
    │ a   a   a │ c   c │ h │
    ├───┐   ┌───┴───┬───┤   ├───┐
    │ f │ a │ b   b │ 5 │ h │ g │
    │   └───┤       ├───┘   │   │
    │ f   f │ b   b │ h   h │ g │
    │   ┌───┤       ├───────┤   │
    │ f │ e │ b   b │ d   d │ g │
    │   │   ├───────┘   ┌───┘   │
    │ f │ e │ d   d   d │ g   g │
    ├───┘   └───┬───────┴───────┘
    │ e   e   e │
    └───────────┘
    """
  with_tool(() => {
    expect run_with_board(marks, "--kindest 10 --date 03-05") == printed(expected)
    expect run_command("--seed 0 --kindest 21 --date 02-29 --hint 0")
      == printed("Seed 0, set 6, the kindest of 21.\nFebruary 29 has 553 solutions.")
  })
}

// Reading a board's file

test "a board with a byte-order mark or tabs gets the plain file's answer" with scenarios {
  with_tabs = example_board.replace(" ", "\t").replace("\n", "\r\n")
  marks = each("\u{feff}{example_board}", "{example_board}\t\n", "\u{feff}{with_tabs}\t\n")
  with_tool(() => {
    expect run_with_board(marks, "--date 03-01 --hint 0")
      == printed("{seed_7_line}\nMarch 1 has 11 solutions.\nTake off: a, g.\nWays to finish: 11.")
  })
}

test "a board with a mistake is refused" with scenarios {
  with_tool(() => {
    expect run_command("--seed 7 --date 01-07 --placed missing.txt")
      == board_refused("\"missing.txt\": no such file or folder")
    expect run_with_board("......\n", "--date 01-07")
      == board_refused("the board has seven rows, but the file has 1")
    expect run_with_board("......\n\n.....\n", "--date 01-07 --tries 1")
      == board_refused("line 3 should have 6 marks")
    expect run_with_board(misshapen_board, "--date 01-07")
      == board_refused("the squares marked c don't form piece c")
  })
}

test "a wrong mark is refused as one on any line, with a warning if it may not show"
    with scenarios {
  message = "line 8 has a mark that isn't a dot or a letter from a to h"
  with_tool(() => {
    expect run_with_board("{example_board}\u{a0}\n", "--date 03-01")
      == board_refused("{message}, and it may be invisible")
    expect run_with_board("{example_board}x\n", "--date 03-01") == board_refused(message)
  })
}

test "a board's file may have 4,096 bytes and no more, ignored ones included" with scenarios {
  longest = "{empty_board.pad_end(4095)}\n"
  too_large = board_refused("\"board.txt\": it's too large")
  with_tool(() => {
    expect run_with_board(longest, "--date 02-29 --hint 0")
      == printed("{seed_7_line}\nFebruary 29 has 26 solutions.\nWays to finish: 26.")
    expect run_with_board("{empty_board.pad_end(4096)}\n", "--date 02-29 --hint 0") == too_large
    expect run_with_board("\u{feff}{empty_board.pad_end(4094)}", "--date 02-29") == too_large

    // That comes before a wrong row, and before running out of sets.
    expect run_with_board("x{longest}", "--date 02-29 --tries 1") == too_large
  })
}

// Giving up

test "it admits failure, and prints no pieces" with scenarios {
  with_tool(() => {
    expect run_command("--seed 7 --tries 1") == gave_up(7, "--tries 1")
    expect run_command("--seed 7 --tries 1 --date 01-01") == gave_up(7, "--tries 1")
  })
}

test "the largest seed needs just three tries" with scenarios {
  seed = u64.max_value()
  line = "Seed 18446744073709551615, after rejecting 2 sets that missed a date."
  with_tool(() => {
    expect run_command("--seed {seed} --tries 2") == gave_up(seed, "--tries 2")
    expect run_command("--seed {seed} --tries 3 --date 12-31 --hint 0")
      == printed("{line}\nDecember 31 has 48 solutions.")
  })
}

test "it gives up before it can check a board's letters" with scenarios {
  with_tool(() => {
    expect run_with_board(misshapen_board, "--tries 1 --date 01-07") == gave_up(7, "--tries 1")
  })
}

test "no set is the kindest if they all miss a date" with scenarios {
  with_tool(() => {
    expect run_command("--seed 0 --kindest 4") == gave_up(0, "--kindest 4")
    expect run_command("--seed 0 --kindest 4 --date 01-01") == gave_up(0, "--kindest 4")
  })
}

test "help has no first line to print if the only set misses a date" with scenarios {
  with_tool(() => {
    expect run_command("--seed 7 --kindest 1 --date 03-05") == gave_up(7, "--kindest 1")
  })
}

// The options

test "--help lists the options, even beside two that clash" with scenarios {
  with_tool(() => {
    expect run_command("--help") == reported(usage)
    expect run_command("--kindest 10 --tries 5 --help") == reported(usage)
  })
}

test "a number that's out of range is refused" with scenarios {
  with_tool(() => {
    expect run_command("--seed -1") == refused("--seed is out of range")
    expect run_command("--tries 0") == refused("--tries must be at least 1")
    expect run_command("--threads 0") == refused("--threads must be 1 to 256")
    expect run_command("--threads 257") == refused("--threads must be 1 to 256")
  })
}

test "an option takes no comma" with scenarios {
  with_tool(() => {
    expect run_command("--seed 7 --kindest 1,000") == refused("--kindest has to be an integer")
    expect run_command("--seed 1,000") == refused("--seed has to be an integer")
  })
}

test "--kindest has to be in range, and can't go with --tries" with scenarios {
  with_tool(() => {
    expect run_command("--seed 7 --kindest 0") == refused("--kindest must be 1 to 1000")
    expect run_command("--seed 7 --kindest 1001") == refused("--kindest must be 1 to 1000")
    expect run_command("--seed 7 --kindest 10 --tries 1000")
      == refused("--kindest can't be used with --tries")
    expect run_command("--kindest 10 --date 01-01") == refused("--date needs --seed")
  })
}

test "--kindest with --tries is refused as such, whatever their values" with scenarios {
  clash = refused("--kindest can't be used with --tries")
  with_tool(() => {
    for tries in ["1", "0", "-1", "many", "99999999999999999999"] {
      expect run_command("--kindest 10 --tries {tries}") == clash
      expect run_command("--tries={tries} --kindest=0") == clash
    }

    expect run_command("--seed 7 --tries 0 --kindest 10") == clash
  })
}

test "a date has to exist, and needs a seed" with scenarios {
  with_tool(() => {
    for date in ["02-30", "13-01", "2-03", "ALL"] {
      expect run_command("--seed 7 --date {date}")
        == refused("--date must be all, or a date that exists, written as MM-DD")
    }

    expect run_command("--date 01-01") == refused("--date needs --seed")
  })
}

test "a hint has to be in range, and needs a date" with scenarios {
  with_tool(() => {
    expect run_command("--seed 7 --date 01-01 --hint 9") == refused("--hint must be 0 to 8")
    expect run_command("--seed 7 --date 01-01 --hint -1") == refused("--hint must be 0 to 8")
    expect run_command("--seed 7 --hint 8") == refused("--hint needs --date")
  })
}

test "a board needs one date" with scenarios {
  with_tool(() => {
    expect run_with_board("", "") == refused("--placed needs --date")
    for marks in ["", empty_board] {
      expect run_with_board(marks, "--date all")
        == refused("--placed can't be used with --date all")
    }
  })
}
