import cli

test "sets are numbered from 1, and a thousand has no comma" {
  expect how_it_was_chosen(:kindest_of(999), 0) == "set 1, the kindest of 999"
  expect how_it_was_chosen(:kindest_of(1000), 999) == "set 1000, the kindest of 1000"
}

// These are read as main's options are. Those also name a file, so cli.parse won't take them.
data Typed { seed: u64, kindest: design.SetCount? }

Typed is cli.Cli

// Gives the seed and any N as options, just as a first line has them.
fn typed_back(line: Str) -> Typed {
  var words: List<Str> = ["--seed", line.trim_prefix("Seed ").cut_text(", ").0]
  if line.cut_text("the kindest of ").1 is some(rest) {
    words.extend(["--kindest", rest.trim_suffix(".")])
  }

  cli.parse<Typed>("calendar-puzzle", words)
}

test "any seed and N can be typed back as they're printed" (seed: u64) {
  expect typed_back(first_line(seed, :first_of(1000), 0)) == Typed { seed, kindest: none }
  for n in 1..=1000 {
    expect typed_back(first_line(seed, :kindest_of(n), n - 1)) == Typed { seed, kindest: n }
  }
}
