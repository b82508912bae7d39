test "sets are numbered from 1, and a thousand has no comma" {
  expect how_it_was_chosen(:kindest_of(999), 0) == "set 1, the kindest of 999"
  expect how_it_was_chosen(:kindest_of(1000), 999) == "set 1000, the kindest of 1000"
}
