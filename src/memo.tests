fn numbered(number: Int) -> Painting { Painting.blank().with_row(u64(number)) }

test "solutions are recalled until the log writes over the first of them" {
  var memo = Memo.new(Room { dead_ends: 16, entries: 16, solutions: 4 }, proof_only([]))
  memo.add(numbered(1))
  for number in 2..=3 { memo.add(numbered(number)) }
  expect memo.recall(0b101) is none

  memo.finish(0b101, 1)
  for number in 4..=5 { memo.add(numbered(number)) }
  expect memo.recall(0b101) == Run { start: 1, end: 3 }
  expect (memo.solution(1), memo.solution(2)) == (numbered(2), numbered(3))

  memo.add(numbered(6))
  expect memo.recall(0b101) is none
}

test "a dead end is recalled until another position takes its slot" {
  var memo = Memo.new(Room { dead_ends: 1, entries: 1, solutions: 1 }, proof_only([]))
  memo.finish(0b101, 0)
  for number in 1..=3 { memo.add(numbered(number)) }
  expect memo.recall(0b101) == Run { start: 0, end: 0 } and memo.recall(0b110) is none

  memo.finish(0b110, 3)
  expect memo.recall(0b101) is none
}
