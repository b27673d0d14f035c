test "the first ready worker is the lowest that's neither busy nor away" {
  var roster = Roster.new(4)
  expect roster.first_ready() == 0 and roster.count_ready() == 4
  roster.set_busy(0, true)
  roster.keep_away(1, 5)
  expect roster.first_ready() == 2 and roster.count_ready() == 2
  roster.advance(5)
  expect roster.first_ready() == 1 and roster.count_ready() == 3
}

test "a worker is away until its latest absence ends" {
  var roster = Roster.new(1)
  for until in [3, 9, 6] { roster.keep_away(0, until) }
  roster.advance(8)
  expect roster.first_ready() is none and roster.next_return() == 9
  roster.advance(9)
  expect roster.first_ready() == 0 and roster.next_return() is none
}

test "a worker that's both busy and away is ready only when it's neither" {
  var roster = Roster.new(2)
  for id in 0..2 {
    roster.set_busy(id, true)
    roster.keep_away(id, 5)
  }

  roster.set_busy(1, false)
  expect roster.count_ready() == 0
  roster.advance(5)
  expect roster.first_ready() == 1 and roster.count_ready() == 1
}
