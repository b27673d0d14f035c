import sorted

test "the next worker is the nearest one above that's up, or else the lowest" {
  var up = sorted.SortedMap.new<WorkerId, ()>()
  expect first_up(up, 0) is none

  for id in [1, 4, 5] { _ = up.put(id, ()) }
  expect [0, 1, 2, 5, 6].map(from => first_up(up, from)) == [1, 1, 4, 5, 1]
}
