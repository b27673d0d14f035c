// In these tests, the lower a job's id, the more urgent it is.
fn summary(ids: [JobId]) -> List<Urgency> { ids.map(job => Urgency { negated_priority: job, job }) }

fn dealt(mine: [JobId], theirs: [JobId], is_idle: Bool = false, depth: Depth = 4) -> Deal {
  deal(summary(mine), summary(theirs), depth, is_idle)
}

test "the most urgent job stays, and the rest alternate" {
  expect dealt([0, 1, 2, 3], [4, 5]) == Deal { give: [1, 3], ask_for: [] }
  expect dealt([4, 5], [0, 1, 2, 3]) == Deal { give: [], ask_for: [1, 3] }
  expect dealt([2, 3], [0, 1]) == Deal { give: [2], ask_for: [1] }
}

test "nothing moves between queues that already alternate, or are empty" {
  expect dealt([0, 2], [1, 3]) == Deal { give: [], ask_for: [] }
  expect dealt([], []) == Deal { give: [], ask_for: [] }
}

test "an idle dealer takes the most urgent job" {
  expect dealt([], [0], is_idle: true) == Deal { give: [], ask_for: [0] }
  expect dealt([], [0, 1, 2], is_idle: true) == Deal { give: [], ask_for: [0, 2] }
}

test "a job in both summaries is dealt once" {
  expect dealt([0, 1], [0, 2]) == Deal { give: [1], ask_for: [2] }
}

test "after a deal, the leading jobs of the two whole queues alternate, and no other has moved" (
  starts_here: List<Bool>,
  is_idle: Bool,
) {
  depth = each(Depth(1), 2, 5)
  var mine = List<JobId>(), theirs = List<JobId>()
  for id, is_here in starts_here {
    if is_here { mine.push(id) } else { theirs.push(id) }
  }

  moves = dealt(mine.first_items(depth), theirs.first_items(depth), is_idle, depth)
  expect moves.give.all(id => mine.has(id)) and moves.ask_for.all(id => theirs.has(id))

  for id, was_here in starts_here {
    is_here = moves.ask_for.has(id) or (was_here and not moves.give.has(id))
    takes_first = is_idle or starts_here[0]
    expect is_here == if id < depth { takes_first == (id % 2 == 0) } else { was_here }
  }
}
