import random
import ./helpers { random_scenario, random_settings }

fn totals_of(waits: [Tick]) -> Totals {
  var totals = Totals()
  for id, wait in reverse waits { totals[id] = wait }
  totals
}

fn p95_up_to(count: Size) -> Tick? {
  spread_of(totals_of(List.filled_by(count, id => Tick(id + 1))))?.p95
}

test "of the jobs that wait longest, the first submitted is the worst" {
  expect spread_of(totals_of([3, 7, 0, 7]))
    == Spread { jobs: 4, total: 17, p95: 7, worst: 7, worst_job: 1 }
  expect spread_of(Totals()) is none
}

test "p95 leaves out one wait in every full twenty" {
  expect p95_up_to(1) == 1 and p95_up_to(19) == 19 and p95_up_to(20) == 19
  expect p95_up_to(21) == 20 and p95_up_to(100) == 95
}

test "the handout affects only the shared queue, and the network only the others" (seed: u32) {
  var rng = random.new(seed)
  scenario = random_scenario(edit rng, 3)
  settings = random_settings(edit rng)
  figures = compare(scenario, settings, 0, Bands.undivided())
  expect figures.map(each_way => each_way.way) == [Way.shared, Way.exchange, Way.apart]
  expect compare(scenario, settings, 9, Bands.undivided())[1..] == figures[1..]
  expect compare(scenario, random_settings(edit rng), 0, Bands.undivided())[0] == figures[0]
}
