// Ten windows of half an hour, an hour apart.
const hourly = Schedule {
  starts_at: Moment.epoch(),
  interval_minutes: 60,
  window_minutes: 30,
  window_count: 10,
}

fn missed_after(elapsed: Duration, first: Int, last: Int, covered: [Int]) -> List<(Int, Int)> {
  missed(hourly, Moment.epoch() + elapsed, Run { first, last }, Set.of(covered))
    .map(run => (run.first, run.last))
}

test "neighbors are joined, and gaps at both ends count" {
  expect missed_after(24h, 1, 10, [3, 5, 6]) == [(1, 2), (4, 4), (7, 10)]
  expect missed_after(24h, 2, 4, [9, 3]) == [(2, 2), (4, 4)]
  expect missed_after(24h, 3, 4, [3, 4]).is_empty()
}

test "a window isn't missed until it has closed" {
  expect missed_after(-1h, 1, 10, []).is_empty()
  expect missed_after(90m - 1us, 1, 10, []) == [(1, 1)]
  expect missed_after(90m, 1, 10, []) == [(1, 2)]
  expect missed_after(90m, 5, 10, []).is_empty()
}

test "the longest come first, and then the earliest" {
  runs = [(1, 1), (3, 4), (6, 8), (10, 11)].map(((first, last)) => Run { first, last })
  expect longest(runs, 3).map(run => run.first) == [6, 3, 10]
  expect longest(runs, 10).size == 4
}
