// Three windows of two hours, a day apart.
const nightly = Schedule {
  starts_at: Moment.epoch(),
  interval_minutes: 1440,
  window_minutes: 120,
  window_count: 3,
}

fn asking(schedule: Schedule, grace_seconds: Grace = 0) -> Request {
  Request { schedule, filters: [:v], max_uncertainty: 0.02, max_spread_seconds: 0, grace_seconds }
}

test "a window includes its opening, but not its closing" {
  start = Moment.epoch()
  expect asking(nightly).window_at(start + 24h - 1us) is none
  expect asking(nightly).window_at(start + 24h) == 2
  expect asking(nightly).window_at(start + 26h - 1us) == 2
  expect asking(nightly).window_at(start + 26h) is none
}

test "there are no windows before the first or after the last" {
  expect asking(nightly).window_at(Moment.epoch() + each(-23h, -1us, 72h, 24h * 900_000)) is none
}

test "where two windows touch, the moment belongs to the later one" {
  touching = Schedule { ..nightly, window_minutes: 1440 }
  expect asking(touching).window_at(Moment.epoch() + 24h) == 2
}

test "a grace follows a window, and doesn't include the moment that it ends" {
  (start, request) = (Moment.epoch(), asking(nightly, 300))
  expect request.window_at(start + each(26h, 26h + 5m - 1us)) == 2
  expect request.window_at(start + each(-1us, -22h, 24h - 1us, 26h + 5m, 74h)) is none
}

test "a grace ends when the next window opens, so only the last window's may outlast an interval" {
  start = Moment.epoch()
  request = asking(Schedule { ..nightly, interval_minutes: 3, window_minutes: 1 }, 3600)
  expect [3m - 1us, 3m, 6m - 1us, 6m, 67m - 1us, 67m].map(after => request.window_at(start + after))
    == [1, 2, 2, 3, 3, none]
}
