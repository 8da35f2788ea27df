import ./matching { Request }

// Three windows of two hours, a day apart.
const nightly = Schedule {
  starts_at: Moment.epoch(),
  interval_minutes: 1440,
  window_minutes: 120,
  window_count: 3,
}

fn asking(schedule: Schedule) -> Request {
  Request { schedule, filters: [:v], max_uncertainty: 0.02, max_spread_seconds: 0 }
}

test "a window includes its opening, but not its closing" {
  start = Moment.epoch()
  expect nightly.opens_at(2) == start + 24h and nightly.closes_at(2) == start + 26h
  expect asking(nightly).window_at(start + 24h - 1us) is none
  expect asking(nightly).window_at(start + 24h) == 2
  expect asking(nightly).window_at(start + 26h - 1us) == 2
  expect asking(nightly).window_at(start + 26h) is none
}

test "there are no windows before the first or after the last" {
  expect asking(nightly).window_at(Moment.epoch() + each(-23h, -1us, 72h, 24h * 900_000)) is none
}

test "where two windows touch, the moment belongs to the later one" {
  touching = Schedule { ..nightly, window_minutes: 1440 }
  expect asking(touching).window_at(Moment.epoch() + 24h) == 2
}

test "the counts agree with each window's times" (minutes: u16) {
  time = Moment.epoch() - 1h + 1m * Int(minutes)
  expect nightly.opened_by(time) == [1, 2, 3].count(window => nightly.opens_at(window) <= time)
  expect nightly.closed_by(time) == [1, 2, 3].count(window => nightly.closes_at(window) <= time)
}
