// Three windows of two hours, a day apart.
const nightly = Schedule {
  starts_at: Moment.epoch(),
  interval_minutes: 1440,
  window_minutes: 120,
  window_count: 3,
}

test "a window opens an interval after the last one, and stays open for its length" {
  start = Moment.epoch()
  expect nightly.opens_at(2) == start + 24h and nightly.closes_at(2) == start + 26h
}

test "the counts agree with each window's times" (minutes: u16) {
  time = Moment.epoch() - 1h + 1m * Int(minutes)
  expect nightly.opened_by(time) == [1, 2, 3].count(window => nightly.opens_at(window) <= time)
  expect nightly.closed_by(time) == [1, 2, 3].count(window => nightly.closes_at(window) <= time)
}
