import random
import ./photometry { Uncertainty }
import ./schedule { Schedule }

// B and V within ten minutes of each other, in each of three hours that follow one another.
pub const hourly = Request {
  schedule: Schedule {
    starts_at: Moment.epoch(),
    interval_minutes: 60,
    window_minutes: 60,
    window_count: 3,
  },
  filters: [:b, :v],
  max_uncertainty: 0.02,
  max_spread_seconds: 600,
}

pub fn taken(
  filter: Filter,
  after: Duration,
  observer_id: Int = 1,
  uncertainty: Uncertainty = 0.02,
) -> Measurement {
  Measurement { observer_id, filter, taken_at: Moment.epoch() + after, magnitude: 9.5, uncertainty }
}

pub fn filled(measurements: [Measurement]) -> List<Int> {
  complete_sets(hourly, measurements).keys().map(visit => visit.window)
}

test "a set may be just at the limits of time and precision, but not past them" {
  expect filled([taken(:v, 60m), taken(:b, 70m)]) == [2]
  expect filled([taken(:v, 60m), taken(:b, 70m + 1us)]).is_empty()
  expect filled([taken(:v, 60m), taken(:b, 70m, uncertainty: 0.020001)]).is_empty()
}

test "two observers' halves don't make a set" {
  expect filled([taken(:b, 1m, observer_id: 1), taken(:v, 2m, observer_id: 2)]).is_empty()
}

test "a filter can't stand in for another" {
  expect filled([taken(:v, 1m), taken(:v, 2m), taken(:r, 3m)]).is_empty()
}

test "a set can't straddle two windows, or share a measurement with the next" {
  expect filled([taken(:b, 59m), taken(:v, 60m)]).is_empty()
  expect filled([taken(:b, 58m), taken(:v, 59m), taken(:b, 61m)]) == [1]
}

test "an early or imprecise measurement doesn't hide a good set" {
  set = [taken(:b, 30m), taken(:v, 35m)]
  sets = complete_sets(hourly, [taken(:b, 0m), taken(:b, 32m, uncertainty: 0.5), set[1], set[0]])
  expect sets.values() == [copy set[..]]
}

test "of an observer's several sets in a window, the one that was finished first is chosen" {
  (first, second) = ([taken(:b, 5m), taken(:v, 1m)], [taken(:b, 5m), taken(:v, 6m)])
  third = [taken(:b, 40m), taken(:v, 41m)]
  sets = complete_sets(hourly, [third[0], third[1], second[1], first[0], first[1]])
  expect sets.values() == [copy first[..]]
}

test "the spread is from the first to the last, and not between neighbors" {
  three = Request { ..hourly, filters: [:b, :v, :r] }
  expect complete_sets(three, [taken(:b, 0m), taken(:v, 8m), taken(:r, 16m)]).is_empty()
}

// Few values, so that generated measurements often tie and meet the limits exactly.
pub type Tick = Int where -1 <= it <= 36
pub data Draw { is_ann: Bool, is_blue: Bool, tick: Tick, is_precise: Bool, is_bright: Bool }

pub fn Draw.measurement(self) -> Measurement {
  Measurement {
    observer_id: Int(@is_ann),
    filter: if @is_blue { :b } else { :v },
    taken_at: Moment.epoch() + 5m * @tick,
    magnitude: if @is_bright { 8 } else { 9 },
    uncertainty: if @is_precise { 0.02 } else { 0.03 },
  }
}

test "the visits are those that trying every pair finds" (draws: List<Draw>) {
  var expected = Set<Visit>()
  for blue in draws.filter(it => it.is_blue and it.is_precise and 0 <= it.tick < 36) {
    for green in draws.filter(it => not it.is_blue and it.is_precise and it.tick >= 0) {
      if blue.is_ann == green.is_ann
          and blue.tick / 12 == green.tick / 12
          and (blue.tick - green.tick).abs() <= 2 {
        expected.add(Visit { window: blue.tick / 12 + 1, observer_id: Int(blue.is_ann) })
      }
    }
  }

  expect Set.of(complete_sets(hourly, draws.map(it => it.measurement())).keys()) == expected
}

test "the very same sets are chosen in any order" (draws: List<Draw>, seed: u32) {
  measurements = draws.map(it => it.measurement())
  var shuffled = measurements + measurements, rng = random.new(seed)
  rng.shuffle(edit shuffled)
  expect complete_sets(hourly, shuffled) == complete_sets(hourly, measurements)
}
