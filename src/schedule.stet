// When a campaign's windows open and close. They are numbered from 1, and never overlap. A window
// includes the moment that it opens, but not the moment that it closes. These are the times that
// are shown and asked for. A request's grace, in requests.stet, lets later measurements count too.
import json { Json }
import sql { Row }

pub const max_windows = 10_000
pub const max_minutes = 52_596_000  // a hundred years

// From 1800 until 3000, which leaves room for old photographic plates.
pub type Time = Moment
  where -5_364_662_400 <= it.seconds() < 32_503_680_000, "must be in the years 1800 to 2999"

pub const start_of_time = Moment.from_seconds(-5_364_662_400)
pub const end_of_time = Moment.from_seconds(32_503_680_000)

pub type Minutes = Int where 1 <= it <= max_minutes
pub type WindowCount = Int where 0 <= it <= max_windows

pub data Schedule {
  starts_at: Time,
  interval_minutes: Minutes,  // from one window's opening to the next one's
  window_minutes: Minutes,
  window_count: WindowCount,
}
  where window_minutes <= interval_minutes, "a window can't be longer than the interval",
    interval_minutes * window_count <= max_minutes, "a campaign can't last over a hundred years"

pub Schedule is Json, Row

// The windows from `first` to `last`, inclusive. There are none if `last` is the lower.
pub data Run is Json { first: Int, last: Int }

pub fn Run.size(self) -> Int { max(@last - @first + 1, 0) }

// The time from `from` until just before `until`.
pub data Span { from: Moment, until: Moment }

pub fn Span.has(self, time: Moment) -> Bool { @from <= time < @until }
pub fn Span.is_empty(self) -> Bool { @until <= @from }

// The claims' own definitions, in exact microseconds.
pub spec fn opening(schedule: Schedule, window: Int) -> Int {
  schedule.starts_at.micros() + (window - 1) * schedule.interval_minutes * 60_000_000
}

pub spec fn closing(schedule: Schedule, window: Int) -> Int {
  opening(schedule, window) + schedule.window_minutes * 60_000_000
}

pub fn Schedule.opens_at(self, window: Int) -> Moment {
  claim if 1 <= window <= @window_count { result.micros() == opening(self, window) }

  @starts_at + 1m * @interval_minutes * (window - 1)
}

pub fn Schedule.closes_at(self, window: Int) -> Moment {
  claim if 1 <= window <= @window_count { result.micros() == closing(self, window) }

  @opens_at(window) + 1m * @window_minutes
}

// Returns how many windows have opened by this time, including those that have closed again.
pub fn Schedule.opened_by(self, time: Moment) -> WindowCount {
  claim every window in 1..=@window_count {
    (window <= result) == (opening(self, window) <= time.micros())
  }

  if time < @starts_at { return 0 }
  min((time - @starts_at) / (1m * @interval_minutes) + 1, @window_count)
}

// Returns how many windows have closed by this time.
pub fn Schedule.closed_by(self, time: Moment) -> WindowCount {
  claim every window in 1..=@window_count {
    (window <= result) == (closing(self, window) <= time.micros())
  }

  @opened_by(time - 1m * @window_minutes)
}

// Returns the windows that are open at some time from `from` until just before `until`.
pub fn Schedule.open_during(self, from: Moment, until: Moment) -> Run {
  claim every window: Int {
    (result.first <= window <= result.last)
      == (1 <= window <= @window_count
        and opening(self, window) < until.micros()
        and from.micros() < closing(self, window))
  }

  Run { first: @closed_by(from) + 1, last: @opened_by(until - 1us) }
}
