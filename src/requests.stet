// What a campaign asks for, and which of its windows a moment is in, once the grace is allowed for.
import json { Json }
import sql { Row }
import ./photometry { Filter, Uncertainty }
import ./schedule { Run, Schedule, Span, closing, opening }

pub type Filters = List<Filter> where not it.is_empty(), "can't be empty"
pub type Spread = Int where 0 <= it <= schedule.max_minutes * 60
pub type Grace = Int where 0 <= it <= 3600

pub data Request is Json, Row {
  schedule: Schedule,
  filters: Filters,
  max_uncertainty: Uncertainty,
  max_spread_seconds: Spread,  // from a set's first measurement to its last
  grace_seconds: Grace = 0,    // how long after a window closes a measurement is still in it
}

// ## Which window a measurement is in

spec fn is_open(times: Schedule, window: Int, time: Moment) -> Bool {
  1 <= window <= times.window_count
    and opening(times, window) <= time.micros() < closing(times, window)
}

// A grace ends early if the next window opens, since a measurement may serve only one.
pub spec fn is_in_window(request: Request, window: Int, time: Moment) -> Bool {
  times = request.schedule
  1 <= window <= times.window_count
    and opening(times, window) <= time.micros()
    and time.micros() < closing(times, window) + request.grace_seconds * 1_000_000
    and (window == times.window_count or time.micros() < opening(times, window + 1))
}

// Returns the one window that a measurement taken at this time is in, if there is one.
pub fn Request.window_at(self, time: Moment) -> Int? {
  claim every window: Int { (result == window) == is_in_window(self, window, time) }

  latest = @schedule.opened_by(time)
  if latest > @schedule.closed_by(time - 1s * @grace_seconds) { latest } else { none }
}

// Returns the time from when the first of these windows opens until the last one's grace ends.
pub fn Request.span(self, windows: Run) -> Span {
  // It has all of each of these windows, and nothing of any other.
  claim if windows.first >= 1 and windows.last <= @schedule.window_count {
    every window: Int {
      every time: Moment {
        if is_in_window(self, window, time) {
          (result.from <= time < result.until) == (windows.first <= window <= windows.last)
        }
      }
    }
  }

  from = @schedule.opens_at(windows.first)
  if windows.last < windows.first { return Span { from, until: from } }
  until = @schedule.closes_at(windows.last) + 1s * @grace_seconds
  if windows.last == @schedule.window_count { return Span { from, until } }
  Span { from, until: min(until, @schedule.opens_at(windows.last + 1)) }
}

// No grace takes a measurement from a window that was open at the time, and a grace of 0 adds none.
pub proof fn open_window_comes_first(request: Request, window: Int, time: Moment) {
  claim if is_open(request.schedule, window, time) { request.window_at(time) == window }
  claim if request.grace_seconds == 0 and request.window_at(time) == window {
    is_open(request.schedule, window, time)
  }
}

// Ending a campaign can lengthen its last window's grace, but moves nothing that was taken by then.
pub proof fn ending_moves_nothing(request: Request, ended: Request, now: Moment, time: Moment) {
  require ended.schedule
    == Schedule { ..request.schedule, window_count: request.schedule.opened_by(now) }
  require ended.grace_seconds == request.grace_seconds, time <= now
  claim ended.window_at(time) == request.window_at(time)
}
