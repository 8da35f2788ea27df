// A night runs from noon to noon, and goes by the date of its evening. Observers are all over the
// world, so each says how far their own clock is ahead of UTC.
import time { Date }

pub type UtcOffset = Int where -720 <= it <= 840  // in minutes

pub fn night_of(moment: Moment, offset: UtcOffset) -> Date { time.date(moment + 1m * offset - 12h) }

pub fn noon_before(night: Date, offset: UtcOffset) -> Moment {
  night.start_of_day() + 12h - 1m * offset
}

// Returns the nights that have any of the time from `from` until just before `until`.
pub fn between(from: Moment, until: Moment, offset: UtcOffset) -> List<Date> {
  require from < until

  night_of(from, offset).through(night_of(until - 1us, offset))
}
