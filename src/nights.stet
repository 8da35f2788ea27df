// A night runs from noon to noon, and goes by the date of its evening. Observers are all over the
// world, so each says how far their own clock is ahead of UTC.
import time { Date }

pub type UtcOffset = Int where -720 <= it <= 840  // in minutes

// The claims' own definition of when a night begins, in exact microseconds.
pub spec fn beginning(night: Date, offset: UtcOffset) -> Int {
  (time.epoch_day(night) * 1440 + 720 - offset) * 60_000_000
}

// Some of the time from `from` until just before `until` is in this night.
pub spec fn overlaps(night: Date, offset: UtcOffset, from: Int, until: Int) -> Bool {
  max(from, beginning(night, offset)) < min(until, beginning(night, offset) + 86_400_000_000)
}

// From the year 1000 until 9000, which is well inside the years that a Date can have.
pub spec fn is_datable(moment: Moment) -> Bool {
  -30_610_224_000 <= moment.seconds() < 221_845_392_000
}

pub fn night_of(moment: Moment, offset: UtcOffset) -> Date {
  claim if is_datable(moment) {
    0 <= moment.micros() - beginning(result, offset) < 86_400_000_000
  }

  time.date(moment + 1m * offset - 12h)
}

pub fn noon_before(night: Date, offset: UtcOffset) -> Moment {
  claim result.micros() == beginning(night, offset)

  night.start_of_day() + 12h - 1m * offset
}

// Returns the start and the end of what's left of the night, unless it's over.
pub fn rest_of(night: Date, offset: UtcOffset, now: Moment) -> (Moment, Moment)? {
  claim (result is none) == (beginning(night, offset) + 86_400_000_000 <= now.micros())
  claim if result is some((from, until)) {
    from.micros() == max(beginning(night, offset), now.micros())
      and until.micros() == beginning(night, offset) + 86_400_000_000
  }

  noon = noon_before(night, offset)
  if now < noon + 24h { (max(noon, now), noon + 24h) } else { none }
}

// Returns the nights that have any of the time from `from` until just before `until`.
pub fn between(from: Moment, until: Moment, offset: UtcOffset) -> List<Date> {
  require from < until
  claim if is_datable(from) and is_datable(until) {
    every night: Date {
      result.has(night) == overlaps(night, offset, from.micros(), until.micros())
    }
  }

  night_of(from, offset).through(night_of(until - 1us, offset))
}
