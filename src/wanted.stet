// Shows which nights and filters are still wanted. A window is wanted until it's filled or closes.
// It's wanted in all of its filters, since nobody can complete another observer's set.
import json { Json }
import time { Date }
import server/db { Page, Tx }
import server/http
import server/owned
import server/verbs { Verbs }
import ./access { Member, PledgedRun }
import ./campaigns { Campaign }
import ./coverage
import ./nights { UtcOffset, is_datable }
import ./photometry { Filter }
import ./schedule { Run, Schedule, closing, opening }

pub fn add_routes(edit router: access.Router) {
  router.with(coverage.route_limits, group => {
    group.query("GET /campaigns/:id/wanted", wanted_nights)
    group.query("GET /nights/:night", wanted_on)
  })
}

data Window { number: Int, opens_at: Moment, closes_at: Moment, pledges: Int }

spec fn are_datable(windows: [Window]) -> Bool {
  every it in windows { is_datable(it.opens_at) and is_datable(it.closes_at) }
}

// Returns those of these windows that nobody has filled.
fn unfilled(edit tx: Tx, campaign: Campaign, windows: Run) -> List<Window> {
  claim if succeeds { are_datable(result) }
  claim if succeeds and windows.first <= windows.last {
    any coverage.windows_by_observer(_, asked, run) returned completed {
      identical(asked, campaign) and run == windows and every number: Int {
        (any it in result { it.number == number })
          == (windows.first <= number <= windows.last
            and every _, theirs in completed { not theirs.has(number) })
      }
    }
  }

  if windows.size() == 0 { return [] }

  filled = coverage.filled(coverage.windows_by_observer(edit tx, campaign, windows))
  pledged = tx.all<PledgedRun>("select * from {access.pledged_runs(campaign.id)}")
  without_filled(campaign.request.schedule, windows, filled, pledged)
}

fn without_filled(
  times: Schedule,
  windows: Run,
  filled: Set<Int>,
  pledged: [PledgedRun],
) -> List<Window> {
  require 1 <= windows.first <= windows.last <= times.window_count

  // A window is left out only if it's filled. A pledge doesn't stop it from being wanted.
  claim every number: Int {
    (any it in result { it.number == number })
      == (windows.first <= number <= windows.last and not filled.has(number))
  }

  claim every at in 1..result.size { result[at - 1].number < result[at].number }
  claim every it in result {
    it.opens_at.micros() == opening(times, it.number)
      and it.closes_at.micros() == closing(times, it.number)
      and it.pledges == pledges_of(pledged, it.number)
  }

  pledges = count_pledges(windows, pledged)
  var left = List<Window>()
  for number in windows.first..=windows.last {
    if filled.has(number) { continue }
    left.push(Window {
      number,
      opens_at: times.opens_at(number),
      closes_at: times.closes_at(number),
      pledges: pledges[number - windows.first],
    })
  }

  left
}

spec fn pledges_of(pledged: [PledgedRun], number: Int) -> Int {
  pledged.count(run => run.first_window <= number <= run.last_window)
}

// Returns how many pledges each of these windows has.
fn count_pledges(windows: Run, pledged: [PledgedRun]) -> List<Int> {
  claim every at, count in result { count == pledges_of(pledged, windows.first + at) }

  var counts = List.filled(windows.size(), 0)
  for run in pledged {
    (first, last) = (max(run.first_window, windows.first), min(run.last_window, windows.last))
    for number in first..=last { counts[number - windows.first] += 1 }
  }

  counts
}

data Site is http.Query { utc_offset_minutes: UtcOffset = 0 }
data Night { night: Date, windows: List<Window> }
data Wanted is Json { filters: List<Filter>, nights: List<Night> }

fn wanted_nights(_: Member, edit tx: Tx, id: Int, site: Site) -> Wanted {
  // It asks about every window that hasn't closed.
  claim before unfilled(_, asked, run) {
    any Clock.now returned moment {
      every number in 1..=asked.request.schedule.window_count {
        (run.first <= number <= run.last)
          == (moment.micros() < closing(asked.request.schedule, number))
      }
    }
  }

  campaign = campaigns.find(edit tx, id)
  times = campaign.request.schedule
  now = Clock.now()
  not_closed = Run { first: times.closed_by(now) + 1, last: times.window_count }
  Wanted {
    filters: campaign.request.filters,
    nights: by_night(unfilled(edit tx, campaign, not_closed), now, site.utc_offset_minutes),
  }
}

// There's still time to observe in this window on this night.
spec fn is_left_on(window: Window, night: Date, now: Moment, offset: UtcOffset) -> Bool {
  opaque
  from = max(window.opens_at.micros(), now.micros())
  nights.overlaps(night, offset, from, window.closes_at.micros())
}

// A window that spans several nights is listed under each one that's left.
fn by_night(windows: [Window], now: Moment, offset: UtcOffset) -> List<Night> {
  proved require are_datable(windows)
  claim every window in windows {
    every night: Date {
      if is_left_on(window, night, now, offset) {
        any it in result { it.night == night and it.windows.has(window) }
      }
    }
  }

  claim every it in result {
    not it.windows.is_empty() and every window in it.windows {
      windows.has(window) and is_left_on(window, it.night, now, offset)
    }
  }

  var listed = Listed()
  for at, window in windows {
    invariant lists_all(listed, windows[..at], now, offset)
    invariant lists_only(listed, windows, now, offset)

    its_nights = nights.between(max(window.opens_at, now), window.closes_at, offset)
    prove every night: Date {
      its_nights.has(night) == is_left_on(window, night, now, offset)
    }

    for done, night in its_nights {
      invariant lists_all(listed, windows[..at], now, offset)
      invariant lists_only(listed, windows, now, offset)
      invariant every it in its_nights[..done] { listed.get(it) is some(list) and list.has(window) }

      listed.get_or_insert(night, []).push(window)
    }
  }

  listed.map((night, its_windows) => Night { night, windows: its_windows })
}

type Listed = Map<Date, List<Window>>

spec fn lists_all(listed: Listed, windows: [Window], now: Moment, offset: UtcOffset) -> Bool {
  every window in windows {
    every night: Date {
      if is_left_on(window, night, now, offset) {
        listed.get(night) is some(list) and list.has(window)
      }
    }
  }
}

spec fn lists_only(listed: Listed, windows: [Window], now: Moment, offset: UtcOffset) -> Bool {
  every night, list in listed {
    not list.is_empty() and every window in list {
      windows.has(window) and is_left_on(window, night, now, offset)
    }
  }
}

data Target is Json { campaign: Campaign, windows: List<Window> }

// A page ends after this long, which leaves most of a request's 30 s for the campaign that it's on.
const page_time = 2s

// This pages through the campaigns that are running, and leaves out those that want nothing. So a
// page may be short or empty, and still have a `next`.
fn wanted_on(
  _: Member,
  edit tx: Tx,
  night: Date,
  site: Site,
  paging: owned.Wanted<50>,
) -> Page<Target> {
  // It asks about just the windows that are open in what's left of the caller's night.
  claim before unfilled(_, asked, run) {
    any Clock.now returned moment {
      every number in 1..=asked.request.schedule.window_count {
        (run.first <= number <= run.last) == nights.overlaps(
          night,
          site.utc_offset_minutes,
          max(opening(asked.request.schedule, number), moment.micros()),
          closing(asked.request.schedule, number),
        )
      }
    }
  }

  (from, until) = nights.rest_of(night, site.utc_offset_minutes, Clock.now())
    else return Page { items: [], next: none }

  running = access.campaigns().where("""
    starts_at < {until}
    and starts_at + interval_minutes * window_count * interval '1 minute' > {from}
    """)
  page = tx.page<Campaign>(running, "id", paging.page())

  began = Clock.monotonic()
  var targets = List<Target>()
  for at, campaign in page.items {
    windows = unfilled(edit tx, campaign, campaign.request.schedule.open_during(from, until))
    if not windows.is_empty() { targets.push(Target { campaign, windows }) }

    if Clock.monotonic() - began > page_time {
      // Only the library can make a `next`, so ask it for the page that ends here.
      so_far = db.PageRequest { ..paging.page(), limit: at + 1 }
      return Page { items: targets, next: tx.page<Campaign>(running, "id", so_far).next }
    }
  }

  Page { items: targets, next: page.next }
}
