// The coordinators' report on a campaign: its unmet pledges, its longest gaps and whom to credit.
import json { Json }
import server/db { Tx }
import server/verbs { Verbs }
import ./access { Coordinator }
import ./accounts
import ./campaigns
import ./coverage
import ./gaps { is_in_any }
import ./pledges { Pledge }
import ./schedule { Run, Schedule, closing, opening }

const gaps_shown = 10

pub fn add_routes(edit router: access.Router) {
  router.with(coverage.route_limits, group => group.query("GET /campaigns/:id/report", report))
}

data UnmetPledge { pledge: Pledge, name: Text, missed: List<Run> }
data Gap { first: Int, last: Int, windows: Int, from: Moment, until: Moment }

// `sole_windows` are the ones that nobody else completed.
data Credit { observer_id: Int, name: Text, windows: Int, sole_windows: Int }

data Report is Json {
  windows_filled: Int,
  windows_missed: Int,
  unmet_pledges: List<UnmetPledge>,
  longest_gaps: List<Gap>,
  credits: List<Credit>,
}

fn report(coordinator: Coordinator, edit tx: Tx, id: Int) -> Report {
  campaign = campaigns.find(edit tx, id)
  times = campaign.request.schedule
  now = Clock.now()
  whole = Run { first: 1, last: times.window_count }
  completed = coverage.windows_by_observer(edit tx, campaign, whole)
  pledged = tx.all<Pledge>(
    "select * from {access.all_pledges(coordinator)} where campaign_id = {id} order by id"
  )
  names = accounts.names(coordinator, edit tx, completed.keys() + pledged.map(it => it.observer_id))
  summarize(times, now, pledged, completed, names)
}

// The window has closed, and nobody has a set in it.
spec fn is_in_gap(
  times: Schedule,
  now: Moment,
  completed: Map<Int, Set<Int>>,
  window: Int,
) -> Bool {
  opaque
  1 <= window <= times.window_count
    and closing(times, window) <= now.micros()
    and every _, theirs in completed { not theirs.has(window) }
}

fn summarize(
  times: Schedule,
  now: Moment,
  pledged: [Pledge],
  completed: Map<Int, Set<Int>>,
  names: Map<Int, Text>,
) -> Report {
  claim result.unmet_pledges == unmet(times, now, pledged, completed, names)
  claim result.credits == credits(completed, names)

  claim result.windows_filled == coverage.filled(completed).size
  claim result.windows_missed == range_list(1, times.closed_by(now) + 1)
    .count(window => is_in_gap(times, now, completed, window))

  // At most ten gaps are shown, the longest first, and none is empty or shown twice.
  claim result.longest_gaps.size <= 10
  claim every at, gap in result.longest_gaps {
    gap.windows >= 1 and every earlier in result.longest_gaps[..at] {
      earlier.windows >= gap.windows and earlier.first != gap.first
    }
  }

  // A gap has only missed windows, and can't be made longer at either end.
  claim every gap in result.longest_gaps {
    (every window in gap.first..=gap.last { is_in_gap(times, now, completed, window) })
      and not is_in_gap(times, now, completed, gap.first - 1)
      and not is_in_gap(times, now, completed, gap.last + 1)
  }

  claim every gap in result.longest_gaps {
    gap.windows == gap.last - gap.first + 1
      and gap.from.micros() == opening(times, gap.first)
      and gap.until.micros() == closing(times, gap.last)
  }

  // A missed window is only left out if ten gaps are shown.
  claim every window: Int {
    if is_in_gap(times, now, completed, window) and result.longest_gaps.size != 10 {
      any gap in result.longest_gaps { gap.first <= window <= gap.last }
    }
  }

  // And then no run of missed windows that's left out is longer than any of those.
  claim every run: Run {
    if run.first <= run.last
        and (every window in run.first..=run.last { is_in_gap(times, now, completed, window) })
        and every gap in result.longest_gaps { not gap.first <= run.first <= gap.last } {
      every gap in result.longest_gaps { gap.windows >= run.last - run.first + 1 }
    }
  }

  filled = coverage.filled(completed)
  missed = gaps.missed(times, now, Run { first: 1, last: times.window_count }, filled)
  prove every window: Int {
    is_in_any(missed, window) == is_in_gap(times, now, completed, window)
  }

  proof count_same(
    range_list(1, times.closed_by(now) + 1),
    window => not filled.has(window),
    window => is_in_gap(times, now, completed, window),
  )

  proof gaps.cannot_grow(missed)

  prove every part: Run {
    if part.first <= part.last
        and every window in part.first..=part.last { is_in_gap(times, now, completed, window) } {
      any run in missed { run.first <= part.first and part.last <= run.last }
    }
  } by {
    gaps.fits_in_one(missed, part)
  }

  longest = gaps.longest(missed, gaps_shown)
  prove longest.size == 10 or every run in missed { longest.has(run) }
  prove every other in 0..longest.size {
    every one in 0..other { longest[one].first != longest[other].first }
  } by {
    gaps.longest_differ(missed, gaps_shown, one, other)
  }

  longest_gaps = longest.map(run => describe_gap(times, run))
  prove every at, gap in longest_gaps {
    gap.first == longest[at].first and gap.last == longest[at].last and missed.has(longest[at])
  }

  prove every run in missed {
    (any gap in longest_gaps { gap.first == run.first and gap.last == run.last })
      or every gap in longest_gaps { gap.windows >= run.last - run.first + 1 }
  }

  Report {
    windows_filled: filled.size,
    windows_missed: missed.sum(run => run.size()),
    unmet_pledges: unmet(times, now, pledged, completed, names),
    longest_gaps,
    credits: credits(completed, names),
  }
}

// The window was pledged, and has closed without a set from that volunteer.
spec fn was_missed(
  times: Schedule,
  now: Moment,
  completed: Map<Int, Set<Int>>,
  pledge: Pledge,
  window: Int,
) -> Bool {
  pledge.first_window <= window <= pledge.last_window
    and closing(times, window) <= now.micros()
    and not (completed.get(pledge.observer_id) is some(theirs) and theirs.has(window))
}

fn unmet(
  times: Schedule,
  now: Moment,
  pledged: [Pledge],
  completed: Map<Int, Set<Int>>,
  names: Map<Int, Text>,
) -> List<UnmetPledge> {
  // Coordinators see every pledged window that was missed.
  claim every pledge in pledged {
    every window: Int {
      if was_missed(times, now, completed, pledge, window) {
        any it in result { it.pledge == pledge and is_in_any(it.missed, window) }
      }
    }
  }

  // Nobody is blamed for a window that they didn't pledge, have completed or still have time for.
  claim every it in result {
    pledged.has(it.pledge)
      and names.get(it.pledge.observer_id) == it.name
      and not it.missed.is_empty()
      and every window: Int {
        is_in_any(it.missed, window) == was_missed(times, now, completed, it.pledge, window)
      }
  }

  nothing = Set<Int>()
  var found = List<UnmetPledge>()
  for pledge in pledged {
    missed =
      gaps.missed(times, now, pledge.windows(), completed.get(pledge.observer_id) else nothing)
    if not missed.is_empty() {
      found.push(UnmetPledge { pledge, name: names[pledge.observer_id], missed })
    }
  }

  found
}

fn describe_gap(times: Schedule, run: Run) -> Gap {
  Gap {
    first: run.first,
    last: run.last,
    windows: run.size(),
    from: times.opens_at(run.first),
    until: times.closes_at(run.last),
  }
}

spec fn observer_count(completed: Map<Int, Set<Int>>, window: Int) -> Int {
  completed.keys().count(id => completed.get(id) is some(theirs) and theirs.has(window))
}

// Whoever completed the most windows comes first.
fn credits(completed: Map<Int, Set<Int>>, names: Map<Int, Text>) -> List<Credit> {
  // Everyone who completed a window is credited, once and under their own name, and nobody else is.
  claim result.size == completed.size
  claim every observer_id, _ in completed {
    any it in result { it.observer_id == observer_id }
  }

  claim every it in result {
    completed.get(it.observer_id) is some(theirs)
      and names.get(it.observer_id) == it.name
      and it.windows == theirs.size
      and it.sole_windows == theirs.count(window => observer_count(completed, window) == 1)
  }

  claim every at in 1..result.size { result[at - 1].windows >= result[at].windows }

  observer_counts = count_observers(completed)
  completed
    .map((observer_id, windows) => Credit {
      observer_id,
      name: names[observer_id],
      windows: windows.size,
      sole_windows: windows.count(window => observer_counts[window] == 1),
    })
    .sorted_by(credit => (-credit.windows, credit.observer_id))
}

// Returns how many observers have completed each window.
fn count_observers(completed: Map<Int, Set<Int>>) -> Map<Int, Int> {
  claim every window: Int {
    (result.get(window) else 0) == observer_count(completed, window)
  }

  var counts = Map<Int, Int>()
  ids = completed.keys()
  for at, observer_id in ids {
    invariant every window: Int {
      (counts.get(window) else 0)
        == ids[..at].count(id => completed.get(id) is some(theirs) and theirs.has(window))
    }

    windows = completed[observer_id]
    for next in windows {
      invariant every window: Int {
        (counts.get(window) else 0)
          == ids[..at].count(id => completed.get(id) is some(theirs) and theirs.has(window))
            + Int(windows.has(window) and not _rest.has(window))
      }

      counts.increment(next)
    }
  }

  counts
}
