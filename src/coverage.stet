// Reads the measurements that matching needs. Coverage is never stored. It's worked out from the
// measurements each time that it's asked for, so it can't be stale or depend on their history.
//
// A set is always one observer's, so this reads one observer at a time, which bounds its memory.
import sql
import server/db { Tx }
import server/http
import ./campaigns { Campaign }
import ./matching { Visit }
import ./photometry { Measurement, star_key }
import ./rejections
import ./requests { Request }
import ./schedule { Run, Span }
import ./access

// For the routes that match, since one observer may have a million measurements of a star, and as
// many copies. That takes a few seconds, and up to 500 MB.
pub const route_limits = http.Options { cpu: 10s, memory: 768 << 20 }

// Returns everyone who has a measurement that might serve one of these windows, in order of id.
pub fn observers(edit tx: Tx, campaign: Campaign, windows: Run) -> List<Int> {
  tx.all<Int>("select distinct observer_id from {candidates(campaign, windows)} order by 1")
}

// What `sets_of` is meant to match, of a star's measurements that are neither withdrawn nor
// rejected. Proofs can't see into SQL, so only tests show that it reads them.
spec fn is_candidate(request: Request, windows: Run, observer_id: Int, it: Measurement) -> Bool {
  Span { from, until } = request.span(windows)
  it.observer_id == observer_id and request.filters.has(it.filter) and from <= it.taken_at < until
}

// Matching just those finds all of the observer's sets in these windows, and no others.
pub proof fn candidates_are_enough(
  request: Request,
  windows: Run,
  observer_id: Int,
  all: [Measurement],
  fetched: [Measurement],
  visit: Visit,
) {
  require 1 <= windows.first <= windows.last <= request.schedule.window_count
  require every it in fetched {
    all.has(it) and is_candidate(request, windows, observer_id, it)
  }

  require every it in all {
    if is_candidate(request, windows, observer_id, it) { fetched.has(it) }
  }

  claim matching.complete_sets(request, fetched).has(visit)
    == (matching.complete_sets(request, all).has(visit)
      and visit.observer_id == observer_id
      and windows.first <= visit.window <= windows.last)
}

fn read_candidates(
  edit tx: Tx,
  campaign: Campaign,
  windows: Run,
  observer_id: Int,
) -> List<Measurement> {
  tx.all<Measurement>("""
    select observer_id, "filter", taken_at, magnitude, uncertainty
    from {candidates(campaign, windows)} where observer_id = {observer_id}
    """)
}

fn read_rejected(
  edit tx: Tx,
  campaign: Campaign,
  windows: Run,
  observer_id: Int,
) -> List<Measurement> {
  of_star = access.everyones_rejections().where("star_key = {star_key(campaign.star)}")
  rejections.read_rejected(
    edit tx,
    of_star,
    observer_id,
    campaign.request.span(windows),
    :unordered,
  )
}

// Two measurements of a star are equal just if they're copies, so this drops every copy of what's
// rejected. Other copies stay.
fn without_rejected(
  take measurements: List<Measurement>,
  rejected: [Measurement],
) -> List<Measurement> {
  claim every it: Measurement {
    result.has(it) == ((old measurements).has(it) and not rejected.has(it))
  }

  left_out = Set.of(rejected)
  measurements.retain(it => not left_out.has(it))
  measurements
}

// Returns the observer's complete sets in these windows.
pub fn sets_of(
  edit tx: Tx,
  campaign: Campaign,
  windows: Run,
  observer_id: Int,
) -> Map<Visit, List<Measurement>> {
  claim before read_candidates(_, asked, run, who) {
    identical(asked, campaign) and run == windows and who == observer_id
  }

  claim before read_rejected(_, asked, run, who) {
    identical(asked, campaign) and run == windows and who == observer_id
  }

  claim if succeeds {
    any read_candidates returned rows {
      any read_rejected returned rejected {
        identical(
          result,
          matching.complete_sets(campaign.request, without_rejected(rows, rejected)),
        )
      }
    }
  }

  // Nothing that was rejected helps to fill a window, however often it was uploaded.
  claim if succeeds {
    any read_rejected returned rejected {
      every _, set in result {
        every it in set { not rejected.has(it) }
      }
    }
  }

  counted = without_rejected(
    read_candidates(edit tx, campaign, windows, observer_id),
    read_rejected(edit tx, campaign, windows, observer_id),
  )
  matching.complete_sets(campaign.request, counted)
}

// The same for everyone, in order of id.
pub fn all_sets(edit tx: Tx, campaign: Campaign, windows: Run) -> Map<Visit, List<Measurement>> {
  claim before observers(_, asked, run) { identical(asked, campaign) and run == windows }
  claim before sets_of(_, asked, run, _) { identical(asked, campaign) and run == windows }

  // No observer's set is left out, and none is made up.
  claim if succeeds {
    any observers returned ids {
      every id in ids {
        any sets_of(observer_id: who) returned theirs {
          who == id and every visit, _ in theirs { result.has(visit) }
        }
      }
    }
  }

  claim if succeeds {
    every visit, set in result {
      any sets_of returned theirs { theirs.get(visit) == set }
    }
  }

  var sets = Map<Visit, List<Measurement>>()
  observer_ids = observers(edit tx, campaign, windows)
  for at, observer_id in observer_ids {
    invariant every id in observer_ids[..at] {
      any sets_of(observer_id: who) returned theirs {
        who == id and every visit, _ in theirs { sets.has(visit) }
      }
    }

    for visit, set in sets_of(edit tx, campaign, windows, observer_id) { sets[visit] = set }
  }

  sets
}

// Returns those of these windows in which the observer has a complete set.
pub fn windows_of(edit tx: Tx, campaign: Campaign, windows: Run, observer_id: Int) -> Set<Int> {
  claim if succeeds {
    any sets_of(_, asked, run, who) returned sets {
      identical(asked, campaign) and run == windows and who == observer_id and every window: Int {
        result.has(window) == any visit, _ in sets { visit.window == window }
      }
    }
  }

  Set.of(sets_of(edit tx, campaign, windows, observer_id).map((visit, _) => visit.window))
}

// The same, for everyone who has a complete set in any of these windows.
pub fn windows_by_observer(edit tx: Tx, campaign: Campaign, windows: Run) -> Map<Int, Set<Int>> {
  claim before observers(_, asked, run) { identical(asked, campaign) and run == windows }
  claim before windows_of(_, asked, run, _) { identical(asked, campaign) and run == windows }

  // Nobody is left out, unless they have no set.
  claim if succeeds {
    any observers returned ids {
      every id in ids {
        any windows_of(observer_id: who) returned theirs {
          who == id and (theirs.is_empty() or result.has(id))
        }
      }
    }
  }

  claim if succeeds {
    every id, completed in result {
      not completed.is_empty() and any windows_of(observer_id: who) returned theirs {
        who == id and identical(theirs, completed)
      }
    }
  }

  var completed = Map<Int, Set<Int>>()
  observer_ids = observers(edit tx, campaign, windows)
  for at, observer_id in observer_ids {
    invariant every id in observer_ids[..at] {
      any windows_of(observer_id: who) returned found {
        who == id and (found.is_empty() or completed.has(id))
      }
    }

    theirs = windows_of(edit tx, campaign, windows, observer_id)
    if not theirs.is_empty() { completed[observer_id] = theirs }
  }

  completed
}

// Returns the windows that at least one observer has completed.
pub fn filled(completed: Map<Int, Set<Int>>) -> Set<Int> {
  claim every window: Int {
    result.has(window) == any _, windows in completed { windows.has(window) }
  }

  var all = Set<Int>()
  for _, windows in completed { all.add_all(windows) }

  all
}

fn candidates(campaign: Campaign, windows: Run) -> sql.Rows<access.Measurements> {
  request = campaign.request
  Span { from, until } = request.span(windows)
  access.everyones_measurements().where("""
    star_key = {star_key(campaign.star)} and "filter" = any({request.filters}::text[])
    and taken_at >= {from} and taken_at < {until}
    """)
}
