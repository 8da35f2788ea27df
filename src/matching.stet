// Decides which windows a star's measurements fill.
import ./photometry { Filter, Measurement }
import ./requests { Grace, Request, is_in_window }

// ## Complete sets

// One observer's part in one window.
pub data Visit { window: Int, observer_id: Int }

// The spec's rule for a set that fills a window. It has a measurement for each of the filters, in
// their order.
pub spec fn is_complete_set(request: Request, visit: Visit, set: [Measurement]) -> Bool {
  set.size == request.filters.size
    and (every at in 0..set.size {
      set[at].filter == request.filters[at]
        and set[at].observer_id == visit.observer_id
        and set[at].uncertainty <= request.max_uncertainty
        and is_in_window(request, visit.window, set[at].taken_at)
    })
    and every one in set {
      every other in set {
        one.taken_at.micros() - other.taken_at.micros() <= request.max_spread_seconds * 1_000_000
      }
    }
}

pub spec fn is_among(set: [Measurement], measurements: [Measurement]) -> Bool {
  every measurement in set { measurements.has(measurement) }
}

// The other set wasn't finished before this one was.
spec fn ends_no_later(set: [Measurement], other: [Measurement]) -> Bool {
  every it in set { other.any(theirs => it.taken_at <= theirs.taken_at) }
}

// No set of the same visit was finished before the one that was chosen.
spec fn are_first(
  request: Request,
  sets: Map<Visit, List<Measurement>>,
  measurements: [Measurement],
) -> Bool {
  every visit, set in sets {
    every other: List<Measurement> {
      if is_complete_set(request, visit, other) and is_among(other, measurements) {
        ends_no_later(set, other)
      }
    }
  }
}

// Returns a complete set for each visit that has one. If it has several, that's the one that was
// finished first.
pub fn complete_sets(
  request: Request,
  measurements: [Measurement],
) -> Map<Visit, List<Measurement>> {
  // Nothing but a complete set of these measurements fills a window.
  claim every visit, set in result {
    is_complete_set(request, visit, set) and is_among(set, measurements)
  }

  // No complete set is overlooked.
  claim every visit: Visit {
    every set: List<Measurement> {
      if is_complete_set(request, visit, set) and is_among(set, measurements) { result.has(visit) }
    }
  }

  claim are_first(request, result, measurements)

  first_sets(request, in_time_order(measurements))
}

fn first_sets(request: Request, measurements: [Measurement]) -> Map<Visit, List<Measurement>> {
  proved require is_in_time_order(measurements)
  claim every visit, set in result {
    is_complete_set(request, visit, set) and is_among(set, measurements)
  }

  claim every visit: Visit {
    every set: List<Measurement> {
      if is_complete_set(request, visit, set) and is_among(set, measurements) { result.has(visit) }
    }
  }

  claim are_first(request, result, measurements)

  var sets = Map<Visit, List<Measurement>>(), latest = Latest()
  for at, measurement in measurements {
    invariant holds_latest(request, latest, measurements[..at])
    invariant every visit, set in sets {
      is_complete_set(request, visit, set) and is_among(set, measurements)
    }

    invariant every visit: Visit {
      every set: List<Measurement> {
        if is_complete_set(request, visit, set) and is_among(set, measurements[..at]) {
          sets.has(visit)
        }
      }
    }

    invariant are_first(request, sets, measurements)

    visit = advance(request, edit latest, measurement) else continue
    if sets.has(visit) { continue }
    if latest_set(request, latest, visit, measurement.taken_at, proof_only(measurements[..at + 1]))
        is some(set) {
      sets[visit] = set
    }
  }

  sets
}

// The order of the measurements changes nothing, not even which set is shown.
pub proof fn order_is_ignored(request: Request, a: [Measurement], b: [Measurement]) {
  require is_permutation(a, b)
  claim identical(complete_sets(request, a), complete_sets(request, b))
}

// No measurement serves two of a campaign's windows.
pub proof fn serves_one_window(
  request: Request,
  measurements: [Measurement],
  one: Visit,
  other: Visit,
  measurement: Measurement,
) {
  claim if complete_sets(request, measurements).get(one) is some(a)
      and complete_sets(request, measurements).get(other) is some(b)
      and a.has(measurement)
      and b.has(measurement) {
    one == other
  }
}

// An upload never takes a window or its credit from anyone, and a withdrawal never fills one.
pub proof fn more_never_reopens(
  request: Request,
  fewer: [Measurement],
  more: [Measurement],
  visit: Visit,
) {
  require is_among(fewer, more)
  claim if complete_sets(request, fewer).has(visit) { complete_sets(request, more).has(visit) }
}

// A longer grace never takes a window or its credit from anyone.
pub proof fn grace_never_reopens(
  request: Request,
  longer: Grace,
  measurements: [Measurement],
  visit: Visit,
) {
  require longer >= request.grace_seconds
  claim if complete_sets(request, measurements).has(visit) {
    complete_sets(Request { ..request, grace_seconds: longer }, measurements).has(visit)
  }
}

// ## One pass through the measurements
// If a measurement finishes any set, it finishes the one made of the latest in each filter. So one
// pass in order of time finds them all, by calling `advance` and then `latest_set` for each. Such a
// pass chooses the sets above, and another finds the points in points.stet.

// Ties are settled by every other field, so the order that they came in leaves no trace.
pub fn in_time_order(measurements: [Measurement]) -> List<Measurement> {
  claim is_permutation(result, measurements)
  claim is_in_time_order(result)

  measurements.sorted_by(it => {
    (it.taken_at, it.observer_id, Int(it.filter), it.uncertainty, it.magnitude)
  })
}

pub spec fn is_in_time_order(measurements: [Measurement]) -> Bool {
  every later in 0..measurements.size {
    every earlier in 0..later {
      measurements[earlier].taken_at <= measurements[later].taken_at
    }
  }
}

// Each observer's latest measurement in each filter, of those that are precise enough.
pub type Latest = Map<(Int, Filter), Measurement>

pub spec fn holds_latest(request: Request, latest: Latest, seen: [Measurement]) -> Bool {
  (every key, held in latest {
    key == (held.observer_id, held.filter)
      and held.uncertainty <= request.max_uncertainty
      and seen.has(held)
  })
    and every it in seen {
      it.uncertainty > request.max_uncertainty
        or (latest.get((it.observer_id, it.filter)) is some(held) and held.taken_at >= it.taken_at)
    }
}

// Takes in the next measurement, and returns the visit in which it might finish a set.
pub fn advance(request: Request, edit latest: Latest, measurement: Measurement) -> Visit? {
  if measurement.uncertainty > request.max_uncertainty { return none }
  latest[(measurement.observer_id, measurement.filter)] = measurement
  Visit {
    window: try request.window_at(measurement.taken_at),
    observer_id: measurement.observer_id,
  }
}

// All of the set was taken by this time, and within the spread of it.
pub spec fn is_just_before(request: Request, set: [Measurement], time: Moment) -> Bool {
  every it in set {
    0 <= time.micros() - it.taken_at.micros() <= request.max_spread_seconds * 1_000_000
  }
}

// Returns the observer's latest measurement in each filter, unless one is missing or too old to
// share a set with one taken at `time`.
pub fn latest_set(
  request: Request,
  latest: Latest,
  visit: Visit,
  time: Moment,
  seen: ProofOnly<[Measurement]>,
) -> List<Measurement>? {
  proved require holds_latest(request, latest, seen), every it in seen { it.taken_at <= time }
  proved require is_in_window(request, visit.window, time)
  claim if result is some(set) { is_complete_set(request, visit, set) and is_among(set, seen) }
  claim if result is some(set) { is_just_before(request, set, time) }
  claim every set: List<Measurement> {
    if is_complete_set(request, visit, set)
        and is_among(set, seen)
        and set.any(it => it.taken_at == time) {
      result is not none
    }
  }

  since = max(request.schedule.opens_at(visit.window), time - 1s * request.max_spread_seconds)
  var set = List<Measurement>()
  for at, filter in request.filters {
    invariant set.size == at and every done in 0..at {
      latest.get((visit.observer_id, request.filters[done])) == set[done]
        and set[done].taken_at >= since
    }

    measurement = try latest.get((visit.observer_id, filter))
    if measurement.taken_at < since { return none }
    set.push(measurement)
  }

  set
}
