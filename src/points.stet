// Decides which of a star's measurements are points of a campaign's light curve.
import ./matching {
  Latest, Visit, advance, complete_sets, holds_latest, in_time_order, is_among, is_complete_set,
  is_in_time_order, is_just_before, latest_set,
}
import ./photometry { Measurement }
import ./requests { Request, is_in_window }

// The spec's rule for a point of a light curve.
pub spec fn is_point(request: Request, measurements: [Measurement], it: Measurement) -> Bool {
  any visit: Visit {
    any set: List<Measurement> {
      is_complete_set(request, visit, set) and is_among(set, measurements) and set.has(it)
    }
  }
}

// Returns the measurements that are in any complete set, and not just in one that's chosen.
//
// A measurement can take the place of the one in its filter, in any of its visit's sets that's
// finished soon enough after it. So it's enough to know when sets were finished.
pub fn among(request: Request, measurements: [Measurement]) -> Set<Measurement> {
  claim every it: Measurement { result.has(it) == is_point(request, measurements, it) }

  finishes = finishing_times(request, in_time_order(measurements))
  var found = Set<Measurement>()
  for at, it in measurements {
    invariant every one: Measurement {
      found.has(one) == (measurements[..at].has(one) and is_point(request, measurements, one))
    }

    if joins_a_set(request, finishes, it, proof_only(measurements)) { found.add(it) }
  }

  found
}

// The times at which each visit's complete sets were finished, in order.
type Finishes = Map<Visit, List<Moment>>

spec fn has_set_before(
  request: Request,
  measurements: [Measurement],
  visit: Visit,
  time: Moment,
) -> Bool {
  any set: List<Measurement> {
    is_complete_set(request, visit, set)
      and is_among(set, measurements)
      and is_just_before(request, set, time)
  }
}

spec fn has_only_finishes(
  request: Request,
  finishes: Finishes,
  measurements: [Measurement],
) -> Bool {
  every visit, times in finishes {
    every time in times { has_set_before(request, measurements, visit, time) }
  }
}

spec fn has_every_finish(
  request: Request,
  finishes: Finishes,
  measurements: [Measurement],
) -> Bool {
  every visit: Visit {
    every set: List<Measurement> {
      if is_complete_set(request, visit, set) and is_among(set, measurements) {
        finishes.get(visit) is some(times)
          and any time in times { is_just_before(request, set, time) }
      }
    }
  }
}

spec fn are_in_order(finishes: Finishes) -> Bool {
  every _, times in finishes {
    every later in 0..times.size {
      every earlier in 0..later { times[earlier] <= times[later] }
    }
  }
}

fn finishing_times(request: Request, measurements: [Measurement]) -> Finishes {
  proved require is_in_time_order(measurements)
  claim has_only_finishes(request, result, measurements)
  claim has_every_finish(request, result, measurements)
  claim are_in_order(result)

  var finishes = Finishes(), latest = Latest()
  for at, measurement in measurements {
    invariant holds_latest(request, latest, measurements[..at])
    invariant has_only_finishes(request, finishes, measurements)
    invariant has_every_finish(request, finishes, measurements[..at])
    invariant are_in_order(finishes)
    invariant every _, times in finishes {
      every time in times { at > 0 and time <= measurements[at - 1].taken_at }
    }

    visit = advance(request, edit latest, measurement) else continue
    time = measurement.taken_at
    if latest_set(request, latest, visit, time, proof_only(measurements[..at + 1])) is not none {
      finishes.get_or_insert(visit, []).push(time)
    }
  }

  finishes
}

fn joins_a_set(
  request: Request,
  finishes: Finishes,
  it: Measurement,
  all: ProofOnly<[Measurement]>,
) -> Bool {
  proved require has_only_finishes(request, finishes, all), has_every_finish(request, finishes, all)
  proved require are_in_order(finishes), all.has(it)
  claim result == is_point(request, all, it)

  if not request.filters.has(it.filter) or it.uncertainty > request.max_uncertainty { return false }
  window = request.window_at(it.taken_at) else return false
  visit = Visit { window, observer_id: it.observer_id }
  times = finishes.get(visit) else return false
  next = times.get(times.partition_point(time => time < it.taken_at)) else return false
  proof can_take_a_place(request, all, visit, next, it)
  next - it.taken_at <= 1s * request.max_spread_seconds
}

proof fn can_take_a_place(
  request: Request,
  all: [Measurement],
  visit: Visit,
  time: Moment,
  it: Measurement,
) {
  require has_set_before(request, all, visit, time), all.has(it)
  require request.filters.has(it.filter), it.uncertainty <= request.max_uncertainty
  require it.observer_id == visit.observer_id, is_in_window(request, visit.window, it.taken_at)
  claim if is_just_before(request, [it], time) { is_point(request, all, it) }

  if not is_just_before(request, [it], time) { return }
  prove every set: List<Measurement> {
    if is_complete_set(request, visit, set)
        and is_among(set, all)
        and is_just_before(request, set, time) {
      is_point(request, all, it)
    }
  } by {
    changed = set.map(member => if member.filter == it.filter { it } else { member })
    prove is_just_before(request, changed, time)
  }
}

proof fn set_makes_points(
  request: Request,
  all: [Measurement],
  visit: Visit,
  set: List<Measurement>,
  it: Measurement,
) {
  require is_complete_set(request, visit, set), is_among(set, all), set.has(it)
  claim is_point(request, all, it)
}

// An observer has points in a window exactly if they're credited with it.
pub proof fn points_go_with_credit(request: Request, measurements: [Measurement], visit: Visit) {
  claim complete_sets(request, measurements).has(visit) == any it in measurements {
    is_point(request, measurements, it)
      and it.observer_id == visit.observer_id
      and is_in_window(request, visit.window, it.taken_at)
  }

  if complete_sets(request, measurements).get(visit) is some(set) {
    set_makes_points(request, measurements, visit, set, set[0])
  }
}
