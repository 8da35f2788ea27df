// Decides which windows a star's measurements fill.
import json { Json }
import sql { Row }
import ./photometry { Filter, Measurement, Uncertainty }
import ./schedule { Schedule, is_in_window }

pub type Filters = List<Filter> where not it.is_empty(), "can't be empty"
pub type Spread = Int where 0 <= it <= schedule.max_minutes * 60

// What a campaign asks for.
pub data Request is Json, Row {
  schedule: Schedule,
  filters: Filters,
  max_uncertainty: Uncertainty,
  max_spread_seconds: Spread,  // from a set's first measurement to its last
}

// One observer's part in one window.
pub data Visit { window: Int, observer_id: Int }

// The spec's rule for a set that fills a window. It has a measurement for each of the filters, in
// their order.
pub spec fn is_complete_set(request: Request, visit: Visit, set: [Measurement]) -> Bool {
  set.size == request.filters.size
    and (every at in 0..set.size {
      set[at].filter == request.filters[at]
        and set[at].observer_id == visit.observer_id
        and set[at].uncertainty <= request.max_uncertainty
        and is_in_window(request.schedule, visit.window, set[at].taken_at)
    })
    and every one in set {
      every other in set {
        one.taken_at.micros() - other.taken_at.micros() <= request.max_spread_seconds * 1_000_000
      }
    }
}

// Returns a complete set for each visit that has one. If it has several, that's the one that was
// finished first.
pub fn complete_sets(
  request: Request,
  measurements: [Measurement],
) -> Map<Visit, List<Measurement>> {
  var sets = Map<Visit, List<Measurement>>()

  // If a measurement finishes any set, it finishes the one made of the latest in each filter.
  var latest = Map<(Int, Filter), Measurement>()
  for measurement in in_time_order(measurements) {
    if measurement.uncertainty > request.max_uncertainty { continue }
    latest[(measurement.observer_id, measurement.filter)] = measurement
    window = request.schedule.window_at(measurement.taken_at) else continue
    visit = Visit { window, observer_id: measurement.observer_id }
    if sets.has(visit) { continue }

    since =
      max(request.schedule.opens_at(window), measurement.taken_at - 1s * request.max_spread_seconds)
    if latest_set(latest, visit.observer_id, request.filters, since) is some(set) {
      sets[visit] = set
    }
  }

  sets
}

// Ties are settled by every other field, so the order that they came in leaves no trace.
fn in_time_order(measurements: [Measurement]) -> List<Measurement> {
  measurements.sorted_by(
    it => (it.taken_at, it.observer_id, Int(it.filter), it.uncertainty, it.magnitude)
  )
}

// Returns the observer's latest measurement in each filter, unless one is missing or too old.
fn latest_set(
  latest: Map<(Int, Filter), Measurement>,
  observer_id: Int,
  filters: [Filter],
  since: Moment,
) -> List<Measurement>? {
  var set = List<Measurement>()
  for filter in filters {
    measurement = try latest.get((observer_id, filter))
    if measurement.taken_at < since { return none }
    set.push(measurement)
  }

  set
}
