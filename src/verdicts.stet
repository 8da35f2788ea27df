// Decides which of a star's measurements are a campaign's points, and why each other one is unused.
import json { Json }
import sql { Row }
import ./matching { Visit, is_complete_set }
import ./photometry { Filter, Measurement }
import ./points { is_point }
import ./requests { Request }

// A measurement is given the first of these that applies.
pub type Reason =
  | rejected
  | withdrawn
  | other_filter
  | outside_windows
  | too_uncertain
  | missing_filter
  | too_far_apart

pub Reason is Json

// One copy of a measurement.
pub data Upload is Row { measurement: Measurement, is_withdrawn: Bool }

// The claims' own definitions, which follow the spec's words.
spec fn was_uploaded(uploads: [Upload], it: Measurement) -> Bool {
  any upload in uploads { upload.measurement == it }
}

spec fn stands(uploads: [Upload], it: Measurement) -> Bool {
  any upload in uploads { upload.measurement == it and not upload.is_withdrawn }
}

spec fn first_fault(
  request: Request,
  uploads: [Upload],
  rejected: Set<Measurement>,
  it: Measurement,
) -> Reason? {
  if rejected.has(it) { return :rejected }
  if not stands(uploads, it) { return :withdrawn }
  if not request.filters.has(it.filter) { return :other_filter }
  if request.window_at(it.taken_at) is none { return :outside_windows }
  if it.uncertainty > request.max_uncertainty { return :too_uncertain }
  none
}

spec fn is_in_a_set(
  request: Request,
  uploads: [Upload],
  rejected: Set<Measurement>,
  it: Measurement,
) -> Bool {
  any visit: Visit {
    any set: List<Measurement> {
      is_complete_set(request, visit, set)
        and set.has(it)
        and every member in set { stands(uploads, member) and not rejected.has(member) }
    }
  }
}

// Its observer has a measurement in this filter, in the same window, that has no fault.
spec fn has_filter(
  request: Request,
  uploads: [Upload],
  rejected: Set<Measurement>,
  it: Measurement,
  filter: Filter,
) -> Bool {
  any other: Measurement {
    first_fault(request, uploads, rejected, other) is none
      and other.filter == filter
      and other.observer_id == it.observer_id
      and request.window_at(other.taken_at) == request.window_at(it.taken_at)
  }
}

spec fn first_reason(
  request: Request,
  uploads: [Upload],
  rejected: Set<Measurement>,
  it: Measurement,
) -> Reason {
  if first_fault(request, uploads, rejected, it) is some(fault) { return fault }
  has_all = every filter in request.filters { has_filter(request, uploads, rejected, it, filter) }
  if has_all { :too_far_apart } else { :missing_filter }
}

// Returns each measurement once, with the reason why it's unused. A point has none.
pub fn judge(
  request: Request,
  uploads: [Upload],
  rejected: Set<Measurement>,
) -> Map<Measurement, Reason?> {
  claim every it: Measurement { result.has(it) == was_uploaded(uploads, it) }
  claim every it, reason in result {
    (reason is none) == is_in_a_set(request, uploads, rejected, it)
  }

  claim every it, reason in result {
    reason is none or reason == first_reason(request, uploads, rejected, it)
  }

  var verdicts = own_faults(request, uploads, rejected)
  spec faults = verdicts
  usable = verdicts.filter_map((it, fault) => if fault is none { it } else { none })
  prove every it: Measurement {
    usable.has(it) == (first_fault(request, uploads, rejected, it) is none)
  }

  proof usable_are_enough(request, uploads, rejected, usable)
  in_sets = points.among(request, usable)
  taken = slots(request, usable)
  for at, it in usable {
    invariant every one: Measurement { verdicts.has(one) == faults.has(one) }
    invariant every one, reason in verdicts {
      if usable[..at].has(one) and not in_sets.has(one) {
        reason == first_reason(request, uploads, rejected, one)
      } else {
        reason == first_fault(request, uploads, rejected, one)
      }
    }

    if in_sets.has(it) { continue }
    own = slot(request, it)
    has_all = request.filters.all(filter => taken.has(Slot { ..own, filter }))
    prove every filter in request.filters {
      taken.has(Slot { ..own, filter }) == has_filter(request, uploads, rejected, it, filter)
    }

    verdicts[it] = if has_all { :too_far_apart } else { :missing_filter }
  }

  verdicts
}

proof fn usable_are_enough(
  request: Request,
  uploads: [Upload],
  rejected: Set<Measurement>,
  usable: [Measurement],
) {
  require every it: Measurement {
    usable.has(it) == (first_fault(request, uploads, rejected, it) is none)
  }

  claim every it: Measurement {
    is_point(request, usable, it) == is_in_a_set(request, uploads, rejected, it)
  }

  claim every it: Measurement {
    if is_point(request, usable, it) { usable.has(it) }
  }
}

// Like `judge`, with just the reasons that don't depend on other measurements.
fn own_faults(
  request: Request,
  uploads: [Upload],
  rejected: Set<Measurement>,
) -> Map<Measurement, Reason?> {
  claim every it: Measurement { result.has(it) == was_uploaded(uploads, it) }
  claim every it, fault in result { fault == first_fault(request, uploads, rejected, it) }

  var faults = Map<Measurement, Reason?>()
  for at, upload in uploads {
    invariant every it: Measurement { faults.has(it) == was_uploaded(uploads[..at], it) }
    invariant every it, fault in faults {
      fault == first_fault(request, uploads[..at], rejected, it)
    }

    it = upload.measurement
    if rejected.has(it) {
      faults[it] = :rejected
    } else if not upload.is_withdrawn {
      faults[it] = misfit(request, it)
    } else if not faults.has(it) {
      faults[it] = :withdrawn
    }
  }

  faults
}

fn misfit(request: Request, it: Measurement) -> Reason? {
  if not request.filters.has(it.filter) { return :other_filter }
  if request.window_at(it.taken_at) is none { return :outside_windows }
  if it.uncertainty > request.max_uncertainty { return :too_uncertain }
  none
}

// One observer's use of one filter in one window.
data Slot { window: Int?, observer_id: Int, filter: Filter }

fn slot(request: Request, it: Measurement) -> Slot {
  window = request.window_at(it.taken_at)
  Slot { window, observer_id: it.observer_id, filter: it.filter }
}

fn slots(request: Request, measurements: [Measurement]) -> Set<Slot> {
  claim every one: Slot {
    result.has(one) == any it in measurements { slot(request, it) == one }
  }

  Set.of(measurements.map(it => slot(request, it)))
}

// Neither the order of the uploads nor their repeats change any verdict.
pub proof fn order_is_ignored(
  request: Request,
  a: [Upload],
  b: [Upload],
  rejected: Set<Measurement>,
  it: Measurement,
) {
  require every upload: Upload { a.has(upload) == b.has(upload) }
  claim judge(request, a, rejected).get(it) == judge(request, b, rejected).get(it)

  prove every one: Measurement { stands(a, one) == stands(b, one) }
  prove every one: Measurement {
    first_fault(request, a, rejected, one) == first_fault(request, b, rejected, one)
  }

  prove is_in_a_set(request, a, rejected, it) == is_in_a_set(request, b, rejected, it)
}

// With one filter, a measurement's verdict depends on nothing but its own copies and rejection.
pub proof fn one_filter_needs_no_others(
  request: Request,
  uploads: [Upload],
  rejected: Set<Measurement>,
  it: Measurement,
) {
  require request.filters.size == 1
  claim if judge(request, uploads, rejected).get(it) is some(reason) {
    reason == first_fault(request, uploads, rejected, it)
  }

  if first_fault(request, uploads, rejected, it) is none
      and request.window_at(it.taken_at) is some(window) {
    prove is_complete_set(request, Visit { window, observer_id: it.observer_id }, [it])
  }
}
