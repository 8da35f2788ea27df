// Decides which of a star's measurements are a campaign's points, and why each other one is unused.
import json { Json }
import sql { Row }
import ./matching { Request }
import ./photometry { Filter, Measurement }

// A measurement is given the first of these that applies.
pub type Reason =
  | rejected
  | withdrawn
  | other_filter
  | outside_windows
  | too_uncertain
  | missing_filter
  | too_far_apart

pub Reason is Json

// One copy of a measurement.
pub data Upload is Row { measurement: Measurement, is_withdrawn: Bool }

// Returns each measurement once, with the reason why it's unused. A point has none.
pub fn judge(
  request: Request,
  uploads: [Upload],
  rejected: Set<Measurement>,
) -> Map<Measurement, Reason?> {
  var verdicts = own_faults(request, uploads, rejected)
  usable = verdicts.filter_map((it, fault) => if fault is none { it } else { none })
  points = matching.points(request, usable)
  taken = Set.of(usable.map(it => slot(request, it)))
  for it in usable {
    if points.has(it) { continue }
    own = slot(request, it)
    has_every_filter = request.filters.all(filter => taken.has(Slot { ..own, filter }))
    verdicts[it] = if has_every_filter { :too_far_apart } else { :missing_filter }
  }

  verdicts
}

// The same, with just the reasons that don't depend on other measurements.
fn own_faults(
  request: Request,
  uploads: [Upload],
  rejected: Set<Measurement>,
) -> Map<Measurement, Reason?> {
  var faults = Map<Measurement, Reason?>()
  for upload in uploads {
    it = upload.measurement
    if rejected.has(it) {
      faults[it] = :rejected
    } else if not upload.is_withdrawn {
      faults[it] = misfit(request, it)
    } else if not faults.has(it) {
      faults[it] = :withdrawn
    }
  }

  faults
}

fn misfit(request: Request, it: Measurement) -> Reason? {
  if not request.filters.has(it.filter) { return :other_filter }
  if request.schedule.window_at(it.taken_at) is none { return :outside_windows }
  if it.uncertainty > request.max_uncertainty { return :too_uncertain }
  none
}

// One observer's use of one filter in one window.
data Slot { window: Int?, observer_id: Int, filter: Filter }

fn slot(request: Request, it: Measurement) -> Slot {
  window = request.schedule.window_at(it.taken_at)
  Slot { window, observer_id: it.observer_id, filter: it.filter }
}
