import ./photometry { Uncertainty }
import ./schedule { Schedule }

// B and V within ten minutes of each other, in the first hour and the third.
const request = Request {
  schedule: Schedule {
    starts_at: Moment.epoch(),
    interval_minutes: 120,
    window_minutes: 60,
    window_count: 2,
  },
  filters: [:b, :v],
  max_uncertainty: 0.02,
  max_spread_seconds: 600,
}

fn sent(
  filter: Filter,
  after: Duration,
  observer_id: Int = 1,
  uncertainty: Uncertainty = 0.02,
  is_withdrawn: Bool = false,
) -> Upload {
  taken_at = Moment.epoch() + after
  measurement = Measurement { observer_id, filter, taken_at, magnitude: 9.5, uncertainty }
  Upload { measurement, is_withdrawn }
}

// They're in the order of the uploads.
fn reasons(uploads: [Upload], rejected: [Upload] = []) -> List<Reason?> {
  judge(request, uploads, Set.of(rejected.map(it => it.measurement))).values()
}

test "a measurement that has several faults is given the first" {
  worst = sent(:r, 60m, uncertainty: 0.5, is_withdrawn: true)
  expect reasons([worst], rejected: [worst]) == [:rejected]
  expect reasons([worst]) == [:withdrawn]
  expect reasons([sent(:r, 60m, uncertainty: 0.5)]) == [:other_filter]
  expect reasons([sent(:v, 60m, uncertainty: 0.5)]) == [:outside_windows]
  expect reasons([sent(:v, 59m, uncertainty: 0.020001)]) == [:too_uncertain]
  expect reasons([sent(:v, 59m)]) == [:missing_filter]
}

test "a measurement is only withdrawn if every copy is, whichever came first" {
  (blue, green, gone) = (sent(:b, 0m), sent(:v, 1m), sent(:v, 1m, is_withdrawn: true))
  expect reasons([blue, green, gone]) == [none, none]
  expect reasons([blue, gone, green]) == [none, none]
  expect reasons([blue, gone, gone]) == [:missing_filter, :withdrawn]
}

test "a filter is missing unless the same observer has it in the same window, with no fault" {
  (blue, green) = (sent(:b, 0m), sent(:v, 30m))
  expect reasons([blue, green]) == [:too_far_apart, :too_far_apart]
  expect reasons([blue, green], rejected: [green]) == [:missing_filter, :rejected]
  useless = each(
    sent(:v, 30m, is_withdrawn: true),
    sent(:v, 30m, uncertainty: 0.5),
    sent(:v, 30m, observer_id: 2),
    sent(:v, 120m),
    sent(:r, 30m),
  )
  expect reasons([blue, useless])[0] == :missing_filter
}
