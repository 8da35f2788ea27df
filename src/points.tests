import ./matching { Draw, filled, hourly, taken }

test "a measurement is a point if it's in any set, up to the last microsecond of the spread" {
  near = [taken(:v, 10m), taken(:b, 20m), taken(:v, 24m), taken(:v, 30m)]
  far = [taken(:v, 10m - 1us), taken(:v, 30m + 1us)]
  expect among(hourly, far[..] + near[..]) == Set.of(near)
}

test "a measurement isn't a point just because it was taken during a set" {
  set = [taken(:b, 55m), taken(:v, 59m)]
  other = each(
    taken(:r, 57m),
    taken(:v, 57m, uncertainty: 0.020001),
    taken(:v, 57m, observer_id: 2),
    taken(:v, 60m),
  )
  expect among(hourly, [set[0], other, set[1]]) == Set.of(set)
}

test "a measurement isn't a point just because each other filter is near it" {
  three = Request { ..hourly, filters: [:b, :v, :r] }
  (early, set) = (taken(:b, 0m), [taken(:v, 8m), taken(:r, 16m), taken(:b, 17m)])
  expect among(three, [early, set[0], set[1]]).is_empty()
  expect among(three, [early, set[0], set[1], set[2]]) == Set.of(set)
}

test "the points are those that trying every pair finds" (draws: List<Draw>) {
  measurements = draws.map(it => it.measurement())
  paired = measurements.filter(it => measurements.any(other => not filled([it, other]).is_empty()))
  expect among(hourly, measurements) == Set.of(paired)
}
