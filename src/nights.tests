fn at(text: Str) -> Moment { time.parse(text) else panic("that's a time") }

test "the small hours belong to the evening before, by the observer's own clock" {
  expect "{night_of(at("2027-03-02T11:59:59Z"), 0)}" == "2027-03-01"
  expect "{night_of(at("2027-03-02T12:00:00Z"), 0)}" == "2027-03-02"
  expect "{night_of(at("2027-03-02T10:00:00Z"), 600)}" == "2027-03-02"   // 20:00 in Brisbane
  expect "{night_of(at("2027-03-02T14:00:00Z"), -600)}" == "2027-03-01"  // 04:00 in Hawaii
}

test "a window that closes at noon isn't part of the next night" {
  nights = between(at("2027-02-27T12:00:00Z"), at("2027-03-01T12:00:00Z"), 0)
  expect nights.map(night => "{night}") == ["2027-02-27", "2027-02-28"]
}

test "a moment is within a day of its night's noon" (seconds: u32, offset: UtcOffset) {
  moment = Moment.from_seconds(seconds)
  noon = noon_before(night_of(moment, offset), offset)
  expect noon <= moment < noon + 24h
}
