import time

fn julian(text: Str) -> Text {
  "{julian_date(time.parse(text) else panic("that's a time"))}"
}

test "a Julian date's halves are rounded up, before 1970 as well as after" {
  expect julian("2000-01-01T12:00:00.043199Z") == "2451545.000000"
  expect julian("2000-01-01T12:00:00.043200Z") == "2451545.000001"
  expect julian("1858-11-17T00:00:00.043199Z") == "2400000.500000"
  expect julian("1858-11-17T00:00:00.043200Z") == "2400000.500001"
}

test "any measurement's cursor reads back, and can go in a URL as it is" (last: Measurement) {
  text = "{Cursor { last }}"
  expect Cursor.read(text) == Cursor { last }
  expect text.percent_encode() == text
}
