const schedule = Schedule { period_seconds: 300, grace: 30s }

fn total(from: Str, until: Str) -> Query { parse("TOTAL {from} {until}", schedule) }

test "a span is a whole number of periods" {
  start = "2028-01-01T00:00:00Z"
  expect total(start, "2029-01-01T02:00:00+02:00") is :total(Span { periods: 105_408, .. })
  expect total(start, each(start, "2027-01-01T00:00:00Z", "2028-01-01T00:05:01Z")) fails :span
  expect total("2027-12-31T23:55:00.5Z", start) fails :span
  expect total("0000-01-01T00:00:00Z", "9999-01-01T00:00:00Z") fails :long
}

test "a known query with the wrong arguments is told so" {
  expect parse(
    each(
      "LINKS a",
      "GAUGES g",
      "GRID now",
      "TOTAL",
      "SERIES 1.5 2 a b",
      "AREA",
      "AREA 0 0 1 1 a b",
    ),
    schedule,
  ) fails :bad
  expect parse(each("", "links", "GET / HTTP/1.1"), schedule) fails :unknown
}

test "a span may have 110,000 periods, and no more" {
  start = time.format(Moment.epoch())
  expect total(start, time.format(Moment.epoch() + 5m * 110_000)) is :total(_)
  expect total(start, time.format(Moment.epoch() + 5m * 110_001)) fails :long
}
