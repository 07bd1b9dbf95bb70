fn report(text: Str) -> Report { parse(text) else panic("the test's report is malformed") }

test "a report has a name, a time and a level, and may have a temperature" {
  measured = Moment.from_seconds(60)
  expect parse("oulu-1 1970-01-01T00:01:00Z -47.5")
    == Report { link: "oulu-1", measured, level: -47.5 }
  expect parse("a 1970-01-01T02:01:00+02:00 -47 -3.5\n")
    == Report { link: "a", measured, level: -47, temperature: -3.5 }
}

test "a malformed or impossible report is refused" {
  expect parse(each("", "a", "a,b 1970-01-01T00:01:00Z -47", "a 60 -47")) is none
  ending = each("", "NaN", "-200.001", "51", "-47 cold", "-47 101", "-47 3 more")
  expect parse("a 1970-01-01T00:01:00Z {ending}") is none
}

test "a tally keeps the mean level and the lowest temperature, and counts each slot once" {
  var tally = Tally(0, report("a 1970-01-01T00:00:00Z -40"))
  expect tally.add(2, report("a 1970-01-01T00:00:10Z -41 1.5"))
  expect tally.add(1, report("a 1970-01-01T00:00:05Z -45 4"))
  expect not tally.add(1, report("a 1970-01-01T00:00:06Z -90 -20"))
  expect tally.mean_level() == -42 and tally.coldest == 1.5
}

test "slots divide a period evenly" {
  schedule = Schedule { period_seconds: 300, grace: 0s }
  expect [0, 4, 5, 299, 300, -1].map(n => slot_of(schedule, Moment.from_seconds(n)))
    == [0, 0, 1, 59, 0, 59]
}

test "any report can be written and read back" (
  link: LinkName,
  seconds: u32,
  level: Level,
  temperature: Celsius?,
) {
  measured = Moment.from_seconds(seconds)
  text = "{link} {time.format(measured)} {level} {temperature?.text() else ""}"
  expect parse(text) == Report { link, measured, level, temperature }
}
