import ./samples { gauge, link, network_of, path }

fn report(text: Str) -> Report { parse(text) else panic("the test's report is malformed") }

test "a report has a name, a time and a level, and may have a temperature" {
  measured = Moment.from_seconds(60)
  expect parse("oulu-1 1970-01-01T00:01:00Z -47.5")
    == Report { link: "oulu-1", measured, level: -47.5 }
  expect parse("a 1970-01-01T02:01:00+02:00 -47 -3.5\n")
    == Report { link: "a", measured, level: -47, temperature: -3.5 }
}

test "a malformed or impossible report is refused" {
  expect parse(each("", "a", "a,b 1970-01-01T00:01:00Z -47", "a 60 -47")) is none
  ending = each("", "NaN", "-200.001", "51", "-47 cold", "-47 101", "-47 3 more")
  expect parse("a 1970-01-01T00:01:00Z {ending}") is none
}

test "a number is rounded once, with ties to even, however it's written" {
  (written, kept) = each<(Text, Celsius?)>(
    ("6.125", 6.12),
    ("6.135", 6.14),
    ("-6.12500", -6.12),
    ("2.00500000000000000000000000000001", 2.01),
    ("2.01499999999999999999999999999999", 2.01),
    ("9.995", 10),
    ("-.005", 0),
    ("+.0051", 0.01),
    ("0.0009", 0),
    ("5.551115123125783e-17", 0),
    ("6125E-3", 6.12),
    ("1e-999", 0),
    ("100.005", 100),
    ("100.0051", none),
    ("99999999999999999999.999", none),
    ("1.234e999", none),
    ("6.125x", none),
    ("6.1.25", none),
  )

  expect units.read_celsius(written) == kept
}

test "a time may have any count of decimals too" {
  expect report("a 1970-01-01T00:01:00.{"0".repeat(100)}1Z -47").measured == Moment.from_seconds(60)
}

test "a tally keeps the mean level and the lowest temperature, and counts each slot once" {
  var tally = Tally(0, report("a 1970-01-01T00:00:00Z -40"))
  expect tally.add(2, report("a 1970-01-01T00:00:10Z -41 1.5"))
  expect tally.add(1, report("a 1970-01-01T00:00:05Z -45 4"))
  expect not tally.add(1, report("a 1970-01-01T00:00:06Z -90 -20"))
  expect tally.mean_level() == -42 and tally.coldest == 1.5
}

test "slots divide a period evenly" {
  schedule = Schedule { period_seconds: 300, grace: 0s }
  expect [0, 4, 5, 299, 300, -1].map(n => slot_of(schedule, Moment.from_seconds(n)))
    == [0, 0, 1, 59, 0, 59]
}

test "any report can be written and read back" (
  link: SenderName,
  seconds: u32,
  level: Level,
  temperature: Celsius?,
) {
  measured = Moment.from_seconds(seconds)
  text = "{link} {time.format(measured)} {level} {temperature?.text() else ""}"
  expect parse(text) == Report { link, measured, level, temperature }
}

type Digit = Int where 0 <= it <= 9
type Count = Int where 0 <= it <= 150

// The digits that a tower sends beyond those that are kept. Long runs of 0 or 9 come near a tie.
data Tail { first: Digit, middle: Digit, repeats: Count, last: Digit }

fn Tail.digits(self) -> Text { "{@first}{"{@middle}".repeat(@repeats)}{@last}" }

// What `units` becomes when it's followed by this tail, and rounded with ties to even.
fn Tail.round(self, units: Int) -> Int {
  is_tie = @first == 5 and @digits().bytes[1..].all(c => c == '0')
  moves = if is_tie { units % 2 != 0 } else { @first >= 5 }
  if not moves { units } else if units < 0 { units - 1 } else { units + 1 }
}

// If there are `leading_zeros`, this writes the same number as 0.00123e5, and otherwise as it is.
fn notate(plain: Str, leading_zeros: Count?) -> Text {
  zeros = leading_zeros else return plain
  sign = if plain.starts_with("-") { "-" } else { "" }
  (whole, fraction) = plain.trim_prefix("-").cut('.')
  "{sign}0.{"0".repeat(zeros)}{whole}{fraction else ""}e{whole.size + zeros}"
}

test "a number with any count of decimals is read as the nearest one that's kept" (
  level: Level,
  temperature: Celsius,
  tail: Tail,
  zeros: Count?,
) {
  dbm = notate("{level}{tail.digits()}", zeros)
  celsius = notate("{temperature}{tail.digits()}", zeros)
  expect parse("a 1970-01-01T00:00:00Z {dbm}")?.level
    == Level.of(units.Decibels.units(tail.round(level.units)))
  expect parse("a 1970-01-01T00:00:00Z -50 {celsius}")?.temperature
    == Celsius.of(units.Degrees.units(tail.round(temperature.units)))
}

// ## Gauges

const gauged = network_of([link("a", path(0, 0, 1000, 0))], [gauge("g")])

test "a report is read as its name's kind" {
  measured = Moment.epoch()
  expect parse_message("a 1970-01-01T00:00:00Z 0.1", gauged)
    == :from_link(Report { link: "a", measured, level: 0.1 })
  expect parse_message("g 1970-01-01T00:00:00Z 0.1", gauged)
    == :from_gauge(GaugeReport { gauge: "g", measured, caught: 0.1 })
  (name, values) =
    each(("a", "51"), ("g", "-50"), ("g", "0.1 8"), ("g", ""), ("g", "nan"), ("other", "0.1"))
  expect parse_message("{name} 1970-01-01T00:00:00Z {values}", gauged) is none
}

test "a gauge's rain is rounded once, and then has to be from 0 to 100" {
  (written, kept) = each<(Text, Catch?)>(
    ("0.254", 0.25),
    ("0.005", 0),
    ("0.00500000001", 0.01),
    ("0.015", 0.02),
    ("-0.005", 0),
    ("-0.0051", none),
    ("100.005", 100),
    ("100.01", none),
  )

  expect parse_gauge("g 1970-01-01T00:00:00Z {written}")?.caught == kept
}
