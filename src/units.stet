// The quantities that the collector works with. All are exact decimals.
import decimal

pub type Decibels = Decimal(6)

// A received signal strength, in dBm.
pub type Level = Decibels where -200 <= it <= 50

pub type Degrees = Decimal(2)
pub type Celsius = Degrees where -100 <= it <= 100

pub type MmPerHour = Decimal(2)

// The mean rate of rain along one link. Anything heavier is taken for a fault.
pub type LinkRate = MmPerHour where 0 <= it <= 300

// The rate of rain in one cell, which may be a few times the mean along a link.
pub type Rate = MmPerHour where 0 <= it <= 1200

pub type Rainfall = Decimal(2)

// The millimeters that a gauge has caught since its last report.
pub type Catch = Rainfall where 0 <= it <= 100

const name_bytes = ascii_set_where(c => c is 'a'..='z' | 'A'..='Z' | '0'..='9' | '-' | '_' | '.')

// The name of a link or a gauge.
pub type SenderName = Text
  where 1 <= it.size <= 64 and it.bytes.all(c => name_bytes.has(c)),
    "must be 1 to 64 letters, digits, dots, hyphens or underscores"

// Reads a number with any count of decimals, and rounds it to the nearest D, with ties to even.
// Going through a float would round twice.
fn read_rounded<D: Decimal>(text: Str) -> D? {
  written = try decimal.split(text)
  (digits, scale) = written.significant()
  extra_places = -scale - D.places
  if extra_places <= 0 { return D.read(text) }
  if extra_places > digits.size { return D.units(0) }

  // Past the first extra digit, all that matters is whether there are more, which break a tie.
  sign = if written.is_negative { "-" } else { "" }
  leading = digits.first_bytes(digits.size - extra_places + 1)
  tie_breaker = if extra_places > 1 { 1 } else { 0 }
  D.units(try "{sign}{leading}{tie_breaker}".to_int()).div(100, :half_even)
}

pub fn read_level(text: Str) -> Level? { Level.of(try read_rounded<Decibels>(text)) }

pub fn read_celsius(text: Str) -> Celsius? { Celsius.of(try read_rounded<Degrees>(text)) }

pub fn read_catch(text: Str) -> Catch? { Catch.of(try read_rounded<Rainfall>(text)) }
