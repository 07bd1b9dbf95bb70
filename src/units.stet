// The quantities that the collector works with. All are exact decimals.

pub type Decibels = Decimal(6)

// A received signal strength, in dBm.
pub type Level = Decibels where -200 <= it <= 50

pub type Degrees = Decimal(2)
pub type Celsius = Degrees where -100 <= it <= 100

pub type MmPerHour = Decimal(2)

// The mean rate of rain along one link. Anything heavier is taken for a fault.
pub type LinkRate = MmPerHour where 0 <= it <= 300

// The rate of rain in one cell, which may be a few times the mean along a link.
pub type Rate = MmPerHour where 0 <= it <= 1200

const name_bytes = ascii_set_where(c => c is 'a'..='z' | 'A'..='Z' | '0'..='9' | '-' | '_' | '.')

pub type LinkName = Text
  where 1 <= it.size <= 64 and it.bytes.all(c => name_bytes.has(c)),
    "must be 1 to 64 letters, digits, dots, hyphens or underscores"

pub fn read_level(text: Str) -> Level? { Level.of(try Decibels.read(text)) }

pub fn read_celsius(text: Str) -> Celsius? { Celsius.of(try Degrees.read(text)) }
