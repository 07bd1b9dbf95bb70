// Converts a wet link's loss to a rate of rain, and says when that may really be snow.
import ./network { Link }
import ./units { Celsius, Decibels, LinkRate, MmPerHour }

// The mean rate along a link that has lost this much. It's none if no rain could be that heavy, as
// when a radio fails in the middle of a storm.
pub fn rate(link: Link, loss: Decibels) -> LinkRate? {
  claim if loss <= link.wet_antenna_db { result == 0 }

  if loss <= link.wet_antenna_db { return 0 }
  loss_per_km = F64(loss - link.wet_antenna_db) / (link.path().meters() / 1000.0)
  LinkRate.of(try MmPerHour.from_float((loss_per_km / link.a).pow(1.0 / link.b), :half_even))
}

// Wet snow fades a link far more than its water would as rain, and dry snow hardly at all. So in
// the cold, even a link that reads dry is doubtful. One with no thermometer goes by those nearby.
pub fn may_be_snow(own: Celsius?, nearby: [Celsius], snow_celsius: Celsius) -> Bool {
  claim if own is some(temperature) { result == (temperature <= snow_celsius) }
  claim if own is none {
    result == (nearby.size == 0 or any temperature in nearby { temperature <= snow_celsius })
  }

  coldest = (own else nearby.min()) else return true
  coldest <= snow_celsius
}
