// How far to trust a total of many periods, or a mean of many cells.

// It's partial if some of its parts are unknown, so that more rain may have fallen.
pub type Quality = unknown | doubtful | partial | good

// `known` of its `parts` are known, and `has_doubt` says whether any of those may have been snow.
pub fn of(known: Int, parts: Int, has_doubt: Bool) -> Quality {
  if known == 0 { return :unknown }
  if has_doubt { return :doubtful }
  if known < parts { :partial } else { :good }
}
