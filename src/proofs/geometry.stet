// The algebra behind the claims on `Segment.is_near`.
part of geometry

// The point (x, y) is within reach of its projection on the line along (dx, dy), if its offset is.
proof fn foot_of_perpendicular(x: Int, y: Int, dx: Int, dy: Int, reach: Int) {
  spec whole = dx * dx + dy * dy
  spec part = x * dx + y * dy
  spec offset = y * dx - x * dy
  spec east = x * whole - dx * part
  spec north = y * whole - dy * part
  claim if offset * offset <= reach * reach * whole {
    east * east + north * north <= reach * reach * whole * whole
  }

  // This is Lagrange's identity.
  prove east * east + north * north == offset * offset * whole
}

// Every point of the path is at least as far as the nearer end or the foot of the perpendicular,
// and is inside the box around the ends. The path runs from (0, 0) to (dx, dy).
proof fn none_is_nearer(x: Int, y: Int, dx: Int, dy: Int, reach: Int, part: Int, whole: Int) {
  spec east = x * whole - dx * part
  spec north = y * whole - dy * part
  spec squared_length = dx * dx + dy * dy
  spec projection = x * dx + y * dy
  spec offset = y * dx - x * dy

  require 0 <= part <= whole and whole > 0 and reach >= 0
  require east * east + north * north <= reach * reach * whole * whole

  claim min(0, dx) - reach <= x <= max(0, dx) + reach
  claim min(0, dy) - reach <= y <= max(0, dy) + reach
  claim if projection <= 0 { x * x + y * y <= reach * reach }
  claim if projection >= squared_length {
    (x - dx) * (x - dx) + (y - dy) * (y - dy) <= reach * reach
  }

  claim offset * offset <= reach * reach * squared_length

  stays_in_span(x, dx, reach, part, whole)
  stays_in_span(y, dy, reach, part, whole)

  // The other end is the start of the same path, walked backward.
  start_is_nearest(x, y, dx, dy, reach, part, whole)
  start_is_nearest(x - dx, y - dy, -dx, -dy, reach, whole - part, whole)

  spec along = east * dx + north * dy

  // This is Lagrange's identity again.
  prove (east * east + north * north) * squared_length
    == offset * offset * (whole * whole) + along * along
  leg_is_shorter(
    offset * offset,
    along * along,
    east * east + north * north,
    squared_length,
    reach * reach,
    whole * whole,
  )
}

proof fn leg_is_shorter(leg: Int, other_leg: Int, gap: Int, length: Int, limit: Int, scale: Int) {
  require gap * length == leg * scale + other_leg and other_leg >= 0 and length >= 0
  require gap <= limit * scale and scale > 0
  claim leg <= limit * length
}

proof fn stays_in_span(x: Int, dx: Int, reach: Int, part: Int, whole: Int) {
  spec east = x * whole - dx * part

  require 0 <= part <= whole and whole > 0 and reach >= 0
  require east * east <= reach * reach * whole * whole

  claim min(0, dx) - reach <= x <= max(0, dx) + reach

  prove -(reach * whole) <= east <= reach * whole
  prove min(0, dx) * whole <= dx * part <= max(0, dx) * whole
}

proof fn start_is_nearest(x: Int, y: Int, dx: Int, dy: Int, reach: Int, part: Int, whole: Int) {
  spec east = x * whole - dx * part
  spec north = y * whole - dy * part

  require 0 <= part and whole > 0 and east * east + north * north <= reach * reach * whole * whole

  claim if x * dx + y * dy <= 0 { x * x + y * y <= reach * reach }
}
