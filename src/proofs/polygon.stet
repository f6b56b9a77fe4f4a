part of polygon

// What one lane of `Polygon.of` has found among these points.
spec fn is_furthest(points: [Corner], sector: Sector, bits: u32, position: i32) -> Bool {
  if points.is_empty() { return bits == 0 and position == i32.min_value() }
  points.has(Corner.unpacked(bits))
    and position == position_in(sector, Corner.unpacked(bits))
    and every point in points { position_in(sector, point) <= position }
}

proof fn rounding_is_small(normal_x: Int, normal_y: Int, x: Int, y: Int) {
  require -65_536 < normal_x < 65_536,
    -65_536 < normal_y < 65_536,
    -65_536 < x < 65_536,
    -65_536 < y < 65_536
  claim if normal_x * x + normal_y * y > 0 {
    (normal_x >> 2) * x + (normal_y >> 2) * y > -2 * 65_536
  }
}

// A point that's level with a rising edge, and not to its right, is no further than both its ends
// in any direction that leads right. The point and the edge's end are measured from its start.
pub proof fn behind_edge(end_x: Int, end_y: Int, x: Int, y: Int, dx: Int, dy: Int) {
  require 0 <= y <= end_y, end_y > 0, end_y * x <= end_x * y, dx >= 0
  claim dx * x + dy * y <= max(0, dx * end_x + dy * end_y)

  (reach, end_reach) = (dx * x + dy * y, dx * end_x + dy * end_y)
  prove y * end_reach <= end_y * max(0, end_reach)
}

// Going around from a corner that passes a test to one that doesn't, some edge crosses over.
spec fn crossing(polygon: Polygon, start: Sector, steps: Int, y: Int, is_rising: Bool) -> Sector {
  require 0 <= steps < sector_count
  require (polygon.corner(start).y < y) == is_rising
  require (polygon.corner((start + steps) % sector_count).y < y) != is_rising
  claim (polygon.ends(result).0.y < y) == is_rising and (polygon.ends(result).1.y < y) != is_rising
  decreases steps

  before = (start + steps - 1) % sector_count
  if (polygon.corner(before).y < y) == is_rising {
    before
  } else {
    crossing(polygon, start, steps - 1, y, is_rising)
  }
}

proof fn corner_is_further(
  polygon: Polygon,
  point: Corner,
  heading: Heading,
  low: Sector,
  high: Sector,
) {
  require polygon.surrounds(point), polygon.corner(low).y < point.y < polygon.corner(high).y
  claim any k in 0..sector_count {
    heading.along(polygon.corner(k).x, polygon.corner(k).y) >= heading.along(point.x, point.y)
  }

  (dx, dy) = (heading.dx, heading.dy)
  if dx >= 0 {
    (from, to) = polygon.ends(
      crossing(polygon, low, (high - low + sector_count) % sector_count, point.y, true)
    )
    prove not shuts_out(from, to, point)
    behind_edge(to.x - from.x, to.y - from.y, point.x - from.x, point.y - from.y, dx, dy)
    prove heading.along(point.x, point.y)
      <= max(heading.along(from.x, from.y), heading.along(to.x, to.y))
  } else {
    (from, to) = polygon.ends(
      crossing(polygon, high, (low - high + sector_count) % sector_count, point.y, false)
    )
    prove not shuts_out(from, to, point)
    behind_edge(from.x - to.x, from.y - to.y, from.x - point.x, from.y - point.y, -dx, -dy)
    prove heading.along(point.x, point.y)
      <= max(heading.along(from.x, from.y), heading.along(to.x, to.y))
  }
}

pub proof fn surrounded_is_covered(polygon: Polygon, point: Corner, outline: [Corner]) {
  require polygon.surrounds(point), every k in 0..sector_count { outline.has(polygon.corner(k)) }
  claim is_covered(point, outline)

  sectors = range_list(0, sector_count)
  prove every k in 0..sector_count { sectors[k] == k }
  low = sectors.find_where(k => polygon.corner(k.clamp(0, sector_count - 1)).y < point.y) else 0
  high = sectors.find_where(k => polygon.corner(k.clamp(0, sector_count - 1)).y > point.y) else 0
  prove every heading: Heading {
    any corner in outline {
      heading.along(corner.x, corner.y) >= heading.along(point.x, point.y)
    }
  } by {
    corner_is_further(polygon, point, heading, low, high)
  }
}
