// Says which box some points should get, for claims. None of this is built.

import ./outline { is_outline }
import ./points { Point }
import ./polygon { Corner }
import ./upright { Heading, HeadingPart, UprightBox, is_snug, snug_is_least }

part proofs/footprint

// The heading is the first trial that has the smallest footprint, turned to the longer side. The
// trials have a dx of 512, and each dy from -512 up to 512.
pub spec fn is_snuggest(heading: Heading, points: [Corner]) -> Bool {
  any dy in -512..512 {
    is_first_smallest(points, dy) and is_lengthwise(heading, points, dy)
  }
}

pub spec fn is_first_smallest(points: [Corner], dy: Int) -> Bool {
  every other in -512..512 {
    other == dy
      or if other < dy { is_smaller(points, dy, other) } else { not is_smaller(points, other, dy) }
  }
}

pub spec fn is_lengthwise(heading: Heading, points: [Corner], dy: Int) -> Bool {
  if span(points, 512, dy) >= span(points, -dy, 512) {
    heading.dx == 512 and heading.dy == dy
  } else {
    heading.dx == -dy and heading.dy == 512
  }
}

// A footprint is the product of its spans, divided by its heading's length squared.
pub spec fn is_smaller(points: [Corner], dy: Int, other: Int) -> Bool {
  opaque

  span(points, 512, dy) * span(points, -dy, 512) * (512 * 512 + other * other)
    < span(points, 512, other) * span(points, -other, 512) * (512 * 512 + dy * dy)
}

// The distance between the two extremes in a direction, times that direction's length.
pub spec fn span(points: [Corner], dx: Int, dy: Int) -> Int {
  furthest(points, dx, dy) + furthest(points, -dx, -dy)
}

pub spec fn furthest(points: [Corner], dx: Int, dy: Int) -> Int {
  opaque

  last = points.last() else return 0
  if points.size == 1 { return toward(last, dx, dy) }
  max(furthest(points[..points.size - 1], dx, dy), toward(last, dx, dy))
}

pub spec fn toward(point: Corner, dx: Int, dy: Int) -> Int { dx * point.x + dy * point.y }

pub spec fn from_above(points: [Point]) -> [Corner] {
  points.map(point => Corner { x: point.x, y: point.y })
}

// The box stands on the countertop at the snuggest heading, and holds the points with no whole
// millimeter to spare.
pub spec fn is_box_of(box: UprightBox, points: [Point], base: Int) -> Bool {
  box.base == base
    and is_snuggest(box.heading, from_above(points))
    and is_snug(box, points)
    and every point in points { box.contains(point) }
}
