// A box that stands on the countertop, turned any way about the vertical.
//
// All of its geometry is exact. A heading is a vector of whole numbers, and a position along it is
// kept as a dot product, which is the millimeters times the heading's own length.

import ./counter { Distance }
import ./points { Point }

part proofs/upright

// The larger part of every trial heading. Neighboring headings are at most 1/512 of a radian apart,
// so the nearest is off by no more than 1 mm in a meter.
pub const heading_scale = 512

pub type HeadingPart = Int where -heading_scale <= it <= heading_scale

// A direction on the countertop.
pub data Heading { dx: HeadingPart, dy: HeadingPart } where dx != 0 or dy != 0

pub inline fn Heading.along(self, x: i16, y: i16) -> i32 { i32(@dx) * x + i32(@dy) * y }

pub inline fn Heading.across(self, x: i16, y: i16) -> i32 { i32(@dx) * y - i32(@dy) * x }

pub fn Heading.length_squared(self) -> Int {
  claim 1 <= result <= 2 * heading_scale * heading_scale

  @dx * @dx + @dy * @dy
}

// A side in whole millimeters. No two Points are further apart than this.
pub type Side = Int where 0 <= it <= 1 << 17

pub data UprightBox {
  length: Side,
  width: Side,
  height: Side,
  // The direction of the length. The width is a quarter turn from it, as y is from x.
  heading: Heading,
  // Where the length and the width start, as `heading.along` and `heading.across` give positions.
  start_along: i32,
  start_across: i32,
  // The depth of the countertop or the scale's plate, where the box stands.
  base: Distance,
}

// Whether a point is inside the box or on its surface.
pub fn UprightBox.contains(self, point: Point) -> Bool {
  along = Int(@heading.along(point.x, point.y)) - @start_along
  across = Int(@heading.across(point.x, point.y)) - @start_across
  is_within(along, @length, @heading)
    and is_within(across, @width, @heading)
    and 0 <= @base - point.z <= @height
}

// Whether an offset along or across a heading is from 0 to `side` millimeters. It compares squares,
// since the heading's length is seldom a whole number.
fn is_within(offset: Int, side: Side, heading: Heading) -> Bool {
  offset >= 0 and i128(offset) * offset <= side * side * heading.length_squared()
}

// The x and y of the four corners, in order around the box, for drawing it.
pub fn UprightBox.corners(self) -> List<(F64, F64)> {
  scale = F64(@heading.length_squared()).sqrt()
  (cos, sin) = (F64(@heading.dx) / scale, F64(@heading.dy) / scale)
  offsets: List<(Int, Int)> = [(0, 0), (@length, 0), (@length, @width), (0, @width)]
  offsets.map(((length, width)) => {
    along = F64(@start_along) / scale + F64(length)
    across = F64(@start_across) / scale + F64(width)
    (along * cos - across * sin, along * sin + across * cos)
  })
}

// The x and y of its middle, or none if that's beyond a Point's range.
internal fn UprightBox.middle(self) -> (i16, i16)? {
  corners = @corners()
  (x, y) = (corners.sum(corner => corner.0) / 4.0, corners.sum(corner => corner.1) / 4.0)
  (i16(try x.round().to_int(-32_768, 32_767)), i16(try y.round().to_int(-32_768, 32_767)))
}

// The box starts at a point, and a millimeter off any side would leave a point out.
pub spec fn is_snug(box: UprightBox, points: [Point]) -> Bool {
  shorter = UprightBox { ..box, length: max(box.length - 1, 0) }
  narrower = UprightBox { ..box, width: max(box.width - 1, 0) }
  (any i in 0..points.size {
    box.heading.along(points[i].x, points[i].y) == box.start_along
  })
    and (any i in 0..points.size {
      box.heading.across(points[i].x, points[i].y) == box.start_across
    })
    and (box.length == 0 or any i in 0..points.size { not shorter.contains(points[i]) })
    and (box.width == 0 or any i in 0..points.size { not narrower.contains(points[i]) })
    and (any i in 0..points.size { box.base - points[i].z == box.height })
}

// Returns the smallest box with this heading that holds every point. It looks at all the points
// itself, so a poor choice of heading can only make the box loose, and never too small.
pub simd fn enclose(points: [Point], heading: Heading, base: Distance) -> UprightBox {
  require points.size > 0
  proved require every point in points { point.z <= base }
  claim result.heading == heading and result.base == base
  claim every i in 0..points.size { result.contains(points[i]) }
  claim is_snug(result, points)

  proof positions_are_in_range(heading, points[0].x, points[0].y)
  var min_along = heading.along(points[0].x, points[0].y), max_along = min_along
  var min_across = heading.across(points[0].x, points[0].y), max_across = min_across
  var top = points[0].z
  for i in 0..points.size {
    invariant every j in 0..i {
      min_along <= heading.along(points[j].x, points[j].y) <= max_along
        and min_across <= heading.across(points[j].x, points[j].y) <= max_across
        and top <= points[j].z
    }

    invariant any j in 0..points.size { heading.along(points[j].x, points[j].y) == min_along }
    invariant any j in 0..points.size { heading.along(points[j].x, points[j].y) == max_along }
    invariant any j in 0..points.size { heading.across(points[j].x, points[j].y) == min_across }
    invariant any j in 0..points.size { heading.across(points[j].x, points[j].y) == max_across }
    invariant any j in 0..points.size { points[j].z == top }
    invariant is_position(min_along, heading) and is_position(max_along, heading)
    invariant is_position(min_across, heading) and is_position(max_across, heading)

    along = heading.along(points[i].x, points[i].y)
    across = heading.across(points[i].x, points[i].y)
    (min_along, max_along) = (min(min_along, along), max(max_along, along))
    (min_across, max_across) = (min(min_across, across), max(max_across, across))
    top = min(top, points[i].z)
  }

  UprightBox {
    length: rounded_up(Int(max_along) - min_along, heading),
    width: rounded_up(Int(max_across) - min_across, heading),
    height: base - top,
    heading,
    start_along: min_along,
    start_across: min_across,
    base,
  }
}

// Converts a span along or across a heading to whole millimeters.
fn rounded_up(span: Int, heading: Heading) -> Side {
  require 0 <= span <= 1 << 26
  proved require span <= 2 * furthest_position(heading)
  claim is_within(span, result, heading)
  claim result == 0 or not is_within(span, result - 1, heading)

  square = (span * span).ceil_div(heading.length_squared())
  proof span_fits_side(span, heading)
  prove square <= 1 << 33
  root = square.isqrt()
  prove root < 1 << 17
  if root * root == square { root } else { root + 1 }
}
