part of upright

// A box that holds some points holds any other that they hem in.
pub proof fn between_is_inside(box: UprightBox, points: [Point], point: Point) {
  spec heading = box.heading

  require every other in points { box.contains(other) }
  require any other in points {
    heading.along(other.x, other.y) >= heading.along(point.x, point.y)
  }

  require any other in points {
    heading.along(other.x, other.y) <= heading.along(point.x, point.y)
  }

  require any other in points {
    heading.across(other.x, other.y) >= heading.across(point.x, point.y)
  }

  require any other in points {
    heading.across(other.x, other.y) <= heading.across(point.x, point.y)
  }

  require point.z <= box.base, any other in points { other.z <= point.z }

  claim box.contains(point)

  along = box.heading.along(point.x, point.y) - box.start_along
  across = box.heading.across(point.x, point.y) - box.start_across
  prove along >= 0 and across >= 0
  if points.first_where(other => box.heading.along(other.x, other.y) - box.start_along >= along)
      is some(far) {
    less_is_within(
      along,
      box.heading.along(far.x, far.y) - box.start_along,
      box.length,
      box.heading,
    )
  }

  if points.first_where(other => box.heading.across(other.x, other.y) - box.start_across >= across)
      is some(far) {
    less_is_within(
      across,
      box.heading.across(far.x, far.y) - box.start_across,
      box.width,
      box.heading,
    )
  }
}

proof fn less_is_within(offset: Int, more: Int, side: Side, heading: Heading) {
  require 0 <= offset <= more <= 1 << 33, is_within(more, side, heading)
  claim is_within(offset, side, heading)
}

// No other box at the same heading can start later, and none that starts there is any smaller.
pub proof fn snug_is_least(box: UprightBox, other: UprightBox, points: [Point]) {
  require box.heading == other.heading, box.base == other.base, is_snug(box, points)
  require every point in points { box.contains(point) and other.contains(point) }
  claim other.start_along <= box.start_along and other.start_across <= box.start_across
  claim box.height <= other.height
  claim if other.start_along == box.start_along { box.length <= other.length }
  claim if other.start_across == box.start_across { box.width <= other.width }

  longer_holds_more(other.length, box.length - 1, box.heading)
  longer_holds_more(other.width, box.width - 1, box.heading)
}

proof fn longer_holds_more(side: Int, longer: Int, heading: Heading) {
  claim if 0 <= side <= longer {
    side * side * heading.length_squared() <= longer * longer * heading.length_squared()
  }
}

// No point is further than this along or across a heading.
spec fn furthest_position(heading: Heading) -> Int {
  opaque

  32_768 * (heading.dx.abs() + heading.dy.abs())
}

spec fn is_position(position: Int, heading: Heading) -> Bool {
  -furthest_position(heading) <= position <= furthest_position(heading)
}

proof fn positions_are_in_range(heading: Heading, x: i16, y: i16) {
  claim is_position(heading.along(x, y), heading) and is_position(heading.across(x, y), heading)
}

proof fn span_fits_side(span: Int, heading: Heading) {
  require 0 <= span <= 2 * furthest_position(heading)
  claim span * span <= (1 << 33) * heading.length_squared()

  unfold furthest_position(heading) 1
  product_grows(span, span, 2 * furthest_position(heading), 2 * furthest_position(heading))
}
