part of footprint

pub proof fn furthest_is(points: [Corner], dx: Int, dy: Int) {
  require points.size > 0
  claim every point in points { toward(point, dx, dy) <= furthest(points, dx, dy) }
  claim any point in points { toward(point, dx, dy) == furthest(points, dx, dy) }

  if points.size > 1 { furthest_is(points[..points.size - 1], dx, dy) }
}

pub proof fn span_is_in_range(points: [Corner], dx: HeadingPart, dy: HeadingPart) {
  require points.size > 0
  claim -(1 << 25) <= furthest(points, dx, dy) <= 1 << 25 and 0 <= span(points, dx, dy) <= 1 << 26
}

// Footprints are in an order, though they're compared without dividing.
pub proof fn smaller_is_ordered(points: [Corner], a: Int, b: Int, c: Int) {
  claim if is_smaller(points, a, b) { not is_smaller(points, b, a) }
  claim if is_smaller(points, a, b) { is_smaller(points, a, c) or is_smaller(points, c, b) }

  fractions_are_ordered(
    span(points, 512, a) * span(points, -a, 512),
    512 * 512 + a * a,
    span(points, 512, b) * span(points, -b, 512),
    512 * 512 + b * b,
    span(points, 512, c) * span(points, -c, 512),
    512 * 512 + c * c,
  )
}

proof fn fractions_are_ordered(a: Int, under_a: Int, b: Int, under_b: Int, c: Int, under_c: Int) {
  require under_a > 0, under_b > 0, under_c > 0
  claim if a * under_b < b * under_a { a * under_c < c * under_a or c * under_b < b * under_c }
}

// An outline has the same heading as the points that it's from.
pub proof fn same_heading(heading: Heading, outline: [Corner], points: [Point]) {
  require is_outline(outline, points), outline.size > 0, is_snuggest(heading, outline)
  claim is_snuggest(heading, from_above(points))

  all = from_above(points)
  prove every dy in -512..512 {
    span(outline, 512, dy) == span(all, 512, dy) and span(outline, -dy, 512) == span(all, -dy, 512)
  } by {
    same_furthest(outline, points, Heading { dx: 512, dy })
    same_furthest(outline, points, Heading { dx: -512, dy: -dy })
    same_furthest(outline, points, Heading { dx: -dy, dy: 512 })
    same_furthest(outline, points, Heading { dx: dy, dy: -512 })
  }

  prove every dy in -512..512 {
    every other in -512..512 { is_smaller(outline, dy, other) == is_smaller(all, dy, other) }
  }
}

proof fn same_furthest(outline: [Corner], points: [Point], heading: Heading) {
  require is_outline(outline, points), outline.size > 0
  claim furthest(outline, heading.dx, heading.dy)
    == furthest(from_above(points), heading.dx, heading.dy)

  (dx, dy, all) = (heading.dx, heading.dy, from_above(points))
  furthest_is(outline, dx, dy)
  furthest_is(all, dx, dy)
  prove every point in all { toward(point, dx, dy) <= furthest(outline, dx, dy) }
}

// That leaves no choice.
pub proof fn only_one_box(box: UprightBox, other: UprightBox, points: [Point], base: Int) {
  require is_box_of(box, points, base), is_box_of(other, points, base)
  claim box == other

  all = from_above(points)
  prove every dy in -512..512 {
    every later in dy + 1..512 {
      not (is_first_smallest(all, dy) and is_first_smallest(all, later))
    }
  }

  snug_is_least(box, other, points)
  snug_is_least(other, box, points)
}
