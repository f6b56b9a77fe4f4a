part of plain

spec fn are_extremes(points: [Point], dx: Int, dy: Int, low: Int, high: Int) -> Bool {
  (every point in points { low <= dx * point.x + dy * point.y <= high })
    and (any point in points { dx * point.x + dy * point.y == low })
    and any point in points { dx * point.x + dy * point.y == high }
}

spec fn is_extent(found: Extent, points: [Point], dx: Int, dy: Int) -> Bool {
  are_extremes(points, dx, dy, found.start, found.start + found.span)
    and found.span == span(from_above(points), dx, dy)
}

proof fn extremes_are_furthest(points: [Point], dx: Int, dy: Int, low: Int, high: Int) {
  require are_extremes(points, dx, dy, low, high)
  claim high - low == span(from_above(points), dx, dy)

  all = from_above(points)
  furthest_is(all, dx, dy)
  furthest_is(all, -dx, -dy)
  prove every i in 0..points.size {
    toward(all[i], dx, dy) == dx * points[i].x + dy * points[i].y
      and toward(all[i], -dx, -dy) == -toward(all[i], dx, dy)
  }
}

// What `snuggest_heading` has found among the trials before `end`.
spec fn is_best_before(
  points: [Corner],
  end: Int,
  dy: Int,
  best: (Int, Int),
  area: Int,
  scale: Int,
) -> Bool {
  (along, across) = (span(points, 512, dy), span(points, -dy, 512))
  -512 <= dy < end
    and area == along * across
    and scale == 512 * 512 + dy * dy
    and best == (if along >= across { (512, dy) } else { (-dy, 512) })
    and beats_all_before(points, dy, end)
}

spec fn beats_all_before(points: [Corner], dy: Int, end: Int) -> Bool {
  every other in -512..end {
    other == dy
      or if other < dy { is_smaller(points, dy, other) } else { not is_smaller(points, other, dy) }
  }
}

proof fn next_heading(
  points: [Corner],
  dy: Int,
  best_dy: Int,
  best: (Int, Int),
  area: Int,
  scale: Int,
) {
  require is_best_before(points, dy, best_dy, best, area, scale)
  claim if span(points, 512, dy) * span(points, -dy, 512) * scale < area * (512 * 512 + dy * dy) {
    beats_all_before(points, dy, dy + 1)
  } else {
    beats_all_before(points, best_dy, dy + 1)
  }

  unfold is_smaller(points, dy, best_dy) 1
  if is_smaller(points, dy, best_dy) {
    prove every earlier in -512..dy { is_smaller(points, dy, earlier) } by {
      smaller_is_ordered(points, dy, best_dy, earlier)
      smaller_is_ordered(points, best_dy, earlier, earlier)
    }
  }
}

spec fn is_rounded_up(side: Int, offset: Int, heading: Heading) -> Bool {
  scale = heading.length_squared()
  side >= 0
    and side * side * scale >= offset * offset
    and (side == 0 or (side - 1) * (side - 1) * scale < offset * offset)
}

proof fn fitted_is_snug(box: UprightBox, points: [Point], along: Extent, across: Extent) {
  spec heading = box.heading

  require are_extremes(points, heading.dx, heading.dy, along.start, along.start + along.span)
  require are_extremes(points, -heading.dy, heading.dx, across.start, across.start + across.span)
  require box.start_along == along.start, is_rounded_up(box.length, along.span, heading)
  require box.start_across == across.start, is_rounded_up(box.width, across.span, heading)
  require every point in points { 0 <= box.base - point.z <= box.height }
  require any point in points { box.base - point.z == box.height }

  claim every point in points { box.contains(point) } by {
    offset_along = box.heading.along(point.x, point.y) - along.start
    offset_across = box.heading.across(point.x, point.y) - across.start
    prove 0 <= offset_along <= along.span and 0 <= offset_across <= across.span
    product_grows(offset_along, offset_along, along.span, along.span)
    product_grows(offset_across, offset_across, across.span, across.span)
  }

  claim is_snug(box, points)

  prove any point in points {
    box.heading.along(point.x, point.y) - along.start == along.span
  }

  prove any point in points {
    box.heading.across(point.x, point.y) - across.start == across.span
  }
}
