part of faces

pub proof fn beyond_sticks_out(
  walls: Walls,
  face: Face,
  side: Side,
  box: UprightBox,
  ends: FarEnds,
  points: [Point],
) {
  require is_fitted(box, ends, points), walls.heading == box.heading
  require walls.wall(face) == wall_at(face, side, box.heading, box, ends)
  claim walls.beyond(face, points)
    == points.filter(point => sticks_out(point, face, side, box, points))

  span = span_of(side, box.heading)
  prove every point in points {
    walls.is_beyond(face, point) == sticks_out(point, face, side, box, points)
  } by {
    prove if face is not :top {
      walls.is_beyond(face, point) == any other in points {
        outward(point, face, box.heading) - outward(other, face, box.heading) > span
      }
    }
  }
}

// A snug box can't be pressed in at all without something sticking out.
pub proof fn something_sticks_out(
  face: Face,
  side: Side,
  box: UprightBox,
  ends: FarEnds,
  points: [Point],
) {
  require is_fitted(box, ends, points), side < side_of(box, face)
  claim any point in points { sticks_out(point, face, side, box, points) }

  if face is not :top {
    (heading, longest) = (box.heading, side_of(box, face) - 1)
    if face is :front | :back {
      length_is_needed(box, points)
    } else {
      width_is_needed(box, points)
    }

    prove every offset: Int {
      if is_longer(offset, longest, heading) { is_longer(offset, side, heading) }
    } by {
      product_grows(side, side, longest, longest)
      mul_monotonic(side * side, longest * longest, heading.length_squared())
    }

    prove any one in points {
      any other in points {
        is_longer(outward(one, face, heading) - outward(other, face, heading), longest, heading)
      }
    } by {
      cases face
    }
  }
}

proof fn length_is_needed(box: UprightBox, points: [Point]) {
  require is_snug(box, points), box.length > 0, every point in points { box.contains(point) }
  claim any far in points {
    any near in points {
      is_longer(
        box.heading.along(far.x, far.y) - box.heading.along(near.x, near.y),
        box.length - 1,
        box.heading,
      )
    }
  }

  prove any far in points {
    is_longer(box.heading.along(far.x, far.y) - box.start_along, box.length - 1, box.heading)
  }
}

proof fn width_is_needed(box: UprightBox, points: [Point]) {
  require is_snug(box, points), box.width > 0, every point in points { box.contains(point) }
  claim any far in points {
    any near in points {
      is_longer(
        box.heading.across(far.x, far.y) - box.heading.across(near.x, near.y),
        box.width - 1,
        box.heading,
      )
    }
  }

  prove any far in points {
    is_longer(box.heading.across(far.x, far.y) - box.start_across, box.width - 1, box.heading)
  }
}

// No point is further than this along or across any heading.
pub spec fn are_in_range(box: UprightBox, ends: FarEnds) -> Bool {
  box.start_along.abs() <= 1 << 26
    and box.start_across.abs() <= 1 << 26
    and ends.along.abs() <= 1 << 26
    and ends.across.abs() <= 1 << 26
}

pub proof fn more_stick_out(
  face: Face,
  side: Side,
  longer: Side,
  box: UprightBox,
  points: [Point],
) {
  require side <= longer
  claim points.count(point => sticks_out(point, face, longer, box, points))
    <= points.count(point => sticks_out(point, face, side, box, points))

  mul_monotonic(side * side, longer * longer, box.heading.length_squared())
}
