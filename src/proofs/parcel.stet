part of parcel

proof fn sieve_follows_counter(scan: [Point], counter: Counter) {
  claim sifted(leveled_scan(scan, counter.tilt), sieve_for(counter))
    == retained_points(scan, counter)
  claim every point in retained_points(scan, counter) { 0 < point.z <= counter.base() }

  sieve = sieve_for(counter)
  raised = leveled_scan(scan, counter.tilt).filter(point => stands_out(point, counter))
  prove every point in raised {
    raised.count(other => is_near(point, other, counter.speck_reach))
      == neighbor_count(point, raised, sieve.reach)
  }
}

// The lid is level with the highest point, each of its points is above one, and in every direction
// it reaches as far as they do.
spec fn is_lid(lid: [Point], points: [Point]) -> Bool {
  lid.size > 0
    and (every corner in lid { corner.z == lid[0].z })
    and (every point in points { lid[0].z <= point.z })
    and (any point in points { point.z == lid[0].z })
    and (every corner in lid {
      any point in points { point.x == corner.x and point.y == corner.y }
    })
    and every point in points { is_under(point, lid) }
}

spec fn is_under(point: Point, lid: [Point]) -> Bool {
  opaque

  every heading: Heading { reaches(lid, point, heading) }
}

spec fn reaches(lid: [Point], point: Point, heading: Heading) -> Bool {
  any corner in lid {
    heading.along(corner.x, corner.y) >= heading.along(point.x, point.y)
  }
}

proof fn lid_stands_in(lid: [Point], outline: [Corner], points: [Point], top: i16) {
  require is_outline(outline, points), lid.size == outline.size
  require every i in 0..lid.size { lid[i] == Point { x: outline[i].x, y: outline[i].y, z: top } }
  require every point in points { top <= point.z }
  require any point in points { point.z == top }
  claim is_lid(lid, points)

  prove reaches(lid, points[0], Heading { dx: 1, dy: 0 })
}

// Some of the lid is as far as the point toward each of a box's four sides.
proof fn reaches_four_ways(lid: [Point], point: Point, heading: Heading) {
  spec along = heading.along(point.x, point.y)
  spec across = heading.across(point.x, point.y)

  require is_under(point, lid)

  claim any corner in lid { heading.along(corner.x, corner.y) >= along }
  claim any corner in lid { heading.along(corner.x, corner.y) <= along }
  claim any corner in lid { heading.across(corner.x, corner.y) >= across }
  claim any corner in lid { heading.across(corner.x, corner.y) <= across }

  (dx, dy) = (heading.dx, heading.dy)
  prove reaches(lid, point, Heading { dx: -dx, dy: -dy })
  prove reaches(lid, point, Heading { dx: -dy, dy: dx })
  prove reaches(lid, point, Heading { dx: dy, dy: -dx })
}

proof fn same_box(box: UprightBox, lid: [Point], points: [Point]) {
  require is_lid(lid, points), every point in points { point.z <= box.base }
  require is_snug(box, lid), every corner in lid { box.contains(corner) }
  claim every point in points { box.contains(point) } by {
    reaches_four_ways(lid, point, box.heading)
    between_is_inside(box, lid, point)
  }

  claim is_snug(box, points)
}

proof fn same_ends(ends: FarEnds, heading: Heading, lid: [Point], points: [Point]) {
  require is_lid(lid, points), ends.are_of(lid, heading)
  claim ends.are_of(points, heading)

  prove every point in points {
    heading.along(point.x, point.y) <= ends.along
      and heading.across(point.x, point.y) <= ends.across
  } by {
    reaches_four_ways(lid, point, heading)
  }
}
