part of polygon

// What one lane of `Polygon.of` has found among these points.
spec fn is_furthest(points: [Corner], sector: Sector, bits: u32, position: i32) -> Bool {
  if points.is_empty() { return bits == 0 and position == i32.min_value() }
  points.has(Corner.unpacked(bits))
    and position == position_in(sector, Corner.unpacked(bits))
    and every point in points { position_in(sector, point) <= position }
}

proof fn one_more_point(points: [Corner], done: Int, sector: Sector, bits: u32, position: i32) {
  require 0 <= done < points.size, is_furthest(points[..done], sector, bits, position)

  spec next = position_in(sector, points[done])
  claim if next > position {
    is_furthest(points[..done + 1], sector, points[done].packed(), next)
  } else {
    is_furthest(points[..done + 1], sector, bits, position)
  }
}
