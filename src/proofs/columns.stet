part of columns

proof fn count_next(batches: [Batch], b: Int, pick: Pick, found: u32, point: Point, reach: Int) {
  require 0 <= b < batches.size
  require every k in 0..lanes {
    has_bit32(found, k)
      == (has_bit32(batches[b].mask(pick), k) and is_neighbor(point, batches[b].at(k), reach))
  }

  claim neighbor_count(point, points_in(batches[..b + 1], pick), reach)
    == neighbor_count(point, points_in(batches[..b], pick), reach) + found.count_ones()

  points_in_next(batches, b, pick)
  picked_by_test(
    batches[b].row(),
    batches[b].mask(pick),
    found,
    other => is_neighbor(point, other, reach),
  )
}

// The points beside one in the list are only some of its neighbors, and it's one more itself.
pub proof fn beside_is_part(columns: Columns, size: Int, index: Int, gaps: Int, reach: Distance) {
  require columns.has_readings(size), first <= index < first + size, 0 <= gaps <= lanes
  claim count_beside(columns.all(), index, gaps, reach)
    < neighbor_count(columns.all()[index], columns.points(size), reach)

  all = columns.all()
  (point, end) = (all[index], first + size)
  beside_is_window(all, index, gaps, reach)
  counts_split(point, all, 0, index - gaps, index + gaps + 1, end + lanes, reach)
  count_range(all[0..first], other => is_neighbor(point, other, reach))
  count_range(all[end..end + lanes], other => is_neighbor(point, other, reach))
}

proof fn beside_is_window(points: [Point], index: Int, gaps: Int, reach: Distance) {
  require 0 <= gaps <= index < points.size - gaps, points[index].z > 0
  claim count_beside(points, index, gaps, reach) + 1
    == neighbor_count(points[index], points[index - gaps..index + gaps + 1], reach)

  if gaps > 0 { beside_is_window(points, index, gaps - 1, reach) }
}

pub proof fn counts_split(
  point: Point,
  points: [Point],
  a: Int,
  b: Int,
  c: Int,
  d: Int,
  reach: Int,
) {
  require 0 <= a <= b <= c <= d <= points.size
  claim neighbor_count(point, points[a..d], reach)
    == neighbor_count(point, points[a..b], reach)
      + neighbor_count(point, points[b..c], reach)
      + neighbor_count(point, points[c..d], reach)
}
