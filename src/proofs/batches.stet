part of batches

pub proof fn points_in_join(some_batches: [Batch], more: [Batch], pick: Pick) {
  claim points_in(some_batches + more, pick)
    == points_in(some_batches, pick) + points_in(more, pick)
}

pub proof fn points_in_next(batches: [Batch], b: Int, pick: Pick) {
  require 0 <= b < batches.size
  claim points_in(batches[..b + 1], pick) == points_in(batches[..b], pick) + batches[b].points(pick)
}

pub proof fn filled_points(batch: Batch) {
  claim batch.points(:filled) == batch.row().filter(point => point.z > 0)

  picked_from_row(batch.row(), batch.mask(:filled), point => point.z > 0)
}

pub proof fn laid_out_points(batches: [Batch], points: [Point]) {
  require is_laid_out(batches, points)
  claim points_in(batches, :filled) == points

  laid_out_up_to(batches, points, batches.size)
}

proof fn laid_out_up_to(batches: [Batch], points: [Point], end: Int) {
  require is_laid_out(batches, points), 0 <= end <= batches.size
  claim points_in(batches[..end], :filled) == points[..min(end * lanes, points.size)]

  if end > 0 {
    laid_out_up_to(batches, points, end - 1)
    batch_from(batches[end - 1], points, (end - 1) * lanes)
  }
}

proof fn batch_from(batch: Batch, points: [Point], start: Int) {
  require batch.has_from(points, start), start <= points.size
  claim batch.points(:filled) == points[start..min(start + lanes, points.size)]

  (row, size) = (batch.row(), min(lanes, points.size - start))
  filled_points(batch)
  filter_all(row[..size], point => point.z > 0)
  filter_none(row[size..], point => point.z > 0)
}

// Whether two runs of batches differ only in which lanes are kept.
pub spec fn has_same_points(batches: [Batch], others: [Batch]) -> Bool {
  batches.size == others.size and every b in 0..batches.size {
    batches[b].xs == others[b].xs
      and batches[b].ys == others[b].ys
      and batches[b].zs == others[b].zs
  }
}

pub proof fn same_points(batches: [Batch], others: [Batch]) {
  require has_same_points(batches, others)
  claim points_in(batches, :filled) == points_in(others, :filled)
}

// Each picked lane's point is in the list.
pub proof fn lane_is_listed(batches: [Batch], b: Int, k: Int, pick: Pick) {
  require 0 <= b < batches.size, 0 <= k < lanes, has_bit32(batches[b].mask(pick), k)
  claim points_in(batches, pick).has(batches[b].at(k))

  picked_has(batches[b].row(), batches[b].mask(pick), k)
  points_in_next(batches, b, pick)
}

// And each point in the list is a picked lane's.
pub proof fn listed_is_lane(batches: [Batch], point: Point, pick: Pick) {
  require points_in(batches, pick).has(point)
  claim any batch in batches {
    any k in 0..lanes { has_bit32(batch.mask(pick), k) and batch.at(k) == point }
  }

  if batches.size > 0 {
    last = batches.size - 1
    if not batches[last].points(pick).has(point) { listed_is_lane(batches[..last], point, pick) }
  }
}

pub proof fn doubts_of_next(batches: [Batch], b: Int) {
  require 0 <= b < batches.size <= 1 << 48
  claim doubts_of(batches[..b + 1]) == doubts_of(batches[..b]) + batches[b].doubts(b)
}

// The list of doubts has each point that's left out, once, and says where it is.
pub proof fn doubts_are_left_out(batches: [Batch]) {
  require batches.size <= 1 << 48
  claim doubts_of(batches).map(doubt => doubt.point) == points_in(batches, :left_out)
  claim every doubt in doubts_of(batches) { doubt.is_in(batches) }
  claim has_doubt_for_each(doubts_of(batches), batches)

  if batches.size > 0 {
    last = batches.size - 1
    doubts_are_left_out(batches[..last])
    doubts_of_next(batches, last)
    prove batches[last].doubts(last).map(doubt => doubt.point) == batches[last].points(:left_out)
    prove every k in 0..lanes {
      if has_bit32(batches[last].mask(:left_out), k) {
        any doubt in batches[last].doubts(last) { doubt.batch == last and doubt.lane == k }
      }
    } by {
      lane_is_among(batches[last].mask(:left_out), k)
    }
  }
}

pub spec fn has_doubt_for_each(doubts: [Doubt], batches: [Batch]) -> Bool {
  every b in 0..batches.size {
    every k in 0..lanes {
      if batches[b].zs[k] > 0 and not has_bit32(batches[b].kept, k) {
        any doubt in doubts { doubt.batch == b and doubt.lane == k }
      }
    }
  }
}

// Each point is either kept or left out.
pub proof fn kept_or_left_out(batches: [Batch], test: fn(Point) -> Bool) {
  require every batch in batches { batch.is_sound() }
  claim points_in(batches, :filled).count(test)
    == points_in(batches, :kept).count(test) + points_in(batches, :left_out).count(test)

  if batches.size > 0 {
    last = batches.size - 1
    batch = batches[last]
    kept_or_left_out(batches[..last], test)
    points_in_next(batches, last, :filled)
    points_in_next(batches, last, :kept)
    points_in_next(batches, last, :left_out)
    picked_in_two(batch.row(), batch.mask(:filled), batch.mask(:kept), batch.mask(:left_out), test)
  }
}

// If the kept points are the filled ones that pass a test, then so is the list of them.
pub proof fn kept_by_test(batches: [Batch], test: fn(Point) -> Bool) {
  require every batch in batches {
    every k in 0..lanes {
      has_bit32(batch.kept, k) == (batch.zs[k] > 0 and test(batch.at(k)))
    }
  }

  claim points_in(batches, :kept) == points_in(batches, :filled).filter(test)

  if batches.size > 0 {
    last = batches.size - 1
    batch = batches[last]
    kept_by_test(batches[..last], test)
    picked_by_test(batch.row(), batch.mask(:filled), batch.mask(:kept), test)
  }
}

pub proof fn bounds_hold_points(batches: [Batch], bounds: Bounds) {
  require bounds.are_of(batches)
  claim every point in points_in(batches, :kept) { bounds.hold(point) } by {
    listed_is_lane(batches, point, :kept)
  }
}

pub proof fn kept_count_is_size(batches: [Batch]) {
  claim kept_count(batches) == points_in(batches, :kept).size <= batches.size * lanes

  if batches.size > 0 {
    last = batches.size - 1
    kept_count_is_size(batches[..last])
  }
}

// What one more batch adds to the kept points that pass a test.
pub proof fn next_selected(batches: [Batch], b: Int, selected: u32, test: fn(Point) -> Bool) {
  spec through = points_in(batches[..b + 1], :kept).filter(test)

  require 0 <= b < batches.size
  require every k in 0..lanes {
    has_bit32(selected, k) == (has_bit32(batches[b].kept, k) and test(batches[b].at(k)))
  }

  claim through == points_in(batches[..b], :kept).filter(test) + picked(batches[b].row(), selected)
  claim through.size <= points_in(batches, :kept).filter(test).size

  picked_by_test(batches[b].row(), batches[b].mask(:kept), selected, test)
  points_in_join(batches[..b + 1], batches[b + 1..], :kept)
}
