// Scratch space in which vectors look for a point's neighbors.

import masks { Lane32 }
import ./batches { Batch, Bounds, Pick, points_in, points_in_next }
import ./counter { Distance, is_neighbor, neighbor_count }
import ./points { Point, append_lanes, first_lanes, lanes, lanes_of, picked_by_test }
import ./scratch

part proofs/columns

// Points with a list for each coordinate, from position `first` on. They're kept as u16s, since
// that's what vectors can pack. A vector may read up to `lanes` past either end of the points,
// where it finds a z of 0. That means no reading, and is nobody's neighbor.
pub data Columns { xs: List<u16>, ys: List<u16>, zs: List<u16> }
  where xs.size == ys.size and xs.size == zs.size

pub const first = lanes

pub fn Columns.new(capacity: Size) -> Columns {
  require capacity <= 3 << 54
  claim result.xs.size == first + capacity + 2 * lanes
  claim every z in result.zs { z == 0 }

  size = first + capacity + 2 * lanes
  Columns {
    xs: scratch.filled(size, u16(0)),
    ys: scratch.filled(size, u16(0)),
    zs: scratch.filled(size, u16(0)),
  }
}

pub inline fn Columns.at(self, index: Int) -> Point {
  require 0 <= index < @xs.size

  Point { x: i16.wrap(@xs[index]), y: i16.wrap(@ys[index]), z: i16.wrap(@zs[index]) }
}

// What's at each position, with the padding.
pub spec fn Columns.all(self) -> [Point] {
  opaque

  claim result.size == @xs.size
  claim every i in 0..result.size { result[i] == @at(i) }

  range_list(0, @xs.size).map(i => @at(i))
}

// Whether it has these points, with no readings in the padding around them.
pub spec fn Columns.holds(self, points: [Point]) -> Bool {
  end = first + points.size
  end + 2 * lanes <= @xs.size
    and @all()[first..end] == points
    and (every i in 0..first { @zs[i] == 0 })
    and (every i in end..end + lanes { @zs[i] == 0 })
}

pub spec fn Columns.points(self, size: Int) -> [Point] {
  require 0 <= size <= @xs.size - first

  @all()[first..first + size]
}

// Whether it holds `size` points, all of them readings.
pub spec fn Columns.has_readings(self, size: Int) -> Bool {
  0 <= size <= @xs.size - first
    and @holds(@points(size))
    and every point in @points(size) { point.z > 0 }
}

// Writes the selected lanes' points from position `end` on, and returns the new end.
pub inline fn Columns.append(
  edit self,
  end: Int,
  selected: u32,
  point_in: fn(Lane32) -> Point,
) -> Int {
  require 0 <= end <= @xs.size - lanes
  claim @xs.size == old @xs.size and result == end + lanes_of(selected).size
  claim every i in 0..end { @all()[i] == (old self).all()[i] and @zs[i] == (old @zs)[i] }
  claim every i in end..result { @all()[i] == point_in(lanes_of(selected)[i - end]) }

  var xs = [u16(0); lanes], ys = [u16(0); lanes], zs = [u16(0); lanes]
  for k in 0..lanes { xs[k] = u16.wrap(point_in(k).x) }
  for k in 0..lanes { ys[k] = u16.wrap(point_in(k).y) }
  for k in 0..lanes { zs[k] = u16.wrap(point_in(k).z) }
  _ = append_lanes(xs, selected, edit @xs, end)
  _ = append_lanes(ys, selected, edit @ys, end)
  append_lanes(zs, selected, edit @zs, end)
}

// Writes the points that pass a test from position `first` on, and returns where they end.
pub inline fn Columns.fill_from(edit self, points: [Point], test: fn(Point) -> Bool) -> Int {
  proved require first + points.size + lanes <= @xs.size
  claim @xs.size == old @xs.size and first <= result <= first + points.size
  claim every i in 0..first { @zs[i] == (old @zs)[i] }

  var end = first
  for chunk in 0..points.size / lanes {
    invariant first <= end <= first + chunk * lanes and @xs.size == old @xs.size

    row = points.chunk(chunk, lanes)
    passed = masks.bitmask_x32(k => test(row[k]))
    if passed != 0 { end = @append(end, passed, k => row[k]) }
  }

  left = points.size % lanes
  if left > 0 {
    var last = [Point { x: 0, y: 0, z: 0 }; lanes]
    last[..left].copy_from(points[points.size - left..])
    end = @append(end, masks.bitmask_x32(k => test(last[k])) & first_lanes(left), k => last[k])
  }

  end
}

// Clears what an earlier use left after the last point.
pub inline fn Columns.end_at(edit self, end: Int) {
  require 0 <= end <= @xs.size - lanes
  claim @xs.size == old @xs.size
  claim every i in 0..end { @all()[i] == (old self).all()[i] and @zs[i] == (old @zs)[i] }
  claim every i in end..end + lanes { @zs[i] == 0 }

  edit after = @zs[end..end + lanes]
  for k in 0..lanes { after[k] = 0 }
}

pub inline fn Columns.batch_at(self, start: Int, kept: u32) -> Batch {
  require 0 <= start <= @xs.size - lanes
  claim result.kept == kept
  claim every k in 0..lanes { result.at(k) == @all()[start + k] }

  var batch = Batch { kept }
  for k in 0..lanes { batch.xs[k] = i16.wrap(@xs[start + k]) }
  for k in 0..lanes { batch.ys[k] = i16.wrap(@ys[start + k]) }
  for k in 0..lanes { batch.zs[k] = i16.wrap(@zs[start + k]) }
  batch
}

// The readings that are within reach of a point, on all three axes.
pub type Nearby { x: Range, y: Range, z: Range }

pub inline fn Nearby.new(point: Point, reach: Distance) -> Nearby {
  claim if point.z > 0 {
    every other: Point { result.has(other) == is_neighbor(point, other, reach) }
  }

  Nearby.around(Bounds { low: point, high: point }, reach)
}

// The readings that are within reach of anywhere in these bounds.
pub inline fn Nearby.around(bounds: Bounds, reach: Distance) -> Nearby {
  spec least = bounds.low
  spec most = bounds.high
  claim if least.x <= most.x and least.y <= most.y and least.z <= most.z and most.z > 0 {
    every point: Point {
      result.has(point)
        == (least.x - reach <= point.x <= most.x + reach
          and least.y - reach <= point.y <= most.y + reach
          and max(least.z - reach, 1) <= point.z <= most.z + reach)
    }
  }

  (low, high, distance) = (bounds.low, bounds.high, i16(reach))
  Nearby {
    x: Range(low.x.saturating_sub(distance), high.x.saturating_add(distance)),
    y: Range(low.y.saturating_sub(distance), high.y.saturating_add(distance)),
    z: Range(max(low.z.saturating_sub(distance), 1), high.z.saturating_add(distance)),
  }
}

// Counts a point's neighbors among the kept points.
pub inline fn count_kept_near(point: Point, reach: Distance, batches: [Batch]) -> Size {
  claim if point.z > 0 {
    result == neighbor_count(point, points_in(batches, :kept), reach)
  }

  nearby = Nearby(point, reach)
  var count = 0
  for done, batch in batches {
    invariant if point.z > 0 {
      count == neighbor_count(point, points_in(batches[..done], :kept), reach)
    }

    found = batch.select(other => nearby.has(other))
    proof if point.z > 0 { count_next(batches, done, :kept, found, point, reach) }
    count += found.count_ones()
  }

  count
}

// Counts them among all the points, kept or not.
pub inline fn count_near(point: Point, reach: Distance, batches: [Batch]) -> Size {
  claim if point.z > 0 {
    result == neighbor_count(point, points_in(batches, :filled), reach)
  }

  nearby = Nearby(point, reach)
  var count = 0
  for done, batch in batches {
    invariant if point.z > 0 {
      count == neighbor_count(point, points_in(batches[..done], :filled), reach)
    }

    found = masks.bitmask_x32(k => nearby.has(batch.at(k)))
    proof if point.z > 0 { count_next(batches, done, :filled, found, point, reach) }
    count += found.count_ones()
  }

  count
}

pub inline fn Nearby.has(self, point: Point) -> Bool {
  @x.has(point.x) & @y.has(point.y) & @z.has(point.z)
}

// The difference of two i16s always fits a u16. One that's negative wraps to more than the width,
// so a single comparison tests both ends.
type Range { low: u16, width: u16 }

inline fn Range.new(low: i16, high: i16) -> Range {
  claim if low <= high {
    every value: i16 { result.has(value) == (low <= value <= high) }
  }

  Range { low: u16.wrap(low), width: u16.wrap(high) -% u16.wrap(low) }
}

inline fn Range.has(self, value: i16) -> Bool { u16.wrap(value) -% @low <= @width }

// For each of the points from `start`, counts the neighbors that are right beside it in the list.
// It looks as far each way as the number that it needs, which is what the end of a row takes.
pub inline fn Columns.neighbors_beside(
  self,
  start: Int,
  reach: Distance,
  neighbors: u8,
) -> [u16; lanes] {
  require lanes <= start <= @xs.size - 2 * lanes
  claim every k in 0..lanes {
    if @all()[start + k].z > 0 {
      result[k] == count_beside(@all(), start + k, min(neighbors, lanes), reach)
    }
  }

  var counts = [u16(0); lanes]
  for gap in 1..min(Int(neighbors), lanes) + 1 {
    for k in 0..lanes {
      invariant every j in 0..lanes {
        if @all()[start + j].z > 0 {
          counts[j] == count_beside(@all(), start + j, if j < k { gap } else { gap - 1 }, reach)
        }
      }

      nearby = Nearby(@at(start + k), reach)
      counts[k] +%= u16(nearby.has(@at(start + k - gap)))
      counts[k] +%= u16(nearby.has(@at(start + k + gap)))
    }
  }

  counts
}

// The neighbors of the point at `index` that are no more than `gaps` places from it.
pub spec fn count_beside(points: [Point], index: Int, gaps: Int, reach: Int) -> Int {
  require 0 <= gaps <= index < points.size - gaps
  claim 0 <= result <= 2 * gaps

  if gaps == 0 { return 0 }
  count_beside(points, index, gaps - 1, reach)
    + Int(is_neighbor(points[index], points[index - gaps], reach))
    + Int(is_neighbor(points[index], points[index + gaps], reach))
}

// Returns a bit for each of the points from `start` that's nearby.
pub inline fn Columns.find_nearby(self, nearby: Nearby, start: Int) -> u32 {
  require 0 <= start <= @xs.size - lanes
  claim every k in 0..lanes { has_bit32(result, k) == nearby.has(@all()[start + k]) }

  masks.bitmask_x32(k => nearby.has(@at(start + k)))
}
