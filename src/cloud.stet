// The points that stand above the countertop, laid out for vectors and for several cores.
//
// A scan is cut into stripes, which are dealt out to the shares in turn, so that each gets its part
// of a parcel wherever that lies. One core reads a share and does all the later work on it, and so
// its points stay in that core's cache.

import masks
import cpu/filters
import cpu/simd512
import ./points { Point, has_lane, lanes }
import ./polygon { Corner, Polygon }

// The most points in a stripe. That's several rows of a scan, and fits in the fastest cache.
pub const stripe_size = 2048

// A lane with a z of 0 is empty. A speck stays in its lane, but has no bit in `kept`.
pub data Batch {
  xs: [i16; lanes] = [0; lanes],
  ys: [i16; lanes] = [0; lanes],
  zs: [i16; lanes] = [0; lanes],
  kept: u32 = 0,
}

pub inline fn Batch.at(self, lane: Int) -> Point {
  require 0 <= lane < lanes

  Point { x: @xs[lane], y: @ys[lane], z: @zs[lane] }
}

pub inline fn Batch.corner(self, lane: Int) -> Corner {
  require 0 <= lane < lanes

  Corner { x: @xs[lane], y: @ys[lane] }
}

// Adds the first and the last of the chosen lanes to a sample, if there are any.
pub inline fn Batch.sample(self, chosen: u32, edit sample: List<Corner>) {
  if chosen == 0 { return }
  sample.extend([@corner(chosen.trailing_zeros()), @corner(chosen.bit_width() - 1)])
}

pub inline fn Batch.put(edit self, lane: Int, point: Point) {
  require 0 <= lane < lanes

  (@xs[lane], @ys[lane], @zs[lane]) = (point.x, point.y, point.z)
  @kept |= u32(1) << lane
}

// The mask of the lanes that aren't empty.
pub inline fn Batch.filled(self) -> u32 { masks.bitmask_x32(k => @zs[k] > 0) }

// The mask of the kept points that pass a test.
pub inline fn Batch.select(self, test: fn(Point) -> Bool) -> u32 {
  masks.bitmask_x32(k => test(@at(k))) & @kept
}

// The least and the greatest of each coordinate. With no points, `low` is above `high`.
pub data Bounds { low: Point, high: Point }

pub inline fn Bounds.of(batches: [Batch]) -> Bounds {
  (low_x, high_x) = extremes(batches, point => point.x)
  (low_y, high_y) = extremes(batches, point => point.y)
  (low_z, high_z) = extremes(batches, point => point.z)
  Bounds {
    low: Point { x: low_x, y: low_y, z: low_z },
    high: Point { x: high_x, y: high_y, z: high_z },
  }
}

pub inline fn Bounds.is_empty(self) -> Bool { @low.z > @high.z }

fn Bounds.widen(edit self, to: Point) {
  @low = Point { x: min(@low.x, to.x), y: min(@low.y, to.y), z: min(@low.z, to.z) }
  @high = Point { x: max(@high.x, to.x), y: max(@high.y, to.y), z: max(@high.z, to.z) }
}

inline fn extremes(batches: [Batch], coordinate: fn(Point) -> i16) -> (i16, i16) {
  var lows = [i16.max_value(); lanes], highs = [i16.min_value(); lanes]
  for batch in batches {
    for k in 0..lanes {
      value = coordinate(batch.at(k))
      lows[k] = if has_lane(batch.kept, k) { min(lows[k], value) } else { lows[k] }
      highs[k] = if has_lane(batch.kept, k) { max(highs[k], value) } else { highs[k] }
    }
  }

  var low = i16.max_value(), high = i16.min_value()
  for k in 0..lanes { low = min(low, lows[k]) }
  for k in 0..lanes { high = max(high, highs[k]) }
  (low, high)
}

// The batches that came from one stripe, and the bounds of their kept points. If the scan comes row
// by row, that's a thin slice of the parcel, which most searches can skip.
pub data Patch { start: Size, end: Size, bounds: Bounds }

// A point that isn't kept yet, and where it is in its share.
pub data Doubt { point: Point, lane: u8, batch: Size, patch: Size }

pub data Share {
  batches: List<Batch> = [],
  // There's one for each stripe, even if it's empty.
  patches: List<Patch> = [],
  // These count the points.
  filled: Size = 0,
  kept: Size = 0,
  // Those that are still to be settled. A stripe that isn't in rows has too many to list.
  doubts: List<Doubt> = [],
  // The extremes of some of the kept points, as a first guess at the outline.
  inner: Polygon = Polygon {},
}

pub inline fn Share.batches_in(self, patch: Patch) -> [Batch] { @batches[patch.start..patch.end] }

pub fn Share.keep(edit self, doubt: Doubt) {
  @batches[doubt.batch].kept |= u32(1) << doubt.lane
  @patches[doubt.patch].bounds.widen(doubt.point)
  @kept += 1
}

// Any upright box that holds the `outline` holds every kept point, and its own points are kept
// ones.
pub data Cloud { shares: List<Share>, outline: List<Corner> }

// The number of kept points.
pub fn Cloud.size(self) -> Size { @shares.sum(share => share.kept) }

// The least depth of any kept point.
pub fn Cloud.top(self) -> i16 {
  var top = i16.max_value()
  for share in @shares {
    for patch in share.patches { top = min(top, patch.bounds.low.z) }
  }

  top
}

pub simd fn Cloud.points(self) -> List<Point> {
  simd512.enable()
  @points_where(@size(), _ => true, _ => true)
}

// Returns the `count` kept points that pass `test`, in the scan's order. It only looks in the
// patches whose bounds pass `may_have`.
pub inline fn Cloud.points_where(
  self,
  count: Size,
  may_have: fn(Bounds) -> Bool,
  test: fn(Point) -> Bool,
) -> List<Point> {
  var points = List.filled(count + lanes, Point { x: 0, y: 0, z: 0 }), size = 0
  for turn in 0..@shares[0].patches.size {
    for share in @shares {
      patch = share.patches.get(turn) else break
      if not may_have(patch.bounds) { continue }
      for batch in share.batches_in(patch) {
        selected = batch.select(test)
        if selected == 0 { continue }
        (xs, ys, zs) =
          (packed(batch.xs, selected), packed(batch.ys, selected), packed(batch.zs, selected))
        edit next = points[size..size + lanes]
        for k in 0..lanes {
          next[k] = Point { x: i16.wrap(xs[k]), y: i16.wrap(ys[k]), z: i16.wrap(zs[k]) }
        }

        size += selected.count_ones()
      }
    }
  }

  points.truncate(size)
  points
}

// Moves the selected lanes to the front.
inline fn packed(values: [i16; lanes], selected: u32) -> [u16; lanes] {
  var bits = [u16(0); lanes], front = [u16(0); lanes]
  for k in 0..lanes { bits[k] = u16.wrap(values[k]) }
  _ = filters.append_selected_u16(bits, selected, edit front, 0)
  front
}
