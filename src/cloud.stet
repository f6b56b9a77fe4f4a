// The points that stand above the countertop, in the shares that the cores read them into.

import cpu/filters
import cpu/simd512
import ./batches { Bounds, points_in }
import ./points { Point, lanes }
import ./polygon { Corner }
import ./shares { Share, are_dealt, in_scan_order }

// Any upright box that holds the `outline` holds every kept point, and its own points are kept
// ones.
pub type Cloud { pub readonly shares: List<Share>, pub readonly outline: List<Corner> }
  claim are_dealt(@shares)

pub fn Cloud.new(take shares: List<Share>, take outline: List<Corner>) -> Cloud {
  proved require are_dealt(shares)
  claim result.shares == shares

  Cloud { shares, outline }
}

// The kept points, in the scan's order.
pub spec fn Cloud.kept(self) -> [Point] { points_in(in_scan_order(@shares), :kept) }

// The number of kept points.
pub fn Cloud.size(self) -> Size { @shares.sum(share => share.kept) }

// The least depth of any kept point.
pub fn Cloud.top(self) -> i16 {
  var top = i16.max_value()
  for share in @shares {
    for patch in share.patches { top = min(top, patch.bounds.low.z) }
  }

  top
}

pub simd fn Cloud.points(self) -> List<Point> {
  simd512.enable()
  @points_where(@size(), _ => true, _ => true)
}

// Returns the `count` kept points that pass `test`, in the scan's order. It only looks in the
// patches whose bounds pass `may_have`.
pub inline fn Cloud.points_where(
  self,
  count: Size,
  may_have: fn(Bounds) -> Bool,
  test: fn(Point) -> Bool,
) -> List<Point> {
  var points = List.filled(count + lanes, Point { x: 0, y: 0, z: 0 }), size = 0
  for turn in 0..@shares[0].patches.size {
    for share in @shares {
      patch = share.patches.get(turn) else break
      if not may_have(patch.bounds) { continue }
      for batch in share.batches_in(patch) {
        selected = batch.select(test)
        if selected == 0 { continue }
        (xs, ys, zs) =
          (packed(batch.xs, selected), packed(batch.ys, selected), packed(batch.zs, selected))
        edit next = points[size..size + lanes]
        for k in 0..lanes {
          next[k] = Point { x: i16.wrap(xs[k]), y: i16.wrap(ys[k]), z: i16.wrap(zs[k]) }
        }

        size += selected.count_ones()
      }
    }
  }

  points.truncate(size)
  points
}

// Moves the selected lanes to the front.
inline fn packed(values: [i16; lanes], selected: u32) -> [u16; lanes] {
  var bits = [u16(0); lanes], front = [u16(0); lanes]
  for k in 0..lanes { bits[k] = u16.wrap(values[k]) }
  _ = filters.append_selected_u16(bits, selected, edit front, 0)
  front
}
