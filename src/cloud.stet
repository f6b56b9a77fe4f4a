// The points that stand above the countertop, in the shares that the cores read them into.

import cpu/simd512
import ./batches { Batch, Bounds, kept_count_is_size, next_selected, points_in, points_in_join }
import ./batches { lane_is_listed }
import ./outline { is_outline, is_outline_of, outline_of_points }
import ./points { Point, append_lanes, lanes, lanes_of, picked }
import ./polygon { Corner }
import ./shares { Share, are_dealt, by_share, by_share_next, in_scan_order, order_is_ignored }
import ./shares { by_share_has, patch_points, round, round_next, rounds, same_members }

part proofs/cloud

// Any upright box that holds the `outline` holds every kept point, and its own points are kept
// ones.
pub type Cloud { pub readonly shares: List<Share>, pub readonly outline: List<Corner> }
  claim are_dealt(@shares)
  claim is_outline(@outline, points_in(in_scan_order(@shares), :kept))

pub fn Cloud.new(take shares: List<Share>, take outline: List<Corner>) -> Cloud {
  proved require are_dealt(shares) and is_outline_of(outline, shares)
  claim result.shares == shares

  proof outline_of_points(outline, shares)
  Cloud { shares, outline }
}

// The kept points, in the scan's order.
pub spec fn Cloud.kept(self) -> [Point] { points_in(in_scan_order(@shares), :kept) }

// The number of kept points.
pub fn Cloud.size(self) -> Size {
  claim result == @kept().size

  proof size_is_sum(@shares)
  @shares.sum(share => share.kept)
}

// The least depth of any kept point.
pub fn Cloud.top(self) -> i16 {
  claim every point in @kept() { result <= point.z }
  claim @kept().is_empty() or any point in @kept() { point.z == result }

  var top = i16.max_value()
  for number, share in @shares {
    invariant is_top(top, by_share(@shares[..number], :kept))

    for turn, patch in share.patches {
      invariant is_top(top, by_share(@shares[..number], :kept) + share.kept_until(turn))

      proof patch_points(share, turn)
      top = min(top, patch.bounds.low.z)
    }
  }

  proof same_members(@shares)
  top
}

// Whether over half of the kept points pass a test. It only looks in the patches whose bounds pass
// `may_have`.
pub inline fn Cloud.most_where(
  self,
  may_have: fn(Bounds) -> Bool,
  test: fn(Point) -> Bool,
) -> Bool {
  var needed = @size() / 2 + 1
  for share in @shares {
    for patch in share.patches {
      if not may_have(patch.bounds) { continue }
      for batch in share.batches_in(patch) {
        passed = batch.select(test).count_ones()
        if passed >= needed { return true }
        needed -= passed
      }
    }
  }

  false
}

// Whether a kept point passes a test.
pub inline fn Cloud.any(self, test: fn(Point) -> Bool) -> Bool {
  @shares.any(share => share.batches.any(batch => batch.select(test) != 0))
}

// The same, but it only looks in the patches whose bounds pass `may_have`.
pub inline fn Cloud.any_where(self, may_have: fn(Bounds) -> Bool, test: fn(Point) -> Bool) -> Bool {
  proved require every bounds: Bounds {
    every point: Point {
      if bounds.hold(point) and test(point) { may_have(bounds) }
    }
  }

  claim result == any point in @kept() { test(point) }

  proof same_members(@shares)
  for number, share in @shares {
    invariant every point in by_share(@shares[..number], :kept) { not test(point) }

    if any_in_share(share, may_have, test) {
      proof by_share_has(@shares, number)
      return true
    }
  }

  false
}

inline fn any_in_share(
  share: Share,
  may_have: fn(Bounds) -> Bool,
  test: fn(Point) -> Bool,
) -> Bool {
  proved require share.is_sound()
  proved require every bounds: Bounds {
    every point: Point {
      if bounds.hold(point) and test(point) { may_have(bounds) }
    }
  }

  claim result == any point in points_in(share.batches, :kept) { test(point) }

  for turn, patch in share.patches {
    invariant every point in share.kept_until(turn) { not test(point) }

    proof patch_points(share, turn)
    if not may_have(patch.bounds) { continue }
    batches = share.batches_in(patch)
    for b, batch in batches {
      invariant every point in points_in(batches[..b], :kept) { not test(point) }

      passed = batch.select(test)
      proof next_selected(batches, b, passed, test)
      if passed != 0 {
        proof lane_is_listed(share.batches, patch.start + b, passed.trailing_zeros(), :kept)
        return true
      }
    }
  }

  false
}

pub simd fn Cloud.points(self) -> List<Point> {
  claim result == @kept()

  simd512.enable()
  @points_where(@size(), _ => true, _ => true)
}

// Returns the `count` kept points that pass `test`, in the scan's order. It only looks in the
// patches whose bounds pass `may_have`.
pub inline fn Cloud.points_where(
  self,
  count: Size,
  may_have: fn(Bounds) -> Bool,
  test: fn(Point) -> Bool,
) -> List<Point> {
  proved require @kept().count(test) <= count
  proved require every bounds: Bounds {
    every point: Point {
      if bounds.hold(point) and test(point) { may_have(bounds) }
    }
  }

  claim result == @kept().filter(test)

  var points = List.filled(count + lanes, Point { x: 0, y: 0, z: 0 }), size = 0
  for turn in 0..@shares[0].patches.size {
    invariant points[..size] == kept_until(@shares, turn, 0).filter(test)

    for number, share in @shares {
      invariant points[..size] == kept_until(@shares, turn, number).filter(test)

      patch = share.patches[turn]
      proof next_patch(@shares, turn, number, test)
      proof patch_points(share, turn)
      if may_have(patch.bounds) {
        size = copy_passed(share.batches_in(patch), test, edit points, size)
      } else {
        proof filter_none(points_in(share.turn(turn), :kept), test)
      }
    }

    proof next_round(@shares, turn)
  }

  points.truncate(size)
  points
}

// Writes the kept points that pass a test from position `start` on, and returns where they end.
inline fn copy_passed(
  batches: [Batch],
  test: fn(Point) -> Bool,
  edit points: [Point],
  start: Int,
) -> Int {
  spec passed = points_in(batches, :kept).filter(test)
  proved require 0 <= start and start + passed.size + lanes <= points.size
  claim result == start + passed.size and points[..result] == (old points)[..start] + passed

  var end = start
  for done, batch in batches {
    spec so_far = points_in(batches[..done], :kept)

    invariant end == start + so_far.filter(test).size and end + lanes <= points.size

    selected = batch.select(test)
    proof next_selected(batches, done, selected, test)
    if selected != 0 { end = copy_selected(batch, selected, edit points, end) }
  }

  end
}

// It may spoil the rest of a vector's worth after the new end.
inline fn copy_selected(batch: Batch, selected: u32, edit points: [Point], end: Int) -> Int {
  require 0 <= end <= points.size - lanes
  claim result == end + selected.count_ones()
  claim points[..result] == (old points)[..end] + picked(batch.row(), selected)

  (xs, ys, zs) =
    (packed(batch.xs, selected), packed(batch.ys, selected), packed(batch.zs, selected))
  edit next = points[end..end + lanes]
  for k in 0..lanes {
    next[k] = Point { x: i16.wrap(xs[k]), y: i16.wrap(ys[k]), z: i16.wrap(zs[k]) }
  }

  end + selected.count_ones()
}

// Moves the selected lanes to the front.
inline fn packed(values: [i16; lanes], selected: u32) -> [u16; lanes] {
  claim every i in 0..lanes_of(selected).size {
    i16.wrap(result[i]) == values[lanes_of(selected)[i]]
  }

  var bits = [u16(0); lanes], front = [u16(0); lanes]
  for k in 0..lanes { bits[k] = u16.wrap(values[k]) }
  _ = append_lanes(bits, selected, edit front, 0)
  front
}
