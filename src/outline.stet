// Cuts a cloud's thousands of points down to the few that may be furthest in some direction, seen
// from above. Any upright box that holds those holds them all.

import masks
import cpu/simd512
import ./batches { Batch, Bounds, has_corner, has_same_points, lane_is_listed, listed_is_lane }
import ./batches { points_in }
import ./points { Point, lanes, lowest_lane }
import ./polygon { Corner, Edge, Polygon, Sector, is_covered, sector_count, shuts_out }
import ./polygon { surrounded_is_covered }
import ./shares { Share, are_dealt, batches_are_shares, in_scan_order, same_members }

part proofs/outline

// Returns one share's part of the outline. Together, the parts have every corner of the convex hull
// of the kept points, and only kept points.
pub simd fn outline_in(shares: [Share], number: Size, take points: List<Corner>) -> List<Corner> {
  require number < shares.size
  proved require points.is_empty()
    and every share in shares { share.is_sound() and share.has_inner() }
  claim is_outline_part(result, shares, number)

  simd512.enable()
  polygon = merged_inner(shares)

  // An empty polygon lets no point in. Any other may let its own corners in, so the first share
  // adds them.
  if number == 0 and not polygon.is_empty() {
    for sector in 0..sector_count {
      invariant every k in 0..sector { points.has(polygon.corner(k)) }
      invariant are_kept_corners(points, shares)

      if points.last() != polygon.corner(sector) { points.push(polygon.corner(sector)) }
    }
  }

  Fence(polygon).add_points_outside(shares[number], edit points)
  points
}

// The part has each of one share's kept points that the polygon doesn't surround.
pub spec fn is_outline_part(piece: [Corner], shares: [Share], number: Int) -> Bool {
  polygon = merged_inner(shares)
  0 <= number < shares.size
    and are_kept_corners(piece, shares)
    and has_all_outside(piece, shares[number].batches, polygon)
    and (number > 0
      or polygon.is_empty()
      or every k in 0..sector_count { piece.has(polygon.corner(k)) })
}

spec fn has_all_outside(points: [Corner], batches: [Batch], polygon: Polygon) -> Bool {
  every batch in batches {
    every k in 0..lanes {
      if has_bit32(batch.kept, k) {
        polygon.surrounds(batch.corner(k)) or points.has(batch.corner(k))
      }
    }
  }
}

inline fn merged_inner(shares: [Share]) -> Polygon {
  claim if every share in shares { share.has_inner() } { is_among_kept(result, shares) }

  var polygon = Polygon.empty()
  for share in shares { polygon.merge(share.inner) }

  polygon
}

spec fn is_among_kept(polygon: Polygon, shares: [Share]) -> Bool {
  polygon.is_empty() or every k in 0..sector_count { is_kept_corner(polygon.corner(k), shares) }
}

// A polygon's edges, with the least and greatest y of each and of them all. Any y that's strictly
// within the polygon's meets an edge on the left and one on the right, and a point that's between
// those two is inside.
type Fence {
  edges: [Edge; sector_count],
  low_ys: [i16; sector_count],
  high_ys: [i16; sector_count],
  low_y: i16,
  high_y: i16,
  polygon: ProofOnly<Polygon>,
}
  claim every k in 0..sector_count { is_edge(@polygon, k, @edges[k], @low_ys[k], @high_ys[k]) }
  claim any k in 0..sector_count { @polygon.corner(k).y <= @low_y }
  claim any k in 0..sector_count { @polygon.corner(k).y >= @high_y }

spec fn is_edge(polygon: Polygon, sector: Sector, edge: Edge, low_y: i16, high_y: i16) -> Bool {
  (from, to) = polygon.ends(sector)
  edge.is_from(from, to) and low_y == min(from.y, to.y) and high_y == max(from.y, to.y)
}

inline fn Fence.new(polygon: Polygon) -> Fence {
  claim result.polygon == polygon

  var low_ys = [i16(0); sector_count], high_ys = [i16(0); sector_count]
  var low_y = i16.max_value(), high_y = i16.min_value()
  var edges = [Edge(Corner { x: 0, y: 0 }, Corner { x: 0, y: 0 }); sector_count]
  for sector in 0..sector_count {
    (from, to) = polygon.ends(sector)
    (low_ys[sector], high_ys[sector]) = (min(from.y, to.y), max(from.y, to.y))
    (low_y, high_y) = (min(low_y, from.y), max(high_y, from.y))
    edges[sector] = Edge(from, to)
  }

  Fence { edges, low_ys, high_ys, low_y, high_y, polygon: proof_only(polygon) }
}

inline fn Fence.add_points_outside(self, share: Share, edit points: List<Corner>) {
  proved require share.is_sound()
  claim has_grown_from(points, old points, share.batches)
  claim has_all_outside(points, share.batches, @polygon)

  sloping = masks.bitmask_x32(k => @low_ys[k] < @high_ys[k])
  for turn, patch in share.patches {
    // A patch of a few rows meets only a few edges.
    (low, high) = (patch.bounds.low.y, patch.bounds.high.y)
    met = masks.bitmask_x32(k => (@low_ys[k] <= high) & (low <= @high_ys[k])) & sloping
    prove patch.start == share.end_of(turn) and patch.end == share.end_of(turn + 1)
    for b, batch in share.batches_in(patch) {
      invariant has_grown_from(points, old points, share.batches)
      invariant has_all_outside(points, share.batches[..patch.start + b], @polygon)

      outside = @lanes_outside(batch, met, proof_only(patch.bounds))
      batch.push_corners(outside, edit points)
    }
  }
}

// Returns the kept lanes that may be outside, given the sloping edges that their ys could meet.
inline fn Fence.lanes_outside(self, batch: Batch, met: u32, bounds: ProofOnly<Bounds>) -> u32 {
  proved require every k in 0..lanes {
    if has_bit32(batch.kept, k) { bounds.hold(batch.at(k)) }
  }

  proved require every e in 0..sector_count {
    has_bit32(met, e)
      or @low_ys[e] >= @high_ys[e]
      or @low_ys[e] > bounds.high.y
      or @high_ys[e] < bounds.low.y
  }

  claim are_outside(result, batch, @polygon)

  var outside = batch.select(point => (point.y <= @low_y) | (point.y >= @high_y)), left = met
  while left != 0 {
    invariant every k in 0..lanes {
      if has_bit32(outside, k) { has_bit32(batch.kept, k) }
    }

    invariant every k in 0..lanes {
      if has_bit32(batch.kept, k) and not has_bit32(outside, k) {
        @low_y < batch.ys[k] < @high_y and every e in 0..sector_count {
          has_bit32(left, e)
            or not shuts_out(@polygon.ends(e).0, @polygon.ends(e).1, batch.corner(k))
        }
      }
    }

    proof lowest_lane(left)
    edge = @edges[left.trailing_zeros()]
    outside |= batch.select(point => edge.may_exclude(point.x, point.y))
    left &= left - 1
  }

  outside
}

// An outline has only kept points, and some corner of it is as far out as any kept point.
pub spec fn is_outline_of(outline: [Corner], shares: [Share]) -> Bool {
  are_kept_corners(outline, shares) and every share in shares { covers(outline, share.batches) }
}

pub spec fn are_kept_corners(corners: [Corner], shares: [Share]) -> Bool {
  every corner in corners { is_kept_corner(corner, shares) }
}

spec fn is_kept_corner(corner: Corner, shares: [Share]) -> Bool {
  any share in shares { has_corner(share.batches, corner) }
}

pub spec fn covers(outline: [Corner], batches: [Batch]) -> Bool {
  every batch in batches {
    every k in 0..lanes {
      if has_bit32(batch.kept, k) { is_covered(batch.corner(k), outline) }
    }
  }
}

// The list has only had some of the batches' kept points added.
pub spec fn has_grown_from(points: [Corner], before: [Corner], batches: [Batch]) -> Bool {
  before.is_prefix_of(points)
    and every i in before.size..points.size { has_corner(batches, points[i]) }
}
