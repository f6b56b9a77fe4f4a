// Cuts a cloud's thousands of points down to the few that may be furthest in some direction, seen
// from above. Any upright box that holds those holds them all.

import masks
import cpu/simd512
import ./polygon { Corner, Edge, Polygon, sector_count }
import ./shares { Share }

// Returns one share's part of the outline. Together, the parts have every corner of the convex hull
// of the kept points, and only kept points.
pub simd fn outline_in(shares: [Share], number: Size, take points: List<Corner>) -> List<Corner> {
  simd512.enable()
  var polygon = Polygon.empty()
  for share in shares { polygon.merge(share.inner) }

  // An empty polygon lets no point in. Any other may let its own corners in, so the first share
  // adds them.
  if number == 0 and not polygon.is_empty() {
    for sector in 0..sector_count {
      if points.last() != polygon.corner(sector) { points.push(polygon.corner(sector)) }
    }
  }

  Fence(polygon).add_points_outside(shares[number], edit points)
  points
}

// A polygon's edges, with the least and greatest y of each and of them all. Any y that's strictly
// within the polygon's meets an edge on the left and one on the right, and a point that's between
// those two is inside.
type Fence {
  edges: [Edge; sector_count],
  low_ys: [i16; sector_count],
  high_ys: [i16; sector_count],
  low_y: i16,
  high_y: i16,
}

inline fn Fence.new(polygon: Polygon) -> Fence {
  var low_ys = [i16(0); sector_count], high_ys = [i16(0); sector_count]
  var low_y = i16.max_value(), high_y = i16.min_value()
  var edges = [Edge(Corner { x: 0, y: 0 }, Corner { x: 0, y: 0 }); sector_count]
  for sector in 0..sector_count {
    (from, to) = polygon.ends(sector)
    (low_ys[sector], high_ys[sector]) = (min(from.y, to.y), max(from.y, to.y))
    (low_y, high_y) = (min(low_y, from.y), max(high_y, from.y))
    edges[sector] = Edge(from, to)
  }

  Fence { edges, low_ys, high_ys, low_y, high_y }
}

inline fn Fence.add_points_outside(self, share: Share, edit points: List<Corner>) {
  sloping = masks.bitmask_x32(k => @low_ys[k] < @high_ys[k])
  for patch in share.patches {
    // A patch of a few rows meets only a few edges.
    (low, high) = (patch.bounds.low.y, patch.bounds.high.y)
    met = masks.bitmask_x32(k => (@low_ys[k] <= high) & (low <= @high_ys[k])) & sloping
    for batch in share.batches_in(patch) {
      var outside = batch.select(point => (point.y <= @low_y) | (point.y >= @high_y)), left = met
      while left != 0 {
        edge = @edges[left.trailing_zeros()]
        outside |= batch.select(point => edge.may_exclude(point.x, point.y))
        left &= left - 1
      }

      while outside != 0 {
        points.push(batch.corner(outside.trailing_zeros()))
        outside &= outside - 1
      }
    }
  }
}
