// Cuts a cloud's thousands of points down to the few that may be furthest in some direction, seen
// from above. Any upright box that holds those holds them all.

import parallel
import cpu/simd512
import ./cloud { Cloud, Share }
import ./points { lanes }
import ./polygon { Corner, Edge, Polygon, sector_count }

// Returns kept points that include every corner of the cloud's convex hull. Some may come twice.
pub fn outline_of(cloud: Cloud) -> List<Corner> {
  var outline = List<Corner>()
  for share in cloud.shares {
    if share.inner is some(polygon) { outline.extend(polygon.corners) }
  }

  // A cloud has no polygon if each of its points was in doubt at first, and then it's small.
  if outline.is_empty() {
    return cloud.points().map(point => Corner { x: point.x, y: point.y })
  }

  polygon = Polygon.of(outline)
  outline.clear()
  var fence = Fence { walls: [], low_y: i16.max_value(), high_y: i16.min_value() }
  for sector in 0..sector_count {
    (from, to) = polygon.ends(sector)
    if from != to or outline.is_empty() { outline.push(from) }
    if from.y != to.y { fence.add(from, to) }
  }

  for part in parallel.map(cloud.shares, share => fence.points_outside(share)) {
    outline.extend(part)
  }

  outline
}

// A polygon, as its edges that aren't level. Strictly between its lowest and highest y, each y
// meets one on the left and one on the right, and only those two can shut a point out.
type Fence { walls: List<Wall>, low_y: i16, high_y: i16 }

data Wall { edge: Edge, low_y: i16, high_y: i16 }

fn Fence.add(edit self, from: Corner, to: Corner) {
  wall = Wall { edge: Edge(from, to), low_y: min(from.y, to.y), high_y: max(from.y, to.y) }
  (@low_y, @high_y) = (min(@low_y, wall.low_y), max(@high_y, wall.high_y))
  @walls.push(wall)
}

simd fn Fence.points_outside(self, share: Share) -> List<Corner> {
  simd512.enable()
  var points = List<Corner>(), edges = List<Edge>()
  points.reserve(4 * lanes)
  edges.reserve(sector_count)
  for patch in share.patches {
    if patch.bounds.is_empty() { continue }

    // A patch of a few rows meets only a few walls.
    edges.clear()
    for wall in @walls {
      if (wall.low_y <= patch.bounds.high.y) & (patch.bounds.low.y <= wall.high_y) {
        edges.push(wall.edge)
      }
    }

    for batch in share.batches_in(patch) {
      var outside = batch.select(point => (point.y <= @low_y) | (point.y >= @high_y))
      for edge in edges {
        outside |= batch.select(point => edge.may_exclude(point.x, point.y))
      }

      while outside != 0 {
        lane = outside.trailing_zeros()
        points.push(Corner { x: batch.xs[lane], y: batch.ys[lane] })
        outside &= outside - 1
      }
    }
  }

  points
}
