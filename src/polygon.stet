// A polygon just inside a cloud's outline, seen from above. A point inside it is never the furthest
// in any direction, so it can't decide the box.

import cpu/simd512
import ./upright { Heading, heading_scale }

part proofs/polygon

pub data Corner { x: i16, y: i16 }

// A corner as one number, which fits in a lane.
pub inline fn Corner.packed(self) -> u32 {
  claim Corner.unpacked(result) == self

  u32(u16.wrap(@x)) | (u32(u16.wrap(@y)) << 16)
}

pub inline fn Corner.unpacked(bits: u32) -> Corner {
  Corner { x: i16.wrap(bits), y: i16.wrap(bits >> 16) }
}

// The trial headings have a dx of `heading_scale`, and every dy from minus that up to it. That's a
// quarter turn, and a box's four sides carry them around the whole circle.
pub const trial_count = 2 * heading_scale

// The circle is cut into sectors, and the polygon has an edge for each.
pub const sector_count = 32
pub const sectors_per_side = sector_count / 4
pub const trials_per_sector = trial_count / sectors_per_side

pub type Sector = Int where 0 <= it < sector_count

type Directions { dxs: [i16; sector_count], dys: [i16; sector_count] }

// The direction in which each sector begins.
const starts = first_directions()

fn first_directions() -> Directions {
  var all = Directions { dxs: [0; sector_count], dys: [0; sector_count] }
  for sector in 0..sector_count {
    dx = i16(heading_scale)
    dy = i16(sector % sectors_per_side * trials_per_sector - heading_scale)
    (all.dxs[sector], all.dys[sector]) = match sector / sectors_per_side {
      0 => (dx, dy)
      1 => (-dy, dx)
      2 => (-dx, -dy)
      else => (dy, -dx)
    }
  }

  all
}

// Each corner is the furthest point in its sector's first direction, so they go counterclockwise.
// Several in a row may be the same. It starts out empty.
pub type Polygon {
  corners: [u32; sector_count] = [0; sector_count],
  positions: [i32; sector_count] = [i32.min_value(); sector_count],
}
  claim every k in 0..sector_count {
    if @positions[0] == i32.min_value() {
      @positions[k] == i32.min_value() and @corners[k] == 0
    } else {
      @positions[k] > i32.min_value()
    }
  }

pub inline fn Polygon.empty() -> Polygon { Polygon {} }

// How far a point is in the direction that a sector begins with.
pub inline fn position_in(sector: Sector, point: Corner) -> i32 {
  claim result > i32.min_value()

  i32(starts.dxs[sector]) * point.x + i32(starts.dys[sector]) * point.y
}

pub simd fn Polygon.of(points: [Corner]) -> Polygon {
  claim result.is_empty() == points.is_empty()
  claim points.is_empty() or every k in 0..sector_count { points.has(result.corner(k)) }
  claim every k in 0..sector_count {
    every point in points { position_in(k, point) <= position_in(k, result.corner(k)) }
  }

  simd512.enable()
  var corners = [u32(0); sector_count], positions = [i32.min_value(); sector_count]
  for done, point in points {
    // Each lane has the furthest point so far in its own direction.
    invariant every k in 0..sector_count {
      is_furthest(points[..done], k, corners[k], positions[k])
    }

    for k in 0..sector_count {
      invariant every j in 0..sector_count {
        is_furthest(points[..if j < k { done + 1 } else { done }], j, corners[j], positions[j])
      }

      position = position_in(k, point)
      corners[k] = if position > positions[k] { point.packed() } else { corners[k] }
      positions[k] = max(positions[k], position)
    }
  }

  Polygon { corners, positions }
}

pub inline fn Polygon.corner(self, sector: Sector) -> Corner { Corner.unpacked(@corners[sector]) }

pub inline fn Polygon.is_empty(self) -> Bool { @positions[0] == i32.min_value() }

// Makes this the polygon of both sets of points.
pub inline fn Polygon.merge(edit self, other: Polygon) {
  claim @is_empty() == ((old self).is_empty() and other.is_empty())
  claim @is_empty() or every k in 0..sector_count {
    (not (old self).is_empty() and @corner(k) == (old self).corner(k))
      or (not other.is_empty() and @corner(k) == other.corner(k))
  }

  for k in 0..sector_count {
    invariant every j in 0..sector_count {
      if j < k and other.positions[j] > (old @positions)[j] {
        @corners[j] == other.corners[j] and @positions[j] == other.positions[j]
      } else {
        @corners[j] == (old @corners)[j] and @positions[j] == (old @positions)[j]
      }
    }

    @corners[k] = if other.positions[k] > @positions[k] { other.corners[k] } else { @corners[k] }
    @positions[k] = max(@positions[k], other.positions[k])
  }
}

pub inline fn Polygon.ends(self, sector: Sector) -> (Corner, Corner) {
  (@corner(sector), @corner((sector + 1) % sector_count))
}

// Whether a point is to the right of the line from one corner to another.
pub spec fn is_beyond(from: Corner, to: Corner, point: Corner) -> Bool {
  (to.y - from.y) * (point.x - from.x) > (to.x - from.x) * (point.y - from.y)
}

// The polygon has corners on both sides of the point's y, and no edge at that y has it outside.
// This takes nothing for granted about the polygon's shape.
pub spec fn Polygon.surrounds(self, point: Corner) -> Bool {
  (any k in 0..sector_count { @corner(k).y < point.y })
    and (any k in 0..sector_count { @corner(k).y > point.y })
    and every k in 0..sector_count { not shuts_out(@ends(k).0, @ends(k).1, point) }
}

pub spec fn shuts_out(from: Corner, to: Corner, point: Corner) -> Bool {
  from.y != to.y
    and min(from.y, to.y) <= point.y <= max(from.y, to.y)
    and is_beyond(from, to, point)
}

// In every direction, one of the outline's corners is at least as far out as the point.
pub spec fn is_covered(point: Corner, outline: [Corner]) -> Bool {
  opaque

  every heading: Heading {
    any corner in outline {
      heading.along(corner.x, corner.y) >= heading.along(point.x, point.y)
    }
  }
}

// This keeps a dot product with any point within an i32.
const longest_normal = 16_384

type NormalPart = i16 where -longest_normal <= it <= longest_normal

// The line from one corner to the next, with a normal that points out of the polygon.
pub type Edge { normal_x: NormalPart, normal_y: NormalPart, limit: i32 }

pub inline fn Edge.new(from: Corner, to: Corner) -> Edge {
  claim result.is_from(from, to)

  var normal_x = Int(to.y) - from.y, normal_y = Int(from.x) - to.x, slack = 0
  if max(normal_x.abs(), normal_y.abs()) > longest_normal {
    // Each part of the normal loses less than 1, and no two points are 65,536 mm apart on an axis.
    (normal_x, normal_y, slack) = (normal_x >> 2, normal_y >> 2, 2 * 65_536)
  }

  limit = i32(normal_x * from.x + normal_y * from.y - slack)
  prove every point: Corner {
    if is_beyond(from, to, point) { normal_x * point.x + normal_y * point.y > limit }
  } by {
    if slack > 0 {
      rounding_is_small(to.y - from.y, from.x - to.x, point.x - from.x, point.y - from.y)
    }
  }

  Edge { normal_x: i16(normal_x), normal_y: i16(normal_y), limit }
}

pub spec fn Edge.is_from(self, from: Corner, to: Corner) -> Bool {
  every point: Corner {
    if is_beyond(from, to, point) { @may_exclude(point.x, point.y) }
  }
}

// It's true of every point beyond the edge. If the edge is over 16 meters long, it's true of some
// points just inside it too.
pub inline fn Edge.may_exclude(self, x: i16, y: i16) -> Bool {
  i32(@normal_x) * x + i32(@normal_y) * y > @limit
}
