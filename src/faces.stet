// The faces of a box, and the points that stick out if one is pressed in.

import parallel
import cpu/simd512
import ./batches { Batch, Bounds, next_selected, points_in }
import ./cloud { Cloud }
import ./points { Point, lanes }
import ./shares { Share, by_share, by_share_next, order_is_ignored }
import ./upright { Heading, Side, UprightBox, is_snug }

part proofs/faces

// A face of the box. Looking along its heading, the front is the far end of the length. The left is
// the far end of the width, a quarter turn from the front as y is from x.
pub type Face = top | front | back | left | right

pub const face_count = 5

// Whether one of a parcel's points would stick out of a face, if that were pressed in until its
// side was `side` long. That's so if it's too far from the countertop, or from another of the
// points.
pub spec fn sticks_out(
  point: Point,
  face: Face,
  side: Int,
  box: UprightBox,
  points: [Point],
) -> Bool {
  if face is :top { return box.base - point.z > side }
  any other in points {
    is_longer(
      outward(point, face, box.heading) - outward(other, face, box.heading),
      side,
      box.heading,
    )
  }
}

// The side that gets shorter when this face is pressed in.
pub spec fn side_of(box: UprightBox, face: Face) -> Int {
  match face {
    :top => box.height
    :front | :back => box.length
    :left | :right => box.width
  }
}

// A point's position toward one of the four upright faces.
spec fn outward(point: Point, face: Face, heading: Heading) -> Int {
  match face {
    :top => 0
    :front => heading.along(point.x, point.y)
    :back => -Int(heading.along(point.x, point.y))
    :left => heading.across(point.x, point.y)
    :right => -Int(heading.across(point.x, point.y))
  }
}

spec fn is_longer(offset: Int, side: Int, heading: Heading) -> Bool {
  offset > 0 and offset * offset > side * side * heading.length_squared()
}

// How far a parcel reaches along and across its heading. The box says where it starts.
pub data FarEnds { along: i32, across: i32 }

pub simd fn FarEnds.of(outline: [Point], heading: Heading) -> FarEnds {
  claim if outline.size > 0 { result.are_of(outline, heading) }

  var along = i32.min_value(), across = i32.min_value()
  for done, point in outline {
    invariant if done == 0 {
      along == i32.min_value() and across == i32.min_value()
    } else {
      FarEnds { along, across }.are_of(outline[..done], heading)
    }

    along = max(along, heading.along(point.x, point.y))
    across = max(across, heading.across(point.x, point.y))
  }

  FarEnds { along, across }
}

pub spec fn FarEnds.are_of(self, points: [Point], heading: Heading) -> Bool {
  (every point in points {
    heading.along(point.x, point.y) <= @along and heading.across(point.x, point.y) <= @across
  })
    and (any point in points { heading.along(point.x, point.y) == @along })
    and any point in points { heading.across(point.x, point.y) == @across }
}

// The box and the far ends are those of these points.
pub spec fn is_fitted(box: UprightBox, ends: FarEnds, points: [Point]) -> Bool {
  is_snug(box, points)
    and ends.are_of(points, box.heading)
    and every point in points { box.contains(point) and point.z > 0 }
}

// Where each face has been pressed to: the top as a depth, and the others as positions along or
// across the heading. At first nothing sticks out of any.
pub type Walls {
  pub readonly heading: Heading,
  top: i16 = i16.min_value(),
  front: i32 = i32.max_value(),
  back: i32 = i32.min_value(),
  left: i32 = i32.max_value(),
  right: i32 = i32.min_value(),
}

pub fn Walls.new(heading: Heading) -> Walls { Walls { heading } }

// Presses a face in until it's `side` millimeters from the parcel's opposite end.
pub fn Walls.press(edit self, face: Face, side: Side, box: UprightBox, ends: FarEnds) {
  proved require are_in_range(box, ends) and (face is not :top or side <= box.base)
  claim @heading == old @heading
  claim every other: Face {
    @wall(other)
      == if other == face {
        wall_at(face, side, @heading, box, ends)
      } else {
        (old self).wall(other)
      }
  }

  span = span_of(side, @heading)
  match face {
    :top => @top = i16(box.base - side)
    :front => @front = box.start_along + span
    :back => @back = ends.along - span
    :left => @left = box.start_across + span
    :right => @right = ends.across - span
  }
}

// The largest offset along or across a heading that's within `side` millimeters.
fn span_of(side: Side, heading: Heading) -> i32 {
  claim 0 <= result <= 1 << 27
  claim every offset: Int { (offset > result) == is_longer(offset, side, heading) }

  i32((side * side * heading.length_squared()).isqrt())
}

pub spec fn Walls.wall(self, face: Face) -> Int {
  match face {
    :top => @top
    :front => @front
    :back => @back
    :left => @left
    :right => @right
  }
}

pub spec fn wall_at(
  face: Face,
  side: Side,
  heading: Heading,
  box: UprightBox,
  ends: FarEnds,
) -> Int {
  match face {
    :top => box.base - side
    :front => box.start_along + span_of(side, heading)
    :back => ends.along - span_of(side, heading)
    :left => box.start_across + span_of(side, heading)
    :right => ends.across - span_of(side, heading)
  }
}

inline fn Walls.is_beyond(self, face: Face, point: Point) -> Bool {
  (dx, dy) = (i16(@heading.dx), i16(@heading.dy))
  match face {
    :top => point.z < @top
    :front => position(point, dx, dy) > @front
    :back => position(point, dx, dy) < @back
    :left => position(point, -dy, dx) > @left
    :right => position(point, -dy, dx) < @right
  }
}

// This is a Heading's `along` or `across`, in the form that takes one vector instruction.
inline fn position(point: Point, dx: i16, dy: i16) -> i32 { i32(dx) * point.x + i32(dy) * point.y }

// Counts the points that stick out of each face, in the order of `Face.all`.
pub fn Walls.counts(self, cloud: Cloud) -> [Size; face_count] {
  claim every face: Face { result[Int(face)] == @beyond(face, cloud.kept()).size }

  by_core = parallel.map(cloud.shares, share => @counts_in(share))
  var total: [Size; face_count] = [0; face_count]
  for number, counts in by_core {
    invariant every face: Face {
      total[Int(face)] == @beyond(face, by_share(cloud.shares[..number], :kept)).size
    }

    invariant every face in 0..face_count { total[face] <= number << 53 }

    proof by_share_next(cloud.shares, number, :kept)
    spec before = total
    for face in 0..face_count {
      invariant every other in 0..face_count {
        total[other] == before[other] + if other < face { counts[other] } else { 0 }
      }

      total[face] += counts[face]
    }
  }

  prove every face: Face { total[Int(face)] == @beyond(face, cloud.kept()).size } by {
    order_is_ignored(cloud.shares, :kept, point => @is_beyond(face, point))
  }

  total
}

pub spec fn Walls.beyond(self, face: Face, points: [Point]) -> [Point] {
  points.filter(point => @is_beyond(face, point))
}

simd fn Walls.counts_in(self, share: Share) -> [Int; face_count] {
  claim every face: Face {
    result[Int(face)] == @beyond(face, points_in(share.batches, :kept)).size
  }

  claim every count in result { 0 <= count <= 1 << 53 }

  simd512.enable()
  var top = 0, front = 0, back = 0, left = 0, right = 0
  for b in 0..share.batches.size {
    spec done = points_in(share.batches[..b], :kept)

    invariant top == @beyond(:top, done).size and 0 <= top <= b * lanes
    invariant front == @beyond(:front, done).size and 0 <= front <= b * lanes
    invariant back == @beyond(:back, done).size and 0 <= back <= b * lanes
    invariant left == @beyond(:left, done).size and 0 <= left <= b * lanes
    invariant right == @beyond(:right, done).size and 0 <= right <= b * lanes

    top += @count_in(:top, share.batches, b)
    front += @count_in(:front, share.batches, b)
    back += @count_in(:back, share.batches, b)
    left += @count_in(:left, share.batches, b)
    right += @count_in(:right, share.batches, b)
  }

  [top, front, back, left, right]
}

inline fn Walls.count_in(self, face: Face, batches: [Batch], b: Int) -> Int {
  require 0 <= b < batches.size
  claim 0 <= result <= lanes
  claim result
    == @beyond(face, points_in(batches[..b + 1], :kept)).size
      - @beyond(face, points_in(batches[..b], :kept)).size

  selected = batches[b].select(point => @is_beyond(face, point))
  proof next_selected(batches, b, selected, point => @is_beyond(face, point))
  selected.count_ones()
}

// Returns the `count` points that stick out of a face, in the scan's order.
pub simd fn Walls.points_beyond(self, face: Face, cloud: Cloud, count: Size) -> List<Point> {
  proved require count == @beyond(face, cloud.kept()).size
  claim result == @beyond(face, cloud.kept())

  simd512.enable()

  // Each face gets a copy of the loop, with no choice left in it.
  match face {
    :top => @gather(:top, cloud, count)
    :front => @gather(:front, cloud, count)
    :back => @gather(:back, cloud, count)
    :left => @gather(:left, cloud, count)
    :right => @gather(:right, cloud, count)
  }
}

inline fn Walls.gather(self, face: Face, cloud: Cloud, count: Size) -> List<Point> {
  proved require count == @beyond(face, cloud.kept()).size
  claim result == @beyond(face, cloud.kept())

  cloud.points_where(count, bounds => @may_cross(face, bounds), point => @is_beyond(face, point))
}

// A flat wall that any point is beyond has a corner of the bounds beyond it too.
inline fn Walls.may_cross(self, face: Face, bounds: Bounds) -> Bool {
  claim every point: Point {
    if bounds.hold(point) and @is_beyond(face, point) { result }
  }

  (low, high) = (bounds.low, bounds.high)
  @is_beyond(face, low)
    or @is_beyond(face, high)
    or @is_beyond(face, Point { ..low, x: high.x })
    or @is_beyond(face, Point { ..low, y: high.y })
}
