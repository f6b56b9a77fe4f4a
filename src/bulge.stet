// Finds the part of a parcel that keeps it out of a cheaper class.

import cpu/simd512
import ./classes { Shipment, ShippingClass, fits }
import ./cloud { Bounds, Cloud }
import ./points { Point, has_lane, lanes }
import ./upright { Side, UprightBox }

// A face of the box. Looking along its heading, the front is the far end of the length. The left is
// the far end of the width, a quarter turn from the front as y is from x.
pub type Face = top | front | back | left | right

// If `face` were pressed in by `depth` millimeters, the box would fit `class`. `points` are the
// retained points that would then stick out.
pub data Bulge { face: Face, depth: Int, class: ShippingClass, points: List<Point> }

// Returns the bulge with the fewest points, or none if no one face can bring the box into a class
// that costs less than `price`. If several tie, the first face wins. More than a quarter of the
// points isn't a bulge: that parcel is just too large.
pub fn find_bulge(
  cloud: Cloud,
  box: UprightBox,
  shipment: Shipment,
  classes: [ShippingClass],
  price: Int,
) -> Bulge? {
  claim if result is some(bulge) {
    classes.has(bulge.class) and bulge.class.price < price and is_enough(bulge, shipment)
  }

  var best: (Face, Cut, Beyond, Int)? = none
  for face in Face.all {
    cut = shallowest_cut(shipment, face, classes, price) else continue
    beyond = beyond_cut(cloud, box, face, cut.side)
    count = beyond.count(cloud)
    if best is some((_, _, _, fewest)) and fewest <= count { continue }
    best = (face, cut, beyond, count)
  }

  (face, cut, beyond, count) = try best
  if 4 * count > cloud.size() { return none }

  depth = side_at(shipment, face) - cut.side
  Bulge { face, depth, class: classes[cut.class], points: beyond.points(cloud, count) }
}

// Whether pressing the bulge in leaves some of its side, and brings the box into its class.
pub spec fn is_enough(bulge: Bulge, shipment: Shipment) -> Bool {
  (class, depth, s) = (bulge.class, bulge.depth, shipment)
  match bulge.face {
    :top => 1 <= depth < s.height and fits(class, Shipment { ..s, height: s.height - depth })
    :front | :back =>
      1 <= depth < s.length and fits(class, Shipment { ..s, length: s.length - depth })
    :left | :right => 1 <= depth < s.width and fits(class, Shipment { ..s, width: s.width - depth })
  }
}

// The side that gets shorter when this face is pressed in.
fn side_at(shipment: Shipment, face: Face) -> Side {
  match face {
    :top => shipment.height
    :front | :back => shipment.length
    :left | :right => shipment.width
  }
}

// The shipment with a face pressed in, until its side is `side` long.
fn pressed(shipment: Shipment, face: Face, side: Side) -> Shipment {
  match face {
    :top => Shipment { ..shipment, height: side }
    :front | :back => Shipment { ..shipment, length: side }
    :left | :right => Shipment { ..shipment, width: side }
  }
}

// With a face pressed in until its side is `side` long, the box fits the class at this position.
data Cut { side: Side, class: Size }

// If one cut reaches several classes, it's for the cheapest.
inline fn shallowest_cut(
  shipment: Shipment,
  face: Face,
  classes: [ShippingClass],
  price: Int,
) -> Cut? {
  claim if result is some(cut) { is_cut_into(cut, shipment, face, classes, price) }

  var best: Cut? = none
  for index, class in classes {
    invariant if best is some(cut) { is_cut_into(cut, shipment, face, classes, price) }

    if class.price >= price { continue }
    side = longest_within_maximums(shipment, face, class)
    if side < 1 { continue }
    if best is some(cut) and (cut.side, class.price) >= (side, classes[cut.class].price) {
      continue
    }

    // If this is below a minimum, so is anything shorter.
    if class.takes(pressed(shipment, face, side)) { best = Cut { side, class: index } }
  }

  best
}

spec fn is_cut_into(
  cut: Cut,
  shipment: Shipment,
  face: Face,
  classes: [ShippingClass],
  price: Int,
) -> Bool {
  cut.class < classes.size
    and classes[cut.class].price < price
    and 1 <= cut.side < side_at(shipment, face)
    and fits(classes[cut.class], pressed(shipment, face, cut.side))
}

// Returns the longest that a side can be left, up to 1 mm less than it is now.
inline fn longest_within_maximums(shipment: Shipment, face: Face, class: ShippingClass) -> Int {
  claim result < side_at(shipment, face)

  (across, up) = (shipment.side_margin, shipment.height_margin)
  (one, other, margin) = match face {
    :top => (shipment.length + across, shipment.width + across, up)
    :front | :back => (shipment.width + across, shipment.height + up, across)
    :left | :right => (shipment.length + across, shipment.height + up, across)
  }

  var side = side_at(shipment, face) - 1
  for limit in class.limits {
    side = min(side, limit.longest_beside(one, other, shipment.grams) - margin)
  }

  side
}

// The points whose dot product with (dx, dy, dz) is more than `limit`.
data Beyond { dx: Weight, dy: Weight, dz: Weight, limit: i32 }

type Weight = i32 where -512 <= it <= 512

// The points that are more than `side` millimeters from the parcel's opposite end.
fn beyond_cut(cloud: Cloud, box: UprightBox, face: Face, side: Side) -> Beyond {
  (dx, dy) = (i32(box.heading.dx), i32(box.heading.dy))
  outward = match face {
    :top => return Beyond { dx: 0, dy: 0, dz: -1, limit: i32(side - box.base) }
    :front => Beyond { dx, dy, dz: 0, limit: 0 }
    :back => Beyond { dx: -dx, dy: -dy, dz: 0, limit: 0 }
    :left => Beyond { dx: -dy, dy: dx, dz: 0, limit: 0 }
    :right => Beyond { dx: dy, dy: -dx, dz: 0, limit: 0 }
  }

  span = (side * side * box.heading.length_squared()).isqrt()
  Beyond { ..outward, limit: i32(outward.least_position(cloud) + span) }
}

inline fn Beyond.position(self, point: Point) -> i32 {
  @dx * point.x + @dy * point.y + @dz * point.z
}

inline fn Beyond.has(self, point: Point) -> Bool { @position(point) > @limit }

// It's false only if no point within the bounds is beyond the limit.
inline fn Beyond.meets(self, bounds: Bounds) -> Bool {
  @has(Point {
    x: if @dx > 0 { bounds.high.x } else { bounds.low.x },
    y: if @dy > 0 { bounds.high.y } else { bounds.low.y },
    z: if @dz > 0 { bounds.high.z } else { bounds.low.z },
  })
}

simd fn Beyond.least_position(self, cloud: Cloud) -> i32 {
  var least = i32.max_value()
  for share in cloud.shares {
    for batch in share.batches {
      for k in 0..lanes {
        least =
          min(least, if has_lane(batch.kept, k) { @position(batch.at(k)) } else { i32.max_value() })
      }
    }
  }

  least
}

simd fn Beyond.count(self, cloud: Cloud) -> Int {
  simd512.enable()
  var count = 0
  for share in cloud.shares {
    for patch in share.patches {
      if not @meets(patch.bounds) { continue }
      for batch in share.batches_in(patch) {
        count += batch.select(point => @has(point)).count_ones()
      }
    }
  }

  count
}

simd fn Beyond.points(self, cloud: Cloud, count: Int) -> List<Point> {
  simd512.enable()
  cloud.points_where(count, bounds => @meets(bounds), point => @has(point))
}
