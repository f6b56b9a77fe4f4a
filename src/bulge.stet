// Finds the part of a parcel that keeps it out of a cheaper class.

import ./classes { Limit, Shipment, ShippingClass, fits, longest_is_exact, maximum_is_met }
import ./classes { safely_meets }
import ./cloud { Cloud }
import ./faces { Face, FarEnds, Walls, beyond_sticks_out, is_fitted, more_stick_out, side_of }
import ./faces { something_sticks_out, sticks_out, wall_at }
import ./points { Point }
import ./upright { Side, UprightBox }

part proofs/bulge

// If `face` were pressed in by `depth` millimeters, the box would fit `class`. `points` are the
// retained points that would then stick out.
pub data Bulge { face: Face, depth: Int, class: ShippingClass, points: List<Point> }

// Returns the bulge with the fewest points, or none if no one face can bring the box into a class
// that costs less than `price`. If several tie, the first face wins. More than a quarter of the
// points isn't a bulge: that parcel is just too large.
pub fn find_bulge(
  cloud: Cloud,
  box: UprightBox,
  ends: FarEnds,
  shipment: Shipment,
  classes: [ShippingClass],
  price: Int,
) -> Bulge? {
  proved require is_fitted(box, ends, cloud.kept())
  proved require (shipment.length, shipment.width, shipment.height)
    == (box.length, box.width, box.height)
  claim if result is some(bulge) {
    classes.has(bulge.class) and bulge.class.price < price and is_enough(bulge, shipment)
  }

  claim if result is some(bulge) { lists_what_sticks_out(bulge, box, cloud.kept()) }
  claim is_smallest(result, box, cloud.kept(), shipment, classes, price)

  // Opposite faces shorten the same side.
  lower = shallowest_cut(shipment, :top, classes, price)
  shorter = shallowest_cut(shipment, :front, classes, price)
  narrower = shallowest_cut(shipment, :left, classes, price)
  prove every face: Face {
    is_shallowest(cut_for(face, lower, shorter, narrower), shipment, face, classes, price)
  }

  if lower is none and shorter is none and narrower is none { return none }

  var walls = Walls(box.heading)
  for done, face in Face.all {
    invariant walls.heading == box.heading and every other: Face {
      if Int(other) < done and cut_for(other, lower, shorter, narrower) is some(cut) {
        walls.wall(other) == wall_at(other, cut.side, box.heading, box, ends)
      }
    }

    if cut_for(face, lower, shorter, narrower) is some(cut) {
      walls.press(face, cut.side, box, ends)
    }
  }

  counts = walls.counts(cloud)
  var face = Face.top, fewest = Int.max_value()
  for done, other in Face.all {
    invariant fewest == Int.max_value()
      or (fewest == counts[Int(face)] and cut_for(face, lower, shorter, narrower) is not none)
    invariant every earlier: Face {
      if Int(earlier) < done and cut_for(earlier, lower, shorter, narrower) is not none {
        fewest <= counts[Int(earlier)]
      }
    }

    if cut_for(other, lower, shorter, narrower) is not none and counts[Int(other)] < fewest {
      (face, fewest) = (other, counts[Int(other)])
    }
  }

  prove every other: Face {
    leaves_out(fewest, other, box, cloud.kept(), shipment, classes, price)
  } by {
    if cut_for(other, lower, shorter, narrower) is some(least) {
      beyond_sticks_out(walls, other, least.side, box, ends, cloud.kept())
      deeper_leaves_more(fewest, least, other, box, cloud.kept(), shipment, classes, price)
    }
  }

  cut = try cut_for(face, lower, shorter, narrower)
  if fewest > cloud.size() / 4 { return none }

  proof beyond_sticks_out(walls, face, cut.side, box, ends, cloud.kept())
  proof something_sticks_out(face, cut.side, box, ends, cloud.kept())
  points = walls.points_beyond(face, cloud, fewest)
  Bulge { face, depth: side_at(shipment, face) - cut.side, class: classes[cut.class], points }
}

fn cut_for(face: Face, lower: Cut?, shorter: Cut?, narrower: Cut?) -> Cut? {
  match face {
    :top => lower
    :front | :back => shorter
    :left | :right => narrower
  }
}

// Whether pressing the bulge in leaves some of its side, and brings the box into its class.
pub spec fn is_enough(bulge: Bulge, shipment: Shipment) -> Bool {
  (class, depth, s) = (bulge.class, bulge.depth, shipment)
  match bulge.face {
    :top => 1 <= depth < s.height and fits(class, Shipment { ..s, height: s.height - depth })
    :front | :back =>
      1 <= depth < s.length and fits(class, Shipment { ..s, length: s.length - depth })
    :left | :right => 1 <= depth < s.width and fits(class, Shipment { ..s, width: s.width - depth })
  }
}

// The bulge's points are just those that stick out. There's at least one, and they're no more than
// a quarter of the parcel's.
pub spec fn lists_what_sticks_out(bulge: Bulge, box: UprightBox, points: [Point]) -> Bool {
  side = side_of(box, bulge.face) - bulge.depth
  bulge.points == points.filter(point => sticks_out(point, bulge.face, side, box, points))
    and 1 <= bulge.points.size <= points.size / 4
}

// No way to reach a class under `price` by pressing in one face has fewer points sticking out, and
// none through the bulge's own face is shallower. With no bulge, each has more than a quarter.
pub spec fn is_smallest(
  bulge: Bulge?,
  box: UprightBox,
  points: [Point],
  shipment: Shipment,
  classes: [ShippingClass],
  price: Int,
) -> Bool {
  every face: Face {
    every side: Side {
      if reaches_class(shipment, face, side, classes, price) {
        count = points.count(point => sticks_out(point, face, side, box, points))
        if bulge is some(found) {
          found.points.size <= count
            and (found.face != face or found.depth <= side_at(shipment, face) - side)
        } else {
          count > points.size / 4
        }
      }
    }
  }
}

spec fn reaches_class(
  shipment: Shipment,
  face: Face,
  side: Side,
  classes: [ShippingClass],
  price: Int,
) -> Bool {
  1 <= side < side_at(shipment, face) and any class in classes {
    class.price < price and fits(class, pressed(shipment, face, side))
  }
}

// The side that gets shorter when this face is pressed in.
fn side_at(shipment: Shipment, face: Face) -> Side {
  match face {
    :top => shipment.height
    :front | :back => shipment.length
    :left | :right => shipment.width
  }
}

// The shipment with a face pressed in, until its side is `side` long.
fn pressed(shipment: Shipment, face: Face, side: Side) -> Shipment {
  match face {
    :top => Shipment { ..shipment, height: side }
    :front | :back => Shipment { ..shipment, length: side }
    :left | :right => Shipment { ..shipment, width: side }
  }
}

// With a face pressed in until its side is `side` long, the box fits the class at this position.
data Cut { side: Side, class: Size }

// If one cut reaches several classes, it's for the cheapest.
inline fn shallowest_cut(
  shipment: Shipment,
  face: Face,
  classes: [ShippingClass],
  price: Int,
) -> Cut? {
  claim if result is some(cut) { is_cut(cut, shipment, face, classes, price) }
  claim is_shallowest(result, shipment, face, classes, price)

  var best: Cut? = none
  for index, class in classes {
    // No shallower cut reaches any of the classes so far.
    invariant is_shallowest(best, shipment, face, classes[..index], price)

    if class.price >= price { continue }
    side = longest_within_maximums(shipment, face, class)
    if side < 1 { continue }
    if best is some(cut) and (cut.side, class.price) >= (side, classes[cut.class].price) {
      continue
    }

    // If this is below a minimum, so is anything shorter.
    if class.takes(pressed(shipment, face, side)) { best = Cut { side, class: index } }
  }

  best
}

// Returns the longest that a side can be left, up to 1 mm less than it is now.
inline fn longest_within_maximums(shipment: Shipment, face: Face, class: ShippingClass) -> Int {
  claim result < side_at(shipment, face)

  // If any shorter side fits the class, so does this one.
  claim every shorter: Side {
    if 1 <= shorter < side_at(shipment, face) and fits(class, pressed(shipment, face, shorter)) {
      shorter <= result and fits(class, pressed(shipment, face, result))
    }
  }

  (across, up) = (shipment.side_margin, shipment.height_margin)
  (one, other, margin) = match face {
    :top => (shipment.length + across, shipment.width + across, up)
    :front | :back => (shipment.width + across, shipment.height + up, across)
    :left | :right => (shipment.length + across, shipment.height + up, across)
  }

  var side = side_at(shipment, face) - 1
  for limit in class.limits {
    invariant every shorter: Side {
      if shorter < side_at(shipment, face) and fits(class, pressed(shipment, face, shorter)) {
        shorter <= side
      }
    }

    proof met_is_under(limit, shipment, face)
    side = min(side, limit.longest_beside(one, other, shipment.grams) - margin)
    if side < 1 { return side }
  }

  proof if side >= 1 { longest_fits(class, shipment, face, side) }
  side
}
