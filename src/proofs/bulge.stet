part of bulge

spec fn is_cut(
  cut: Cut,
  shipment: Shipment,
  face: Face,
  classes: [ShippingClass],
  price: Int,
) -> Bool {
  cut.class < classes.size
    and classes[cut.class].price < price
    and 1 <= cut.side < side_at(shipment, face)
    and fits(classes[cut.class], pressed(shipment, face, cut.side))
}

// No longer side than the cut's reaches a class, and with no cut, none does.
spec fn is_shallowest(
  cut: Cut?,
  shipment: Shipment,
  face: Face,
  classes: [ShippingClass],
  price: Int,
) -> Bool {
  every side: Side {
    if reaches_class(shipment, face, side, classes, price) {
      cut is some(found) and side <= found.side
    }
  }
}

// Each way to reach a class through this face has at least `count` points sticking out.
spec fn leaves_out(
  count: Int,
  face: Face,
  box: UprightBox,
  points: [Point],
  shipment: Shipment,
  classes: [ShippingClass],
  price: Int,
) -> Bool {
  every side: Side {
    if reaches_class(shipment, face, side, classes, price) {
      count <= points.count(point => sticks_out(point, face, side, box, points))
    }
  }
}

proof fn deeper_leaves_more(
  count: Int,
  cut: Cut,
  face: Face,
  box: UprightBox,
  points: [Point],
  shipment: Shipment,
  classes: [ShippingClass],
  price: Int,
) {
  require is_shallowest(cut, shipment, face, classes, price)
  require count <= points.filter(point => sticks_out(point, face, cut.side, box, points)).size
  claim leaves_out(count, face, box, points, shipment, classes, price)

  prove every side: Side {
    if side <= cut.side {
      count <= points.count(point => sticks_out(point, face, side, box, points))
    }
  } by {
    more_stick_out(face, side, cut.side, box, points)
  }
}

spec fn longest_under(limit: Limit, s: Shipment, face: Face) -> Int {
  (across, up) = (s.side_margin, s.height_margin)
  match face {
    :top => limit.longest_beside(s.length + across, s.width + across, s.grams) - up
    :front | :back => limit.longest_beside(s.width + across, s.height + up, s.grams) - across
    :left | :right => limit.longest_beside(s.length + across, s.height + up, s.grams) - across
  }
}

proof fn met_is_under(limit: Limit, shipment: Shipment, face: Face) {
  claim every side: Side {
    (limit is :min_sides(_, _, _) or safely_meets(limit, pressed(shipment, face, side)))
      == (side <= longest_under(limit, shipment, face))
  } by {
    s = pressed(shipment, face, side)
    maximum_is_met(limit, s)
    longest_is_exact(
      limit,
      s.length + s.side_margin,
      s.width + s.side_margin,
      s.height + s.height_margin,
      s.grams,
    )
  }
}

// A longer side meets every minimum that a shorter one does.
proof fn longest_fits(class: ShippingClass, shipment: Shipment, face: Face, side: Side) {
  require every limit in class.limits { side <= longest_under(limit, shipment, face) }
  claim every shorter: Side {
    if shorter <= side and fits(class, pressed(shipment, face, shorter)) {
      fits(class, pressed(shipment, face, side))
    }
  } by {
    prove every limit in class.limits { safely_meets(limit, pressed(shipment, face, side)) } by {
      met_is_under(limit, shipment, face)
      prove safely_meets(limit, pressed(shipment, face, shorter))
    }
  }
}
