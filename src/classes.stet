// The shop's carrier tables, and the choice of a shipping class.

import ./counter { Distance }
import ./upright { Side }

part proofs/classes

// A row of a carrier's table. The price is in any unit, as long as all the classes share it.
pub data ShippingClass { name: Text, price: Size, limits: List<Limit> }

// The cubic centimeters that a carrier counts as a kilogram, which is often 5,000.
pub type Divisor = Int where it >= 1

// Lengths are in millimeters. A parcel that's exactly at a limit meets it, and it may be turned
// onto any face, so three sides can be given in any order.
pub type Limit =
  | max_grams(Size)
  | max_sides(Size, Size, Size)
  | min_sides(Size, Size, Size)
  | max_longest_side(Size)
  | max_longest_plus_shortest(Size)
  | max_sum_of_sides(Size)
  // The longest side, plus the way around the other two.
  | max_length_plus_girth(Size)
  | max_volumetric_grams(Size, Divisor)

// What's known of a parcel. Its true sides may differ from these by the margins, either way. The
// noise margin only counts downward, where it's the larger.
pub data Shipment {
  length: Side,
  width: Side,
  height: Side,
  side_margin: Distance,
  height_margin: Distance,
  noise_margin: Distance = 0,
  grams: Size,
}

// Returns the position of the cheapest class that fits. If prices tie, the first wins.
pub fn cheapest(classes: [ShippingClass], shipment: Shipment) -> Int? {
  claim (result is none) == every class in classes { not fits(class, shipment) }
  claim if result is some(chosen) {
    0 <= chosen < classes.size and fits(classes[chosen], shipment) and every class in classes {
      if fits(class, shipment) { classes[chosen].price <= class.price }
    }
  }

  var best: Int? = none
  for index, class in classes {
    is_cheaper = best is none or (best is some(other) and class.price < classes[other].price)
    if is_cheaper and class.takes(shipment) { best = index }
  }

  best
}

// A limit that keeps a parcel out of a class, and how far beyond it the parcel may be, in the
// limit's own unit.
pub data Miss { class_name: Text, limit: Limit, amount: Int }

// Lists the misses of the classes that cost less than `price`.
pub fn missed_limits(classes: [ShippingClass], price: Int, shipment: Shipment) -> List<Miss> {
  claim are_misses(result, classes, price, shipment)

  var misses = List<Miss>()
  for index, class in classes {
    invariant named(misses) == unmet_limits(classes[..index], price, shipment)
    invariant every miss in misses { miss.amount > 0 }

    if class.price >= price { continue }
    for done, limit in class.limits {
      invariant named(misses)
        == unmet_limits(classes[..index], price, shipment)
          + unmet(class.name, class.limits[..done], shipment)

      amount = limit.missed_by(shipment)
      if amount > 0 { misses.push(Miss { class_name: class.name, limit, amount }) }
    }
  }

  misses
}

// They name just the limits that aren't met in the classes under `price`, in the table's order.
pub spec fn are_misses(
  misses: [Miss],
  classes: [ShippingClass],
  price: Int,
  shipment: Shipment,
) -> Bool {
  named(misses) == unmet_limits(classes, price, shipment)
    and every miss in misses { miss.amount > 0 }
}

spec fn named(misses: [Miss]) -> [([u8], Limit)] {
  misses.map(miss => (miss.class_name.bytes, miss.limit))
}

spec fn unmet_limits(classes: [ShippingClass], price: Int, shipment: Shipment) -> [([u8], Limit)] {
  last = classes.last() else return []
  earlier = unmet_limits(classes[..classes.size - 1], price, shipment)
  if last.price < price { earlier + unmet(last.name, last.limits, shipment) } else { earlier }
}

spec fn unmet(name: [u8], limits: [Limit], shipment: Shipment) -> [([u8], Limit)] {
  limits.filter(limit => not safely_meets(limit, shipment)).map(limit => (name, limit))
}

internal fn ShippingClass.takes(self, shipment: Shipment) -> Bool {
  claim result == fits(self, shipment)

  @limits.all(limit => limit.missed_by(shipment) <= 0)
}

// How far a shipment may be beyond the limit, in the limit's own unit, or 0 or less if it meets it.
// For three sides, it's the worst of them.
internal inline fn Limit.missed_by(self, shipment: Shipment) -> Int {
  claim (result <= 0) == safely_meets(self, shipment)

  (across, up) = (shipment.side_margin, shipment.height_margin)
  most = descending(shipment.length + across, shipment.width + across, shipment.height + up)
  match self {
    :max_grams(grams) => shipment.grams - grams
    :max_sides(a, b, c) => overhang(most, descending(a, b, c))
    :min_sides(a, b, c) => {
      least = descending(
        max(shipment.length - across, 0),
        max(shipment.width - across, 0),
        max(shipment.height - max(up, shipment.noise_margin), 0),
      )

      overhang(descending(a, b, c), least)
    }
    :max_longest_side(size) => most.longest - size
    :max_longest_plus_shortest(size) => most.longest + most.shortest - size
    :max_sum_of_sides(size) => most.longest + most.middle + most.shortest - size
    :max_length_plus_girth(size) => most.longest + 2 * (most.middle + most.shortest) - size
    :max_volumetric_grams(grams, divisor) => {
      // Cubic centimeters to the kilogram are also cubic millimeters to the gram.
      volume = (shipment.length + across) * (shipment.width + across) * (shipment.height + up)
      volume.ceil_div(divisor) - grams
    }
  }
}

// The longest that one side may be under this limit, beside two others. It's less than 0 if none
// will do. All three include their margins, and a minimum size is left out of account.
internal inline fn Limit.longest_beside(self, one: Span, other: Span, grams: Size) -> Int {
  (long, short) = (max(one, other), min(one, other))
  match self {
    :max_grams(most) => if grams <= most { any_length } else { -1 }
    :max_sides(a, b, c) => {
      most = descending(a, b, c)
      if long > most.longest or short > most.middle { return -1 }
      if short > most.shortest { return most.shortest }
      if long > most.middle { most.middle } else { most.longest }
    }
    :min_sides(_, _, _) => any_length
    :max_longest_side(size) => if long <= size { size } else { -1 }
    :max_longest_plus_shortest(size) => size - (if long + short <= size { short } else { long })
    :max_sum_of_sides(size) => size - long - short
    :max_length_plus_girth(size) => {
      as_longest = size - 2 * (long + short)
      if as_longest >= long { as_longest } else { (size - long - 2 * short).floor_div(2) }
    }
    :max_volumetric_grams(most, divisor) => {
      volume = most.checked_mul(divisor) else return any_length
      if short == 0 { any_length } else { volume / (long * short) }
    }
  }
}

// A side with its margin.
internal type Span = Int where 0 <= it <= any_length

const any_length = 1 << 18

data Sides { longest: Size, middle: Size, shortest: Size }

fn descending(a: Size, b: Size, c: Size) -> Sides {
  (low, high) = (min(a, b), max(a, b))
  Sides { longest: max(high, c), middle: max(low, min(high, c)), shortest: min(low, c) }
}

fn overhang(inner: Sides, outer: Sides) -> Int {
  worst = max(inner.longest - outer.longest, inner.middle - outer.middle)
  max(worst, inner.shortest - outer.shortest)
}

// The rest says what fitting means, as a carrier would put it, with no sorting of sides.

pub spec fn fits(class: ShippingClass, shipment: Shipment) -> Bool {
  every limit in class.limits { safely_meets(limit, shipment) }
}

// The limit is met both by the largest parcel that the shipment might be, and by the smallest.
pub spec fn safely_meets(limit: Limit, s: Shipment) -> Bool {
  (across, up) = (s.side_margin, s.height_margin)
  meets(limit, s.length + across, s.width + across, s.height + up, s.grams)
    and meets(
      limit,
      max(s.length - across, 0),
      max(s.width - across, 0),
      max(s.height - max(up, s.noise_margin), 0),
      s.grams,
    )
}

// Whether a carrier would accept a parcel with sides of x, y and z, as far as this limit goes.
pub spec fn meets(limit: Limit, x: Int, y: Int, z: Int, grams: Int) -> Bool {
  longest = max(x, max(y, z))
  match limit {
    :max_grams(most) => grams <= most
    :max_sides(a, b, c) => goes_into(x, y, z, a, b, c)
    :min_sides(a, b, c) => goes_into(a, b, c, x, y, z)
    :max_longest_side(most) => x <= most and y <= most and z <= most
    :max_longest_plus_shortest(most) => longest + min(x, min(y, z)) <= most
    :max_sum_of_sides(most) => x + y + z <= most
    :max_length_plus_girth(most) => longest + 2 * (x + y + z - longest) <= most
    :max_volumetric_grams(most, divisor) => x * y * z <= most * divisor
  }
}

// Whether one of the six ways to turn a box of x, y and z puts it inside one of a, b and c.
pub spec fn goes_into(x: Int, y: Int, z: Int, a: Int, b: Int, c: Int) -> Bool {
  (x <= a and ((y <= b and z <= c) or (y <= c and z <= b)))
    or (x <= b and ((y <= a and z <= c) or (y <= c and z <= a)))
    or (x <= c and ((y <= a and z <= b) or (y <= b and z <= a)))
}

// Whatever its true sides are, within the margins, the carrier doesn't turn the parcel away.
pub proof fn never_turned_away(limit: Limit, shipment: Shipment, x: Int, y: Int, z: Int) {
  require safely_meets(limit, shipment)
  require x >= 0, (x - shipment.length).abs() <= shipment.side_margin
  require y >= 0, (y - shipment.width).abs() <= shipment.side_margin
  require z >= 0, z - shipment.height <= shipment.height_margin
  require shipment.height - z <= max(shipment.height_margin, shipment.noise_margin)
  claim meets(limit, x, y, z, shipment.grams)

  (across, up) = (shipment.side_margin, shipment.height_margin)
  volume_grows(x, y, z, shipment.length + across, shipment.width + across, shipment.height + up)
}

proof fn volume_grows(x: Int, y: Int, z: Int, a: Int, b: Int, c: Int) {
  require 0 <= x <= a, 0 <= y <= b, 0 <= z <= c
  claim x * y * z <= a * b * c
}
