// Helpers for tables of classes that a carton only just misses.

import parcel { Counter, Limit, Point, ShippingClass, measure }
import ../demo/sensor { Block }

// A class for each limit, with the cheapest first.
pub fn priced_in_order(limits: [Limit]) -> List<ShippingClass> {
  List.filled_by(limits.size, i => ShippingClass {
    name: "{limits[i]}",
    price: i,
    limits: [limits[i]],
  })
}

// Each class but the last is less than a millimeter too small for the carton, on one side. The last
// has `room` above it, and more beside it.
pub fn expect_no_missed_maximum(scan: [Point], counter: Counter, carton: Block, room: Int = 12) {
  (length, width, height) =
    (whole_part(carton.length), whole_part(carton.width), whole_part(carton.height))
  limits: List<Limit> = [
    :max_longest_side(length),
    :max_sides(900, width, width),
    :max_sides(900, 900, height),
    :max_sides(length + 38 + room, width + 38 + room, height + room),
  ]

  classes = priced_in_order(limits)
  expect measure(scan, counter).quote(1, classes).class == classes[3]
}

fn whole_part(side: F64) -> Int { side.floor().to_int() else panic("it's finite") }
