// A shop with a sensor that has a reading every 4 mm, and a table of two classes.

import parcel { Counter, Point, ShippingClass, measure }
import ../demo/sensor { Sensor }

pub const overhead = Sensor { spacing: 4.0 }

pub const classes: List<ShippingClass> = [
  ShippingClass { name: "Letter", price: 210, limits: [:max_sides(353, 250, 25)] },
  ShippingClass { name: "Parcel", price: 395, limits: [:max_sides(610, 460, 460)] },
]

// What the clerk is told.
pub fn answer(scan: [Point], counter: Counter, offered: [ShippingClass] = classes) -> Text {
  quote = measure(scan, counter).quote(100, offered)
  "{quote.box.height} mm high, {quote.class.name}"
}
