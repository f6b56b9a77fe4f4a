// A shop with a sensor that has a reading every 4 mm, and a table of two classes.

import parcel { Counter, Parcel, Point, ShippingClass, calibrate_real, measure }
import ../demo/sensor { Block, Countertop, Sensor }
import ../demo/things { scale }

pub const overhead = Sensor { spacing: 4.0 }

pub const classes: List<ShippingClass> = [
  ShippingClass { name: "Letter", price: 210, limits: [:max_sides(353, 250, 25)] },
  ShippingClass { name: "Parcel", price: 395, limits: [:max_sides(610, 460, 460)] },
]

// What the clerk is told.
pub fn answer(scan: [Point], counter: Counter, offered: [ShippingClass] = classes) -> Text {
  quote = measure(scan, counter).quote(100, offered)
  "{quote.box.height} mm high, {quote.class.name}"
}

// Its depths are off by up to 1 mm, and it's tilted by so many degrees.
pub fn noisy_sensor(tilt: F64 = 0.0, tilt_toward: F64 = 0.0, seed: Int = 1) -> Sensor {
  Sensor { ..overhead, noise: 1.0, tilt, tilt_toward, seed }
}

// The blocks are placed from the spot straight below the sensor. A scan with more blocks gets other
// noise.
pub fn scan_below(
  seeing: Sensor,
  blocks: [Block],
  countertop: Countertop = Countertop {},
) -> List<Point> {
  Sensor { ..seeing, seed: seeing.seed + blocks.size }.scan(blocks, countertop)
}

// The same, but they're placed from where the sensor's axis meets the countertop, so that they stay
// in view however it's tilted.
pub fn scan_on_axis(
  seeing: Sensor,
  blocks: [Block],
  countertop: Countertop = Countertop {},
) -> List<Point> {
  (x, y) = axis_of(seeing)
  placed = blocks.map(block => Block { ..block, x: block.x + x, y: block.y + y })
  scan_below(seeing, placed, countertop)
}

// Where a sensor's axis meets the countertop.
pub fn axis_of(seeing: Sensor) -> (F64, F64) {
  (x, y, _) = seeing.true_ray((0.0, 0.0))
  (x * F64(sensor.depth), y * F64(sensor.depth))
}

pub fn class_for(scan: [Point], counter: Counter) -> Text {
  measure(scan, counter).quote(100, classes).class.name
}

// A counter that's calibrated with these blocks on the sensor's axis as its scale.
pub fn with_scale(seeing: Sensor, blocks: [Block] = scale) -> Counter {
  calibrate_real(scan_on_axis(seeing, blocks), has_scale: true)
}

// The blocks as they're measured from exact readings that are 5 mm apart.
pub fn scanned(blocks: [Block]) -> Parcel {
  measure(Sensor { spacing: 5.0 }.scan(blocks), Counter(sensor.depth, sensor.view, 5))
}
