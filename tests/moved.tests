// Sensors that have moved since they were calibrated.

import parcel { calibrate, measure }
import ../demo/sensor { Block, Sensor }
import ./shop { answer, overhead }

const carton = Block { length: 300.0, width: 200.0, height: 32.0 }

test "a sensor that's now higher or lower gets no quote" {
  moved = Sensor { ..overhead, raised: each(10.0, 2.0, -2.0) }
  expect measure(moved.scan([carton]), calibrate(overhead.scan([]))) fails :countertop_not_found
}

test "noise doesn't hide that" {
  noisy = Sensor { ..overhead, noise: 3.0 }
  moved = Sensor { ..noisy, raised: 2.0, seed: 2 }
  expect measure(moved.scan([carton]), calibrate(noisy.scan([]))) fails :countertop_not_found
}

test "it measures rightly once it's calibrated again" {
  moved = Sensor { ..overhead, raised: 10.0 }
  expect answer(moved.scan([carton]), calibrate(moved.scan([]))) == "32 mm high, Parcel"
}
