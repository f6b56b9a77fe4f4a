// Sensors that have moved since they were calibrated.

import parcel { calibrate, measure }
import ../demo/sensor { Block, Sensor }
import ./shop { answer, overhead }

const carton = Block { length: 300.0, width: 200.0, height: 32.0 }

test "a sensor that's now higher or lower gets no quote" {
  moved = Sensor { ..overhead, raised: each(10.0, 2.0, -2.0) }
  expect measure(moved.scan([carton]), calibrate(overhead.scan([]))) fails :countertop_not_found
}

test "noise doesn't hide that a sensor has moved" {
  noisy = Sensor { ..overhead, noise: 3.0 }
  moved = Sensor { ..noisy, raised: 2.0, seed: 2 }
  expect measure(moved.scan([carton]), calibrate(noisy.scan([]))) fails :countertop_not_found
}

test "a sensor that has moved measures rightly once it's calibrated again" {
  moved = Sensor { ..overhead, raised: 10.0 }
  expect answer(moved.scan([carton]), calibrate(moved.scan([]))) == "32 mm high, Parcel"
}

test "a move of 1 mm is let through" {
  moved = Sensor { ..overhead, raised: each(1.0, -1.0) }
  expect measure(moved.scan([carton]), calibrate(overhead.scan([]))) succeeds
}

test "a thin envelope at one side of the view isn't taken for a move" {
  thin = Block { length: 229.0, width: 324.0, height: 4.0, x: 300.0 }
  expect measure(overhead.scan([carton, thin]), calibrate(overhead.scan([]))) succeeds
}

test "noise isn't taken for a move, even if there are too few readings to average it out" (
  seed: u32,
) {
  rough = Sensor { spacing: 20.0, noise: 11.0, seed }
  counter = calibrate(rough.scan([]), clearance: 12)
  expect measure(Sensor { ..rough, seed: Int(seed) + 1 }.scan([carton]), counter) succeeds
}
