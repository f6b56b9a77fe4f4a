// The height margins that calibration gives a noisy sensor, or an uneven countertop.

import parcel { Counter, Point, ShippingClass, calibrate }
import ../demo/sensor { Block, Countertop, Hollow, Sensor }
import ./shop { answer, overhead }

const noisy = Sensor { ..overhead, noise: 3.0 }

fn envelope_seen_by(seeing: Sensor, height: F64) -> List<Point> {
  Sensor { ..seeing, seed: 2 }.scan([Block { length: 324.0, width: 229.0, height }])
}

test "a noisy sensor sells a letter as a letter, and a thicker envelope as a parcel" {
  counter = calibrate(noisy.scan([]))
  expect answer(envelope_seen_by(noisy, 20.0), counter) == "23 mm high, Letter"
  expect answer(envelope_seen_by(noisy, 26.0), counter) == "29 mm high, Parcel"
}

test "a sensor whose noise is bell-shaped sells a letter as a letter" {
  bell = Sensor { ..overhead, bell_noise: 1.0 }
  expect answer(envelope_seen_by(bell, 17.0), calibrate(bell.scan([]))).ends_with("Letter")
}

test "noise counts against a minimum height" {
  thick = ShippingClass { name: "Thick", price: 100, limits: [:min_sides(100, 100, 10)] }
  expect answer(envelope_seen_by(noisy, 9.0), calibrate(noisy.scan([])), shop.classes + [thick])
    == "12 mm high, Letter"
}

test "a slope counts against a maximum height" {
  sloping = Countertop { fall_x: 0.01 }
  packet = Block { length: 100.0, width: 100.0, height: 26.0, x: 320.0 }
  expect answer(overhead.scan([packet], sloping), calibrate(overhead.scan([], sloping)))
    == "23 mm high, Parcel"
}

test "a margin that's set by hand counts both ways" {
  counter = Counter {
    ..each(Counter(sensor.depth, sensor.view, 4), calibrate(overhead.scan([]))),
    height_margin: 6,
  }

  thick = ShippingClass { name: "Thick", price: 100, limits: [:min_sides(100, 100, 15)] }
  expect answer(envelope_seen_by(overhead, 20.0), counter, shop.classes + [thick])
    == "20 mm high, Parcel"
}

test "strays add nothing against a maximum, unless four lie together" {
  (strays, margin) = each((3, 2), (4, 5))
  var empty_scan = overhead.scan([])
  for i in 0..strays { empty_scan[74 * 201 + 99 + i % 2 + i / 2 * 201].z = 1004 }
  counter = calibrate(empty_scan)
  expect (counter.height_margin, counter.noise_margin) == (margin, 5)
}

test "a hollow of three readings by three counts, though rounding shifts them" {
  hollow = Hollow { x: 61.0, y: -29.0, side: 36.0, drop: 8.0 }
  empty_scan = Sensor { spacing: 10.0 }.scan([], Countertop { hollow })
  expect calibrate(empty_scan, clearance: 12).height_margin == 9
}
