// The height margins that calibration gives a noisy sensor, or an uneven countertop.

import parcel { Point, ShippingClass, calibrate }
import ../demo/sensor { Block, Countertop, Sensor }
import ./shop { answer, overhead }

const noisy = Sensor { ..overhead, noise: 3.0 }

fn envelope_seen_by(seeing: Sensor, height: F64) -> List<Point> {
  Sensor { ..seeing, seed: 2 }.scan([Block { length: 324.0, width: 229.0, height }])
}

test "a noisy sensor sells a letter as a letter, and a thicker envelope as a parcel" {
  counter = calibrate(noisy.scan([]))
  expect answer(envelope_seen_by(noisy, 20.0), counter) == "23 mm high, Letter"
  expect answer(envelope_seen_by(noisy, 26.0), counter) == "29 mm high, Parcel"
}

test "so does one whose noise is bell-shaped" {
  bell = Sensor { ..overhead, bell_noise: 1.0 }
  expect answer(envelope_seen_by(bell, 17.0), calibrate(bell.scan([]))).ends_with("Letter")
}

test "noise still counts against a minimum" {
  thick = ShippingClass { name: "Thick", price: 100, limits: [:min_sides(100, 100, 10)] }
  expect answer(envelope_seen_by(noisy, 9.0), calibrate(noisy.scan([])), shop.classes + [thick])
    == "12 mm high, Letter"
}

test "a slope still counts against a maximum" {
  sloping = Countertop { fall_x: 0.01 }
  packet = Block { length: 100.0, width: 100.0, height: 26.0, x: 320.0 }
  expect answer(overhead.scan([packet], sloping), calibrate(overhead.scan([], sloping)))
    == "23 mm high, Parcel"
}
