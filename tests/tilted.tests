// A sensor that doesn't hang true, over a bare counter.

import parcel { CalibrationError, Point, calibrate, calibrate_real, measure }
import random
import ../demo/sensor { Block, Sensor }
import ./shop { class_for, noisy_sensor, overhead, scan_on_axis }

const carton = Block { length: 300.0, width: 200.0, height: 100.0 }
const envelope = Block { length: 324.0, width: 229.0, height: 18.0 }

test "calibration finds the tilt, and parcels measure as they are" {
  tilted = noisy_sensor(each(0.5, 3.0, 10.0), each(0.0, 90.0, 45.0))
  counter = calibrate_real(scan_on_axis(tilted, []))
  expect counter.tilt.degrees() == tilted.tilt

  found = measure(scan_on_axis(tilted, [carton]), counter)
  expect (found.box.length - 300).abs() <= counter.side_margin
  expect (found.box.width - 200).abs() <= counter.side_margin
  expect (found.box.height - 100).abs() <= counter.height_margin
  expect found.quote(100, shop.classes).class.name == "Parcel"
  expect class_for(scan_on_axis(tilted, [envelope]), counter) == "Letter"
  expect class_for(scan_on_axis(tilted, [Block { ..envelope, height: 26.0 }]), counter) == "Parcel"
}

test "a tilt of over 10.0 degrees is refused, and the text gives it" {
  (tilt, tenths) = each((10.1, 101), (12.0, 120), (40.0, 400))
  expect calibrate_real(
    scan_on_axis(noisy_sensor(tilt, each(0.0, 90.0, 45.0)), [])
  ) fails :too_tilted(tenths)
  expect "{CalibrationError.too_tilted(120)}"
    == "the sensor is tilted by 12.0 degrees, and 10.0 is the most"
}

test "with no tilt, both ways to calibrate agree" {
  (real, level) = (calibrate_real(overhead.scan([])), calibrate(overhead.scan([])))
  expect real == level

  scan = overhead.scan([carton])
  (found, expected) = (measure(scan, real), measure(scan, level))
  expect found.points() == expected.points() and found.box == expected.box
  expect found.quote(100, shop.classes) == expected.quote(100, shop.classes)
}

test "noise isn't taken for a tilt" {
  empty_scan = Sensor { ..overhead, noise: 3.0, dust: 0.001, dropouts: 0.05 }.scan([])
  expect calibrate_real(empty_scan) == calibrate(empty_scan)
}

test "under a tilted sensor, the edge, a knock and a cut frame are refused" {
  tilted = noisy_sensor(3.0)
  (counter, frame) = (calibrate_real(scan_on_axis(tilted, [])), scan_on_axis(tilted, [carton]))
  expect measure(scan_on_axis(tilted, []), counter) fails :no_parcel
  expect measure(scan_on_axis(tilted, [Block { ..carton, x: 300.0 }]), counter) fails :touches_edge
  expect measure(scan_on_axis(noisy_sensor(3.5), [carton]), counter) fails :countertop_not_found
  expect measure(frame[..frame.size * 6 / 10], counter) fails :countertop_not_found
}

test "a box's corners are from straight below the sensor" {
  tilted = noisy_sensor(10.0, 45.0)
  scan = tilted.scan([Block { ..carton, x: 150.0, y: 110.0 }])
  for (x, y) in measure(scan, calibrate_real(tilted.scan([]))).box.corners() {
    expect ((x - 150.0).abs() - 150.0).abs() < 5.0 and ((y - 110.0).abs() - 100.0).abs() < 5.0
  }
}

test "anything on the counter is refused, however large it is and wherever it lies" {
  thing = each(
    Block { length: 30.0, width: 30.0, height: 10.0 },
    Block { length: 700.0, width: 500.0, height: 20.0 },
    Block { ..carton, x: 350.0 },
  )

  expect calibrate_real(scan_on_axis(noisy_sensor(3.0), [thing])) fails :not_empty_and_level
}

test "a scan that shows no area is refused" {
  expect calibrate_real([]) fails :too_few_readings
  expect calibrate_real([Point { x: 0, y: 0, z: 0 }]) fails :too_few_readings
  expect calibrate_real(
    scan_on_axis(noisy_sensor(3.0), []).filter(p => p.y == 0)
  ) fails :too_few_readings
}

test "the order of the empty scan doesn't matter" (seed: u32) {
  var rng = random.new(seed)
  tilted = noisy_sensor(10.0 * rng.float(), 360.0 * rng.float())
  var empty_scan = Sensor { ..tilted, spacing: 15.0, dropouts: 0.05, seed }.scan([])
  counter = calibrate_real(empty_scan)
  rng.shuffle(edit empty_scan)
  expect calibrate_real(empty_scan) == counter
}

test "the scan that calibrated a counter has no parcel" (scan: List<Point>, clearance: u8) {
  counter = calibrate_real(scan, clearance) catch _ { return }
  expect measure(scan, counter) fails :no_parcel
}
