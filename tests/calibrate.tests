import parcel { Counter, Distance, Point, Spacing, View, calibrate, measure }
import random
import ../demo/sensor { Block, Countertop, Hollow, Sensor }
import ./plain

const clean = Sensor { spacing: 10.0 }

fn expect_usual_settings(empty_scan: [Point], spacing: Spacing) {
  counter = calibrate(empty_scan)
  expect counter.border?.longest_gap == 10 * spacing
  expect Counter { ..counter, border: none }
    == Counter { ..Counter(sensor.depth, sensor.view, spacing), noise_margin: 1 }
}

test "a clean scan gives the sensor's own settings" { expect_usual_settings(clean.scan([]), 10) }

const dirty = Sensor { ..clean, noise: 3.0, dust: 0.002, dropouts: 0.05 }

// The settings are right, unless some of the dust is too crowded to be specks.
fn expect_settings_despite_dust(scan: [Point]) {
  if not plain.without_specks(scan.filter(p => 0 < p.z < 995), 33, 3).is_empty() {
    expect calibrate(scan) fails :not_empty_and_level
    return
  }

  counter = calibrate(scan)
  expect counter.depth == 1000 and counter.speck_reach == 33
  expect 399 <= counter.view.max_x <= 400 and -300 <= counter.view.min_y <= -299
}

test "noise, isolated dust and lost readings hardly move the settings" (seed: u32) {
  expect_settings_despite_dust(Sensor { ..dirty, seed }.scan([]))
}

test "three specks together are dust, and four are something on the counter" {
  scan = Sensor { ..dirty, seed: 196_309 }.scan([])
  expect calibrate(scan) succeeds

  with_a_fourth = scan + [Point { x: -28, y: 45, z: 285 }]
  expect calibrate(with_a_fourth) fails :not_empty_and_level
  expect_settings_despite_dust(with_a_fourth)
}

test "floor beside the counter has to be cropped, and the view then ends with the counter" {
  floor = Point { x: 600, y: 0, z: 2000 }
  scan = clean.scan([]).map(p => if p.x > 200 { Point { ..floor, y: 2 * p.y } } else { p })
  expect calibrate(scan) fails :not_empty_and_level
  counter = calibrate(scan.filter(p => p.z < 1100))
  expect counter.depth == 1000 and counter.view.max_x == 200

  overhanging = Block { length: 200.0, width: 100.0, height: 50.0, x: 150.0 }
  expect measure(clean.scan([overhanging]), counter) fails :touches_edge
}

test "a counter with something on it is refused" {
  length = each(50.0, 500.0)
  scan = clean.scan([Block { length, width: 300.0, height: 20.0 }])
  expect calibrate(scan) fails :not_empty_and_level
}

test "a parcel that hides most of the counter isn't taken for the countertop" {
  scan = clean.scan([Block { length: 700.0, width: 500.0, height: 20.0 }])
  expect calibrate(scan) fails :not_empty_and_level
}

test "a tilted sensor is refused" {
  scan = clean.scan([]).map(p => Point { ..p, z: p.z + p.x / 30 })
  expect calibrate(scan) fails :not_empty_and_level
}

test "a parcel that hangs out of the narrow end of a leveled scan is refused" {
  crooked = Sensor { spacing: 5.0, keystone: 10.0 }
  overhanging = Block { length: 500.0, width: 100.0, height: 20.0, x: 350.0, y: -40.0 }
  expect measure(crooked.scan([overhanging]), calibrate(crooked.scan([]))) fails :touches_edge
}

test "a view that's cut to fit a scan keeps most of it" {
  crooked = each(Sensor { ..clean, keystone: 10.0 }, Sensor { ..clean, roll: 3.0 })
  view = calibrate(crooked.scan([])).view
  expect view.max_x - view.min_x >= 750 and view.max_y - view.min_y >= 550
}

test "a stray reading doesn't widen the view by more than a spacing" {
  view = calibrate(clean.scan([]) + [Point { x: 700, y: 0, z: 1000 }]).view
  expect 400 <= view.max_x <= 412 and view == View { ..sensor.view, max_x: view.max_x }
}

test "a mat that returns no readings is in view, unless it lies across the edge" {
  expect calibrate(clean.scan([]).filter(p => p.x.abs() > 300 or p.y.abs() > 200)).view
    == sensor.view
  expect calibrate(clean.scan([]).filter(p => p.x < 300 or p.y.abs() > 200)).view.max_x <= 302
  expect calibrate(
    clean.scan([]).filter(p => p.x.abs() > 100 and p.y.abs() > 100)
  ) fails :too_few_readings
}

test "the spacing is that of the rows or the columns, whichever are further apart" {
  overhead = each(Sensor { spacing: 2.0, row_stretch: 5.0 }, Sensor { ..clean, row_stretch: 0.2 })
  expect_usual_settings(overhead.scan([]), 11)
}

test "the gaps across a mat aren't taken for the spacing" {
  // A third of the view has readings, so each has a square of 17 mm to itself.
  scan = clean.scan([]).filter(p => p.x.abs() > 320 or p.y.abs() > 240)
  expect_usual_settings(scan, 17)
}

test "a noisy sensor needs more clearance" {
  scan = Sensor { ..clean, noise: 9.0 }.scan([])
  expect calibrate(scan) fails :not_empty_and_level
  expect calibrate(scan, clearance: 12).clearance == 12
}

test "a scan that shows no area is refused" {
  lost = Point { x: 0, y: 0, z: 0 }
  expect calibrate([]) fails :too_few_readings
  expect calibrate([lost, lost]) fails :too_few_readings
  expect calibrate(clean.scan([]).filter(p => p.y == 0)) fails :too_few_readings
}

test "the scan that calibrated a counter has no parcel" (scan: List<Point>, clearance: u8) {
  counter = calibrate(scan, clearance) catch _ { return }
  expect measure(scan, counter) fails :no_parcel
}

fn expect_as_plain(scan: [Point], clearance: Distance) {
  expected = plain.calibrate(scan, clearance) catch problem {
    _ = calibrate(scan, clearance) catch e {
      expect e == problem
      return
    }

    expect false
    return
  }

  expect calibrate(scan, clearance) == expected
}

test "any points calibrate as in the plain version" (scan: List<Point>, clearance: Distance) {
  expect_as_plain(scan, clearance)
}

test "rough countertops at any depth match the plain version" (seed: u32) {
  var rng = random.new(seed)
  depth = rng.below(1 << rng.between(1, 15))
  (half, noise) = (1 << rng.below(15), rng.below(9))
  scan = List.filled_by(rng.below(150), _ => Point {
    x: i16(rng.between(-half, half)),
    y: i16(rng.between(-half, half)),
    z: i16(min(depth + rng.between(-noise, noise), 32_767)),
  })

  expect_as_plain(scan, rng.below(12))
}

test "crooked sensors match the plain version" (seed: u32) {
  var rng = random.new(seed)
  (keystone, roll) = (F64(rng.between(-20, 20)), F64(rng.between(-45, 45)))
  (row_stretch, dropouts) = (0.3 + 2.0 * rng.float(), 0.2 * rng.float())
  crooked = Sensor { spacing: 30.0, row_stretch, noise: 2.0, dropouts, keystone, roll, seed }
  expect_as_plain(crooked.scan([]), 5)
}

test "uneven countertops match the plain version" (seed: u32) {
  var rng = random.new(seed)
  (x, y, side) = (F64(rng.between(-400, 400)), F64(rng.between(-300, 300)), F64(rng.below(400)))
  hollow = Hollow { x, y, side, drop: F64(rng.between(-5, 5)) }
  countertop = Countertop { fall_x: F64(rng.below(3)) / 400.0, hollow }
  expect_as_plain(Sensor { spacing: 20.0, noise: F64(rng.below(5)), seed }.scan([], countertop), 12)
}
