// Wide, low things on the counter at calibration.

import parcel { MarkedPlace, calibrate, calibrate_real }
import random { Rng }
import ../demo/sensor { Block, Sensor }
import ../demo/things { packet, plate }
import ./draws { any_tilted_sensor, between, flaw }
import ./shop { axis_of, class_for, noisy_sensor, overhead, scan_below, scan_on_axis, with_scale }

test "a board over half of the counter has to be cleared away" {
  board = each(
    Block { length: 420.0, width: 600.0, height: 8.0, x: 200.0 },
    Block { length: 420.0, width: 600.0, height: 6.0, x: 200.0 },
    Block { length: 450.0, width: 650.0, height: 20.0, x: 180.0 },
  )

  expect calibrate_real(scan_below(noisy_sensor(seed: each(0..6)), [
    board,
  ])) fails :not_empty_and_level
}

test "a tray in the marked place changes neither the tilt nor the margin" {
  seeing = noisy_sensor(6.0, seed: each(0..16))
  marked_place = MarkedPlace { min_x: 180, max_x: 600, min_y: -400, max_y: 400 }
  tray = Block { length: 300.0, width: 700.0, height: 20.0, x: 350.0 }
  counter = calibrate_real(scan_below(seeing, [tray]), marked_place: marked_place)
  expect (counter.tilt.degrees(), counter.height_margin) == (6.0, 3)

  thicker = Block { ..packet, height: 18.0 }
  expect class_for(scan_below(seeing, [tray, thicker]), counter) == "Letter"
}

test "a tray in the marked place doesn't stop calibration" {
  marked_place = MarkedPlace { min_x: 120, max_x: 700, min_y: -400, max_y: 400 }
  tray = Block { length: 400.0, width: 700.0, height: 25.0, x: 340.0 }
  scan = Sensor { ..overhead, tilt: 9.0 }.scan([tray])
  expect calibrate_real(scan, marked_place: marked_place).tilt.degrees() == 9.0
}

// It's 2 mm or more thicker than the clearance, and often not much more.
fn any_thickness(edit rng: Rng) -> F64 { 7.0 + 60.0 * rng.float().powi(3) }

// It may lie across a side, a corner or the whole scan, but leaves some of the countertop in sight.
fn any_board(edit rng: Rng) -> Block {
  degrees = 90.0 * F64(rng.below(4)) + flaw(edit rng, 45.0)
  distance = between(edit rng, 0.0, 300.0)
  Block {
    length: between(edit rng, 100.0, 540.0),
    width: between(edit rng, 300.0, 1200.0),
    height: any_thickness(edit rng),
    x: distance * degrees.to_radians().cos(),
    y: distance * degrees.to_radians().sin(),
    degrees,
  }
}

// A board may still sway the tilt by a tenth or two, and at the limit that refusal comes first.
fn any_sensor(edit rng: Rng) -> Sensor {
  seeing = any_tilted_sensor(edit rng)
  Sensor { ..seeing, tilt: min(seeing.tilt, 9.7) }
}

test "any board has to be cleared away, wherever it lies and under any sensor" (seed: u32) {
  var rng = random.new(seed)
  (seeing, board) = (any_sensor(edit rng), any_board(edit rng))
  expect calibrate_real(scan_on_axis(seeing, [board])) fails :not_empty_and_level
  expect calibrate(Sensor { ..seeing, tilt: 0.0 }.scan([board])) fails :not_empty_and_level
}

test "a board that lies against a scale, or under it, has to be cleared away" (seed: u32) {
  var rng = random.new(seed)
  (height, x) = (between(edit rng, 7.0, 30.0), between(edit rng, 150.0, 450.0))
  board = Block { length: 600.0, width: 900.0, height, x }
  expect with_scale(any_sensor(edit rng), [plate, board]) fails :not_empty_and_level
}

test "any tray in a place along any side leaves the tilt and the margin as they are" (seed: u32) {
  var rng = random.new(seed)
  seeing = any_tilted_sensor(edit rng)
  (x, y) = axis_of(seeing)
  (is_along_x, way) = (rng.chance(0.5), if rng.chance(0.5) { 1.0 } else { -1.0 })
  start = (if is_along_x { x } else { y }) + way * between(edit rng, -60.0, 200.0)
  ends =
    [start, way * 900.0].map(end => i16(end.round().to_int() else panic("it's finite"))).sorted()
  middle = start + way * between(edit rng, 315.0, 360.0)
  tray = Block { length: 600.0, width: 1000.0, height: any_thickness(edit rng) }
  (marked_place, placed) = if is_along_x {
    (
      MarkedPlace { min_x: ends[0], max_x: ends[1], min_y: -900, max_y: 900 },
      Block { ..tray, x: middle, y },
    )
  } else {
    (
      MarkedPlace { min_x: -900, max_x: 900, min_y: ends[0], max_y: ends[1] },
      Block { ..tray, x, y: middle, degrees: 90.0 },
    )
  }

  // These scans have the same noise.
  bare = calibrate_real(seeing.scan([]), marked_place: marked_place) catch :too_tilted(101) {
    return
  }

  counter = calibrate_real(seeing.scan([placed]), marked_place: marked_place)
  expect (counter.tilt.tenths, counter.height_margin) == (bare.tilt.tenths, bare.height_margin)
}
