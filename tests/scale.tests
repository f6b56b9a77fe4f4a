// Calibrating a counter with a scale, and measuring what's on its plate.

import parcel { CalibrationError, Point, ShippingClass, calibrate_real, measure }
import random
import ../demo/sensor { Block, Sensor }
import ../demo/things { on_scale, packet, plate, scale }
import ./shop { axis_of, class_for, noisy_sensor, overhead, scan_on_axis, with_scale }

test "calibration reports the plate's height and middle" {
  tilted = noisy_sensor(each(0.0, 3.0))
  counter = with_scale(tilted)
  found = counter.scale else panic("it has one")
  expect counter.tilt.degrees() == tilted.tilt and found.height == 50
  expect (F64(found.middle.0) - axis_of(tilted).0).abs() <= 2.0 and found.middle.1.abs() <= 2
}

test "heights are from the plate, also if the scale is nudged or the scan is shuffled" {
  tilted = noisy_sensor(each(0.0, 3.0))
  counter = with_scale(tilted)
  nudge = each(0.0, 5.0)
  var scan =
    scan_on_axis(tilted, on_scale([packet]).map(block => Block { ..block, x: block.x + nudge }))
  if each(false, true) {
    var rng = random.new(1)
    rng.shuffle(edit scan)
  }

  expect 15 <= measure(scan, counter).box.height <= 17
  expect class_for(scan, counter) == "Letter"
}

test "a thicker packet is a parcel, a carton may hide the scale, and the empty scale is no parcel" {
  tilted = noisy_sensor(each(0.0, 3.0))
  counter = with_scale(tilted)
  expect class_for(scan_on_axis(tilted, on_scale([Block { ..packet, height: 26.0 }])), counter)
    == "Parcel"

  hiding = scan_on_axis(tilted, on_scale([Block { length: 450.0, width: 400.0, height: 100.0 }]))
  expect 100 <= measure(hiding, counter).box.height <= 102
  expect class_for(hiding, counter) == "Parcel"
  expect measure(scan_on_axis(Sensor { ..tilted, seed: 9 }, scale), counter) fails :no_parcel
}

test "a bulge's points turn back into readings of the lump" {
  tilted = noisy_sensor(each(0.0, 3.0))
  counter = with_scale(tilted)
  envelope = Block { length: 324.0, width: 229.0, height: 12.0 }
  scan =
    scan_on_axis(tilted, on_scale([envelope, Block { length: 40.0, width: 40.0, height: 32.0 }]))
  quote = measure(scan, counter).quote(100, shop.classes)
  bulge = quote.bulge else panic("it has a lump")
  expect quote.class.name == "Parcel" and bulge.face == :top and bulge.class.name == "Letter"

  lump = scan.filter(p => p.z < 932 and p.x.abs() < 30 and p.y.abs() < 30)
  for point in bulge.points.map(point => counter.tilt.unleveled(point)) {
    expect lump.any(p => [p.x - point.x, p.y - point.y, p.z - point.z].all(off => off.abs() <= 1))
  }
}

test "calibration refuses a scale that's missing, one that wasn't asked for, and anything else" {
  tilted = noisy_sensor(each(0.0, 3.0))
  expect with_scale(tilted, []) fails :no_scale
  expect "{CalibrationError.no_scale}".starts_with("the scan shows no scale")
  expect calibrate_real(scan_on_axis(tilted, scale)) fails :not_empty_and_level

  beside = Block { length: 100.0, width: 100.0, height: each(70.0, 50.0, 10.0), x: 260.0 }
  expect with_scale(tilted, scale + [beside]) fails :not_empty_and_level
}

test "calibration with a scale refuses a scan that shows the floor" {
  scan = overhead.scan(scale)
    .map(p => if p.x > 350 { Point { x: 2 * p.x, y: 2 * p.y, z: 2000 } } else { p })
  expect calibrate_real(scan, has_scale: true) fails :not_empty_and_level
}

test "a plate may be small, large, low, high, round, turned, off to a side or on a wider body" {
  blocks: List<Block> = each(
    [Block { length: 100.0, width: 100.0, height: 15.0 }],
    [Block { length: 100.0, width: 100.0, height: 200.0, x: 180.0, y: 90.0, degrees: 30.0 }],
    [Block { length: 640.0, width: 480.0, height: 40.0 }],
    [Block { ..plate, width: 320.0, shape: :drum }],
    [Block { ..plate, length: 120.0, width: 120.0 }, Block { ..plate, height: 41.0 }],
  )

  tilted = noisy_sensor(each(0.0, 3.0))
  expect F64(with_scale(tilted, blocks).scale?.height else 0) == blocks[0].height
}

test "the lowest plate is found, though each row of readings is rounded the same way" {
  tilted = Sensor {
    spacing: 5.625,
    tilt: 10.0,
    tilt_toward: 180.0,
    raised: F64(each(-5..5)) / 10.0,
  }

  expect with_scale(tilted, [Block { length: 158.0, width: 158.0, height: 15.0 }]) succeeds
}

test "a thing isn't a scale if it's too small, low or high, isn't flat on top, or is at the edge" {
  blocks: List<Block> = each(
    [Block { ..plate, width: 85.0 }],
    [Block { ..plate, height: 14.0 }],
    [Block { ..plate, height: 201.0 }],
    [Block { ..plate, fall: 0.06 }],
    [Block { length: 300.0, width: 120.0, height: 120.0, shape: :tube }],
    on_scale([Block { length: 25.0, width: 25.0, height: 20.0 }]),
    on_scale([Block { length: 60.0, width: 60.0, height: 20.0 }]),
    [Block { ..plate, x: 250.0 }],
  )

  expect with_scale(noisy_sensor(each(0.0, 3.0)), blocks) fails :no_scale
}

test "a sloping plate counts against a maximum, and against a minimum where a parcel overhangs" {
  sloping = Block { ..plate, fall: 0.025 }
  counter = with_scale(overhead, [sloping])
  at_low_end = Block { length: 60.0, width: 60.0, height: 26.0, x: 128.0, lift: 46.8, fall: 0.025 }
  expect shop.answer(overhead.scan([sloping, at_low_end]), counter) == "23 mm high, Parcel"

  long = Block { length: 600.0, width: 200.0, height: 29.5, lift: 50.0, fall: 0.025 }
  thick = ShippingClass { name: "Thick", price: 100, limits: [:min_sides(100, 100, 30)] }
  expect shop.answer(overhead.scan([sloping, long]), counter, shop.classes + [thick])
    == "37 mm high, Parcel"
}
