// A place that's marked for a tape dispenser. Things lie from the spot straight below the sensor.

import parcel { CalibrationError, Counter, MarkedPlace, Point, ScanError, calibrate_real, measure }
import random
import ../demo/sensor { Block, Sensor }
import ../demo/things { corner_place, dispenser, on_scale, packet, scale }
import ./shop { class_for, noisy_sensor, overhead, scan_below }

const known = Counter { ..Counter(sensor.depth, sensor.view, 4), marked_place: corner_place }

// Four readings in one spot are more than a speck.
fn spot(x: i16, y: i16, z: i16 = 990) -> List<Point> { List.filled(4, Point { x, y, z }) }

test "no reading in the place is retained, on its sides or at any height" {
  inside = spot(each(250, 300, 370), each(130, 200, 270), each(1, 500, 994))
  expect measure(inside, known) fails :no_parcel
  expect measure(inside + spot(0, 0), known).points() == spot(0, 0)
}

test "readings in the place don't keep one that strays out of it from being a speck" {
  scan = spot(250, 200) + spot(249, 200)[..3] + spot(0, 0)
  expect measure(scan, known).points() == spot(0, 0)
}

fn is_refused(x: i16, y: i16) -> Bool {
  _ = measure(spot(x, y), known) catch :touches_place { return true }
  false
}

// The edge band is 8 mm.
test is_refused {
  241, 200 => false
  242, 200 => true
  249, 200 => true
  378, 200 => true
  379, 200 => false
  300, 121 => false
  300, 122 => true
  300, 278 => true
  300, 279 => false
  242, 122 => true
  242, 121 => false
}

test "a packet that's too long for a letter can't hide its end in the place" {
  long = Block { length: 400.0, width: 100.0, height: 15.0, y: 200.0 }
  expect class_for(overhead.scan([long]), known) == "Parcel"
  expect measure(overhead.scan([Block { ..long, x: 120.0 }]), known) fails :touches_place
  expect "{ScanError.touches_place}".starts_with("keep the parcel clear of the marked place")
}

test ":touches_edge comes before :touches_place" {
  expect measure(spot(249, 200) + spot(-395, 0), known) fails :touches_edge
}

const carton = Block { length: 300.0, width: 200.0, height: 100.0 }

const level = noisy_sensor()
const tilted = noisy_sensor(3.0)

fn expect_carton_beside(others: [Block], counter: Counter) {
  scan = scan_below(level, others + [carton])
  box = measure(scan, counter).box
  expect (box.length - 300).abs() <= counter.side_margin
  expect (box.width - 200).abs() <= counter.side_margin
  expect (box.height - 100).abs() <= counter.height_margin
  expect class_for(scan, counter) == "Parcel"
}

test "the dispenser stops calibration only if its place isn't marked, and is no parcel" {
  expect calibrate_real(scan_below(level, [dispenser])) fails :not_empty_and_level
  counter = calibrate_real(scan_below(level, [dispenser]), marked_place: corner_place)
  expect_carton_beside([dispenser], counter)
  expect measure(scan_below(level, [dispenser]), counter) fails :no_parcel
}

test "the dispenser may be taken away, or swapped for a bottle" {
  counter = calibrate_real(scan_below(level, [dispenser]), marked_place: corner_place)
  bottle = Block { length: 40.0, width: 40.0, height: 150.0, x: 290.0, y: 180.0 }
  expect_carton_beside([], counter)
  expect_carton_beside([bottle], counter)
}

test "a marked place changes nothing for the scan's edge, or for a thing that's elsewhere" {
  counter = calibrate_real(scan_below(level, [dispenser]), marked_place: corner_place)
  expect measure(
    scan_below(level, [dispenser, Block { ..carton, x: -300.0 }]),
    counter,
  ) fails :touches_edge

  moved = Block { ..dispenser, x: -250.0, y: -190.0 }
  box = measure(scan_below(level, [moved, carton]), counter).box
  expect box.length > 400
    and box
      == measure(scan_below(level, [moved, carton]), calibrate_real(scan_below(level, []))).box
  expect calibrate_real(
    scan_below(level, [moved]),
    marked_place: corner_place,
  ) fails :not_empty_and_level
}

test "the dispenser may come after calibration, and the scan's order doesn't matter" {
  counter = calibrate_real(scan_below(level, []), marked_place: corner_place)
  scan = scan_below(level, [dispenser, Block { length: 324.0, width: 229.0, height: 18.0 }])
  var shuffled = copy scan, rng = random.new(1)
  rng.shuffle(edit shuffled)
  expect class_for(scan, counter) == "Letter" and class_for(shuffled, counter) == "Letter"
  expect measure(shuffled, counter).box == measure(scan, counter).box
}

const across_edge = MarkedPlace { min_x: 320, max_x: 450, min_y: 100, max_y: 350 }

test "a place may lie across the edge, whenever the dispenser is there" {
  at_edge = [Block { ..dispenser, x: 380.0 }]
  counter = calibrate_real(scan_below(level, at_edge[..each(0, 1)]), marked_place: across_edge)
  expect_carton_beside(at_edge[..each(0, 1)], counter)
}

test "a cut frame and a sensor that has moved are still refused" {
  counter = calibrate_real(scan_below(level, []), marked_place: each(corner_place, across_edge))
  frame = scan_below(level, [carton])
  expect measure(frame[..frame.size * 6 / 10], counter) fails :countertop_not_found
  expect measure(frame.filter(p => p.x < 300), counter) fails :countertop_not_found

  moved = Sensor { ..level, raised: each(2.0, -2.0) }
  expect measure(moved.scan([carton]), counter) fails :countertop_not_found
}

// It reaches beyond the view that's left by a place across the edge.
fn with_dark_mat(scan: [Point]) -> List<Point> {
  scan.filter(p => p.z < 990 or p.x.abs() > 350 or p.y.abs() > 80)
}

test "what's far beyond a view that's cut down is looked at only if a dark mat calls for it" {
  expect calibrate_real(scan_below(level, []), marked_place: corner_place).border?.looks_beyond
    == true
  expect calibrate_real(scan_below(level, []), marked_place: across_edge).border?.looks_beyond
    == false
  counter = calibrate_real(with_dark_mat(scan_below(level, [])), marked_place: across_edge)
  expect class_for(with_dark_mat(scan_below(level, [carton])), counter) == "Parcel"
}

test "a parcel elsewhere keeps its margins, however large the place and the thing are" {
  tilt = each(0.0, 3.0)
  (marked_place, thing) = each(
    (corner_place, dispenser),
    (across_edge, Block { ..dispenser, x: 380.0 }),
    (
      MarkedPlace { min_x: 180, max_x: 900, min_y: -900, max_y: 900 },
      Block { length: 400.0, width: 800.0, height: 150.0, x: 390.0, fall: -0.3 },
    ),
  )

  counter = calibrate_real(
    scan_below(noisy_sensor(tilt), [thing][..each(0, 1)]),
    marked_place: marked_place,
  )
  bare = calibrate_real(scan_below(noisy_sensor(tilt), []))
  expect counter.tilt.degrees() == tilt
  expect (counter.side_margin, counter.height_margin) == (bare.side_margin, bare.height_margin)
}

test "a thin pad in the place isn't taken for a tilt, for noise, or for a sensor that has moved" {
  side = MarkedPlace { min_x: 250, max_x: 450, min_y: -350, max_y: 350 }
  pad = Block { length: 180.0, width: 680.0, height: 5.0, x: 350.0 }
  counter = calibrate_real(overhead.scan([pad][..each(0, 1)]), marked_place: side)
  expect counter.tilt.is_level() and counter.noise_margin == 1
  expect_carton_beside([pad][..each(0, 1)], counter)
}

test "a thin pad in the place doesn't push the greatest tilt over the limit, or hide a worse one" {
  marked_place = MarkedPlace { min_x: 197, max_x: 339, min_y: -189, max_y: 10 }
  pad = Block { length: 64.0, width: 192.0, height: 5.9, x: 267.0, y: -89.0 }
  steep = Sensor { spacing: 7.9, tilt: 10.0, tilt_toward: 114.5 }
  counter = calibrate_real(steep.scan([pad]), marked_place: marked_place)
  expect counter.tilt.degrees() == 10.0
  expect calibrate_real(
    scan_below(noisy_sensor(12.0), [pad]),
    marked_place: marked_place,
  ) fails :too_tilted(120)
}

test "a thing that fills most of the scan isn't taken for the countertop, even if its top slopes" {
  (tilt, fall) = (each(0.0, 3.0), each(0.0, 0.1, -0.1, 0.3, -0.3))
  marked_place = MarkedPlace { min_x: -60, max_x: 900, min_y: -900, max_y: 900 }
  thing = Block { length: 520.0, width: 800.0, height: 120.0, x: 230.0, fall }
  counter = calibrate_real(scan_below(noisy_sensor(tilt), [thing]), marked_place: marked_place)
  expect counter.tilt.degrees() == tilt and counter.depth == 1000
}

test "a place that takes in the whole scan, or cuts it in two, leaves no view" {
  all = MarkedPlace { min_x: -32_768, max_x: 32_767, min_y: -32_768, max_y: 32_767 }
  strip = MarkedPlace { ..all, min_x: 0, max_x: 60 }
  expect calibrate_real(
    scan_below(level, []),
    marked_place: each(all, strip),
  ) fails :too_few_readings
}

const reader = Block { ..dispenser, height: 20.0 }

fn weighing(blocks: [Block], marked_place: MarkedPlace) -> Counter {
  calibrate_real(scan_below(tilted, blocks), has_scale: true, marked_place: marked_place)
}

test "what's in the place isn't beside the scale, and what's elsewhere is" {
  counter = weighing(scale + [dispenser], corner_place)
  scan = scan_below(tilted, on_scale([packet]) + [each(dispenser, reader)])
  expect 15 <= measure(scan, counter).box.height <= 17 and class_for(scan, counter) == "Letter"

  moved = Block { ..reader, x: -250.0, y: 0.0 }
  expect measure(scan_below(tilted, on_scale([packet]) + [moved]), counter) fails :off_scale
  expect measure(scan_below(tilted, scale + [each(dispenser, reader)]), counter) fails :no_parcel
}

test "a place may not overlap the plate or the keypad, cut across them, or lie within them" {
  marked_place = each(
    MarkedPlace { min_x: 100, max_x: 370, min_y: 100, max_y: 270 },
    MarkedPlace { min_x: 159, max_x: 370, min_y: 149, max_y: 270 },
    MarkedPlace { min_x: -120, max_x: 120, min_y: -280, max_y: -200 },
    MarkedPlace { min_x: 0, max_x: 60, min_y: -250, max_y: 250 },
    MarkedPlace { min_x: 2, max_x: 2, min_y: 2, max_y: 2 },
  )

  expect weighing(scale, marked_place) fails :place_overlaps_scale
  expect "{CalibrationError.place_overlaps_scale}" == "the marked place overlaps the scale"
}

test "a place with the dispenser in it may not overlap the scale, and one around it leaves none" {
  overlapping = MarkedPlace { min_x: 100, max_x: 370, min_y: 100, max_y: 270 }
  expect weighing(scale + [dispenser], overlapping) fails :place_overlaps_scale
  around = MarkedPlace { min_x: -200, max_x: 200, min_y: -240, max_y: 200 }
  expect weighing(scale, around) fails :no_scale
}

test "a place may come close to the scale, and so may what stands in it" {
  close = MarkedPlace { min_x: 168, max_x: 280, min_y: -80, max_y: 80 }
  blocks = [Block { ..dispenser, x: 200.0, y: 0.0, height: each(20.0, 50.0, 120.0) }]
  counter = weighing(scale + blocks[..each(0, 1)], close)
  expect class_for(scan_below(tilted, on_scale([packet]) + blocks), counter) == "Letter"
}

test "a thing that's half out of the place isn't taken for the scale" {
  expect weighing(
    scale + [Block { ..dispenser, x: 250.0 }],
    corner_place,
  ) fails :not_empty_and_level
}

test "the place still shows that the scale has gone, if the plate used to hide it" {
  tall = Block { length: 100.0, width: 100.0, height: 200.0, x: 200.0 }
  behind = MarkedPlace { min_x: 260, max_x: 350, min_y: -90, max_y: 90 }
  counter = weighing([tall], behind)

  // It hides all of the plate's place but what's seen against the marked one.
  in_its_place = Block { length: 70.0, width: 130.0, height: 220.0, x: 170.0 }
  expect measure(scan_below(tilted, [in_its_place]), counter) fails :off_scale
  expect measure(scan_below(tilted, [Block { ..reader, y: 0.0 }]), counter) fails :no_parcel
}
