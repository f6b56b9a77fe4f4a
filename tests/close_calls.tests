// Scans that come close to another answer, or that several refusals apply to.

import parcel { MarkedPlace, Point, ScanError, calibrate, calibrate_real, measure }
import ../demo/sensor { Block }
import ../demo/things { corner_place, lifted, packet, plate }
import ./shop { class_for, noisy_sensor, scan_below, with_scale }

// It lies toward the low side, if the sensor is tilted toward x.
const envelope = Block { length: 400.0, width: 230.0, height: 7.0, x: 170.0 }

fn losing(frame: [Point], is_lost: fn(Point) -> Bool) -> List<Point> {
  frame.map(point => if is_lost(point) { Point { x: 0, y: 0, z: 0 } } else { point })
}

test ":touches_edge and :countertop_not_found come before :too_thin" {
  seeing = noisy_sensor(0.5, seed: each(0..3))
  (counter, frame) = (calibrate(scan_below(seeing, [])), scan_below(seeing, [envelope]))
  expect measure(frame, counter) fails :too_thin
  expect "{ScanError.too_thin}".starts_with("the parcel is too thin to be seen whole on this slope")

  at_edge = Block { ..envelope, x: -250.0 }
  expect measure(scan_below(seeing, [at_edge]), counter) fails :touches_edge
  expect measure(losing(frame, point => point.y > 200), counter) fails :countertop_not_found
}

test "on a slope, an envelope is quoted if it's thicker or lies higher, but not for a lump" {
  seeing = noisy_sensor(0.5, seed: each(0..3))
  counter = calibrate(scan_below(seeing, []))
  lump = Block { ..envelope, length: 60.0, width: 60.0, height: 20.0 }
  expect measure(scan_below(seeing, [envelope, lump]), counter) fails :too_thin

  (thicker, higher) =
    (Block { ..envelope, height: 12.0 }, Block { ..packet, height: 8.0, x: -200.0 })
  expect class_for(scan_below(seeing, [thicker]), counter) == "Parcel"
  expect class_for(scan_below(seeing, [higher]), counter) == "Letter"
}

test "a thin envelope is quoted once calibration has leveled a slight tilt" {
  seeing = noisy_sensor(0.5, seed: each(0..3))
  counter = calibrate_real(scan_below(seeing, []))
  expect counter.tilt.degrees() == 0.5
  expect class_for(scan_below(seeing, [envelope]), counter) == "Parcel"
}

test "with no scale, a pen beside a parcel goes in its box" {
  seeing = noisy_sensor(seed: each(0..3))
  counter = calibrate_real(scan_below(seeing, []))
  flat = Block { length: 300.0, width: 200.0, height: 15.0 }
  expect class_for(scan_below(seeing, [flat]), counter) == "Letter"

  pen = Block { length: 140.0, width: 10.0, height: 10.0, x: 270.0 }
  scan = scan_below(seeing, [flat, pen])
  expect 480 <= measure(scan, counter).box.length <= 490
  expect class_for(scan, counter) == "Parcel"
}

test "a packet that's left on the scale at calibration is taken for the plate" {
  expect with_scale(noisy_sensor(seed: each(0..3)), [plate, lifted(packet)]).scale?.height == 65
}

test "a marked place along a side has to leave the scale clear of the view's edge" {
  seeing = noisy_sensor(seed: each(0..3))
  empty_scan = scan_below(seeing, [plate])
  close = MarkedPlace { min_x: 170, max_x: 600, min_y: -400, max_y: 400 }
  expect calibrate_real(empty_scan, has_scale: true, marked_place: close) fails :no_scale

  further = MarkedPlace { ..close, min_x: 220 }
  counter = calibrate_real(empty_scan, has_scale: true, marked_place: further)
  expect counter.scale?.height == 50
  expect class_for(scan_below(seeing, [plate, lifted(packet)]), counter) == "Letter"
}

test ":touches_place comes before :countertop_not_found and :off_scale" {
  seeing = noisy_sensor(seed: each(0..3))
  counter = calibrate_real(scan_below(seeing, [plate]), has_scale: true, marked_place: corner_place)
  carton = Block { length: 100.0, width: 100.0, height: 70.0, x: 260.0 }
  expect measure(scan_below(seeing, [plate, carton]), counter) fails :off_scale

  frame = scan_below(seeing, [plate, Block { ..carton, y: 100.0 }])
  expect measure(frame, counter) fails :touches_place
  expect measure(losing(frame, point => point.y < -200), counter) fails :touches_place
}
