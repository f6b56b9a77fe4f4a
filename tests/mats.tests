// A scale on a dark mat, which returns no readings.

import parcel { Counter, Point, calibrate_real, measure }
import ../demo/sensor { Block, Countertop, Mat, Sensor }
import ../demo/things { lifted, packet, plate }
import ./shop { class_for, noisy_scan, noisy_sensor }

const large = Block { length: 450.0, width: 400.0, height: 100.0 }
const round = Block { ..plate, length: 300.0, shape: :drum }

// A scan with more blocks gets other noise.
fn on_mat(blocks: [Block], seed: Int, dropouts: F64 = 0.0) -> List<Point> {
  seeing = Sensor { ..noisy_sensor(0.0), dropouts, seed: seed + blocks.size }
  seeing.scan(blocks, Countertop { mat: Mat { side: 440.0 } })
}

fn weighing(blocks: [Block], seed: Int) -> Counter {
  calibrate_real(on_mat(blocks, seed + 100), has_scale: true)
}

test "a carton in the scale's place gets no quote, and one on the scale does" {
  seed = each(0..6)
  counter = weighing([plate], seed)
  carton = Block { length: 200.0, width: 150.0, height: 70.0 }
  expect measure(on_mat([carton], seed), counter) fails :off_scale
  expect measure(on_mat([], seed), counter) fails :no_parcel

  expect class_for(on_mat([plate, lifted(packet)], seed), counter) == "Letter"
  expect class_for(on_mat([plate, lifted(packet)], seed, dropouts: 0.05), counter) == "Letter"
  expect class_for(on_mat([plate, lifted(large)], seed), counter) == "Parcel"
}

test "scattered lost readings refuse nothing, even if half are lost and the scale is nudged" {
  (seed, nudge) = (each(0..4), each(0.0, 7.0))
  blocks = [plate, lifted(packet)].map(block => Block { ..block, x: nudge, y: -nudge })
  expect class_for(on_mat(blocks, seed, dropouts: 0.5), weighing([plate], seed)) == "Letter"
}

test "nor does black tape, a black label, or a dark patch of the plate that calibration saw" {
  counter = weighing([plate], 1)
  scan = on_mat([plate, lifted(large)], 1)
  taped = scan.filter(p => p.z > 950 or min(p.x.abs(), p.y.abs()) > 24)
  labeled = scan.filter(p => max(p.x.abs(), p.y.abs()) > 110)
  expect class_for(taped, counter) == "Parcel" and class_for(labeled, counter) == "Parcel"

  patchy = [on_mat([plate], 1), on_mat([plate, lifted(packet)], 1)].map(frame => {
    frame.filter(p => p.x.abs() > 154 or not (100 < p.y.abs() < 145))
  })

  expect class_for(patchy[1], calibrate_real(patchy[0], has_scale: true)) == "Letter"
}

test "a carton that stands beside a round plate gets no quote" {
  seed = each(0..6)
  counter = weighing([round], seed)
  carton = Block { length: 200.0, width: 60.0, height: 70.0, y: 182.0 }
  expect measure(on_mat([round, carton], seed), counter) fails :off_scale
  expect class_for(on_mat([round, lifted(packet)], seed), counter) == "Letter"
}

test "nor does one in the corner of a mat that's no larger than that plate" {
  seeing = Sensor { ..noisy_sensor(0.0), seed: each(0..6) }
  snug = Countertop { mat: Mat { side: 316.0 } }
  counter = calibrate_real(seeing.scan([round], snug), has_scale: true)
  carton = Block { length: 30.0, width: 30.0, height: 70.0, x: 125.0, y: 125.0 }
  expect measure(seeing.scan([round, carton], snug), counter) fails :off_scale
}

test "with no mat, a dark strip from the plate's rim to its middle is still plate" {
  scans = [noisy_scan([plate], 1), noisy_scan([plate, lifted(packet)], 1)].map(scan => {
    scan.filter(p => (p.z - 950).abs() > 2 or p.x < -30 or p.y.abs() > 30)
  })

  expect class_for(scans[1], calibrate_real(scans[0], has_scale: true)) == "Letter"
}
