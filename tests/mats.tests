// A scale on a dark mat, which returns no readings.

import parcel { Counter, calibrate_real, measure }
import ../demo/sensor { Block, Countertop, Mat, Sensor }
import ../demo/things { lifted, packet, plate }
import ./shop { class_for, noisy_sensor, scan_below }

const large = Block { length: 450.0, width: 400.0, height: 100.0 }
const round = Block { ..plate, length: 300.0, shape: :drum }
const dark = Countertop { mat: Mat { side: 440.0 } }

// Calibration gets other noise than the scans that follow.
fn calibrated_on_mat(seeing: Sensor, blocks: [Block]) -> Counter {
  earlier = Sensor { ..seeing, seed: seeing.seed + 100 }
  calibrate_real(scan_below(earlier, blocks, dark), has_scale: true)
}

test "on a mat, a carton in the scale's place gets no quote, and one on the scale does" {
  seeing = noisy_sensor(seed: each(0..6))
  counter = calibrated_on_mat(seeing, [plate])
  carton = Block { length: 200.0, width: 150.0, height: 70.0 }
  expect measure(scan_below(seeing, [carton], dark), counter) fails :off_scale
  expect measure(scan_below(seeing, [], dark), counter) fails :no_parcel

  lossy = Sensor { ..seeing, dropouts: 0.05 }
  expect class_for(scan_below(seeing, [plate, lifted(packet)], dark), counter) == "Letter"
  expect class_for(scan_below(lossy, [plate, lifted(packet)], dark), counter) == "Letter"
  expect class_for(scan_below(seeing, [plate, lifted(large)], dark), counter) == "Parcel"
}

test "scattered lost readings refuse nothing, even if half are lost and the scale is nudged" {
  (seeing, nudge) = (noisy_sensor(seed: each(0..4)), each(0.0, 7.0))
  lossy = Sensor { ..seeing, dropouts: 0.5 }
  blocks = [plate, lifted(packet)].map(block => Block { ..block, x: nudge, y: -nudge })
  expect class_for(scan_below(lossy, blocks, dark), calibrated_on_mat(seeing, [plate])) == "Letter"
}

test "black tape, a black label and a dark patch of plate that calibration saw don't stop a quote" {
  seeing = noisy_sensor()
  counter = calibrated_on_mat(seeing, [plate])
  scan = scan_below(seeing, [plate, lifted(large)], dark)
  taped = scan.filter(p => p.z > 950 or min(p.x.abs(), p.y.abs()) > 24)
  labeled = scan.filter(p => max(p.x.abs(), p.y.abs()) > 110)
  expect class_for(taped, counter) == "Parcel" and class_for(labeled, counter) == "Parcel"

  empty_scan = scan_below(seeing, [plate], dark)
  patchy = [empty_scan, scan_below(seeing, [plate, lifted(packet)], dark)].map(frame => {
    frame.filter(p => p.x.abs() > 154 or not (100 < p.y.abs() < 145))
  })

  expect class_for(patchy[1], calibrate_real(patchy[0], has_scale: true)) == "Letter"
}

test "a carton that stands on a mat beside a round plate gets no quote" {
  seeing = noisy_sensor(seed: each(0..6))
  counter = calibrated_on_mat(seeing, [round])
  carton = Block { length: 200.0, width: 60.0, height: 70.0, y: 182.0 }
  expect measure(scan_below(seeing, [round, carton], dark), counter) fails :off_scale
  expect class_for(scan_below(seeing, [round, lifted(packet)], dark), counter) == "Letter"
}

test "a carton in the corner of a mat that's no larger than a round plate gets no quote" {
  seeing = noisy_sensor(seed: each(0..6))
  snug = Countertop { mat: Mat { side: 316.0 } }
  counter = calibrate_real(seeing.scan([round], snug), has_scale: true)
  carton = Block { length: 30.0, width: 30.0, height: 70.0, x: 125.0, y: 125.0 }
  expect measure(seeing.scan([round, carton], snug), counter) fails :off_scale
}

test "with no mat, a dark strip from the plate's rim to its middle is still plate" {
  seeing = noisy_sensor()
  scans = [scan_below(seeing, [plate]), scan_below(seeing, [plate, lifted(packet)])].map(scan => {
    scan.filter(p => (p.z - 950).abs() > 2 or p.x < -30 or p.y.abs() > 30)
  })

  expect class_for(scans[1], calibrate_real(scans[0], has_scale: true)) == "Letter"
}
