// Like sensors.tests, these start from a sensor and what was really under it. Here it may be tilted
// any way, and its scans are taken as it gives them.

import parcel { calibrate_real, measure }
import random
import ../demo/sensor { Block, Countertop, Hollow, Sensor }
import ./answers { refusal }
import ./draws { any_carton, any_tilted_sensor, between, flaw }
import ./near_misses { expect_no_missed_maximum }
import ./shop { axis_of, scan_on_axis }

test "at any tilt, a carton gets no class whose maximum it misses, wherever it lies" (seed: u32) {
  var rng = random.new(seed)
  tilted = any_tilted_sensor(edit rng)
  (x, y) = (between(edit rng, -230.0, 230.0), between(edit rng, -140.0, 140.0))
  carton = Block { ..any_carton(edit rng, 120), x, y }

  // It may lie in a hollow that's too shallow to be sure of.
  (axis_x, axis_y) = axis_of(tilted)
  placed = Block { ..carton, x: x + axis_x, y: y + axis_y }
  hollow = Hollow { x: placed.x, y: placed.y, side: 180.0, drop: flaw(edit rng, 2.5).abs() }
  counter = calibrate_real(tilted.scan([], Countertop { hollow }), clearance: 7)
  scan = Sensor { ..tilted, seed }.scan([placed], Countertop { hollow })
  if refusal(scan, counter) == :touches_edge { return }
  expect_no_missed_maximum(scan, counter, carton)
}

test "any tilt is reported, and a parcel is refused at the edge but not in the middle" (seed: u32) {
  var rng = random.new(seed)
  tilted = any_tilted_sensor(edit rng)
  counter = calibrate_real(scan_on_axis(tilted, []))

  // With no noise, whole millimeters can hide a tenth of a degree: every depth may read the same,
  // or each row just a millimeter more than the last.
  hidden = if tilted.noise < 0.5 { 0.1 } else { 0.0 }
  expect (counter.tilt.degrees() - tilted.tilt).abs() < 0.08 + hidden

  carton = any_carton(edit rng, 200)
  expect measure(scan_on_axis(Sensor { ..tilted, dust: 0.001 }, [carton]), counter) succeeds

  (side, along) = (if rng.chance(0.5) { 1.0 } else { -1.0 }, between(edit rng, -1.0, 1.0))
  (x, y, _) = tilted.true_ray(
    if rng.chance(0.5) { (0.4 * side, 0.3 * along) } else { (0.4 * along, 0.3 * side) }
  )

  lid = F64(sensor.depth) - carton.height
  cut_off = tilted.scan([Block { ..carton, x: x * lid, y: y * lid }])
  expect measure(cut_off, counter) fails :touches_edge
}
