// Like sensors.tests, these start from a sensor and what was really under it. Here it may be tilted
// any way, and its scans are taken as it gives them.

import parcel { Counter, Limit, Point, calibrate_real, measure }
import random { Rng }
import ../demo/sensor { Block, Countertop, Hollow, Sensor }
import ./answers { refusal }
import ./sensors { between, flaw, priced_in_order }
import ./shop { axis_of, scene }

// A slight tilt rounds a whole lid the same way, and a great one spreads the far readings.
pub fn any_tilted_sensor(edit rng: Rng) -> Sensor {
  Sensor {
    spacing: between(edit rng, 6.0, 12.0),
    noise: flaw(edit rng, 2.0).abs(),
    dropouts: flaw(edit rng, 0.05).abs(),
    tilt: match rng.below(3) {
      0 => between(edit rng, 0.0, 0.2)
      1 => 10.0
      else => between(edit rng, 0.0, 10.0)
    },
    tilt_toward: if rng.chance(0.5) { 45.0 * F64(rng.below(8)) } else { 360.0 * rng.float() },
    raised: flaw(edit rng, 0.5),
    seed: rng.below(1 << 32),
  }
}

// Its sides are just over whole millimeters, and it often lies along the rows.
pub fn any_carton(edit rng: Rng, longest: Int) -> Block {
  Block {
    length: F64(rng.between(100, longest)) + 0.01,
    width: F64(rng.between(70, 99)) + 0.01,
    height: F64(rng.between(12, 40)) + between(edit rng, 0.01, 0.9),
    degrees: if rng.chance(0.7) { 90.0 * F64(rng.below(2)) } else { 180.0 * rng.float() },
  }
}

fn whole_part(side: F64) -> Int { side.floor().to_int() else panic("it's finite") }

// Each class but the last is less than a millimeter too small for the carton, on one side. The last
// has `room` above it, and more beside it.
pub fn expect_no_missed_maximum(scan: [Point], counter: Counter, carton: Block, room: Int = 12) {
  (length, width, height) =
    (whole_part(carton.length), whole_part(carton.width), whole_part(carton.height))
  limits: List<Limit> = [
    :max_longest_side(length),
    :max_sides(900, width, width),
    :max_sides(900, 900, height),
    :max_sides(length + 38 + room, width + 38 + room, height + room),
  ]

  classes = priced_in_order(limits)
  expect measure(scan, counter).quote(1, classes).class == classes[3]
}

test "at any tilt, a carton gets no class whose maximum it misses, wherever it lies" (seed: u32) {
  var rng = random.new(seed)
  tilted = any_tilted_sensor(edit rng)
  (x, y) = (between(edit rng, -230.0, 230.0), between(edit rng, -140.0, 140.0))
  carton = Block { ..any_carton(edit rng, 120), x, y }

  // It may lie in a hollow that's too shallow to be sure of.
  (axis_x, axis_y) = axis_of(tilted)
  placed = Block { ..carton, x: x + axis_x, y: y + axis_y }
  hollow = Hollow { x: placed.x, y: placed.y, side: 180.0, drop: flaw(edit rng, 2.5).abs() }
  counter = calibrate_real(tilted.scan([], Countertop { hollow }), clearance: 7)
  scan = Sensor { ..tilted, seed }.scan([placed], Countertop { hollow })
  if refusal(scan, counter) == :touches_edge { return }
  expect_no_missed_maximum(scan, counter, carton)
}

test "at any tilt, that's reported, and a parcel is refused at the edge but not in the middle" (
  seed: u32,
) {
  var rng = random.new(seed)
  tilted = any_tilted_sensor(edit rng)
  counter = calibrate_real(scene(tilted, []))

  // With no noise, whole millimeters can hide a tenth of a degree: every depth may read the same,
  // or each row just a millimeter more than the last.
  hidden = if tilted.noise < 0.5 { 0.1 } else { 0.0 }
  expect (counter.tilt.degrees() - tilted.tilt).abs() < 0.08 + hidden

  carton = any_carton(edit rng, 200)
  expect measure(scene(Sensor { ..tilted, dust: 0.001 }, [carton]), counter) succeeds

  (side, along) = (if rng.chance(0.5) { 1.0 } else { -1.0 }, between(edit rng, -1.0, 1.0))
  (x, y, _) = tilted.true_ray(
    if rng.chance(0.5) { (0.4 * side, 0.3 * along) } else { (0.4 * along, 0.3 * side) }
  )

  lid = F64(sensor.depth) - carton.height
  cut_off = tilted.scan([Block { ..carton, x: x * lid, y: y * lid }])
  expect measure(cut_off, counter) fails :touches_edge
}
