// Numbers, sensors and things that are drawn at random, for the tests and the benchmarks.

import random { Rng }
import ../demo/sensor { Block, Countertop, Sensor }

pub fn between(edit rng: Rng, low: F64, high: F64) -> F64 { low + (high - low) * rng.float() }

// Half of the time it's 0, so that each flaw also comes up alone.
pub fn flaw(edit rng: Rng, most: F64) -> F64 {
  if rng.chance(0.5) { 0.0 } else { between(edit rng, -most, most) }
}

// A spot on one of the four sides of what a sensor would see if it were mounted true.
pub fn on_the_rim(edit rng: Rng) -> (F64, F64) {
  (side, along) = (if rng.chance(0.5) { 1.0 } else { -1.0 }, between(edit rng, -1.0, 1.0))
  if rng.chance(0.5) { (400.0 * side, 300.0 * along) } else { (400.0 * along, 300.0 * side) }
}

// It's off by no more than `most` anywhere that the sensor sees.
pub fn any_slope(edit rng: Rng, overhead: Sensor, most: F64) -> Countertop {
  (x, y) = (between(edit rng, -1.0, 1.0), between(edit rng, -1.0, 1.0))
  readings = Sensor { ..overhead, noise: 0.0 }.scan([])
  run = readings.map(p => (x * F64(p.x) + y * F64(p.y)).abs()).max() else panic("it has readings")
  Countertop { fall_x: most * x / run, fall_y: most * y / run }
}

// A slight tilt rounds a whole lid the same way, and a great one spreads the far readings.
pub fn any_tilted_sensor(edit rng: Rng) -> Sensor {
  Sensor {
    spacing: between(edit rng, 6.0, 12.0),
    noise: flaw(edit rng, 2.0).abs(),
    dropouts: flaw(edit rng, 0.05).abs(),
    tilt: match rng.below(3) {
      0 => between(edit rng, 0.0, 0.2)
      1 => 10.0
      else => between(edit rng, 0.0, 10.0)
    },
    tilt_toward: if rng.chance(0.5) { 45.0 * F64(rng.below(8)) } else { 360.0 * rng.float() },
    raised: flaw(edit rng, 0.5),
    seed: rng.below(1 << 32),
  }
}

// Its sides are just over whole millimeters, and it often lies along the rows.
pub fn any_carton(edit rng: Rng, longest: Int) -> Block {
  Block {
    length: F64(rng.between(100, longest)) + 0.01,
    width: F64(rng.between(70, 99)) + 0.01,
    height: F64(rng.between(12, 40)) + between(edit rng, 0.01, 0.9),
    degrees: if rng.chance(0.7) { 90.0 * F64(rng.below(2)) } else { 180.0 * rng.float() },
  }
}
