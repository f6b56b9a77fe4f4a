// A simulated overhead sensor, for the demo, the benchmark and the tests. It hangs a meter above
// the countertop, and sees 800 by 600 mm of it.

import parcel { Point, View }
import random

pub const depth = 1000
pub const view = View { min_x: -400, max_x: 400, min_y: -300, max_y: 300 }

// A solid block on the countertop, with its middle at x and y. Blocks may overlap.
pub data Block {
  length: F64,
  width: F64,
  height: F64,
  x: F64 = 0.0,
  y: F64 = 0.0,
  degrees: F64 = 0.0,
}

pub data Sensor {
  // The millimeters between readings on the countertop.
  spacing: F64,
  // The most that a depth is off by.
  noise: F64 = 0.0,
  // The share of readings that hit dust, and the share that are lost.
  dust: F64 = 0.0,
  dropouts: F64 = 0.0,
  seed: Int = 1,
}

// Casts a ray for each reading, row by row.
pub fn Sensor.scan(self, blocks: [Block]) -> List<Point> {
  var rng = random.new(@seed), points = List<Point>()
  for row in 0..=whole(F64(view.max_y - view.min_y) / @spacing) {
    for column in 0..=whole(F64(view.max_x - view.min_x) / @spacing) {
      x = (F64(view.min_x) + F64(column) * @spacing) / F64(depth)
      y = (F64(view.min_y) + F64(row) * @spacing) / F64(depth)
      var z = F64(depth)
      for block in blocks { z = min(z, block.hit_depth(x, y) else z) }
      z += @noise * (2.0 * rng.float() - 1.0)
      if rng.chance(@dust) { z *= 0.2 + 0.7 * rng.float() }
      if rng.chance(@dropouts) { z = 0.0 }
      points.push(Point { x: i16(whole(x * z)), y: i16(whole(y * z)), z: i16(whole(z)) })
    }
  }

  points
}

// The depth at which a ray enters the block, if the ray moves by x and y for each unit of depth.
fn Block.hit_depth(self, x: F64, y: F64) -> F64? {
  (cos, sin) = (@degrees.to_radians().cos(), @degrees.to_radians().sin())
  along = depths_between(x * cos + y * sin, @x * cos + @y * sin, @length)
  across = depths_between(y * cos - x * sin, @y * cos - @x * sin, @width)
  enters = max(F64(depth) - @height, max(along.0, across.0))
  if enters <= min(along.1, across.1) { enters } else { none }
}

// The depths at which a ray is between two opposite walls. They're infinite if it's parallel to
// them.
fn depths_between(slope: F64, middle: F64, size: F64) -> (F64, F64) {
  (a, b) = ((middle - size / 2.0) / slope, (middle + size / 2.0) / slope)
  (min(a, b), max(a, b))
}

fn whole(number: F64) -> Int { number.round().to_int() else panic("the scene is finite") }
