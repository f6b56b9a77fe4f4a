// A simulated overhead sensor, for the demo, the benchmark and the tests. It hangs a meter above
// the countertop, and sees 800 by 600 mm of it if it's mounted true.

import parcel { Point, View }
import random

pub const depth = 1000
pub const view = View { min_x: -400, max_x: 400, min_y: -300, max_y: 300 }

// What fills a block. A pillow is thickest in the middle, a tube lies along the length, and a drum
// stands on its end.
pub type Shape = cuboid | pillow | tube | drum

// A solid block on the countertop, with its middle at x and y. Blocks may overlap.
pub data Block {
  length: F64,
  width: F64,
  height: F64,
  x: F64 = 0.0,
  y: F64 = 0.0,
  degrees: F64 = 0.0,
  shape: Shape = :cuboid,
  // How high its bottom is, if it stands on something else.
  lift: F64 = 0.0,
  // How much deeper it is for each millimeter of x from its middle.
  fall: F64 = 0.0,
}

// How much deeper the countertop is for each millimeter of x and of y. What's on it goes with it.
pub data Countertop {
  fall_x: F64 = 0.0,
  fall_y: F64 = 0.0,
  hollow: Hollow? = none,
  mat: Mat? = none,
}

// A square of the countertop that returns no readings, with its middle at x and y.
pub data Mat { x: F64 = 0.0, y: F64 = 0.0, side: F64 }

fn Countertop.is_dark_at(self, x: F64, y: F64) -> Bool {
  @mat is some(mat) and max((x - mat.x).abs(), (y - mat.y).abs()) <= mat.side / 2.0
}

// A square that's deeper than the rest by `drop`, with its middle at x and y.
pub data Hollow { x: F64, y: F64, side: F64, drop: F64 }

fn Countertop.drop_at(self, x: F64, y: F64) -> F64 {
  fall = @fall_x * x + @fall_y * y
  hollow = @hollow else return fall
  is_inside = max((x - hollow.x).abs(), (y - hollow.y).abs()) <= hollow.side / 2.0
  if is_inside { fall + hollow.drop } else { fall }
}

pub data Sensor {
  // The millimeters between readings on the countertop.
  spacing: F64,
  // Its rows are this many spacings apart.
  row_stretch: F64 = 1.0,
  // The most that a depth is off by.
  noise: F64 = 0.0,
  // The standard deviation of bell-shaped noise, on top of that.
  bell_noise: F64 = 0.0,
  // The share of readings that hit dust, and the share that are lost.
  dust: F64 = 0.0,
  dropouts: F64 = 0.0,
  // The share of readings at a rim that land somewhere between its two sides.
  strays: F64 = 0.0,
  // The degrees that it's tilted by, and which way, from x toward y. Its points aren't leveled.
  tilt: F64 = 0.0,
  tilt_toward: F64 = 0.0,
  // The degrees that it's aimed toward y. It allows for that itself, so its points are level, and
  // only cover a trapezoid.
  keystone: F64 = 0.0,
  // The degrees that its rows are turned from x.
  roll: F64 = 0.0,
  // How much its lens pushes the corners out, or pulls them in if this is less than 0.
  distortion: F64 = 0.0,
  // How much higher it hangs than a meter.
  raised: F64 = 0.0,
  seed: Int = 1,
}

// How far a ray moves in x and y for each unit of depth. A sensor that's mounted true would send it
// to `across` and `down` on the countertop.
pub fn Sensor.ray(self, across: F64, down: F64) -> (F64, F64) {
  (u, v) = (across / F64(depth), down / F64(depth))
  spread = 1.0 + @distortion * (u * u + v * v)
  (x, y) = turned(u * spread, v * spread, @roll)
  (ahead, aside) = turned(1.0, y, @keystone)
  (x / ahead, aside / ahead)
}

// Where a ray of a tilted sensor goes: how far it moves in x and y for each unit of true depth,
// and the true depth for each unit of its own.
pub fn Sensor.true_ray(self, ray: (F64, F64)) -> (F64, F64, F64) {
  (along, across) = turned(ray.0, ray.1, -@tilt_toward)
  (ahead, aside) = turned(1.0, along, @tilt)
  (x, y) = turned(aside, across, @tilt_toward)
  (x / ahead, y / ahead, ahead)
}

fn turned(x: F64, y: F64, degrees: F64) -> (F64, F64) {
  if degrees == 0.0 { return (x, y) }
  (cos, sin) = (degrees.to_radians().cos(), degrees.to_radians().sin())
  (x * cos - y * sin, x * sin + y * cos)
}

// Casts a ray for each reading, row by row.
pub fn Sensor.scan(self, blocks: [Block], countertop: Countertop = Countertop {}) -> List<Point> {
  var rng = random.new(@seed), points = List<Point>()
  row_spacing = @spacing * @row_stretch
  rows = whole(F64(view.max_y - view.min_y) / row_spacing) + 1
  columns = whole(F64(view.max_x - view.min_x) / @spacing) + 1
  turns = blocks.map(block => (block.degrees.to_radians().cos(), block.degrees.to_radians().sin()))
  base = F64(depth) + @raised
  var surface = List.filled(columns, base)
  points.reserve_exact(rows * columns)
  for row in 0..rows {
    down = F64(view.min_y) + F64(row) * row_spacing
    for column in 0..columns {
      ray = @ray(F64(view.min_x) + F64(column) * @spacing, down)
      (x, y, ahead) = @true_ray(ray)
      var z = base
      for i, block in blocks {
        z = min(z, block.hit_depth(turns[i], x, y, base - block.lift) else z)
      }

      is_dark = z == base and countertop.is_dark_at(x * z, y * z)
      z += countertop.drop_at(x * z, y * z)

      (beside, before) = (surface[max(column - 1, 0)], replace(edit surface[column], z))
      step = if (beside - z).abs() > (before - z).abs() { beside - z } else { before - z }
      if @strays > 0.0 and step.abs() > 10.0 and rng.chance(@strays) { z += step * rng.float() }

      z /= ahead
      z += @noise * (2.0 * rng.float() - 1.0)
      if @bell_noise > 0.0 { z += @bell_noise * rng.normal() }
      if rng.chance(@dust) { z *= 0.2 + 0.7 * rng.float() }
      if rng.chance(@dropouts) or is_dark { z = 0.0 }
      points.push(Point { x: i16(whole(ray.0 * z)), y: i16(whole(ray.1 * z)), z: i16(whole(z)) })
    }
  }

  points
}

// The depth at which a ray enters the block, if the ray moves by x and y for each unit of depth.
// Its bottom is at `base`.
fn Block.hit_depth(self, turn: (F64, F64), x: F64, y: F64, base: F64) -> F64? {
  (cos, sin) = turn
  (slope_along, middle_along) = (x * cos + y * sin, @x * cos + @y * sin)
  (slope_across, middle_across) = (y * cos - x * sin, @y * cos - @x * sin)
  along = depths_between(slope_along, middle_along, @length)
  across = depths_between(slope_across, middle_across, @width)
  var z = max(base - @height, max(along.0, across.0))
  leaves = min(base, min(along.1, across.1))

  // A round shape is found by stepping down the ray.
  while z <= leaves {
    u = 2.0 * (slope_along * z - middle_along) / @length
    v = 2.0 * (slope_across * z - middle_across) / @width
    if @shape.has(u, v, 2.0 * (base - z) / @height - 1.0) { return z + @fall * (x * z - @x) }
    z += 1.0
  }

  none
}

// Whether the shape has this place in its block, where each axis runs from -1 to 1.
fn Shape.has(self, along: F64, across: F64, up: F64) -> Bool {
  match self {
    :cuboid => true
    :pillow => along.powi(6) + across.powi(6) + up * up <= 1.0
    :tube => across * across + up * up <= 1.0
    :drum => along * along + across * across <= 1.0
  }
}

// The depths at which a ray is between two opposite walls. They're infinite if it's parallel to
// them.
fn depths_between(slope: F64, middle: F64, size: F64) -> (F64, F64) {
  (a, b) = ((middle - size / 2.0) / slope, (middle + size / 2.0) / slope)
  (min(a, b), max(a, b))
}

fn whole(number: F64) -> Int { number.round().to_int() else panic("the scene is finite") }
