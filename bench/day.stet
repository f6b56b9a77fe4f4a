// A busy counter's scans and its table of classes.

import parcel { Limit, Point, ShippingClass }
import random { Rng }
import ../demo/sensor { Block, Sensor, Shape }
import ../tests/draws { between }

const view_area = 800.0 * 600.0

pub data Customer { scan: List<Point>, grams: Size }

pub fn sensor_with(points: F64, seed: Int) -> Sensor {
  var rng = random.new(seed)
  Sensor {
    spacing: (view_area / points).sqrt(),
    noise: between(edit rng, 1.0, 2.0),
    dust: 0.001,
    dropouts: between(edit rng, 0.01, 0.03),
    strays: 0.25,
    seed,
  }
}

// One in 50 gets a full frame, one in 10 has its points in no order, and one in 20 is at the edge.
pub fn customer(number: Size) -> Customer {
  var rng = random.stream(1, number)
  points = if number % 50 == 7 {
    300_000.0
  } else {
    (30_000.0 * (0.55 * rng.normal()).exp()).clamp(5000.0, 80_000.0)
  }

  blocks = any_parcel(edit rng, is_at_edge: rng.chance(0.05))
  var scan = sensor_with(points, number).scan(blocks)
  if rng.chance(0.1) { rng.shuffle(edit scan) }
  litres = blocks[0].length * blocks[0].width * blocks[0].height / 1_000_000.0
  grams = litres * between(edit rng, 30.0, 300.0)
  Customer { scan, grams: grams.to_int_clamped(20, 40_000) }
}

// A carton, a padded bag, a tube or a thick envelope. A third have a bulge.
fn any_parcel(edit rng: Rng, is_at_edge: Bool) -> List<Block> {
  (shape, lowest, highest, least_ratio, most_ratio) = match rng.below(8) {
    0..=2 => (Shape.cuboid, 50.0, 300.0, 1.0, 2.0)
    3 | 4 => (Shape.pillow, 40.0, 140.0, 1.1, 1.6)
    5 => (Shape.tube, 0.0, 0.0, 4.0, 8.0)
    else => (Shape.cuboid, 10.0, 35.0, 1.2, 1.6)
  }

  // Try other turns and slightly smaller sizes, until one is in view.
  var cover = between(edit rng, 0.05, 0.5)
  loop {
    cover = max(0.998 * cover, 0.05)
    ratio = between(edit rng, least_ratio, most_ratio)
    seen_width = (cover * view_area / ratio).sqrt()
    height = if shape is :tube { 0.85 * seen_width } else { between(edit rng, lowest, highest) }
    scale = 1.0 - height / F64(sensor.depth)
    (length, width) = (seen_width * ratio * scale, seen_width * scale)
    degrees = between(edit rng, 0.0, 180.0)
    (cos, sin) = (degrees.to_radians().cos(), degrees.to_radians().sin())
    room_x = 370.0 * scale - (length * cos.abs() + width * sin.abs()) / 2.0
    room_y = 270.0 * scale - (length * sin.abs() + width * cos.abs()) / 2.0
    if room_x < 0.0 or room_y < 0.0 { continue }

    x = if is_at_edge { room_x + 100.0 } else { between(edit rng, -room_x, room_x) }
    y = between(edit rng, -room_y, room_y)
    body = Block { length, width, height, x, y, degrees, shape }
    if rng.below(3) > 0 { return [body] }

    rise = between(edit rng, 8.0, 25.0)
    lump = Block { ..body, length: 70.0, width: 50.0, shape: :drum }
    if rng.chance(0.5) { return [body, Block { ..lump, height: height + rise }] }
    out = width / 2.0 - 25.0 + rise
    return [body, Block { ..lump, height: 0.8 * height, x: x - out * sin, y: y + out * cos }]
  }
}

// Four carriers have ten sizes each, with two to four limits.
pub fn classes() -> List<ShippingClass> {
  var rng = random.new(2)
  List.filled_by(40, row => {
    (carrier, size) = (row / 10, row % 10)
    long = 240 + 55 * size + rng.below(40)
    (middle, short) = (long * 7 / 10 + rng.below(30), 25 + 40 * size + rng.below(20))
    grams = 500 + 400 * size * size
    var limits: List<Limit> = [:max_grams(grams)]
    limits.push(match carrier {
      0 | 1 => :max_sides(long, middle, short)
      2 => :max_longest_plus_shortest(long + short)
      else => :max_sum_of_sides(long + middle + short - 60)
    })

    extras: List<Limit> = [
      :min_sides(140, 90, 5),
      :max_longest_side(long + 100),
      :max_length_plus_girth(long + 2 * (middle + short)),
      :max_volumetric_grams(2 * grams, 5000),
    ]

    limits.append(rng.sample(extras, rng.below(3)))
    price = 200 + 130 * size + rng.below(150)
    ShippingClass { name: "Carrier {carrier + 1}, size {size + 1}", price, limits }
  })
}
