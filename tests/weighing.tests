// Any scale, under any sensor. These know what was really on the counter, and nothing of how the
// package tells.

import parcel { Counter, Point, calibrate_real, measure }
import random { Rng }
import ../demo/sensor { Block, Countertop, Mat, Sensor }
import ../demo/things
import ./answers { refusal }
import ./draws { any_carton, any_tilted_sensor, between, flaw, on_the_rim }
import ./near_misses { expect_no_missed_maximum }
import ./shop { axis_of, scan_on_axis, with_scale }

// The plate is the first of the scale's blocks.
data Shop {
  seeing: Sensor,
  scale: List<Block>,
  counter: Counter,
  countertop: Countertop = Countertop {},
}

fn any_shop(edit rng: Rng) -> Shop {
  seeing = Sensor {
    ..any_tilted_sensor(edit rng),
    spacing: between(edit rng, 5.0, 8.0),
    strays: flaw(edit rng, 1.0).abs(),
  }

  (length, width) = (between(edit rng, 100.0, 240.0), between(edit rng, 100.0, 180.0))
  plate = Block {
    length,
    width: if rng.chance(0.2) { length } else { width },
    height: if rng.chance(0.3) { 15.1 } else { between(edit rng, 15.1, 199.9) },
    x: flaw(edit rng, 50.0),
    degrees: flaw(edit rng, 90.0),
  }

  var scale: List<Block> = [
    if plate.width == length { Block { ..plate, shape: :drum } } else { plate },
  ]
  if plate.height > 25.0 and rng.chance(0.7) {
    keypad = Block {
      ..plate,
      length: 80.0,
      width: 70.0,
      height: between(edit rng, 12.0, plate.height - 12.0),
    }

    scale.push(from_middle(keypad, plate, length / 2.0 + 15.0, 0.0))
  }

  Shop { seeing, scale, counter: with_scale(Sensor { ..seeing, dust: 0.0005 }, scale) }
}

// The same shop, calibrated with a dark mat under its scale.
fn Shop.on_mat(self, edit rng: Rng) -> Shop {
  (x, y) = axis_of(@seeing)
  countertop = Countertop { mat: Mat { x, y, side: between(edit rng, 440.0, 500.0) } }
  counter = calibrate_real(scan_on_axis(@seeing, @scale, countertop), has_scale: true)
  Shop { ..self, counter, countertop }
}

// Puts a block so far along and across another, from its middle.
fn from_middle(block: Block, other: Block, along: F64, across: F64) -> Block {
  (cos, sin) = (other.degrees.to_radians().cos(), other.degrees.to_radians().sin())
  Block {
    ..block,
    x: other.x + along * cos - across * sin,
    y: other.y + along * sin + across * cos,
  }
}

// It's pushed, or turned about the plate's middle, so that no part moves as far as the edge band.
fn Shop.nudged(self, edit rng: Rng) -> List<Block> {
  (by, way) = (0.99 * F64(@counter.edge_band) * F64(rng.below(3)) / 2.0, 6.3 * rng.float())
  if rng.chance(0.7) {
    return @scale.map(block => Block {
      ..block,
      x: block.x + by * way.cos(),
      y: block.y + by * way.sin(),
    })
  }

  plate = @scale[0]
  turned = Block {
    ..plate,
    degrees: plate.degrees
      + (by / (plate.length / 2.0 + 55.0).hypot(plate.width / 2.0)).to_degrees(),
  }

  @scale.map(
    block => from_middle(
      Block { ..block, degrees: turned.degrees },
      turned,
      (block.x - plate.x).hypot(block.y - plate.y),
      0.0,
    )
  )
}

fn Shop.scan(self, edit rng: Rng, blocks: [Block]) -> List<Point> {
  later = Sensor {
    ..@seeing,
    dust: 0.0005,
    dropouts: flaw(edit rng, 0.15).abs(),
    seed: rng.below(1 << 32),
  }

  var scan = scan_on_axis(later, blocks, @countertop)
  if rng.chance(0.2) { rng.shuffle(edit scan) }
  scan
}

fn Shop.any_load(self, edit rng: Rng) -> Block {
  plate = @scale[0]
  Block {
    ..any_carton(edit rng, 260),
    x: plate.x + flaw(edit rng, 15.0),
    y: flaw(edit rng, 15.0),
    lift: plate.height,
  }
}

test "a carton on a scale gets no class that it misses, and none of the scale is charged for" (
  seed: u32,
) {
  var rng = random.new(seed)
  shop = any_shop(edit rng)
  plate = shop.scale[0]
  expect (F64(shop.counter.scale?.height else 0) - plate.height).abs() <= 1.5

  (scale, carton) = (shop.nudged(edit rng), shop.any_load(edit rng))
  expect measure(shop.scan(edit rng, scale), shop.counter) fails :no_parcel

  // Dust that's within reach of the carton is kept.
  room = 12 + 2 * shop.counter.speck_reach
  expect_no_missed_maximum(shop.scan(edit rng, scale + [carton]), shop.counter, carton, room)
}

test "noise isn't taken for a lower plate, however little of it shows" (seed: u32) {
  var rng = random.new(seed)
  quiet = Sensor { ..any_tilted_sensor(edit rng), noise: 0.0, spacing: 7.0 }
  seeing = if rng.chance(0.5) {
    Sensor { ..quiet, noise: between(edit rng, 2.0, 3.5) }
  } else {
    Sensor { ..quiet, bell_noise: between(edit rng, 0.5, 0.9) }
  }

  shop = Shop { seeing, scale: [things.plate], counter: with_scale(seeing, [things.plate]) }
  carton = Block { ..any_carton(edit rng, 300), width: between(edit rng, 100.0, 280.0), lift: 50.0 }
  expect measure(scan_on_axis(seeing, shop.nudged(edit rng) + [carton]), shop.counter) succeeds
}

test "a lone carton that stands on the countertop gets no quote, however close it is" (seed: u32) {
  var rng = random.new(seed)
  shop = any_shop(edit rng)
  scale = shop.nudged(edit rng)
  plate = scale[0]
  carton = Block {
    length: between(edit rng, 20.0, 250.0),
    width: 8.0 + flaw(edit rng, 100.0).abs(),
    height: if rng.chance(0.5) {
      between(edit rng, 1.0, 300.0)
    } else {
      plate.height + between(edit rng, -10.0, 20.0)
    },
    degrees: plate.degrees,
  }

  across = (plate.width + carton.width) / 2.0 + flaw(edit rng, 40.0).abs()
  placed =
    from_middle(carton, plate, flaw(edit rng, 60.0), if rng.chance(0.5) { across } else { -across })
  expect measure(shop.scan(edit rng, scale + [placed]), shop.counter) fails
}

test "a pen is noticed anywhere that's in plain sight, and five spacings from the rest" (
  seed: u32,
) {
  var rng = random.new(seed)
  shop = any_shop(edit rng)
  if shop.scale[0].height < 20.0 { return }
  blocks = shop.scale + [shop.any_load(edit rng)]
  spacing = F64(shop.counter.edge_band / 2)
  pen = Block {
    length: 12.0 * spacing,
    width: spacing,
    height: 10.0,
    x: between(edit rng, -280.0, 280.0),
    y: between(edit rng, -180.0, 180.0),
    degrees: flaw(edit rng, 90.0),
  }

  // It's clear of the rest if a block that's so much larger, as the plate's level is seen, would
  // hide none of their readings. The rest may reach a spacing beyond those.
  exact = Sensor { ..shop.seeing, noise: 0.0, dropouts: 0.0, strays: 0.0 }
  room_around = 12.0 * spacing * F64(shop.counter.depth) / F64(shop.counter.base())
  (cos, sin) = (pen.degrees.to_radians().cos().abs(), pen.degrees.to_radians().sin().abs())
  around = Block {
    ..pen,
    length: pen.length * cos + pen.width * sin + room_around,
    width: pen.length * sin + pen.width * cos + room_around,
    degrees: 0.0,
  }

  (bare, rest, room) =
    (scan_on_axis(exact, []), scan_on_axis(exact, blocks), scan_on_axis(exact, [around]))
  for i in 0..bare.size {
    if rest[i] != bare[i] and room[i] != bare[i] { return }
  }

  expect measure(shop.scan(edit rng, blocks + [pen]), shop.counter) fails
}

test "a carton gets no quote on a plate that's 2 mm lower, or in the scale's place" (seed: u32) {
  var rng = random.new(seed)
  shop = any_shop(edit rng)
  plate = shop.scale[0]
  small = Block { length: 30.0, width: 30.0, height: 20.0, x: plate.x, lift: plate.height }
  standing = Block { ..small, height: plate.height + 20.0, lift: 0.0 }
  expect measure(shop.scan(edit rng, [standing]), shop.counter) fails :off_scale

  // Some of the plate has to show that's six spacings from its rim along both x and y.
  slant = if plate.shape is :cuboid and plate.degrees == 0.0 { 1.0 } else { 1.42 }
  if min(plate.length, plate.width) < 6.0 * slant * F64(shop.counter.edge_band) + 60.0 { return }
  drop = 2.0 + flaw(edit rng, 8.0).abs()
  sunk = (shop.scale + [small]).map(block => Block { ..block, lift: block.lift - drop })
  expect measure(shop.scan(edit rng, sunk), shop.counter) fails :off_scale
}

test "on a dark mat, a carton is quoted on the scale, and not in its place" (seed: u32) {
  var rng = random.new(seed)
  shop = any_shop(edit rng).on_mat(edit rng)
  loaded = shop.nudged(edit rng) + [shop.any_load(edit rng)]
  expect measure(shop.scan(edit rng, loaded), shop.counter) succeeds

  // It's of any length. On either side it leaves five spacings of the plate's place in sight, along
  // both x and y, even if its lid is seen from aside.
  plate = shop.scale[0]
  (above, base) = (between(edit rng, 8.0, 60.0), F64(shop.counter.base()))
  slant = if plate.shape is :cuboid and plate.degrees == 0.0 { 1.0 } else { 1.42 }
  in_sight = 5.0 * slant * F64(shop.counter.edge_band) + above / 2.0
  width = (plate.width - in_sight) * (base - above) / base
  if width < 20.0 { return }
  carton = Block {
    ..plate,
    length: between(edit rng, 30.0, 300.0),
    width: between(edit rng, 20.0, width),
    height: plate.height + above,
    shape: :cuboid,
  }

  expect measure(shop.scan(edit rng, [carton]), shop.counter) fails :off_scale
}

test "a carton that stands on a dark mat beside a plate of any shape gets no quote" (seed: u32) {
  var rng = random.new(seed)
  var bare = any_shop(edit rng)

  // It's round, or has an arm that's as high.
  plate = Block { ..bare.scale[0], length: 240.0, width: 240.0, height: 50.0, shape: :drum }
  arm = from_middle(Block { ..plate, width: 80.0, shape: :cuboid }, plate, 60.0 * rng.float(), 0.0)
  bare.scale = copy [plate, arm][..rng.between(1, 2)]
  shop = bare.on_mat(edit rng)
  for _ in 0..4 {
    (way, distance) = (between(edit rng, 0.5, 5.8), between(edit rng, 136.0, 150.0))
    small = Block { ..plate, length: 30.0, width: 30.0, height: between(edit rng, 58.0, 120.0) }
    carton = from_middle(small, plate, distance * way.cos(), distance * way.sin())
    expect measure(shop.scan(edit rng, shop.scale + [carton]), shop.counter) fails
  }

  loaded = shop.nudged(edit rng) + [shop.any_load(edit rng)]
  expect measure(shop.scan(edit rng, loaded), shop.counter) succeeds
}

// It lies across a side or a corner of the view, and is often too low to be retained. It never
// reads as within the clearance, since such a sheet can't be told from a move.
fn Shop.any_thing_at_edge(self, edit rng: Rng) -> Block {
  (x, y) = on_the_rim(edit rng)
  Block {
    length: between(edit rng, 20.0, 700.0),
    width: between(edit rng, 20.0, 200.0),
    height: 7.0 + (@scale[0].height + 5.0) * rng.float().powi(rng.between(1, 4)),
    x,
    y,
    degrees: 90.0 * F64(rng.below(2)) + flaw(edit rng, 45.0),
  }
}

fn expect_countertop_found_unless_moved(seed: u32) {
  var rng = random.new(seed)
  shop = any_shop(edit rng)
  var blocks =
    shop.nudged(edit rng) + List.filled_by(rng.between(1, 4), _ => shop.any_thing_at_edge(edit rng))
  if rng.chance(0.7) { blocks.push(shop.any_load(edit rng)) }
  expect refusal(shop.scan(edit rng, blocks), shop.counter) != :countertop_not_found

  by = between(edit rng, 3.0, 15.0) * (if rng.chance(0.5) { 1.0 } else { -1.0 })
  moved = Sensor { ..shop.seeing, raised: shop.seeing.raised + by }
  expect refusal(scan_on_axis(moved, blocks), shop.counter)
    is some(:countertop_not_found | :touches_edge | :no_parcel)
}

test "whatever lies at the edge, a whole frame finds the countertop unless the sensor has moved" (
  seed: u32,
) {
  expect_countertop_found_unless_moved(seed)
}

test "a sensor that has sunk by nearly the clearance isn't taken for things along three sides" {
  expect_countertop_found_unless_moved(6446)
}
