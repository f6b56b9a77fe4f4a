// The proofs start from a Counter. These start from a sensor and the parcel that was really there,
// and know nothing of how calibration works.

import parcel { Counter, Distance, Limit, Point, calibrate, measure }
import random { Rng }
import ../demo/sensor { Block, Countertop, Hollow, Sensor }
import ./answers { refusal }
import ./draws { any_slope, between, flaw, on_the_rim }
import ./near_misses { priced_in_order }

fn any_sensor(edit rng: Rng) -> Sensor {
  (wide, ratio) = (between(edit rng, 8.0, 14.0), 1.0 + flaw(edit rng, 5.0).abs())
  (spacing, row_stretch) = if rng.chance(0.5) { (wide / ratio, ratio) } else { (wide, 1.0 / ratio) }
  Sensor {
    spacing,
    row_stretch,
    noise: flaw(edit rng, 2.0).abs(),
    dropouts: flaw(edit rng, 0.05).abs(),
    keystone: flaw(edit rng, 15.0),
    roll: flaw(edit rng, 45.0),
    distortion: flaw(edit rng, 0.4),
    seed: rng.below(1 << 32),
  }
}

// It may have several frames.
fn any_empty_scan(edit rng: Rng, overhead: Sensor) -> List<Point> {
  frames = if rng.chance(0.7) { 1 } else { rng.between(2, 6) }
  List
    .filled_by(frames, frame => Sensor { ..overhead, seed: overhead.seed + frame }.scan([]))
    .join([])
}

// Moves a block until the middle of its lid is on a ray.
fn on_ray(block: Block, ray: (F64, F64)) -> Block {
  lid = F64(sensor.depth) - block.height
  Block { ..block, x: ray.0 * lid, y: ray.1 * lid }
}

fn middle_of(counter: Counter) -> (F64, F64) {
  (view, twice) = (counter.view, F64(2 * counter.depth))
  (F64(view.min_x + view.max_x) / twice, F64(view.min_y + view.max_y) / twice)
}

test "whatever shape a scan has, a parcel is refused at its edge and measured in its middle" (
  seed: u32,
) {
  var rng = random.new(seed)
  overhead = any_sensor(edit rng)
  var empty_scan = any_empty_scan(edit rng, overhead)
  if rng.chance(0.3) {
    // A stray reading, as deep as the countertop.
    (x, y) = (i16(rng.between(-800, 800)), i16(rng.between(-600, 600)))
    empty_scan.push(Point { x, y, z: sensor.depth })
  }

  counter = calibrate(empty_scan)
  block = Block {
    length: between(edit rng, 100.0, 200.0),
    width: between(edit rng, 60.0, 100.0),
    height: between(edit rng, 10.0, 150.0),
    degrees: between(edit rng, 0.0, 180.0),
  }

  (across, down) = on_the_rim(edit rng)
  cut_off = overhead.scan([on_ray(block, overhead.ray(across, down))])
  expect measure(cut_off, counter) fails :touches_edge
  expect measure(overhead.scan([on_ray(block, middle_of(counter))]), counter) succeeds

  view = counter.view
  expect (Int(view.max_x) - view.min_x) * (Int(view.max_y) - view.min_y) >= 800 * 600 / 3
}

// A flat block that's near a side of the view, or near a corner.
fn near_the_edge(edit rng: Rng, counter: Counter) -> Block {
  view = counter.view
  (length, width) = (between(edit rng, 70.0, 110.0), between(edit rng, 70.0, 110.0))
  ray = (
    near_an_end(edit rng, view.min_x, view.max_x, length, counter),
    near_an_end(edit rng, view.min_y, view.max_y, width, counter),
  )

  on_ray(Block { length, width, height: between(edit rng, 8.0, 30.0) }, ray)
}

fn near_an_end(edit rng: Rng, from: i16, to: i16, size: F64, counter: Counter) -> F64 {
  room = if rng.chance(0.8) { F64(counter.edge_band) * between(edit rng, 0.7, 2.5) } else { 100.0 }
  inset = room + size / 2.0
  (if rng.chance(0.5) { F64(from) + inset } else { F64(to) - inset }) / F64(counter.depth)
}

test "wherever a frame ends, a parcel that loses a reading to that gets no quote" (seed: u32) {
  var rng = random.new(seed)
  overhead = any_sensor(edit rng)
  counter = calibrate(any_empty_scan(edit rng, overhead))
  block = near_the_edge(edit rng, counter)
  frame = overhead.scan([block])
  exact = Sensor { ..overhead, noise: 0.0, dropouts: 0.0 }
  (places, seen) = (exact.scan([]), exact.scan([block]))

  // The frame lacks its end or its start, or is cropped along a line at any angle.
  for cut in 0..8 {
    (dx, dy) = if cut < 5 {
      (rng.between(-1, 1), rng.between(-1, 1))
    } else {
      (rng.between(-9, 9), rng.between(-9, 9))
    }

    ranks = List.filled_by(frame.size, i => match cut {
      0 => i
      1 => -i
      else => dx * places[i].x + dy * places[i].y
    })

    indexes = List.filled_by(frame.size, i => i)
    end = indexes.filter(i => seen[i].z < 995).map(i => ranks[i]).max() else panic("it's in view")
    expect measure(indexes.filter(i => ranks[i] < end).map(i => frame[i]), counter) fails
  }
}

test "a frame that lacks over ten spacings of any side gets no quote" (seed: u32) {
  var rng = random.new(seed)
  overhead = any_sensor(edit rng)
  counter = calibrate(any_empty_scan(edit rng, overhead))
  frame = overhead.scan([on_ray(small_carton, middle_of(counter))])
  expect measure(frame, counter) succeeds

  // The edge band is two spacings.
  (view, band, gap) = (counter.view, counter.edge_band, 5 * counter.edge_band + 1)
  (x, y) = (rng.between(view.min_x, view.max_x - gap), rng.between(view.min_y, view.max_y - gap))
  for side in 0..4 {
    notched = frame.filter(point => {
      if point.z == 0 { return true }
      (across, down) = (point.x * counter.depth / point.z, point.y * counter.depth / point.z)
      not match side {
        0 => across <= view.min_x + band and y <= down <= y + gap
        1 => across >= view.max_x - band and y <= down <= y + gap
        2 => down <= view.min_y + band and x <= across <= x + gap
        else => down >= view.max_y - band and x <= across <= x + gap
      }
    })

    expect measure(notched, counter) fails
  }
}

fn expect_border_refuses_nothing(frame: [Point], counter: Counter) {
  unchecked = Counter { ..counter, border: none }
  expect (refusal(frame, counter) is none) == (refusal(frame, unchecked) is none)
}

test "checking the countertop changes no answer for a whole frame, wherever the parcel is" (
  seed: u32,
) {
  var rng = random.new(seed)
  overhead = Sensor { ..any_sensor(edit rng), noise: flaw(edit rng, 5.0).abs() }
  counter = calibrate(any_empty_scan(edit rng, overhead))
  later = Sensor { ..overhead, dust: 0.002, dropouts: flaw(edit rng, 0.2).abs(), seed: seed / 2 }
  var frame = later.scan([near_the_edge(edit rng, counter)])
  if rng.chance(0.3) { rng.shuffle(edit frame) }
  expect_border_refuses_nothing(frame, counter)
}

test "on any countertop, a sensor is refused if it's 2 mm off, and not if it's where it was" (
  seed: u32,
) {
  var rng = random.new(seed)

  // The noise and the slope share the usual clearance.
  noise = flaw(edit rng, 5.0).abs()
  overhead = Sensor { ..any_sensor(edit rng), noise, raised: flaw(edit rng, 0.5) }
  countertop = any_slope(edit rng, overhead, flaw(edit rng, 5.0 - noise))
  counter = accepted(overhead.scan([], countertop), 5) else return
  carton = on_ray(small_carton, middle_of(counter))
  later = Sensor { ..overhead, dust: 0.002, dropouts: flaw(edit rng, 0.2).abs(), seed: seed / 2 }
  frame = later.scan([carton], countertop)
  expect_border_refuses_nothing(frame, counter)

  for way in [1.0, -1.0] {
    moved = Sensor { ..later, raised: later.raised + way * (2.0 + flaw(edit rng, 10.0).abs()) }
    expect measure(moved.scan([carton], countertop), counter) fails
  }
}

test "a sensor that's been knocked is refused, though it's as high as it was in the middle" (
  seed: u32,
) {
  var rng = random.new(seed)
  overhead = Sensor { spacing: 8.0, noise: flaw(edit rng, 2.0).abs(), seed }
  drop = between(edit rng, 3.0, 5.0) * (if rng.chance(0.5) { 1.0 } else { -1.0 })
  askew = if rng.chance(0.5) {
    Countertop { fall_x: drop / 400.0 }
  } else {
    Countertop { fall_y: drop / 300.0 }
  }

  expect measure(overhead.scan([small_carton], askew), calibrate(overhead.scan([]))) fails
}

const small_carton = Block { length: 150.0, width: 100.0, height: 32.0 }

test "whatever the sensor, a carton gets no class that it misses, and does get one with room" (
  seed: u32,
) {
  var rng = random.new(seed)
  overhead = any_sensor(edit rng)
  counter = calibrate(any_empty_scan(edit rng, overhead))

  // A flat carton that lies along the rows has the most to hide between them.
  (length, width) = (rng.between(150, 220), rng.between(100, 140))
  height = if rng.chance(0.7) { rng.between(12, 20) } else { rng.between(20, 50) }
  turn = if rng.chance(0.7) { 90.0 * F64(rng.below(2)) } else { between(edit rng, 0.0, 180.0) }
  carton = Block {
    length: F64(length),
    width: F64(width),
    height: F64(height),
    degrees: overhead.roll + turn,
  }

  (x, y) = middle_of(counter)
  ray = (x + between(edit rng, -0.01, 0.01), y + between(edit rng, -0.01, 0.01))
  found = measure(overhead.scan([on_ray(carton, ray)]), counter)

  // Each but the last is a millimeter too small for the carton, or needs a millimeter more.
  classes = priced_in_order([
    :max_longest_side(length - 1),
    :max_sides(length + 60, width - 1, width - 1),
    :min_sides(length + 1, 0, 0),
    :min_sides(width + 1, width + 1, 0),
    :max_sides(length + 60, width + 60, height + 60),
  ])

  expect found.quote(1, classes).class == classes[4]
}

// Noise may move the median by a millimeter, which puts the worst readings beyond the clearance.
fn accepted(empty_scan: [Point], clearance: Distance) -> Counter? {
  calibrate(empty_scan, clearance) catch problem {
    depths = empty_scan.map(point => Int(point.z)).filter(z => z > 0).sorted()
    expect problem == :not_empty_and_level
    expect depths.any(z => (z - depths[depths.size / 2]).abs() > clearance)
    none
  }
}

test "on any countertop that's accepted, a carton gets no class whose height it misses" (
  seed: u32,
) {
  var rng = random.new(seed)

  // The noise and the slope share the clearance.
  clearance = rng.between(1, 12)
  noise = rng.between(0, clearance)
  (fall_x, fall_y) = (rng.between(-100, 100), rng.between(-100, 100))
  run = max(fall_x.abs() * 410 + fall_y.abs() * 310, 1)
  overhead = Sensor { spacing: 10.0, noise: F64(noise), seed }
  height = rng.between(40, 60)
  carton = Block {
    length: 100.0,
    width: 100.0,
    height: F64(height) + between(edit rng, -0.9, 0.9),
    x: between(edit rng, -290.0, 290.0),
    y: between(edit rng, -190.0, 190.0),
  }

  scans = [overhead.scan([]), overhead.scan([carton])].map(scan => scan.map(p => {
    Point { ..p, z: p.z + i16((clearance - noise) * (fall_x * p.x + fall_y * p.y) / run) }
  }))

  // The first is out by less than a millimeter, and the second has room to spare.
  missed: Limit = if carton.height > F64(height) {
    :max_sides(200, 200, height)
  } else {
    :min_sides(height, height, height)
  }

  classes = priced_in_order([missed, :max_sides(200, 200, height + 2 * clearance + 3)])
  counter = accepted(scans[0], clearance) else return
  expect measure(scans[1], counter).quote(1, classes).class == classes[1]
}

// Its noise is evenly spread or bell-shaped, and seldom beyond `most`.
fn with_noise(edit rng: Rng, overhead: Sensor, most: F64) -> Sensor {
  if rng.chance(0.5) {
    Sensor { ..overhead, noise: most }
  } else {
    Sensor { ..overhead, noise: 0.0, bell_noise: most / 4.0 }
  }
}

test "over a level countertop, a box gets a class with 2 mm to spare, whatever the noise" (
  seed: u32,
) {
  var rng = random.new(seed)
  clearance = rng.between(2, 12)
  quiet = Sensor { ..any_sensor(edit rng), raised: flaw(edit rng, 0.5) }
  overhead = with_noise(edit rng, quiet, flaw(edit rng, F64(clearance - 1)).abs())
  var empty_scan = any_empty_scan(edit rng, overhead)
  for _ in 0..rng.below(20) {
    edit stray = empty_scan[rng.below(empty_scan.size)]
    if stray.z > 0 {
      stray.z = i16(sensor.depth + rng.between(-clearance, clearance))
    }
  }

  counter = accepted(empty_scan, clearance) else return
  found = measure(overhead.scan([on_ray(small_carton, middle_of(counter))]), counter)
  height = found.box.height
  classes = priced_in_order([:max_sides(900, 900, height + 1), :max_sides(900, 900, height + 2)])
  expect found.quote(1, classes).class == classes[1]
}

test "in a hollow or on a hump, a carton gets no class whose height it misses" (seed: u32) {
  var rng = random.new(seed)

  // The noise, the slope and the hollow share the clearance.
  clearance = rng.between(3, 12)
  noise = flaw(edit rng, F64(clearance - 1)).abs()
  overhead = with_noise(edit rng, Sensor { spacing: 10.0, seed }, noise)
  fall = flaw(edit rng, F64(clearance - 1) - noise)
  drop = (F64(clearance - 1) - noise - fall.abs()) * (if rng.chance(0.8) { 1.0 } else { -1.0 })

  // With noise, a top needs more than a few readings.
  side = (if noise == 0.0 { 35.0 } else { 70.0 }) + flaw(edit rng, 100.0).abs()
  (x, y) = (between(edit rng, -270.0, 270.0), between(edit rng, -170.0, 170.0))
  hollow = Hollow { x, y, side: side + 1.0 + flaw(edit rng, 100.0).abs(), drop }
  countertop = Countertop { ..any_slope(edit rng, overhead, fall), hollow }
  counter = accepted(overhead.scan([], countertop), clearance) else return

  height = rng.between(28, 32)
  carton = Block {
    length: side,
    width: side,
    height: F64(height) + between(edit rng, -0.9, 0.9),
    x,
    y,
  }

  later = Sensor { ..overhead, seed: seed / 2 }

  // With no margin on the sides, only the height decides.
  found = measure(later.scan([carton], countertop), Counter { ..counter, side_margin: 0 })

  // The margin against a minimum goes by the worst reading, and a noisy hump may not have shown it.
  if carton.height <= F64(height) and drop < 0.0 and noise > 0.0 { return }

  // The first is out by less than a millimeter, and the second has room to spare.
  (length, width) = (found.box.length, found.box.width)
  missed: Limit = if carton.height > F64(height) {
    :max_sum_of_sides(length + width + height)
  } else {
    :min_sides(length, width, height)
  }

  classes =
    priced_in_order([missed, :max_sum_of_sides(length + width + height + 2 * clearance + 3)])
  expect found.quote(1, classes).class == classes[1]
}
