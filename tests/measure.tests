import parcel { Counter, MarkedPlace, Point, View, calibrate, calibrate_real, measure }
import random { Rng }
import ../demo/sensor { Block, Countertop, Mat, Sensor, Shape }
import ../src/tilt { Tilt }
import ./answers { outcome }
import ./plain

fn counter_for(spacing: Int) -> Counter { Counter(sensor.depth, sensor.view, spacing) }

test "a carton is measured to within a reading at each end, however it's turned" {
  carton = Block { length: 300.0, width: 200.0, height: 120.0, x: 31.0, y: -17.0 }
  degrees = each(0.0, 1.0, 17.3, 45.0, 89.0, 90.0, 133.0)
  scan = Sensor { spacing: 5.0, dust: 0.002, dropouts: 0.01 }.scan([Block { ..carton, degrees }])
  box = measure(scan, counter_for(5)).box
  expect 290 <= box.length <= 302 and 190 <= box.width <= 202 and box.height == 120
}

test "an empty counter has no parcel, even if it's dusty" {
  scan = Sensor { spacing: 8.0, noise: 3.0, dust: 0.005, dropouts: 0.1 }.scan([])
  expect measure(scan, counter_for(8)) fails :no_parcel
  expect measure([], counter_for(8)) fails :no_parcel
}

test "a parcel that hangs out of any side of the scan is refused" {
  (x, y) = each((350.0, 0.0), (-350.0, 0.0), (0.0, 250.0), (0.0, -250.0))
  scan = Sensor { spacing: 8.0 }.scan([Block { length: 120.0, width: 120.0, height: 20.0, x, y }])
  expect measure(scan, counter_for(8)) fails :touches_edge
}

test "a tall parcel is refused if its top is cut off, though it stands well inside the view" {
  low = Block { length: 600.0, width: 100.0, height: 100.0 }
  expect measure(Sensor { spacing: 8.0 }.scan([low]), counter_for(8)) succeeds
  scan = Sensor { spacing: 8.0 }.scan([Block { ..low, height: 400.0 }])
  expect measure(scan, counter_for(8)) fails :touches_edge
}

test "a parcel that fills the whole scan is refused" {
  scan = Sensor { spacing: 20.0 }.scan([Block { length: 2000.0, width: 2000.0, height: 50.0 }])
  expect measure(scan, counter_for(20)) fails :touches_edge
}

test "a speck at the edge doesn't stop a parcel from being measured" {
  scan = Sensor { spacing: 8.0 }.scan([Block { length: 200.0, width: 100.0, height: 50.0 }])
  speck = Point { x: 360, y: 0, z: 900 }
  expect outcome(scan + [speck], counter_for(8)) == outcome(scan, counter_for(8))
  expect outcome(scan, counter_for(8)) is :measured(_, _)
}

test "a chance chain of three specks doesn't raise the box" {
  scan = Sensor { spacing: 8.0 }.scan([Block { length: 200.0, width: 100.0, height: 50.0 }])
  chain = [
    Point { x: 22, y: -45, z: 239 },
    Point { x: 27, y: -40, z: 233 },
    Point { x: 27, y: -34, z: 229 },
  ]
  expect measure(scan + chain, counter_for(8)).box.height == 50
}

test "a rod that's one reading wide is measured to its ends" {
  rod = List.filled_by(31, i => Point { x: i16(8 * i), y: 0, z: 990 })
  expect measure(rod, counter_for(8)).points() == rod
}

test "random scenes match the plain version, in rows or shuffled" (seed: u32) {
  var rng = random.new(seed)
  blocks = List.filled_by(rng.between(1, 3), _ => Block {
    length: F64(rng.between(10, 400)),
    width: F64(rng.between(10, 250)),
    height: F64(rng.between(1, 300)),
    x: F64(rng.between(-150, 150)),
    y: F64(rng.between(-100, 100)),
    degrees: 180.0 * rng.float(),
  })

  var scan = Sensor { spacing: 20.0, noise: 3.0, dust: 0.01, dropouts: 0.05, seed }.scan(blocks)
  if rng.chance(0.5) { rng.shuffle(edit scan) }
  expect outcome(scan, counter_for(20)) == plain.measure(scan, counter_for(20))
}

test "a small parcel of any shape, in a scan that four cores share, matches the plain version" (
  seed: u32,
) {
  var rng = random.new(seed)
  block = Block {
    length: F64(rng.between(20, 300)),
    width: F64(rng.between(10, 50)),
    height: F64(rng.between(1, 150)),
    x: F64(rng.between(-200, 200)),
    y: F64(rng.between(-150, 150)),
    degrees: 180.0 * rng.float(),
    shape: rng.choice(Shape.all) else panic("there are shapes"),
  }

  overhead = Sensor { spacing: 7.5, noise: 2.0, dust: 0.002, dropouts: 0.03, strays: 0.3, seed }
  var scan = overhead.scan([block])
  if rng.chance(0.2) { rng.shuffle(edit scan) }
  counter = Counter { ..counter_for(rng.between(3, 9)), speck_neighbors: u8(rng.below(6)) }
  expect outcome(scan, counter) == plain.measure(scan, counter)
}

test "frames with gaps match the plain version, from a sensor that may have moved a little" (
  seed: u32,
) {
  var rng = random.new(seed)
  overhead = Sensor { spacing: 7.5, noise: F64(rng.below(4)), roll: F64(rng.below(3)), seed }
  counter = calibrate(overhead.scan([]))
  (x, y) = (rng.between(0, 1) * 2 - 1, rng.between(0, 1) * 2 - 1)
  block = Block {
    length: 60.0,
    width: 60.0,
    height: 20.0,
    x: F64(x * (counter.view.max_x - rng.between(50, 70))),
    y: F64(y * (counter.view.max_y - rng.between(48, 68))),
  }

  raised = if rng.chance(0.6) { 0.0 } else { F64(rng.between(-15, 15)) / 10.0 }
  countertop = Countertop { fall_x: if rng.chance(0.8) { 0.0 } else { 0.005 } }
  var scan = Sensor { ..overhead, dust: 0.002, dropouts: 0.1, raised }.scan([block], countertop)
  (corner, start, gap) = (rng.between(620, 700), rng.between(-400, 400), rng.between(0, 90))
  scan.retain(
    p => x * p.x + y * p.y < corner and (p.y * y > -250 or not (start < p.x < start + gap))
  )
  if rng.chance(0.3) { rng.shuffle(edit scan) }
  expect outcome(scan, counter) == plain.measure(scan, counter)
}

test "a tilted sensor's scans match the plain version" (seed: u32) {
  var rng = random.new(seed)
  (tilt, degrees) = (10.0 * rng.float(), 180.0 * rng.float())
  leveling = Tilt.of(tilt.to_radians().tan(), 0.0) else panic("it's accepted")
  view = View { min_x: -200, max_x: 380, min_y: -270, max_y: 270 }
  counter = Counter { ..Counter(sensor.depth, view, 9), tilt: leveling }
  carton = Block { length: 120.0, width: 80.0, height: 40.0, x: 90.0, degrees }
  scan = Sensor { spacing: 7.5, dust: 0.001, dropouts: 0.03, tilt, seed }.scan([carton])
  expect outcome(scan, counter) == plain.measure(scan, counter)
  expect 40 <= measure(scan, counter).box.height <= 41
}

test "thin parcels on a slope match the plain version" (seed: u32) {
  var rng = random.new(seed)
  overhead = Sensor { spacing: 15.0, noise: rng.float(), seed }
  sloping = Countertop {
    fall_x: F64(rng.between(-6, 6)) / 1000.0,
    fall_y: F64(rng.between(-5, 5)) / 1000.0,
  }

  counter = calibrate(overhead.scan([], sloping))
  (x, y) = (F64(rng.between(-200, 200)), F64(rng.between(-150, 150)))
  for height in 6..10 {
    scan =
      overhead.scan([Block { length: 300.0, width: 200.0, height: F64(height), x, y }], sloping)
    expect outcome(scan, counter) == plain.measure(scan, counter)
  }
}

// It's somewhere in the view, or across its edge.
fn any_place(edit rng: Rng) -> MarkedPlace {
  (x, y) = (rng.between(-450, 350), rng.between(-350, 250))
  (length, width) = (rng.below(200), rng.below(200))
  MarkedPlace { min_x: i16(x), max_x: i16(x + length), min_y: i16(y), max_y: i16(y + width) }
}

// It's in the place, or up to 30 mm beyond it.
fn any_block_by(edit rng: Rng, place: MarkedPlace) -> Block {
  Block {
    length: F64(rng.between(10, 120)),
    width: F64(rng.between(10, 120)),
    height: F64(rng.between(1, 70)),
    x: F64(rng.between(Int(place.min_x) - 30, Int(place.max_x) + 30)),
    y: F64(rng.between(Int(place.min_y) - 30, Int(place.max_y) + 30)),
  }
}

test "whatever is in a marked place or around it matches the plain version" (seed: u32) {
  var rng = random.new(seed)
  overhead = Sensor { spacing: 7.5, noise: 2.0, dust: 0.002, dropouts: 0.03, strays: 0.3, seed }
  marked_place = any_place(edit rng)
  counter = if rng.chance(0.5) {
    Counter { ..counter_for(8), marked_place }
  } else {
    calibrate_real(overhead.scan([]), marked_place: marked_place)
  }

  var blocks = List.filled_by(rng.below(3), _ => any_block_by(edit rng, marked_place))
  if rng.chance(0.7) {
    blocks.push(Block { length: 90.0, width: 60.0, height: 20.0 })
  }

  var scan = overhead.scan(blocks)
  if rng.chance(0.3) { rng.shuffle(edit scan) }
  expect outcome(scan, counter) == plain.measure(scan, counter)
}

test "any points and settings match the plain version" (scan: List<Point>, settings: Counter) {
  // Only calibration can make a scale, so that's tried below.
  counter = Counter { ..settings, scale: none }
  expect outcome(scan, counter) == plain.measure(scan, counter)
}

test "whatever is on a scale or around it matches the plain version, with any points and settings" (
  seed: u32,
  points: List<Point>,
  settings: Counter,
) {
  var rng = random.new(seed)
  overhead = Sensor {
    spacing: 7.5,
    noise: F64(rng.below(3)),
    strays: 0.2,
    tilt: F64(rng.below(6)),
    seed,
  }

  plate = Block { length: 200.0, width: 170.0, height: 50.0, degrees: F64(rng.below(90)) }
  keypad = Block { ..plate, length: 280.0, width: 60.0, height: 25.0 }
  var counter = calibrate_real(overhead.scan([plate, keypad]), has_scale: true)
  if rng.chance(0.2) {
    counter = Counter { ..settings, tilt: counter.tilt, scale: counter.scale }
  }

  (x, lift) = (F64(rng.below(2) * rng.between(-40, 40)), F64(rng.below(2) * rng.between(-8, 0)))
  var blocks = [plate, keypad].filter(_ => rng.chance(0.9)).map(block => Block { ..block, x, lift })
  for reach in [60, 200] {
    if rng.chance(0.3) { continue }
    blocks.push(Block {
      length: F64(rng.between(10, 190)),
      width: F64(rng.between(10, 160)),
      height: F64(rng.between(1, 70)),
      x: F64(rng.between(-reach, reach)),
      y: F64(rng.between(-reach, reach)),
      lift: if reach == 60 { 50.0 } else { 0.0 },
    })
  }

  // Calibration would refuse some of these places.
  if rng.chance(0.5) {
    marked_place = any_place(edit rng)
    counter = Counter { ..counter, marked_place }
    blocks.push(any_block_by(edit rng, marked_place))
  }

  var countertop = Countertop {}
  if rng.chance(0.3) { countertop.mat = Mat { side: F64(rng.between(100, 450)) } }
  var scan = Sensor { ..overhead, dust: 0.002, dropouts: 0.05 }.scan(blocks, countertop) + points
  if rng.chance(0.3) { rng.shuffle(edit scan) }
  expect outcome(scan, counter) == plain.measure(scan, counter)
}

test "a low thing at the edge matches the plain version, also in a cut frame or after a move" (
  seed: u32,
) {
  var rng = random.new(seed)
  overhead = Sensor { spacing: 15.0, noise: F64(rng.below(3)), tilt: F64(rng.below(3)), seed }
  plate = Block { length: 200.0, width: 170.0, height: 50.0 }
  counter = calibrate_real(overhead.scan([plate]), has_scale: true)
  load = Block { length: 90.0, width: 60.0, height: 20.0, lift: 50.0 }
  (width, height) = (F64(rng.between(50, 700)), F64(rng.between(4, 20)))
  low = Block { length: 100.0, width, height, x: 380.0, y: F64(rng.between(-300, 300)) }
  later = Sensor { ..overhead, dust: 0.002, raised: F64(rng.below(2) * rng.between(-7, 3)) }
  corner = rng.between(450, 1000)
  scan = later.scan([plate, load, low]).filter(p => p.x + p.y < corner)
  expect outcome(scan, counter) == plain.measure(scan, counter)
}

test "the largest parcel that points can describe is measured" {
  view = View { min_x: -32_768, max_x: 32_767, min_y: -32_768, max_y: 32_767 }
  counter = Counter {
    depth: 32_767,
    view,
    clearance: 0,
    edge_band: 0,
    speck_reach: 0,
    speck_neighbors: 0,
    side_margin: 0,
  }

  var scan: List<Point> = [Point { x: 0, y: 0, z: 1 }]
  for x in [i16(-32_765), 32_765] {
    for y in [i16(-32_765), 32_765] { scan.push(Point { x, y, z: 32_766 }) }
  }

  box = measure(scan, counter).box
  expect (box.length, box.width, box.height) == (65_530, 65_530, 32_766)
  expect outcome(scan, counter) == plain.measure(scan, counter)
}
