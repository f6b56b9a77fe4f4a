// Runs built code, with its real vector instructions, on a full frame of 641 by 481 readings.

import parcel { Counter, MarkedPlace, Point }
import random
import ../demo/prices
import ../demo/sensor { Block, Countertop, Mat, Sensor }
import ../demo/things { corner_place, dispenser, lifted, on_scale, packet, plate, scale }
import ../tests/answers { refusal }
import ../tests/plain

data Wrong { what: Text }

fn check(is_right: Bool, what: Str) {
  if not is_right { fail Wrong { what } }
}

fn main() {
  check_real_counter()
  check_marked_place()
  check_awkward_counter()
  counter = parcel.calibrate(Sensor { spacing: 1.25, noise: 1.5 }.scan([]))
  carton = Block { length: 380.0, width: 260.0, height: 140.0, degrees: 20.0 }
  knot = Block { length: 40.0, width: 40.0, height: 175.0, x: 60.0, y: -30.0 }
  var scan = Sensor { spacing: 1.25, noise: 1.5, dust: 0.0005, dropouts: 0.01 }.scan([carton, knot])

  found = parcel.measure(scan, counter)
  box = found.box
  check(380 <= box.length <= 382 and 260 <= box.width <= 262 and box.height == 176, "the sides")
  check(box == plain.snug_box(found.points(), counter.depth), "the plain version's box")
  check(found.points().all(point => box.contains(point)), "the points in the box")

  quote = found.quote(1500, prices.classes)
  check(quote.class.name == "Post medium" and quote.bulge?.depth == 18, "the quote")

  check(lacks_countertop(scan[..scan.size * 6 / 10], counter), "a frame that's cut short")
  moved = Sensor { spacing: 1.25, noise: 1.5, raised: 2.0, seed: 2 }.scan([carton])
  check(lacks_countertop(moved, counter), "a sensor that has moved")

  // In this order, the points have to be sorted into a grid.
  var rng = random.new(1)
  rng.shuffle(edit scan)
  shuffled = parcel.measure(scan, counter)
  check(shuffled.box == box, "the box of a shuffled scan")
  check(in_order(shuffled.points()) == in_order(found.points()), "the points of a shuffled scan")

  // The plain version compares every pair of points, so it gets a smaller frame.
  smaller = Sensor { spacing: 4.0, noise: 1.5, dust: 0.01, dropouts: 0.01 }.scan([carton, knot])
  strict = Counter { ..counter, speck_reach: 5, speck_neighbors: 4 }
  measured = parcel.measure(smaller, strict)
  check(plain.measure(smaller, strict) == :measured(measured.points(), measured.box), "the specks")
}

fn check_real_counter() {
  fine = Sensor {
    spacing: 1.25,
    noise: 1.0,
    dropouts: 0.01,
    strays: 0.25,
    tilt: 5.0,
    tilt_toward: 315.0,
  }

  counter = parcel.calibrate_real(fine.scan(scale), has_scale: true)
  check(counter.tilt.degrees() == 5.0 and counter.scale?.height == 50, "the tilt and the plate")

  pen = Block { length: 140.0, width: 9.0, height: 9.0, x: 300.0, shape: :tube }
  later = Sensor { ..fine, dust: 0.0005, seed: 2 }
  var scan = later.scan(on_scale([packet])), rng = random.new(1)
  found = parcel.measure(scan, counter)
  check(
    15 <= found.box.height <= 17 and found.quote(100, prices.classes).class.price == 210,
    "the packet",
  )
  rng.shuffle(edit scan)
  check(parcel.measure(scan, counter).box == found.box, "the packet in a shuffled scan")
  check(refusal(later.scan(on_scale([packet]) + [pen]), counter) == :off_scale, "a pen")

  // The plain version gets smaller frames.
  coarse = Sensor { ..later, spacing: 4.0 }
  weighing = parcel.calibrate_real(coarse.scan(scale), has_scale: true)
  frame = coarse.scan(on_scale([packet]))
  measured = parcel.measure(frame, weighing)
  check(
    plain.measure(frame, weighing) == :measured(measured.points(), measured.box),
    "the leveled points",
  )

  sunk = on_scale([packet]).map(block => Block { ..block, lift: block.lift - 2.0 })
  carton = Block { length: 100.0, width: 100.0, height: 70.0, x: 260.0 }
  for blocks in [
    sunk,
    scale + [carton],
    on_scale([packet]) + [carton],
    [Block { ..carton, x: 0.0 }],
  ] {
    off = coarse.scan(blocks)
    check(
      refusal(off, weighing) == :off_scale and plain.measure(off, weighing) is :off_scale,
      "{blocks}",
    )
  }
}

fn check_marked_place() {
  fine = Sensor { spacing: 1.25, noise: 1.0, dropouts: 0.01, strays: 0.25, tilt: 3.0 }
  marked_place = MarkedPlace { min_x: 320, max_x: 500, min_y: 100, max_y: 350 }
  at_edge = Block { ..dispenser, x: 420.0 }
  for seeing in [fine, Sensor { ..fine, spacing: 4.0 }] {
    empty_scan = seeing.scan(copy scale + [at_edge])
    counter = parcel.calibrate_real(empty_scan, has_scale: true, marked_place: marked_place)
    check(refusal(empty_scan, counter) == :no_parcel, "the dispenser alone")

    reader = Block { ..dispenser, height: 20.0, x: 360.0 }
    var scan = Sensor { ..seeing, seed: 2 }.scan(on_scale([packet]) + [reader]), rng = random.new(1)
    found = parcel.measure(scan, counter)
    check(
      found.box.length <= 230 + counter.side_margin and 15 <= found.box.height <= 17,
      "the packet beside a card reader",
    )

    // The plain version only gets the smaller frame.
    if seeing != fine {
      check(plain.measure(scan, counter) == :measured(found.points(), found.box), "its points")
    }

    rng.shuffle(edit scan)
    check(parcel.measure(scan, counter).box == found.box, "its box in a shuffled scan")
  }

  bare = parcel.calibrate_real(fine.scan([]), marked_place: corner_place)
  reaching = Block { ..packet, x: 150.0, y: 120.0 }
  check(refusal(fine.scan([reaching]), bare) == :touches_place, "a packet that's partly in a place")
}

// Its plate slopes, and stands on a dark mat.
fn check_awkward_counter() {
  fine = Sensor { spacing: 1.25, noise: 1.0, dropouts: 0.01, strays: 0.25, tilt: 2.0 }
  (sloping, dark) = (Block { ..plate, fall: 0.01 }, Countertop { mat: Mat { side: 440.0 } })
  counter = parcel.calibrate_real(fine.scan([sloping], dark), has_scale: true)
  later = Sensor { ..fine, seed: 2 }

  load = Block { ..lifted(packet), fall: 0.01 }
  envelope = Block { ..load, length: 400.0, height: 6.0 }
  check(refusal(later.scan([sloping, load], dark), counter) is none, "a packet on a slope")
  check(refusal(later.scan([sloping, envelope], dark), counter) == :too_thin, "an envelope there")

  carton = Block { length: 280.0, width: 260.0, height: 70.0 }
  low = Block { length: 100.0, width: 100.0, height: 20.0, x: 400.0 }
  check(refusal(later.scan([carton], dark), counter) == :off_scale, "a carton on the mat")
  check(refusal(later.scan([sloping, low], dark), counter) == :off_scale, "a packet at the edge")

  board = Block { length: 420.0, width: 700.0, height: 8.0, x: 240.0 }
  _ = parcel.calibrate_real(fine.scan([board])) catch :not_empty_and_level { return }
  fail Wrong { what: "a board" }
}

fn lacks_countertop(scan: [Point], counter: Counter) -> Bool {
  refusal(scan, counter) == :countertop_not_found
}

fn in_order(points: [Point]) -> List<Point> {
  points.sorted_by(point => (point.x, point.y, point.z))
}
