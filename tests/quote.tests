import parcel { Counter, Miss, NoClass, Point, ShippingClass, calibrate, measure }
import random
import ../demo/prices
import ../demo/sensor { Block, Sensor }
import ./shop { scanned }

const carton = Block { length: 380.0, width: 280.0, height: 140.0, degrees: 20.0 }

test "a quote has the box, the class and what rules out the cheaper ones" {
  found = scanned([carton])
  quote = found.quote(1500, prices.classes)
  expect quote.box == found.box and quote.class.name == "Post small"
  expect quote.misses == [
    Miss { class_name: "Post letter", limit: :max_grams(750), amount: 750 },
    Miss { class_name: "Post letter", limit: :max_sides(353, 250, 25), amount: 117 },
  ]
}

test "the weight alone can decide the class" {
  found = scanned([carton])
  names = [2000, 2001, 10_001].map(grams => found.quote(grams, prices.classes).class.name)
  expect names == ["Post small", "Post medium", "Courier"]
}

test "a parcel that stands on its edge fits the class that it would lying down" {
  found = scanned([Block { length: 380.0, width: 140.0, height: 280.0 }])
  expect found.quote(1500, prices.classes).class.name == "Post small"
}

test "a parcel that's inside a limit by less than the margin goes up a class" {
  expect scanned([Block { ..carton, height: 158.0 }]).quote(9, prices.classes).class.price == 395
  expect scanned([Block { ..carton, height: 159.0 }]).quote(9, prices.classes).class.price == 695
}

test "a parcel that fits nothing is told why" {
  found = scanned([carton])
  expect found.quote(1, []) fails NoClass { .. }
  _ = found.quote(30_001, prices.classes[3..]) catch refusal {
    expect refusal.misses == [Miss { class_name: "Courier", limit: :max_grams(30_000), amount: 1 }]
    return
  }

  expect false
}

test "an envelope that's too long isn't a letter, though its ends fall between a sensor's rows" {
  overhead = Sensor { spacing: 2.0, row_stretch: 5.0 }
  envelope = Block { length: 354.0, width: 200.0, height: 15.0, degrees: 90.0 }
  found = measure(overhead.scan([envelope]), calibrate(overhead.scan([])))
  expect found.quote(100, prices.classes).class.name == "Post small"
}

test "an envelope that's too long isn't a letter if the empty counter was scanned several times" {
  overhead = Sensor { spacing: 10.0 }
  (frame, envelope) = (overhead.scan([]), Block { length: 354.0, width: 200.0, height: 15.0 })
  found = measure(overhead.scan([envelope]), calibrate(frame + frame + frame + frame))
  expect found.quote(100, prices.classes).class.name == "Post small"
}

test "an envelope that's too thick isn't a letter at the low end of a countertop that slopes" {
  overhead = Sensor { spacing: 5.0 }
  envelope = Block { length: 100.0, width: 200.0, height: 26.0, x: 320.0 }
  found = measure(sloping(overhead.scan([envelope])), calibrate(sloping(overhead.scan([]))))
  expect found.quote(100, prices.classes).class.name == "Post small"
}

// By less than a degree, which leaves the countertop within its clearance.
fn sloping(scan: [Point]) -> List<Point> { scan.map(p => Point { ..p, z: p.z + p.x / 80 }) }

test "a noisy sensor doesn't make a thin envelope thick enough for a courier" {
  overhead = Sensor { spacing: 5.0, noise: 4.0 }
  envelope = Block { length: 300.0, width: 200.0, height: 9.0 }
  found = measure(overhead.scan([envelope]), calibrate(overhead.scan([])))
  expect found.quote(100, prices.classes[3..]) fails NoClass { .. }
}

// The proofs start from the measured box. This starts from the carton that was really there.
test "a carton is never put in a class that's a millimeter too small for it" (seed: u32) {
  var rng = random.new(seed)
  (length, width, height) = (rng.between(150, 350), rng.between(40, 150), rng.between(8, 200))
  block = Block {
    length: F64(length),
    width: F64(width),
    height: F64(height),
    x: 40.0 * rng.float(),
    y: 10.0 * rng.float(),
    degrees: if rng.chance(0.3) { 0.0 } else { 180.0 * rng.float() },
  }

  scan = Sensor { spacing: 10.0, noise: 2.0, seed }.scan([block])
  classes = [
    sized(1, length - 1, width, height),
    sized(2, length, width - 1, height),
    sized(3, length, width, height - 1),
    sized(4, length + 40, width + 40, height + 40),
  ]

  expect measure(scan, Counter(sensor.depth, sensor.view, 10)).quote(1, classes).class.price == 4
}

fn sized(price: Size, a: Size, b: Size, c: Size) -> ShippingClass {
  ShippingClass { name: "{a} x {b} x {c}", price, limits: [:max_sides(a, b, c)] }
}
