import parcel { Bulge, Counter, Face, Limit, Parcel, Point, ShippingClass, measure }
import random
import ../demo/prices
import ../demo/sensor { Block }
import ./shop { scanned }

const carton = Block { length: 400.0, width: 300.0, height: 140.0 }
const knot = Block { length: 40.0, width: 40.0, height: 175.0, x: 60.0, y: -50.0 }

test "a knot on top keeps a carton out of the small class" {
  quote = scanned([carton, knot]).quote(1500, prices.classes)
  bulge = quote.bulge else panic("there's a bulge")
  expect quote.class.name == "Post medium" and bulge.class.name == "Post small"
  expect bulge.face == :top and bulge.depth == 17
  expect bulge.points.size > 50 and bulge.points.all(p => 40 <= p.x <= 80 and -70 <= p.y <= -30)
}

test "a handle is found at whichever end it's on" {
  (x, face) = each((230.0, Face.front), (-230.0, Face.back))
  found = scanned([carton, Block { length: 60.0, width: 30.0, height: 140.0, x }])
  bulge = found.quote(1500, prices.classes).bulge else panic("there's a bulge")
  expect bulge.face == face and bulge.depth == found.box.length + 11 - 450
  expect bulge.points.all(p => F64(p.x) * x > 0.0 and p.y.abs() <= 15)
}

test "there's no bulge if the weight, or more than one side, is to blame" {
  expect scanned([carton, knot]).quote(2001, prices.classes).bulge is none
  large = Block { length: 470.0, width: 300.0, height: 175.0 }
  expect scanned([large]).quote(1500, prices.classes).bulge is none
}

test "a flat lid that's too high is a miss, and not a bulge" {
  quote = scanned([Block { ..carton, height: 163.0 }]).quote(1500, prices.classes)
  expect quote.bulge is none and quote.misses.last()?.amount == 5
}

test "a tall lump in a thin envelope is a bulge" {
  envelope = Block { length: 300.0, width: 200.0, height: 10.0 }
  bulge = scanned([envelope, Block { ..knot, height: 60.0 }]).quote(100, prices.classes).bulge
  expect bulge?.class.name == "Post letter" and bulge?.depth == 37
}

test "there's no bulge in the cheapest class" {
  letter = Block { length: 300.0, width: 200.0, height: 10.0 }
  quote = scanned([letter]).quote(100, prices.classes)
  expect quote.class.name == "Post letter" and quote.misses.is_empty() and quote.bulge is none
}

test "a parcel that fits no class is shown its bulge too" {
  found = scanned([carton, knot])
  _ = found.quote(1500, prices.classes[..2]) catch refusal {
    expect refusal.bulge?.class.name == "Post small"
    return
  }

  expect false
}

// Presses each face in a millimeter at a time, until the box fits a class.
fn plain_bulge(found: Parcel, cheaper: [ShippingClass], counter: Counter) -> Bulge? {
  var bulges = List<Bulge>()
  for face in Face.all {
    axis = match face {
      :front | :back => 0
      :left | :right => 1
      :top => 2
    }

    var sides = [found.box.length, found.box.width, found.box.height]
    for depth in 1..sides[axis] {
      sides[axis] -= 1
      class = cheaper.filter(class => takes(class, sides, counter)).min_by(class => class.price)
        else continue
      bulges.push(Bulge { face, depth, class, points: sticking_out(found, face, sides[axis]) })
      break
    }
  }

  bulges.retain(bulge => bulge.points.size <= found.points().size / 4)
  bulges.min_by(bulge => bulge.points.size)
}

fn takes(class: ShippingClass, sides: [Int], counter: Counter) -> Bool {
  margins = [counter.side_margin, counter.side_margin, counter.height_margin]
  below = [
    counter.side_margin,
    counter.side_margin,
    max(counter.height_margin, counter.noise_margin),
  ]
  meets_all(class, List.filled_by(3, i => sides[i] + margins[i]))
    and meets_all(class, List.filled_by(3, i => max(sides[i] - below[i], 0)))
}

fn meets_all(class: ShippingClass, sides: [Int]) -> Bool {
  [short, middle, long] = sides.sorted() else panic("a box has three sides")
  class.limits.all(limit => match limit {
    :max_grams(most) => 1 <= most
    :max_sides(a, b, c) => long <= a and middle <= b and short <= c
    :min_sides(a, b, c) => long >= a and middle >= b and short >= c
    :max_longest_side(most) => long <= most
    :max_longest_plus_shortest(most) => long + short <= most
    :max_sum_of_sides(most) => long + middle + short <= most
    :max_length_plus_girth(most) => long + 2 * middle + 2 * short <= most
    :max_volumetric_grams(most, divisor) => long * middle * short <= most * divisor
  })
}

fn sticking_out(found: Parcel, face: Face, side: Int) -> List<Point> {
  (dx, dy) = (found.box.heading.dx, found.box.heading.dy)
  (out_x, out_y) = match face {
    :top => return found.points().filter(p => found.box.base - p.z > side)
    :front => (dx, dy)
    :back => (-dx, -dy)
    :left => (-dy, dx)
    :right => (dy, -dx)
  }

  start = found.points().map(p => out_x * p.x + out_y * p.y).min() else panic("there are points")
  found.points()
    .filter(p => (out_x * p.x + out_y * p.y - start).pow(2) > side * side * (dx * dx + dy * dy))
}

test "bulges match a search that goes a millimeter at a time" (seed: u32) {
  var rng = random.new(seed)
  var scan = List.filled_by(rng.between(1, 40), _ => Point {
    x: i16(rng.between(-30, 30)),
    y: i16(rng.between(-20, 20)),
    z: i16(rng.between(950, 990)),
  })

  // Lost readings spread the points over several stripes.
  for _ in 0..rng.below(6) {
    at = rng.below(scan.size)
    scan.replace_range(at, at, List.filled(2048, Point { x: 0, y: 0, z: 0 }))
  }

  usual = Counter(sensor.depth, sensor.view, 5)
  (side_margin, height_margin) = (rng.below(3), rng.below(3))
  noise_margin = rng.below(5)
  counter = Counter { ..usual, speck_neighbors: 0, side_margin, height_margin, noise_margin }
  found = measure(scan, counter)
  var classes = List.filled_by(rng.between(1, 5), index => {
    limits: List<Limit> = [
      :max_sides(rng.between(55, 75), rng.between(40, 55), rng.between(20, 40)),
      :min_sides(rng.between(30, 60), rng.between(20, 30), rng.between(0, 20)),
      :max_length_plus_girth(rng.between(150, 260)),
      :max_volumetric_grams(rng.between(10, 30), 5000),
      :max_grams(rng.below(4)),
      :max_longest_side(rng.between(50, 70)),
      :max_longest_plus_shortest(rng.between(80, 110)),
      :max_sum_of_sides(rng.between(110, 150)),
    ]

    ShippingClass { name: "{index}", price: rng.below(3), limits: rng.sample(limits, 2) }
  })

  _ = found.quote(1, classes) catch refusal {
    expect refusal.bulge == plain_bulge(found, classes, counter)
  }

  classes.push(ShippingClass { name: "freight", price: 9, limits: [] })
  quote = found.quote(1, classes)
  expect quote.bulge
    == plain_bulge(found, classes.filter(class => class.price < quote.class.price), counter)
}
