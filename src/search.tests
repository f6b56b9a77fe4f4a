import random
import ../tests/plain
import ./points { Point }

fn at_one_depth(spots: [(i16, i16)]) -> List<Point> {
  spots.map(((x, y)) => Point { x, y, z: 900 })
}

fn heading_for(points: [Point]) -> Heading {
  snuggest_heading(points.map(point => Corner { x: point.x, y: point.y }))
}

fn heading_of(spots: [(i16, i16)]) -> (Int, Int) {
  heading = heading_for(at_one_depth(spots))
  (heading.dx, heading.dy)
}

test "the heading follows a rectangle's longer side" {
  expect heading_of([(0, 0), (300, 0), (300, 200), (0, 200), (9, 9)]) == (512, 0)
  expect heading_of([(0, 0), (200, 0), (200, 300), (0, 300)]) == (0, 512)
  expect heading_of([(0, 0), (400, 300), (250, 500), (-150, 200)]) == (512, 384)
  expect heading_of([(0, 0), (300, 300), (200, 400), (-100, 100)]) == (512, 512)
}

test "points with no area still have a heading" {
  expect heading_of([(5, 5)]) == (512, -512)
  expect heading_of([(0, 7), (50, 7), (90, 7), (50, 7)]) == (512, 0)
  expect heading_of([(7, 0), (7, 50), (7, 90)]) == (0, 512)
}

test "any points get the plain version's heading" (first: Point, rest: List<Point>) {
  points = [first] + rest
  expect heading_for(points) == plain.snuggest_heading(points)
}

test "rings, with many corners and many ties, match the plain version" (seed: u32) {
  var rng = random.new(seed)
  wide = F64(1 << rng.between(1, 15)) - 1.0
  tall = wide * rng.float()
  points = at_one_depth(List.filled_by(rng.between(1, 120), _ => {
    angle = rng.float() * 6.3
    x = (wide * angle.cos()).to_int() else panic("it's finite")
    y = (tall * (angle + wide).sin()).to_int() else panic("it's finite")
    (i16(x), i16(y))
  }))

  expect heading_for(points) == plain.snuggest_heading(points)
}

// Such an edge's normal is too long for a lane, so it's rounded.
test "points that barely stick out of a very long edge match the plain version" (seed: u32) {
  var rng = random.new(seed)
  (length, rise) = (rng.between(16_000, 32_000), rng.between(-32_000, 32_000))
  points = at_one_depth(List.filled_by(rng.between(2, 80), _ => {
    x = rng.between(-length, length)
    (i16(x), i16(x * rise / length + rng.between(-2, 2)))
  }))

  expect heading_for(points) == plain.snuggest_heading(points)
}
