import random { Rng }
import ../tests/plain
import ./counter { Distance }
import ./shares { stripe_size }

fn kept(points: [Point], reach: Distance, neighbors: u8) -> List<Point> {
  retained(points, Sieve { deepest: 32_767, reach, neighbors }).points()
}

// A depth of 0 or less is no reading, and never gets as far as the search for specks.
fn as_readings(points: [Point]) -> List<Point> {
  points.map(p => Point { ..p, z: max(p.z & 0x7fff, 1) })
}

fn along_x(xs: [i16]) -> List<Point> { xs.map(x => Point { x, y: 0, z: 900 }) }

test "a lone point and a lone pair go, and a thin rod stays to its very ends" {
  expect kept(along_x([-90, 0, 5, 10, 15, 60, 61]), 10, 2) == along_x([0, 5, 10, 15])
}

test "a neighbor may be exactly at the reach, and no further" {
  expect kept(along_x([0, 10, 100, 111]), 10, 1) == along_x([0, 10])
}

test "a speck that hovers over a surface goes" {
  surface = along_x([0, 1, 2, 3])
  expect kept(surface + [Point { x: 1, y: 0, z: 889 }], 10, 2) == surface
}

test "a point is kept by neighbors in other stripes, even if those are specks themselves" {
  gap = List.filled(each(1, 4) * stripe_size, Point { x: 0, y: 0, z: 0 })
  expect kept(along_x([-10]) + gap + along_x([0]) + gap + along_x([10]), 10, 2) == along_x([0])
  expect kept(along_x([0, 0, 0]) + gap + along_x([10, 11]), 10, 3) == along_x([0, 0, 0, 10])
}

test "points at opposite ends of the range aren't neighbors" {
  expect kept(along_x([-32_768, 32_767]), 32_767, 1).is_empty()
}

test "asking for no neighbors keeps everything" (scan: List<Point>, reach: Distance) {
  points = as_readings(scan)
  expect kept(points, reach, 0) == points
}

test "any points lose the same specks as in the plain version" (
  scan: List<Point>,
  reach: Distance,
  neighbors: u8,
) {
  points = as_readings(scan)
  expect kept(points, reach, neighbors) == plain.without_specks(points, reach, neighbors)
}

// Points that are about as far apart as the reach, so that only some of them are specks.
fn any_crowd(edit rng: Rng, reach: Distance, size: Size) -> List<Point> {
  spread = reach * rng.between(1, 9) + 3
  corner = rng.choice([-32_768, -spread / 2, 32_767 - spread]) else panic("there are choices")
  var points = as_readings(List.filled_by(size, _ => Point {
    x: i16(corner + rng.below(spread + 1)),
    y: i16(corner + rng.below(spread + 1)),
    z: i16(corner + rng.below(spread + 1)),
  }))

  if rng.chance(0.5) { points.sort_by(p => (p.z, p.y, p.x)) }
  points
}

fn any_reach(edit rng: Rng) -> Distance {
  rng.choice([0, 1, 2, 7, 10, 300, 5000]) else panic("there are choices")
}

test "crowds in which only some points are specks match the plain version" (seed: u32) {
  var rng = random.new(seed)
  (reach, neighbors, size) = (any_reach(edit rng), u8(rng.between(1, 5)), rng.below(200))
  points = any_crowd(edit rng, reach, size)
  expect kept(points, reach, neighbors) == plain.without_specks(points, reach, neighbors)
}

test "a crowd that's spread over many stripes matches the plain version" (seed: u32) {
  var rng = random.new(seed)
  (reach, neighbors, size) = (any_reach(edit rng), u8(rng.between(1, 5)), rng.below(600))
  points = any_crowd(edit rng, reach, size)
  var scan = List<Point>()
  for point in points {
    if rng.chance(0.02) {
      scan.grow_by(rng.below(2 * stripe_size), Point { ..point, z: 0 })
    }

    scan.push(point)
  }

  expect kept(scan, reach, neighbors) == plain.without_specks(points, reach, neighbors)
}

// There are too many for the plain version, but a pole's points can only be near the next few.
test "a tall pole in no order is searched by depth" {
  var rng = random.new(1), pole = List<Point>(), z = 1
  while z < 32_768 {
    pole.push(Point { x: i16(rng.below(5)), y: i16(rng.below(2)), z: i16(z) })
    z += rng.between(1, 3)
  }

  var expected = List<Point>()
  for i, point in pole {
    close = pole[max(i - 3, 0)..min(i + 4, pole.size)]
    if close.count(other => plain.is_near(point, other, 3)) > 3 { expected.push(point) }
  }

  rng.shuffle(edit pole)
  expect expected.size > 1000 and kept(pole, 3, 3).sorted_by(point => point.z) == expected
}
