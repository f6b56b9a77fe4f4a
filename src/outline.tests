import random
import ../tests/plain
import ./shares { stripe_size }
import ./counter { Distance, Sieve }
import ./points { Point }
import ./specks { retained }

// With a long reach, few points look like the end of a row, so the first polygon is a poor one.
fn expect_same_box(scan: [Point], reach: Distance, neighbors: u8) {
  cloud = retained(scan, Sieve { deepest: 900, reach, neighbors })
  outline = cloud.outline.map(corner => Point { x: corner.x, y: corner.y, z: 900 })
  points = cloud.points()
  expect Set.of(points).has_all(Set.of(outline))
  expect plain.snug_box(outline, 1000) == plain.snug_box(points, 1000)
}

const lost = Point { x: 0, y: 0, z: 0 }

test "any points have the same box as their outline" (
  first: Corner,
  rest: List<Corner>,
  reach: Distance,
) {
  expect_same_box(
    ([first] + rest).map(corner => Point { x: corner.x, y: corner.y, z: 900 }),
    reach,
    0,
  )
}

test "lines, slabs and disks of any size have the same box as their outline, over many stripes" (
  seed: u32,
) {
  var rng = random.new(seed), spots = List<(Int, Int)>()
  (wide, tall) = ((1 << rng.between(0, 14)) - 1, (1 << rng.between(0, 14)) - 1)
  (slant, is_round) = (rng.between(-4, 4), rng.chance(0.5))
  for _ in 0..rng.between(1, 300) {
    x = rng.between(-wide, wide)
    half = if is_round { tall * (wide * wide - x * x).isqrt() / max(wide, 1) } else { tall }
    spots.push((x, rng.between(-half, half) + x * slant / 4))
  }

  if rng.chance(0.7) { spots.sort_by(((x, y)) => (y, x)) }
  var scan = List<Point>()
  for (x, y) in spots {
    if rng.chance(0.03) { scan.grow_by(stripe_size, lost) }
    scan.push(Point { x: i16(x), y: i16(y), z: 900 })
  }

  expect_same_box(scan, (1 << rng.below(16)) - 1, 0)
}

test "a level line keeps its ends, though they come in the middle of the scan" {
  expect_same_box([i16(0), -50, 70, 5].map(x => Point { x, y: 7, z: 900 }), 200, 1)
}

test "points that are all kept late have an outline" {
  pair = [Point { x: 3, y: 4, z: 900 }, Point { x: 90, y: -7, z: 900 }]
  expect_same_box(pair + List.filled(stripe_size, lost) + pair, 0, 1)
}

test "the outline of a large slab has few of its points" {
  slab = List.filled_by(10_000, i => {
    (column, row) = (i % 100, i / 100)
    Point { x: i16(4 * column + row), y: i16(4 * row - column), z: 900 }
  })

  expect retained(slab, Sieve { deepest: 900, reach: 15, neighbors: 3 }).outline.size < 500
}
