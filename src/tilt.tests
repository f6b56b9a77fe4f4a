import random

fn toward(degrees: F64, direction: F64) -> Tilt? {
  slope = degrees.to_radians().tan()
  Tilt.of(slope * direction.to_radians().cos(), slope * direction.to_radians().sin())
}

fn any_tilt(seed: u32) -> Tilt {
  var rng = random.new(seed)
  toward(10.04 * rng.float(), 360.0 * rng.float()) else panic("it's accepted")
}

test "a tilt is rounded to a tenth of a degree, and may be up to 10.0" {
  direction = each(0.0, 45.0, 200.0)
  expect toward(0.26, direction)?.degrees() == 0.3
  expect toward(10.04, direction)?.degrees() == 10.0
  expect toward(10.06, direction) is none
}

test "the axis of a tilted sensor meets the countertop off to that side" {
  axis = Point { x: 0, y: 0, z: 1015 }
  expect toward(10.0, 0.0)?.leveled(axis) == Point { x: 176, y: 0, z: 1000 }
  expect toward(10.0, 270.0)?.leveled(axis) == Point { x: 0, y: -176, z: 1000 }
}

test "a lost reading stays lost" (seed: u32, x: i16, y: i16) {
  lost = Point { x, y, z: each(0, -1) }
  expect any_tilt(seed).leveled(lost) == lost
}

test "leveling keeps distances, but for rounding" (seed: u32) {
  var rng = random.new(seed)
  points = List.filled_by(2, _ => Point {
    x: i16(rng.between(-900, 900)),
    y: i16(rng.between(-900, 900)),
    z: i16(rng.between(300, 2000)),
  })

  expect (distance(points) - distance(points.map(p => any_tilt(seed).leveled(p)))).abs() < 1.8
}

fn distance(ends: [Point]) -> F64 {
  F64(ends[0].x - ends[1].x).hypot(F64(ends[0].y - ends[1].y)).hypot(F64(ends[0].z - ends[1].z))
}

test "a leveled point turns back to within a millimeter, however far away it is" (seed: u32) {
  var rng = random.new(seed)
  tilt = any_tilt(seed)
  for _ in 0..200 {
    far = 1 << rng.between(8, 15)
    point = Point {
      x: i16(rng.between(-far, far - 1)),
      y: i16(rng.between(-far, far - 1)),
      z: i16(rng.between(1, far - 1)),
    }

    // A point that's stopped at the end of the range is never part of a parcel that's measured.
    leveled = tilt.leveled(point)
    if [leveled.x, leveled.y, leveled.z].any(it => Int(it).abs() >= 32_767) { continue }
    back = tilt.unleveled(leveled)
    expect [back.x - point.x, back.y - point.y, back.z - point.z].all(off => off.abs() <= 1)
  }
}
