import random
import ../tests/plain
import ./specks { retained }

const counter = Counter {
  depth: 1000,
  view: View { min_x: -400, max_x: 500, min_y: -300, max_y: 200 },
  edge_band: 10,
  speck_reach: 15,
  side_margin: 0,
}

fn raised_points(scan: [Point], at: Counter) -> Cloud {
  retained(scan, Sieve { ..sieve_for(at), neighbors: 0 })
}

fn is_raised(z: i16) -> Bool {
  raised_points([Point { x: 1, y: 2, z }], counter).size() == 1
}

test is_raised {
  994  => true
  995  => false  // It's within the countertop's clearance.
  1000 => false
  1800 => false  // It's the floor.
  1    => true
  0    => false  // There was no reading.
  -1   => false
}

test "raised points keep their coordinates and their order" (scan: List<Point>) {
  expect raised_points(scan, counter).points() == scan.filter(p => 1 <= p.z <= 994)
}

fn all_of(points: [Point]) -> Cloud {
  retained(points, Sieve { deepest: 32_767, reach: 0, neighbors: 0 })
}

fn touches(x: i16, y: i16, z: i16) -> Bool { touches_edge(all_of([Point { x, y, z }]), counter) }

test touches {
  -389, 0, 1000 => false
  -390, 0, 1000 => true
  489, 0, 1000  => false
  490, 0, 1000  => true
  0, -289, 1000 => false
  0, -290, 1000 => true
  0, 189, 1000  => false
  0, 190, 1000  => true
  900, 0, 1000  => true
  // Halfway up to the sensor, the view is half as wide.
  239, 0, 500   => false
  240, 0, 500   => true
  0, -139, 500  => false
  0, -140, 500  => true
}

test "one point at the edge is noticed wherever it comes in the scan" {
  var points = List.filled(70, Point { x: 0, y: 0, z: 900 })
  points[each(0..70)].x = 450
  expect touches_edge(all_of(points), counter)
}

test "a cloud touches the edge if any of its points does" (scan: List<Point>, at: Counter) {
  cloud = all_of(scan)
  expect touches_edge(cloud, at) == cloud.points().any(point => plain.is_at_edge(point, at))
}

test "points close to the edge, at several depths, are judged one by one" (seed: u32) {
  var rng = random.new(seed)
  points = List.filled_by(rng.between(1, 4), _ => {
    z = rng.between(300, 1000)
    (x, y) = (rng.between(-400, 500) * z / 1000, rng.between(-300, 200) * z / 1000)
    Point { x: i16(x), y: i16(y), z: i16(z) }
  })

  expect touches_edge(all_of(points), counter)
    == points.any(point => plain.is_at_edge(point, counter))
}

test "a deep point can be the one at the edge, if the view is off to one side" {
  side = i16(each(1, -1))
  (near, far) = (100 * side, 900 * side)
  view = View { min_x: min(near, far), max_x: max(near, far), min_y: -300, max_y: 300 }
  points = [Point { x: 105 * side, y: 0, z: 1000 }, Point { x: 200 * side, y: 0, z: 500 }]
  expect touches_edge(all_of(points), Counter { ..counter, view })
  expect not touches_edge(all_of(points[1..]), Counter { ..counter, view })
}

test "a run of raised points is kept wherever it starts and ends" (start: u8, size: u8) {
  scan = List.filled_by(100, i => {
    is_parcel = start % 50 <= i < start % 50 + size % 60
    Point { x: i16(i), y: i16(-i), z: if is_parcel { i16(900 - i) } else { 1000 } }
  })

  expect raised_points(scan, counter).points() == scan.filter(p => p.z < 1000)
}
