fn on_top(corners: [(i16, i16)]) -> List<Point> { corners.map(((x, y)) => Point { x, y, z: 920 }) }

fn sides(box: UprightBox) -> (Int, Int, Int) { (box.length, box.width, box.height) }

// A rectangle of 500 by 250, whose length is the long side of a 3-4-5 triangle.
const slanted: List<(i16, i16)> = [(0, 0), (400, 300), (250, 500), (-150, 200)]
const slant = Heading { dx: 512, dy: 384 }

test "sides that are whole millimeters aren't rounded" {
  box = enclose(on_top(slanted), slant, 1000)
  expect sides(box) == (500, 250, 80)
  expect box.corners().map(((x, y)) => (x.round(), y.round()))
    == slanted.map(((x, y)) => (F64(x), F64(y)))
}

test "a side of 141.42 mm is rounded up" {
  box = enclose(on_top([(0, 0), (100, 100), (51, 50)]), Heading { dx: 512, dy: 512 }, 1000)
  expect sides(box) == (142, 1, 80)
}

test "the widest cloud that there can be gets the right box" {
  cloud = on_top([(-32_768, -32_768), (32_767, 32_767), (-32_768, 32_767), (32_767, -32_768)])
  expect sides(enclose(cloud, Heading { dx: 512, dy: -512 }, 1000)) == (92_681, 92_681, 80)
}

fn is_inside(x: i16, y: i16, z: i16) -> Bool {
  enclose(on_top(slanted), slant, 1000).contains(Point { x, y, z })
}

test is_inside {
  400, 300, 920 => true
  400, 300, 919 => false
  0, 0, 1000    => true
  0, 0, 1001    => false
  200, 150, 950 => true
  201, 150, 950 => false
  325, 400, 950 => true
  326, 400, 950 => false
  50, 350, 950  => true
  49, 350, 950  => false
  -75, 100, 950 => true
  -76, 100, 950 => false
}

// The proofs rest on `contains`, so this checks the same thing by other geometry.
test "every point is inside the corners" (
  first: (i16, i16),
  rest: List<(i16, i16)>,
  heading: Heading,
) {
  spots = [first] + rest
  corners = enclose(on_top(spots), heading, 1000).corners()
  for i, (from_x, from_y) in corners {
    (to_x, to_y) = corners[(i + 1) % 4]
    (dx, dy) = (to_x - from_x, to_y - from_y)
    for (x, y) in spots {
      // This is the distance to the left of the wall, times the wall's length.
      expect dx * (F64(y) - from_y) - dy * (F64(x) - from_x) >= -0.001
    }
  }
}
