// A place that's marked for a tape dispenser. Things lie from the spot straight below the sensor.

import parcel { Counter, MarkedPlace, Point, measure }
import ../demo/sensor

const corner = MarkedPlace { min_x: 250, max_x: 370, min_y: 130, max_y: 270 }

const known = Counter { ..Counter(sensor.depth, sensor.view, 4), marked_place: corner }

// Four readings in one spot are more than a speck.
fn spot(x: i16, y: i16, z: i16 = 990) -> List<Point> { List.filled(4, Point { x, y, z }) }

test "no reading in the place is retained, on its sides or at any height" {
  inside = spot(each(250, 300, 370), each(130, 200, 270), each(1, 500, 994))
  expect measure(inside, known) fails :no_parcel
  expect measure(inside + spot(0, 0), known).points() == spot(0, 0)
}

test "readings in the place don't keep one that strays out of it from being a speck" {
  scan = spot(250, 200) + spot(249, 200)[..3] + spot(0, 0)
  expect measure(scan, known).points() == spot(0, 0)
}
