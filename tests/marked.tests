// A place that's marked for a tape dispenser. Things lie from the spot straight below the sensor.

import parcel { Counter, MarkedPlace, Point, ScanError, measure }
import ../demo/sensor { Block }
import ./shop { class_for, overhead }

const corner = MarkedPlace { min_x: 250, max_x: 370, min_y: 130, max_y: 270 }

const known = Counter { ..Counter(sensor.depth, sensor.view, 4), marked_place: corner }

// Four readings in one spot are more than a speck.
fn spot(x: i16, y: i16, z: i16 = 990) -> List<Point> { List.filled(4, Point { x, y, z }) }

test "no reading in the place is retained, on its sides or at any height" {
  inside = spot(each(250, 300, 370), each(130, 200, 270), each(1, 500, 994))
  expect measure(inside, known) fails :no_parcel
  expect measure(inside + spot(0, 0), known).points() == spot(0, 0)
}

test "readings in the place don't keep one that strays out of it from being a speck" {
  scan = spot(250, 200) + spot(249, 200)[..3] + spot(0, 0)
  expect measure(scan, known).points() == spot(0, 0)
}

fn is_refused(x: i16, y: i16) -> Bool {
  _ = measure(spot(x, y), known) catch :touches_place { return true }
  false
}

// The edge band is 8 mm.
test is_refused {
  241, 200 => false
  242, 200 => true
  249, 200 => true
  378, 200 => true
  379, 200 => false
  300, 121 => false
  300, 122 => true
  300, 278 => true
  300, 279 => false
  242, 122 => true
  242, 121 => false
}

test "a packet that's too long for a letter can't hide its end in the place" {
  long = Block { length: 400.0, width: 100.0, height: 15.0, y: 200.0 }
  expect class_for(overhead.scan([long]), known) == "Parcel"
  expect measure(overhead.scan([Block { ..long, x: 120.0 }]), known) fails :touches_place
  expect "{ScanError.touches_place}".starts_with("keep the parcel clear of the marked place")
}

test "the scan's edge comes first" {
  expect measure(spot(249, 200) + spot(-395, 0), known) fails :touches_edge
}
