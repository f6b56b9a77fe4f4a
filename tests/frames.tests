// Frames that don't show the countertop all around, and whole ones that do.

import parcel { Border, Counter, Point, ScanError, calibrate, measure }
import random
import ../demo/sensor { Block, Sensor }
import ./shop { answer, overhead }

const packet = Block { length: 340.0, width: 300.0, height: 20.0 }
const carton = Block { length: 300.0, width: 200.0, height: 32.0 }
const lost = Point { x: 0, y: 0, z: 0 }

fn cut_short(frame: [Point]) -> List<Point> { copy frame[..frame.size * 6 / 10] }

test "a packet that runs off a frame that's cut short gets no quote" {
  (counter, frame) = (calibrate(overhead.scan([])), overhead.scan([packet]))
  expect answer(frame, counter) == "20 mm high, Parcel"

  var start = cut_short(frame), rng = random.new(1)
  expect measure(start, counter) fails :countertop_not_found
  expect measure(
    start + List.filled(frame.size - start.size, lost),
    counter,
  ) fails :countertop_not_found
  rng.shuffle(edit start)
  expect measure(start, counter) fails :countertop_not_found
}

test "the clerk is told what to do when the countertop isn't found" {
  expect "{ScanError.countertop_not_found}".ends_with(
    "scan again, and calibrate again if this persists"
  )
}

test "a dark mat in the middle and lost readings don't stop a quote" {
  lossy = Sensor { ..overhead, dropouts: 0.2 }
  scans = [lossy.scan([]), Sensor { ..lossy, seed: 2 }.scan([carton])].map(scan => {
    scan.map(p => if p.z == 1000 and p.x.abs() <= 300 and p.y.abs() <= 200 { lost } else { p })
  })

  expect answer(scans[1], calibrate(scans[0])) == "32 mm high, Parcel"
}

test "a parcel's points alone are measured only with the check turned off" {
  (counter, points) =
    (calibrate(overhead.scan([])), overhead.scan([carton]).filter(p => p.z < 1000))
  expect measure(points, counter) fails :countertop_not_found
  expect answer(points, Counter { ..counter, border: none }) == "32 mm high, Parcel"
  expect answer(points, Counter(sensor.depth, sensor.view, 4)) == "32 mm high, Parcel"
}

test ":no_parcel and :touches_edge come before :countertop_not_found" {
  (counter, aside) = (calibrate(overhead.scan([])), overhead.scan([Block { ..carton, x: 350.0 }]))
  expect measure([], counter) fails :no_parcel
  expect measure(aside, counter) fails :touches_edge
  expect measure(cut_short(aside), counter) fails :touches_edge
}

test "readings along a side may be ten spacings apart, and no more" {
  (counter, frame) = (calibrate(overhead.scan([])), overhead.scan([carton]))
  (from, to) = each((-400, -360), (100, 140), (360, 400))
  gapped = frame.filter(p => p.y < 280 or not (from < p.x < to))
  expect measure(gapped, counter) succeeds

  border = counter.border else panic("it's calibrated")
  stricter = Counter { ..counter, border: Border { ..border, longest_gap: 39 } }
  expect measure(gapped, stricter) fails :countertop_not_found
}

test "a flat parcel can't run off a frame that ends just inside the edge band" {
  flat = Block { length: 100.0, width: 200.0, height: F64(each(6..=12)), y: 250.0 }
  frame = overhead.scan([flat])
  expect measure(frame[..frame.size - 2 * 201], calibrate(overhead.scan([]))) fails
}

test "a parcel can't run off a corner that's cut away, but may lie elsewhere" {
  counter = calibrate(overhead.scan([]))
  cornered = Block { length: 100.0, width: 100.0, height: 20.0, x: 330.0, y: 232.0 }
  scans = [cornered, carton].map(
    block => overhead.scan([block]).filter(p => p.x + p.y < 665 * Int(p.z) / 1000)
  )
  expect measure(overhead.scan([cornered]), counter) succeeds
  expect measure(scans[0], counter) fails :countertop_not_found
  expect measure(scans[1], counter) succeeds
}
