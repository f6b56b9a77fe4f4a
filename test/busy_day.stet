// Compares built code, on its real threads and vectors, with the plain version on a busy counter's
// scans.

import parcel { Counter, Point, View }
import random
import ../bench/day
import ../tests/answers { outcome }
import ../tests/plain

data Wrong { what: Text }

// The plain version takes too long on more points than this.
const most_for_plain = 40_000

// A finer calibration has a shorter reach, which leaves more of a scan's points in doubt.
fn check_customers() {
  counters = [5000.0, 30_000.0, 300_000.0].map(points => {
    empty_scan = day.sensor_with(points, 0).scan([])
    counter = parcel.calibrate(empty_scan)
    if counter != plain.calibrate(empty_scan, counter.clearance) {
      fail Wrong { what: "a counter" }
    }

    counter
  })

  for number in 0..90 {
    (scan, counter) = (day.customer(number).scan, counters[number % 3])
    if scan.size <= most_for_plain and outcome(scan, counter) != plain.measure(scan, counter) {
      fail Wrong { what: "customer {number}" }
    }
  }
}

// Each core gets more points than a speck's tag can number. A slab is all kept, and specks that are
// far apart above it all go.
fn check_huge_shuffled_scan() {
  var rng = random.new(1)
  var scan = List.filled_by(1000 * 1000, i => Point { x: i16(i % 1000), y: i16(i / 1000), z: 9000 })
  for i in 0..2500 {
    scan.push(Point { x: i16(i % 50 * 20), y: i16(i / 50 * 20), z: 8000 })
  }

  rng.shuffle(edit scan)

  view = View { min_x: -5000, max_x: 5000, min_y: -5000, max_y: 5000 }
  found = parcel.measure(scan, Counter(10_000, view, 1))
  box = found.box
  if found.points() != scan.filter(point => point.z == 9000)
      or (box.length, box.width, box.height) != (999, 999, 1000) {
    fail Wrong { what: "the huge scan" }
  }
}

// The proofs stop at the source, so this tries the built code where a scan's size just fills a
// vector, a stripe or a round of stripes. The largest leave some share's last stripe empty.
fn check_awkward_sizes() {
  counter = Counter(1000, View { min_x: -900, max_x: 900, min_y: -900, max_y: 900 }, 2)
  for round_size in [32, 2048, 8192, 16_384, 70 * 8192] {
    for size in round_size - 1..=round_size + 1 {
      // The parcel is the last 150 points, and specks are strewn before it.
      scan = List.filled_by(size, i => {
        back = size - 1 - i
        if back < 150 {
          return Point { x: i16(back % 15 * 2), y: i16(back / 15 * 2), z: 900 }
        }

        Point { x: i16(i % 500), y: i16(i / 2000), z: if i % 997 == 0 { 800 } else { 1000 } }
      })

      if outcome(scan, counter) != plain.measure(scan, counter) {
        fail Wrong { what: "a scan of {size} points" }
      }
    }
  }
}

fn main() {
  check_customers()
  check_awkward_sizes()
  check_huge_shuffled_scan()
}
