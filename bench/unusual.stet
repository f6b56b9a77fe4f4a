// Times scans that are nothing like a busy counter's, each measured and then quoted.

import parcel { Counter, Point, View }
import random
import ../demo/sensor { Block, Sensor }
import ./day

const carton = Block { length: 380.0, width: 260.0, height: 140.0, degrees: 20.0 }

fn time(what: Str, scan: [Point], counter: Counter) {
  classes = day.classes()
  var calls = 0, answer = ""
  start = Clock.monotonic()
  while calls == 0 or Clock.monotonic() - start < 300ms {
    for _ in 0..max(1000 / (scan.size + 1), 1) {
      calls += 1
      found = parcel.measure(scan, counter) catch _ { continue }
      price = found.quote(900, classes).class.price catch _ { 0 }
      if calls == 1 {
        answer = "{found.points().size} points, {found.box.length} mm, {price}"
      }
    }
  }

  micros = F64((Clock.monotonic() - start).micros()) / F64(calls)
  Console.print("{what.pad_end(40)}{micros.to_fixed(1).pad_start(12)} us  {answer}")
}

fn noise(size: Size, half: Int, deepest: Int) -> List<Point> {
  var rng = random.new(1)
  List.filled_by(size, _ => Point {
    x: i16(rng.between(-half, half)),
    y: i16(rng.between(-half, half)),
    z: i16(rng.between(deepest / 2, deepest)),
  })
}

fn main() {
  usual = Counter(sensor.depth, sensor.view, 4)
  rows = Sensor { spacing: 4.0, noise: 1.5, dust: 0.001, dropouts: 0.02 }.scan([carton])
  time("no points", [], usual)
  time("10 points", List.filled_by(10, i => Point { x: i16(i), y: i16(i % 3), z: 900 }), usual)
  time(
    "825 points",
    Sensor { spacing: 25.0 }.scan([carton]),
    Counter(sensor.depth, sensor.view, 25),
  )
  time("30,000 in rows", rows, usual)
  time("30,000 in columns", rows.sorted_by(point => (point.x / 4, point.y)), usual)
  time("30,000 by depth", rows.sorted_by(point => point.z), usual)
  time("30,000 and no neighbors", Sensor { spacing: 4.0 }.scan([carton]), Counter {
    ..usual,
    speck_neighbors: 0,
  })

  time("30,000 and 20 neighbors", rows, Counter { ..usual, speck_neighbors: 20 })
  time("30,000 and a reach of 0", rows, Counter { ..usual, speck_reach: 0 })
  time("30,000 and a reach of 30 m", rows, Counter { ..usual, speck_reach: 30_000 })
  time("30,000 all the same", List.filled(30_000, Point { x: 1, y: 2, z: 900 }), usual)
  pole = List.filled_by(30_000, i => Point { x: 0, y: 0, z: i16(i + 1) })

  view = View { min_x: -32_768, max_x: 32_767, min_y: -32_768, max_y: 32_767 }
  vast = Counter(32_767, view, 4)
  time("a pole of 30,000 specks", pole, Counter { ..vast, speck_reach: 1 })
  time("2 million of noise", noise(2_000_000, 15_000, 32_000), vast)
  time("and no neighbors", noise(2_000_000, 15_000, 32_000), Counter { ..vast, speck_neighbors: 0 })
  time("2 million of dense noise", noise(2_000_000, 130, 990), usual)
  time("200,000 and 255 neighbors", noise(200_000, 130, 990), Counter {
    ..usual,
    speck_neighbors: 255,
  })
}
