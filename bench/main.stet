// Times the package on scans of several sizes, beside the plain version.

import parcel
import random
import extra/timing
import ../demo/prices
import ../demo/sensor { Block, Sensor }
import ../tests/plain

const blocks: List<Block> = [
  Block { length: 380.0, width: 260.0, height: 140.0, degrees: 20.0 },
  Block { length: 40.0, width: 40.0, height: 175.0, x: 60.0, y: -30.0 },
]

// The plain version takes too long on more points than this.
const most_for_plain = 40_000

fn time_scan(spacing: F64) {
  rows = Sensor { spacing, noise: 1.5, dust: 0.0005, dropouts: 0.01 }.scan(blocks)
  counter = parcel.calibrate(Sensor { spacing }.scan([]))
  var shuffled = copy rows, rng = random.new(1)
  rng.shuffle(edit shuffled)
  found = parcel.measure(rows, counter)
  (in_rows, in_any_order, grams) =
    (timing.inputs([rows]), timing.inputs([shuffled]), timing.inputs([1500]))

  report = timing.run(timing.Options { rounds: 10 }, (edit bench) => {
    bench.time("measure", in_rows, scan => parcel.measure(scan, counter).box)
    bench.time("measure, shuffled", in_any_order, scan => parcel.measure(scan, counter).box)
    bench.time("quote", grams, weight => found.quote(weight, prices.classes))
    if rows.size <= most_for_plain {
      bench.time("plain measure", in_rows, scan => plain.measure(scan, counter))
    }
  })

  Console.print("{rows.size} points, of which {found.points().size} are retained")
  Console.print(report.text())
}

fn main() {
  for spacing in [10.0, 4.0, 1.25] { time_scan(spacing) }
}
