// Times a tilted sensor, with and without a scale, beside a level one that sees the same parcel.
//
// An argument gives the number of different frames. With just 1, that stays in the cache.

import parcel
import extra/timing
import ../demo/sensor { Block, Sensor }
import ../demo/things { on_scale, packet, scale }
import ./frames { frames_of }

const parcels: List<Block> = [
  Block { length: 100.0, width: 100.0, height: 40.0 },
  packet,
  Block { length: 380.0, width: 260.0, height: 140.0, degrees: 20.0 },
]

fn time_parcel(spacing: F64, block: Block) {
  level = Sensor { spacing, noise: 1.5, dust: 0.0005, dropouts: 0.01, strays: 0.25 }
  tilted = Sensor { ..level, tilt: 3.0 }
  (as_ever, bare, weighing) = (
    parcel.calibrate(level.scan([])),
    parcel.calibrate_real(tilted.scan([])),
    parcel.calibrate_real(tilted.scan(scale), has_scale: true),
  )

  level_scans = timing.inputs(frames_of(level, [block]))
  bare_scans = timing.inputs(frames_of(tilted, [block]))
  weighing_scans = timing.inputs(frames_of(tilted, on_scale([block])))
  report = timing.run(timing.Options { rounds: 20 }, (edit bench) => {
    bench.time("level", level_scans, scan => parcel.measure(scan, as_ever).box)
    bench.time("tilted", bare_scans, scan => parcel.measure(scan, bare).box)
    bench.time("with a scale", weighing_scans, scan => parcel.measure(scan, weighing).box)
  })

  Console.print("A parcel of {block.length} x {block.width} mm, at a spacing of {spacing}")
  Console.print(report.comparison_text("level"))
}

fn main() {
  for spacing in [10.0, 4.0, 1.25] {
    for block in parcels { time_parcel(spacing, block) }
  }
}
