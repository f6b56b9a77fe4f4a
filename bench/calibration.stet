// Times each way to calibrate, on scans of two sizes.

import parcel
import extra/timing
import ../demo/sensor { Sensor }
import ../demo/things { corner_place, scale }

fn time_calibration(spacing: F64) {
  level = Sensor { spacing, noise: 1.5, dust: 0.0005, dropouts: 0.01, strays: 0.25 }
  tilted = Sensor { ..level, tilt: 3.0 }
  level_scan = timing.inputs([level.scan([])])
  tilted_scan = timing.inputs([tilted.scan([])])
  scale_scan = timing.inputs([tilted.scan(scale)])
  report = timing.run(timing.Options { rounds: 10 }, (edit bench) => {
    bench.time("calibrate", level_scan, scan => parcel.calibrate(scan))
    bench.time("calibrate_real", tilted_scan, scan => parcel.calibrate_real(scan))
    bench.time("with a scale", scale_scan, scan => parcel.calibrate_real(scan, has_scale: true))
    bench.time("and a marked place", scale_scan, scan => {
      parcel.calibrate_real(scan, has_scale: true, marked_place: corner_place)
    })
  })

  Console.print("At a spacing of {spacing}")
  Console.print(report.text())
}

fn main() {
  for spacing in [4.0, 1.25] { time_calibration(spacing) }
}
