// Times a counter with a marked place and a thing in it, beside the same counter with neither.
//
// An argument gives the number of different frames. With just 1, that stays in the cache.

import parcel { MarkedPlace }
import extra/timing
import ../demo/sensor { Block, Sensor }
import ../demo/things { corner_place, dispenser }
import ./frames { frames_of }

data Layout { name: Text, place: MarkedPlace, thing: Block }

const layouts: List<Layout> = [
  Layout { name: "in a corner", place: corner_place, thing: dispenser },
  Layout {
    name: "across the edge",
    place: MarkedPlace { min_x: 320, max_x: 500, min_y: 100, max_y: 350 },
    thing: Block { ..dispenser, x: 380.0 },
  },
  Layout {
    name: "large",
    place: MarkedPlace { min_x: 90, max_x: 380, min_y: -270, max_y: 270 },
    thing: Block { length: 260.0, width: 500.0, height: 30.0, x: 230.0 },
  },
  Layout {
    name: "halving the view",
    place: MarkedPlace { min_x: 90, max_x: 500, min_y: -100, max_y: 350 },
    thing: dispenser,
  },
  Layout {
    name: "a whole side",
    place: MarkedPlace { min_x: 90, max_x: 500, min_y: -350, max_y: 350 },
    thing: Block { length: 400.0, width: 650.0, height: 30.0, x: 295.0 },
  },
  Layout {
    name: "a slot",
    place: MarkedPlace { min_x: 90, max_x: 500, min_y: -30, max_y: 30 },
    thing: Block { length: 40.0, width: 40.0, height: 30.0, x: 230.0 },
  },
]

fn time_counter(spacing: F64, tilt: F64, has_scale: Bool) {
  seeing = Sensor { spacing, tilt, noise: 1.5, dust: 0.0005, dropouts: 0.01, strays: 0.25 }
  plate = Block { length: 260.0, width: 300.0, height: 50.0, x: -100.0 }
  scale: List<Block> = if has_scale { [plate] } else { [] }
  lift = if has_scale { plate.height } else { 0.0 }
  blocks = scale + [Block { length: 100.0, width: 100.0, height: 40.0, x: -100.0, lift }]

  empty_scan = seeing.scan(scale)
  unmarked = parcel.calibrate_real(empty_scan, has_scale: has_scale)
  unmarked_scans = timing.inputs(frames_of(seeing, blocks))
  counters = layouts.map(layout => {
    parcel.calibrate_real(empty_scan, has_scale: has_scale, marked_place: layout.place)
  })

  scans = layouts.map(layout => timing.inputs(frames_of(seeing, copy blocks + [layout.thing])))
  report = timing.run(timing.Options { time_per_case: 200ms, rounds: 20 }, (edit bench) => {
    bench.time("no place", unmarked_scans, scan => parcel.measure(scan, unmarked).box)
    for i, layout in layouts {
      bench.time(layout.name, scans[i], scan => parcel.measure(scan, counters[i]).box)
    }
  })

  Console.print(
    "A spacing of {spacing}, a tilt of {tilt}, and {scale.size.with_noun("scale", "scales")}"
  )
  Console.print(report.comparison_text("no place"))
}

fn main() {
  for spacing in [10.0, 4.0, 1.25] {
    time_counter(spacing, 0.0, false)
    time_counter(spacing, 3.0, true)
  }
}
