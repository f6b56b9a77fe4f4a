// Thin parcels on a countertop or a plate that slopes. Things lie from the spot straight below the
// sensor.

import parcel { Counter, Point, calibrate, calibrate_real, measure }
import ../demo/sensor { Block, Sensor }
import ./sensors { is_measured }
import ./shop { class_for, noisy_scan, plate }

const packet = Block { length: 230.0, width: 160.0, height: 15.0 }
const long = Block { length: 400.0, width: 230.0, height: 7.0, x: 170.0 }

// The plate, with the block on it. An overhang goes on at the same slope.
fn lying_on(under: Block, block: Block) -> List<Block> {
  lift = under.height - under.fall * (block.x - under.x)
  [under, Block { ..block, lift, fall: under.fall }]
}

fn expect_no_letter(scan: [Point], counter: Counter) {
  expect not is_measured(scan, counter) or class_for(scan, counter) == "Parcel"
}

test "a long envelope isn't a letter under a leaning sensor that isn't leveled" (seed: u32) {
  counter = calibrate(noisy_scan([], seed, 0.5))
  expect_no_letter(noisy_scan([long], seed, 0.5), counter)
  expect class_for(noisy_scan([packet], seed, 0.5), counter) == "Letter"
  expect measure(noisy_scan([], Int(seed) + 1, 0.5), counter) fails :no_parcel
}

test "nor is it on a sloping plate" (seed: u32) {
  for (fall, height, x) in [(0.01, 6.0, 0.0), (0.025, 10.0, 100.0)] {
    sloping = Block { ..plate, fall }
    counter = calibrate_real(noisy_scan([sloping], seed), has_scale: true)
    expect_no_letter(noisy_scan(lying_on(sloping, Block { ..long, height, x }), seed), counter)
    expect class_for(noisy_scan(lying_on(sloping, packet), seed), counter) == "Letter"
  }
}

test "with no slope, the thinnest envelopes are quoted" (seed: u32) {
  thin = Block { length: 324.0, width: 229.0, height: 6.0 }
  counter = calibrate(noisy_scan([], seed))
  expect class_for(noisy_scan([long], seed), counter) == "Parcel"
  expect class_for(noisy_scan([thin], seed), counter) == "Letter"

  weighing = calibrate_real(noisy_scan([plate], seed), has_scale: true)
  expect class_for(noisy_scan(lying_on(plate, thin), seed), weighing) == "Letter"
}
