// Thin parcels on a countertop or a plate that slopes. Things lie from the spot straight below the
// sensor.

import parcel { Counter, Point, calibrate, calibrate_real, measure }
import random { Rng }
import ../demo/sensor { Block, Countertop, Hollow, Sensor }
import ../demo/things { packet, plate }
import ./answers { outcome, refusal }
import ./draws { any_slope, any_tilted_sensor, between, flaw }
import ./near_misses { expect_no_missed_maximum }
import ./plain
import ./shop { class_for, noisy_sensor, scan_below, scan_on_axis }

const long = Block { length: 400.0, width: 230.0, height: 7.0, x: 170.0 }

// The plate, with the block on it. An overhang goes on at the same slope.
fn lying_on(under: Block, block: Block) -> List<Block> {
  lift = under.height - under.fall * (block.x - under.x)
  [under, Block { ..block, lift, fall: under.fall }]
}

fn expect_no_letter(scan: [Point], counter: Counter) {
  expect refusal(scan, counter) is not none or class_for(scan, counter) == "Parcel"
}

test "a long envelope isn't a letter under a tilted sensor that isn't leveled" {
  seeing = noisy_sensor(0.5, seed: each(0..8))
  counter = calibrate(scan_below(seeing, []))
  expect_no_letter(scan_below(seeing, [long]), counter)
  expect class_for(scan_below(seeing, [packet]), counter) == "Letter"
  expect measure(
    scan_below(Sensor { ..seeing, seed: seeing.seed + 1 }, []),
    counter,
  ) fails :no_parcel
}

test "a long envelope isn't a letter on a sloping plate" {
  seeing = noisy_sensor(seed: each(0..8))
  for (fall, height, x) in [(0.01, 6.0, 0.0), (0.025, 10.0, 100.0)] {
    sloping = Block { ..plate, fall }
    counter = calibrate_real(scan_below(seeing, [sloping]), has_scale: true)
    expect_no_letter(scan_below(seeing, lying_on(sloping, Block { ..long, height, x })), counter)
    expect class_for(scan_below(seeing, lying_on(sloping, packet)), counter) == "Letter"
  }
}

test "with no slope, the thinnest envelopes are quoted" {
  seeing = noisy_sensor(seed: each(0..8))
  thin = Block { length: 324.0, width: 229.0, height: 6.0 }
  counter = calibrate(scan_below(seeing, []))
  expect class_for(scan_below(seeing, [long]), counter) == "Parcel"
  expect class_for(scan_below(seeing, [thin]), counter) == "Letter"

  weighing = calibrate_real(scan_below(seeing, [plate]), has_scale: true)
  expect class_for(scan_below(seeing, lying_on(plate, thin)), weighing) == "Letter"
}

// It's a millimeter or more thicker than the clearance, and often not much more.
fn any_flat_parcel(edit rng: Rng, clearance: Int) -> Block {
  Block {
    length: F64(rng.between(150, 420)) + 0.01,
    width: F64(rng.between(70, 149)) + 0.01,
    height: F64(clearance) + 1.01 + 20.0 * rng.float().powi(3),
    degrees: flaw(edit rng, 90.0),
  }
}

// With little noise, a slighter slope may give just the readings of a level surface.
fn least_fall(seeing: Sensor) -> F64 {
  if seeing.noise < 1.0 { 1.25 } else { 0.0 }
}

// What it lies on is never more than `drop` below the base. With that and 4 mm to spare over the
// clearance, it has to be quoted.
fn expect_whole_or_refused(scan: [Point], counter: Counter, flat: Block, drop: F64) {
  _ = measure(scan, counter) catch e {
    expect e is :touches_edge or flat.height < F64(counter.clearance + 4) + drop
    return
  }

  expect_no_missed_maximum(scan, counter, flat, room: 60)
}

test "on any sloping countertop, a flat parcel gets no class whose maximum it misses" (seed: u32) {
  var rng = random.new(seed)
  (clearance, noise) = (rng.between(4, 12), flaw(edit rng, 2.0).abs())
  seeing = Sensor { spacing: 8.0, noise, raised: flaw(edit rng, 0.5), seed }
  drop = between(edit rng, least_fall(seeing), F64(clearance - 1) - noise)
  countertop = any_slope(edit rng, seeing, drop)
  counter = calibrate(seeing.scan([], countertop), clearance)
  for _ in 0..4 {
    (x, y) = (between(edit rng, -200.0, 200.0), between(edit rng, -120.0, 120.0))
    flat = Block { ..any_flat_parcel(edit rng, clearance), x, y }
    scan = Sensor { ..seeing, seed: rng.below(1 << 32) }.scan([flat], countertop)
    expect_whole_or_refused(scan, counter, flat, drop)
  }
}

test "on any sloping plate, a flat parcel gets no class whose maximum it misses" (seed: u32) {
  var rng = random.new(seed)
  seeing = Sensor { ..any_tilted_sensor(edit rng), spacing: 6.0 }
  length = between(edit rng, 150.0, 340.0)
  way = if rng.chance(0.5) { 1.0 } else { -1.0 }
  fall = way * between(edit rng, least_fall(seeing), 8.0 - 2.0 * seeing.noise) / length
  sloping = Block { ..plate, length, width: between(edit rng, 150.0, 300.0), fall }
  counter = calibrate_real(scan_on_axis(seeing, [sloping]), has_scale: true)
  for _ in 0..3 {
    flat = Block { ..any_flat_parcel(edit rng, 5), x: flaw(edit rng, 0.4 * length) }
    drop = fall.abs() * (flat.x.abs() + flat.length.hypot(flat.width) / 2.0)
    expect_whole_or_refused(scan_on_axis(seeing, lying_on(sloping, flat)), counter, flat, drop)
  }
}

const thin_packet = Block { ..packet, height: 7.0 }

// A tilt that moves no reading isn't leveled, so it's judged as any other slope.
fn expect_quoted_if_leveled(seeing: Sensor) {
  (empty_scan, scan) = (scan_on_axis(seeing, []), scan_on_axis(seeing, [thin_packet]))
  counter = calibrate_real(empty_scan)
  if counter.tilt.is_level() and counter.slope is not none {
    expect counter.slope == plain.calibrate(empty_scan, counter.clearance).slope
    expect outcome(scan, counter) == plain.measure(scan, counter)
  } else {
    expect measure(scan, counter) succeeds
  }
}

test "neither noise, a hollow nor a tilt that's leveled stops a thin envelope's quote" (seed: u32) {
  var rng = random.new(seed)
  seeing = any_tilted_sensor(edit rng)
  expect_quoted_if_leveled(seeing)

  // Without noise, a tilted sensor's rounding can't be told from a plate's slope.
  noisy = Sensor { ..seeing, spacing: 4.0, noise: 1.0 }
  expect measure(
    scan_on_axis(noisy, lying_on(plate, thin_packet)),
    shop.with_scale(noisy, [plate]),
  ) succeeds

  (x, y) = (between(edit rng, -400.0, 400.0), between(edit rng, 200.0, 300.0))
  uneven = Countertop { hollow: Hollow { x, y, side: between(edit rng, 0.0, 180.0), drop: 2.0 } }
  level = Sensor { ..seeing, tilt: 0.0 }
  expect measure(level.scan([thin_packet], uneven), calibrate(level.scan([], uneven))) succeeds
}

test "a tilt that's too slight to be leveled may still count as a slope" {
  seeing = Sensor {
    spacing: 11.645228568663804,
    noise: 0.4654718408962806,
    tilt: 0.03588701255086424,
    tilt_toward: 132.0929994846508,
    seed: 216_087_838,
  }

  expect_quoted_if_leveled(seeing)
  counter = calibrate_real(scan_on_axis(seeing, []))
  expect counter == calibrate(scan_on_axis(seeing, []))
  expect measure(scan_on_axis(seeing, [thin_packet]), counter) fails :too_thin
  expect class_for(scan_on_axis(seeing, [Block { ..packet, height: 8.0 }]), counter) == "Letter"
}
