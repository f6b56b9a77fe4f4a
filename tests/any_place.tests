// Any marked place, under any sensor. These know what was really on the counter, and nothing of how
// the package tells.

import parcel { Counter, MarkedPlace, calibrate_real, measure }
import random { Rng }
import ../demo/sensor { Block, Sensor }
import ./answers { refusal }
import ./draws { any_carton, any_tilted_sensor, between, flaw }
import ./near_misses { expect_no_missed_maximum }
import ./shop { axis_of }

// It's toward a corner of what the sensor sees, and may lie across the edge.
fn any_place(edit rng: Rng, seeing: Sensor) -> MarkedPlace {
  (x, y) = axis_of(seeing)
  (min_x, max_x) = any_stretch(edit rng, x, 230.0)
  (min_y, max_y) = any_stretch(edit rng, y, 150.0)
  MarkedPlace { min_x, max_x, min_y, max_y }
}

// It starts at least `clear` from the middle, on either side.
fn any_stretch(edit rng: Rng, middle: F64, clear: F64) -> (i16, i16) {
  (side, start) = (if rng.chance(0.5) { 1.0 } else { -1.0 }, clear + 60.0 * rng.float())
  ends = [start, start + between(edit rng, 60.0, 200.0)].map(end => whole(middle + side * end))
  (min(ends[0], ends[1]), max(ends[0], ends[1]))
}

fn whole(number: F64) -> i16 { i16(number.round().to_int() else panic("it's finite")) }

// It's in the place with so much to spare, and so is the countertop that it hides. It often fills
// that room.
fn any_thing(edit rng: Rng, place: MarkedPlace, spare: F64 = 3.0) -> Block {
  height = if rng.chance(0.3) { between(edit rng, 1.0, 8.0) } else { between(edit rng, 8.0, 300.0) }
  lid = 1.0 - height / F64(sensor.depth)
  (min_x, max_x) = room_under(lid, place.min_x, place.max_x, spare)
  (min_y, max_y) = room_under(lid, place.min_y, place.max_y, spare)
  if min_x >= max_x or min_y >= max_y { return any_thing(edit rng, place, spare) }
  Block {
    length: (max_x - min_x) * (1.0 - flaw(edit rng, 0.7).abs()),
    width: (max_y - min_y) * (1.0 - flaw(edit rng, 0.7).abs()),
    height,
    x: (min_x + max_x) / 2.0,
    y: (min_y + max_y) / 2.0,
    shape: if rng.chance(0.7) { :cuboid } else { :drum },
  }
}

// `lid` is the depth of the thing's top, as a share of the countertop's.
fn room_under(lid: F64, from: i16, to: i16, spare: F64) -> (F64, F64) {
  (low, high) = (F64(from) + spare, F64(to) - spare)
  (max(low, low * lid), min(high, high * lid))
}

fn at_axis(block: Block, seeing: Sensor) -> Block {
  (x, y) = axis_of(seeing)
  Block { ..block, x, y }
}

test "what stands in the marked place changes nothing, whatever stood there at calibration" (
  seed: u32,
) {
  var rng = random.new(seed)
  seeing = any_tilted_sensor(edit rng)
  marked_place = any_place(edit rng, seeing)
  plate = at_axis(Block { length: 200.0, width: 160.0, height: 50.0 }, seeing)
  has_scale = rng.chance(0.5)
  scale: List<Block> = if has_scale { [plate] } else { [] }
  before = List.filled_by(rng.below(2), _ => any_thing(edit rng, marked_place))
  counter =
    calibrate_real(seeing.scan(scale + before), has_scale: has_scale, marked_place: marked_place)

  // These scans have the same noise.
  (later, thing) = (Sensor { ..seeing, seed }, any_thing(edit rng, marked_place))
  lift = if has_scale { plate.height } else { 0.0 }
  carton = at_axis(Block { ..any_carton(edit rng, 180), lift }, seeing)
  alone = measure(later.scan(scale + [carton]), counter)
  var scan = later.scan(scale + [carton, thing])
  expect measure(scan, counter).points() == alone.points()
  expect measure(later.scan(scale + [thing]), counter) fails :no_parcel

  rng.shuffle(edit scan)
  expect measure(scan, counter).box == alone.box

  // Strays land up to a spacing from the thing's rim, which may be out of the place. They may then
  // stop a quote, but are never quoted.
  straying = Sensor { ..later, strays: rng.float() }
  expect measure(straying.scan(scale + [thing]), counter) fails
  well_inside = any_thing(edit rng, marked_place, F64(counter.edge_band) / 2.0 + 3.0)
  expect measure(straying.scan(scale + [well_inside]), counter) fails :no_parcel
}

test "a carton by the marked place, or partly in it, gets no class whose maximum it misses" (
  seed: u32,
) {
  var rng = random.new(seed)
  seeing = any_tilted_sensor(edit rng)
  (x, y) = axis_of(seeing)
  (min_x, min_y) = (whole(x + between(edit rng, -150.0, 50.0)), whole(y - 100.0 * rng.float()))
  marked_place = MarkedPlace { min_x, max_x: min_x + 100, min_y, max_y: min_y + 100 }
  counter = calibrate_real(seeing.scan([]), marked_place: marked_place)
  thing = any_thing(edit rng, marked_place)
  for _ in 0..4 {
    carton = Block {
      ..any_carton(edit rng, 140),
      x: F64(min_x) + between(edit rng, -80.0, 180.0),
      y: F64(min_y) + between(edit rng, -80.0, 180.0),
    }

    scan = Sensor { ..seeing, seed }.scan([carton, thing])
    if refusal(scan, counter) is none { expect_no_missed_maximum(scan, counter, carton) }
  }
}

fn expect_whole_frame_measured(seed: u32) {
  var rng = random.new(seed)
  seeing = Sensor { spacing: between(edit rng, 7.0, 9.0), noise: F64(rng.below(4)), seed }

  // Noise puts some of the readings at this side in the place, and leaves some out.
  column = F64(sensor.view.max_x) - between(edit rng, 0.0, 150.0)
  min_x = whole(column - (column - F64(sensor.view.min_x)) % seeing.spacing + 0.5)
  marked_place = MarkedPlace { min_x, max_x: 500, min_y: i16(rng.between(0, 250)), max_y: 400 }
  counter = calibrate_real(seeing.scan([]), marked_place: marked_place)
  carton = Block { length: 100.0, width: 100.0, height: 30.0, y: -120.0 }

  // Even with the noise, this move reads as less than the 1 mm that's let through.
  later = Sensor { ..seeing, raised: F64(rng.between(-1, 1)) * 0.4, seed: Int(seed) + 1 }
  expect measure(later.scan([carton]), counter) succeeds
}

test "whole frames are measured, however a place across the edge falls among the readings" (
  seed: u32,
) {
  expect_whole_frame_measured(seed)
}

test "a whole frame is measured if a column that calibration saw slips into the marked place" {
  expect_whole_frame_measured(327_688)
}
