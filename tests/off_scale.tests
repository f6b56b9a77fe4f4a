// Parcels that aren't on the scale, or not alone on the counter.

import parcel { ScanError, measure }
import ../demo/sensor { Block, Sensor }
import ./shop { class_for, leaning, on_scale, plate, scale, scene, with_scale }

const packet = Block { length: 230.0, width: 160.0, height: 15.0 }
const carton = Block { length: 100.0, width: 100.0, height: 70.0, x: 260.0 }

fn nudged(blocks: [Block], x: F64, y: F64 = 0.0) -> List<Block> {
  blocks.map(block => Block { ..block, x: block.x + x, y: block.y + y })
}

test "a carton that stands on the countertop gets no quote" {
  tilted = leaning(each(0.0, 3.0))
  expect measure(scene(tilted, scale + [carton]), with_scale(tilted)) fails :off_scale
}

test "the clerk is told what to do about it" {
  expect "{ScanError.off_scale}"
    == "put the parcel on the scale with nothing beside it, and calibrate again if the scale has moved"
}

test "a parcel may overhang, so long as its middle is over the plate" {
  tilted = leaning(each(0.0, 3.0))
  counter = with_scale(tilted)
  expect class_for(scene(tilted, on_scale([Block { ..packet, x: 150.0 }])), counter) == "Letter"
  expect measure(scene(tilted, on_scale([Block { ..packet, x: 168.0 }])), counter) fails :off_scale
}

test "a round plate has no corners to stand on" {
  (tilted, round) = (leaning(3.0), Block { ..plate, width: 320.0, shape: :drum })
  in_corner = Block { length: 30.0, width: 30.0, height: 70.0, x: 135.0, y: 135.0 }
  expect measure(scene(tilted, [round, in_corner]), with_scale(tilted, [round])) fails :off_scale
}

test "a thin carton can't stand in the place that a nudge uncovers" {
  tilted = leaning(each(0.0, 3.0))
  thin = Block { length: 10.0, width: 200.0, height: 120.0, x: 156.0 }
  expect measure(scene(tilted, nudged(scale, -9.0) + [thin]), with_scale(tilted)) fails :off_scale
}
