// Parcels that aren't on the scale, or not alone on the counter.

import parcel { Point, ScanError, measure }
import ../demo/sensor { Block, Sensor }
import ../demo/things { on_scale, packet, plate, scale }
import ./shop { class_for, noisy_sensor, overhead, scan_on_axis, with_scale }

const carton = Block { length: 100.0, width: 100.0, height: 70.0, x: 260.0 }

fn nudged(blocks: [Block], x: F64, y: F64 = 0.0) -> List<Block> {
  blocks.map(block => Block { ..block, x: block.x + x, y: block.y + y })
}

test "a carton that stands on the countertop gets no quote" {
  tilted = noisy_sensor(each(0.0, 3.0))
  expect measure(scan_on_axis(tilted, scale + [carton]), with_scale(tilted)) fails :off_scale
}

test "the clerk is told what to do when a parcel is off the scale" {
  expect "{ScanError.off_scale}"
    == "put the parcel on the scale with nothing beside it, and calibrate again if the scale has moved"
}

test "a parcel may overhang, so long as its middle is over the plate" {
  tilted = noisy_sensor(each(0.0, 3.0))
  counter = with_scale(tilted)
  expect class_for(scan_on_axis(tilted, on_scale([Block { ..packet, x: 150.0 }])), counter)
    == "Letter"
  expect measure(
    scan_on_axis(tilted, on_scale([Block { ..packet, x: 168.0 }])),
    counter,
  ) fails :off_scale
}

test "a round plate has no corners to stand on" {
  (tilted, round) = (noisy_sensor(3.0), Block { ..plate, width: 320.0, shape: :drum })
  in_corner = Block { length: 30.0, width: 30.0, height: 70.0, x: 135.0, y: 135.0 }
  expect measure(
    scan_on_axis(tilted, [round, in_corner]),
    with_scale(tilted, [round]),
  ) fails :off_scale
}

test "a thin carton can't stand in the place that a nudge uncovers" {
  tilted = noisy_sensor(each(0.0, 3.0))
  thin = Block { length: 10.0, width: 200.0, height: 120.0, x: 156.0 }
  expect measure(
    scan_on_axis(tilted, nudged(scale, -9.0) + [thin]),
    with_scale(tilted),
  ) fails :off_scale
}

test "strays that trail from a tall carton's rim can't put it on the plate" {
  aside = [Block { ..plate, length: 200.0, x: 150.0 }]
  tall = Block { length: 12.0, width: 150.0, height: 400.0, x: 44.0 }

  // These are on the first rays that miss its lid.
  strays = List.filled_by(5, i => Point { x: 78, y: i16(4 * i), z: 930 })
  expect measure(
    overhead.scan(aside + [tall]) + strays,
    with_scale(overhead, aside),
  ) fails :off_scale
}

const low_packet = Block { ..carton, height: 20.0 }

test "a low packet on the countertop gets no quote, alone or beside a parcel that's on the scale" {
  tilted = noisy_sensor(each(0.0, 3.0))
  blocks = each(scale, on_scale([packet])) + [low_packet]
  expect measure(scan_on_axis(tilted, blocks), with_scale(tilted)) fails :off_scale
}

test "a carton beside a loaded scale is noticed by its wall, even if it's as high as the plate" {
  tilted = Sensor { ..noisy_sensor(each(0.0, 3.0)), strays: each(0.0, 0.3) }
  other = Block { ..carton, height: each(50.0, 70.0, 150.0), degrees: each(0.0, 10.0) }
  expect measure(
    scan_on_axis(tilted, on_scale([packet]) + [other]),
    with_scale(tilted),
  ) fails :off_scale
}

test "a pen is noticed, and so is the end of a bag that droops, even onto the keypad" {
  tilted = noisy_sensor(each(0.0, 3.0))
  other = each(
    Block { length: 140.0, width: 9.0, height: 9.0, y: 200.0, shape: :tube },
    Block { length: 140.0, width: 5.0, height: 8.0, x: -250.0, degrees: 30.0 },
    Block { length: 30.0, width: 160.0, height: 30.0, x: 175.0 },
    Block { length: 100.0, width: 40.0, height: 41.0, y: -170.0 },
  )

  expect measure(
    scan_on_axis(tilted, on_scale([packet]) + [other]),
    with_scale(tilted),
  ) fails :off_scale
}

test "the smallest thing that README.md gives is noticed, however it falls among the readings" {
  tilted = noisy_sensor(3.0)
  counter = with_scale(tilted)

  // The plate hides the countertop up to x = 171, and this starts three spacings beyond that.
  for shift in 0..4 {
    small = Block { length: 10.0, width: 10.0, height: 8.0, x: 192.0 + F64(shift), y: F64(shift) }
    expect measure(scan_on_axis(tilted, on_scale([packet]) + [small]), counter) fails :off_scale
  }
}

test "a sheet that's within the clearance of the countertop or the plate doesn't stop a quote" {
  tilted = noisy_sensor(3.0)
  sheet = Block { length: 200.0, width: 100.0, height: 3.0, x: 200.0, lift: each(0.0, 44.0, 50.0) }
  expect class_for(scan_on_axis(tilted, on_scale([packet]) + [sheet]), with_scale(tilted))
    == "Letter"
}

test "strays along every rim, dust and lost readings aren't something beside the scale" {
  dirty = Sensor { ..noisy_sensor(3.0), strays: each(0.3, 1.0), dust: 0.002, dropouts: 0.1 }
  counter = with_scale(each(noisy_sensor(3.0), dirty))
  thin = Block { length: 500.0, width: 200.0, height: 3.0, degrees: 20.0 }
  expect measure(
    scan_on_axis(dirty, on_scale([each(packet, Block { ..thin, height: 60.0 }), thin])),
    counter,
  ) succeeds
  expect measure(
    scan_on_axis(Sensor { ..dirty, seed: 9 }, nudged(scale, 7.0)),
    counter,
  ) fails :no_parcel
}

test ":touches_edge and :countertop_not_found come before :off_scale" {
  tilted = noisy_sensor(3.0)
  counter = with_scale(tilted)
  expect measure(
    scan_on_axis(tilted, scale + [Block { ..carton, x: 360.0 }]),
    counter,
  ) fails :touches_edge

  blocks = each(scale + [carton], scale + [low_packet], on_scale([packet]))
  frame = scan_on_axis(tilted, blocks)
  expect measure(frame[..frame.size * 6 / 10], counter) fails :countertop_not_found

  // The scale stays where it was.
  (x, _) = shop.axis_of(tilted)
  knocked = noisy_sensor(each(2.5, 3.5, 5.0))
  expect measure(knocked.scan(nudged(blocks, x)), counter) fails :countertop_not_found
}

test "a low packet at the edge of the view only has to be moved" {
  seeing = noisy_sensor(seed: each(0..4))
  blocks = [plate, Block { ..low_packet, x: 350.0 }, Block { ..packet, lift: 50.0 }]
  expect measure(
    scan_on_axis(seeing, blocks[..each(2, 3)]),
    with_scale(seeing, [plate]),
  ) fails :off_scale
}

test "a cut frame isn't put down to a low packet, nor is a countertop that seems to have risen" {
  seeing = noisy_sensor(seed: each(0..4))
  counter = with_scale(seeing, [plate])
  for x in [260.0, 350.0] {
    frame = scan_on_axis(seeing, [plate, Block { ..low_packet, x }])
    expect measure(frame.filter(p => p.y <= 200), counter) fails :countertop_not_found
  }

  for sunk in 2..=10 {
    frame =
      scan_on_axis(Sensor { ..seeing, raised: F64(-sunk) }, [plate, Block { ..packet, lift: 50.0 }])
    expect measure(frame, counter) fails :countertop_not_found
  }
}

test "a carton that stands in the scale's place gets no quote, if any of that place shows" {
  tilted = noisy_sensor(each(0.0, 3.0))
  (length, width) = each((200.0, 150.0), (450.0, 200.0), (295.0, 275.0))
  in_its_place = Block { length, width, height: 70.0 }
  expect measure(scan_on_axis(tilted, [in_its_place]), with_scale(tilted)) fails :off_scale
}

test "with the scale gone, a low packet gets :off_scale, and an empty counter gets :no_parcel" {
  tilted = noisy_sensor(3.0)
  expect measure(scan_on_axis(tilted, [packet]), with_scale(tilted)) fails :off_scale
  expect measure(scan_on_axis(tilted, []), with_scale(tilted)) fails :no_parcel
}

test "a plate that's 2 mm lower is noticed, and one that's 1 mm lower isn't" {
  tilted = Sensor { ..noisy_sensor(each(0.0, 3.0)), noise: each(0.0, 1.0, 3.0) }
  counter = with_scale(tilted)
  for drop in [1.0, 2.0, 8.0] {
    sunk = scan_on_axis(tilted, on_scale([packet])
      .map(block => Block { ..block, lift: block.lift - drop }))
    if drop < 2.0 {
      expect measure(sunk, counter) succeeds
    } else {
      expect measure(sunk, counter) fails :off_scale
    }
  }
}

test "a part of the plate that's 2 mm lower is noticed, unless calibration saw that" {
  tilted = noisy_sensor(3.0)
  stepped = [Block { ..plate, height: 48.0 }, Block { ..plate, length: 250.0, x: -35.0 }]
  scan = scan_on_axis(tilted, stepped + [Block { ..packet, x: -35.0, lift: 50.0 }])
  expect measure(scan, with_scale(tilted, [plate])) fails :off_scale
  expect measure(scan, with_scale(tilted, stepped)) succeeds
}

test "a scale may be nudged by less than the edge band, and not by much more" {
  tilted = noisy_sensor(each(0.0, 3.0))
  counter = with_scale(tilted)
  (x, y) = each((1.0, 0.0), (-1.0, 0.0), (0.0, 1.0), (0.0, -1.0), (0.7, -0.7))
  near = F64(counter.edge_band) - 0.1
  expect measure(
    scan_on_axis(tilted, nudged(on_scale([packet]), near * x, near * y)),
    counter,
  ) succeeds
  expect measure(
    scan_on_axis(tilted, nudged(on_scale([packet]), 45.0 * x, 45.0 * y)),
    counter,
  ) fails :off_scale
}
