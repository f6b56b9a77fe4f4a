// A map of the scale, which calibration draws and each later scan is compared with.

import ./counter { Distance, Micrometers, View, micrometers }
import ./plate { Plate }
import ./points { Point }
import ./raster { Address, Raster }
import ./tally { Tally }

// What the sensor sees of the scale, cell by cell.
pub data Plan {
  raster: Raster,
  cells: List<Cell>,
  // The cells that have an inset of 1.
  rim: List<Size>,
  // The columns and rows of a ring of cells inside the rim. Each has readings of the plate in it or
  // next to it, however the scale is nudged.
  ring: List<Address>,
  // The plate is within this, at its own depth.
  bounds: View,
  // The standard deviation of a reading of the plate.
  noise: Micrometers,
}
  where cells.size == raster.size()
    and rim.all(cell => cell < raster.size())
    and ring.all(address => raster.has(address))

pub data Cell {
  // How many cells in from the plate's rim it is, counting itself. It's 0 off the plate, and stops
  // at `slack + 1`, where there's always plate however the scale is nudged.
  inset: u8,
  expected: Expected,
}

// How many cells a rim may seem to shift by: two for a nudge of up to the edge band, one for where
// the readings happen to fall, and one for a stray.
pub const slack = 4

// What a cell should show: either the plate, or nothing higher than the scale's lower parts. Its
// sign says which, so only make or read one with the five functions below. It's a bare number
// because a vector can fetch those at once. Even a record around it makes measuring up to 5%
// slower.
pub type Expected = i32

// There's always plate in the cell, and it may read this deep on average.
fn plate_at(depth: F64) -> Expected { i32(micrometers(depth)) }

// A lower part of the scale may show in the cell, no nearer to the sensor than `top`.
fn lower_part_at(top: i16) -> Expected { -i32(top) }

pub inline fn is_plate(expected: Expected) -> Bool { expected > 0 }

// How many micrometers deeper a reading is than the plate. It means nothing for a lower part.
pub inline fn drop_from_plate(z: i16, expected: Expected) -> i32 { 1000 * i32(z) -% expected }

// Whether a lower part is expected, and the reading is more than `clearance` above it.
pub inline fn is_above_part(z: i16, expected: Expected, clearance: Distance) -> Bool {
  -(i32(z) + i32(clearance)) > expected
}

pub fn Plan.new(plate: Plate, lower_parts: [Point], noise: Micrometers) -> Plan {
  (raster, insets) = (plate.raster, plate.insets[..])
  Plan {
    raster,
    cells: cells_of(insets, plate.inner, lower_parts, raster),
    rim: rim_of(insets),
    ring: ring_of(insets, raster.cells_near(plate.readings), raster),
    bounds: plate.bounds,
    noise,
  }
}

// A nudge may bring any part of the scale to a cell near it. So each cell allows for the highest of
// the lower parts around it, and the deepest stretch of the plate.
fn cells_of(insets: [u8], plate: [Point], parts: [Point], raster: Raster) -> List<Cell> {
  require insets.size == raster.size()
  claim result.size == raster.size()

  var tops = List.filled(raster.size(), i16.max_value())
  for point in parts {
    raster.each_around(raster.cell_at(point), slack, near => {
      tops[near] = min(tops[near], point.z)
    })
  }

  var tallies = List.filled(raster.size(), Tally {})
  for point in plate {
    raster.each_around(raster.cell_at(point), 2, near => tallies[near].add(Tally.of(F64(point.z))))
  }

  List.filled_by(raster.size(), cell => {
    inset = insets[cell]
    if inset <= slack { return Cell { inset, expected: lower_part_at(tops[cell]) } }

    // A dark patch has no readings to go by.
    var deepest: F64? = none
    raster.each_around(cell, 2, near => {
      if tallies[near].count > 0.0 { deepest = max(deepest else 0.0, tallies[near].mean()) }
    })

    Cell { inset, expected: plate_at(deepest else F64(raster.depth)) }
  })
}

fn rim_of(insets: [u8]) -> List<Size> {
  claim every cell in result { cell < insets.size }

  var rim = List<Size>()
  for cell, inset in insets {
    if inset == 1 { rim.push(cell) }
  }

  rim
}

// A nudge may uncover two cells, so the ring is the third, or the last that a small plate has. It
// leaves out a dark patch of the plate.
fn ring_of(insets: [u8], shows_plate: [Bool], raster: Raster) -> List<Address> {
  require insets.size == raster.size() and shows_plate.size == raster.size()
  claim every address in result { raster.has(address) }

  wanted = min(insets.max() else never, slack - 1)
  var ring = List<Address>()
  for cell, inset in insets {
    if inset == wanted and shows_plate[cell] { ring.push(raster.address_of_cell(cell)) }
  }

  ring
}
