// Tells a sensor's noise from the shape of the countertop, by averaging its readings in squares.

import ./counter { Distance, Micrometers, Spacing, View, micrometers }
import ./coverage { are_within }
import ./points { Point }
import ./polygon { Corner }
import ./tally { Tally }

// Noise is further off than this less than once in a million times.
pub fn noise_limit(variance: F64) -> F64 { 5.0 * variance.sqrt() }

pub fn median_of(numbers: [F64]) -> F64? {
  numbers.sorted_by(number => number).get(numbers.size / 2)
}

// The cells are in rows. Each is a spacing wide, until they're merged.
pub type Surface { columns: Extent, rows: Extent, cells: List<Sample> }
  where cells.size == columns * rows

type Extent = Int where 1 <= it <= 65_536

// The readings in a square, and how many of them are over a millimeter deeper than the countertop.
data Sample { depths: Tally = Tally {}, deep: F64 = 0.0 }

inline fn Sample.add(edit self, other: Sample) {
  @depths.add(other.depths)
  @deep += other.deep
}

// `hits` has where each reading's ray meets the countertop.
pub fn Surface.new(
  readings: [Point],
  hits: [Corner],
  bounds: View,
  spacing: Spacing,
  depth: Distance,
) -> Surface {
  require readings.size == hits.size
  proved require are_within(hits, bounds)

  // The first readings are in the middle of their cells, so rounding doesn't move them out.
  (left, bottom) = (bounds.min_x - spacing / 2, bounds.min_y - spacing / 2)
  (columns, rows) = ((bounds.max_x - left) / spacing + 1, (bounds.max_y - bottom) / spacing + 1)
  var cells = List.filled(columns * rows, Sample {})
  for i, hit in hits {
    edit cell = cells[(hit.y - bottom) / spacing * columns + (hit.x - left) / spacing]
    z = readings[i].z
    cell.add(Sample { depths: Tally.of(F64(z)), deep: if z > depth + 1 { 1.0 } else { 0.0 } })
  }

  Surface { columns, rows, cells }
}

// There are no readings outside the bounds.
inline fn Surface.at(self, column: Int, row: Int) -> Sample {
  if 0 <= column < @columns and 0 <= row < @rows {
    @cells[row * @columns + column]
  } else {
    Sample {}
  }
}

// The standard deviation of a reading. It comes from how far each cell is from halfway between its
// neighbors, which a slope doesn't change and a gentle curve hardly does.
pub fn Surface.noise(self) -> Micrometers {
  var squares = 0.0, expected = 0.0
  for row in 0..@rows {
    for column in 0..@columns {
      for (across, down) in [(1, 0), (0, 1)] {
        before = @at(column - across, row - down).depths
        cell = @at(column, row).depths
        after = @at(column + across, row + down).depths
        if before.count * cell.count * after.count == 0.0 { continue }
        squares += (before.mean() - 2.0 * cell.mean() + after.mean()).powi(2)
        expected += 1.0 / before.count + 4.0 / cell.count + 1.0 / after.count
      }
    }
  }

  if expected == 0.0 { 0 } else { micrometers((squares / expected).sqrt()) }
}

// How much deeper it is from one column to the next, and from one row to the next.
pub fn Surface.steps(self) -> (F64, F64) {
  (
    median_step(@rows, @columns, (row, column) => @at(column, row).depths),
    median_step(@columns, @rows, (column, row) => @at(column, row).depths),
  )
}

// Fits a step to each line of cells, by least squares. A slope shows in most of them, and a hollow
// doesn't.
inline fn median_step(lines: Extent, length: Extent, cell_in: fn(Int, Int) -> Tally) -> F64 {
  var steps = List<F64>()
  for line in 0..lines {
    var count = 0.0, x = 0.0, xx = 0.0, z = 0.0, xz = 0.0
    for position in 0..length {
      (cell, at) = (cell_in(line, position), F64(position))
      (count, x, xx) = (count + cell.count, x + at * cell.count, xx + at * at * cell.count)
      (z, xz) = (z + cell.total, xz + at * cell.total)
    }

    if count * xx > x * x { steps.push((count * xz - x * z) / (count * xx - x * x)) }
  }

  median_of(steps) else 0.0
}

// How far below `depth` the countertop's lowest part is, in whole millimeters. It tries squares
// from 2 to 32 spacings wide, since a small one fits in a small hollow, and a large one has less
// noise. Each counts only for what its noise can't explain.
pub fn Surface.deepest_hollow(self, depth: Distance, noise: Micrometers) -> Int {
  claim 0 <= result < 32_767

  variance = (F64(noise) / 1000.0).powi(2)
  var deepest = F64(depth), surface = copy self
  for _ in 0..5 {
    for row in 0..surface.rows {
      for column in 0..surface.columns {
        Sample { depths, deep } = surface.square_at(column, row)

        // As with specks, three readings together may still be strays.
        if deep > 3.0 and 2.0 * deep > depths.count {
          deepest = max(deepest, depths.mean() - noise_limit(variance / depths.count))
        }
      }
    }

    surface = surface.merged()
  }

  (deepest - F64(depth)).ceil().to_int_clamped(0, 32_766)
}

// The four cells from this one on, added up.
inline fn Surface.square_at(self, column: Int, row: Int) -> Sample {
  require 0 <= column < @columns and 0 <= row < @rows

  var square = Sample {}
  for corner in 0..4 { square.add(@at(column + corner % 2, row + corner / 2)) }
  square
}

// Its cells are twice as wide.
fn Surface.merged(self) -> Surface {
  (columns, rows) = ((@columns + 1) / 2, (@rows + 1) / 2)
  cells = List.filled_by(columns * rows, i => @square_at(i % columns * 2, i / columns * 2))
  Surface { columns, rows, cells }
}
