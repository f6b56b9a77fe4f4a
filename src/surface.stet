// Tells a sensor's noise from the shape of the countertop, by averaging its readings in squares.

import ./counter { Micrometers, Spacing, View, micrometers }
import ./coverage { are_within }
import ./points { Point }
import ./polygon { Corner }

// Noise is further off than this less than once in a million times.
pub fn noise_limit(variance: F64) -> F64 { 5.0 * variance.sqrt() }

// The cells are in rows, and each is a spacing wide.
pub type Surface { columns: Extent, rows: Extent, cells: List<Cell> }
  where cells.size == columns * rows

type Extent = Int where 1 <= it <= 65_536

// The readings in a square, and their depths added up. These are whole numbers, which floats add
// exactly and so in any order.
data Cell { count: F64 = 0.0, total: F64 = 0.0 }

fn Cell.depth(self) -> F64 { @total / @count }

// `places` has where each reading's ray meets the countertop.
pub fn Surface.new(readings: [Point], places: [Corner], bounds: View, spacing: Spacing) -> Surface {
  require readings.size == places.size
  proved require are_within(places, bounds)

  (left, bottom) = (Int(bounds.min_x), Int(bounds.min_y))
  (columns, rows) = ((bounds.max_x - left) / spacing + 1, (bounds.max_y - bottom) / spacing + 1)
  var cells = List.filled(columns * rows, Cell {})
  for i, place in places {
    edit cell = cells[(place.y - bottom) / spacing * columns + (place.x - left) / spacing]
    cell.count += 1.0
    cell.total += F64(readings[i].z)
  }

  Surface { columns, rows, cells }
}

// There are no readings outside the bounds.
inline fn Surface.at(self, column: Int, row: Int) -> Cell {
  if 0 <= column < @columns and 0 <= row < @rows {
    @cells[row * @columns + column]
  } else {
    Cell {}
  }
}

// The standard deviation of a reading. It comes from how far each cell is from halfway between its
// neighbors, which a slope doesn't change and a gentle curve hardly does.
pub fn Surface.noise(self) -> Micrometers {
  var squares = 0.0, expected = 0.0
  for row in 0..@rows {
    for column in 0..@columns {
      for (across, down) in [(1, 0), (0, 1)] {
        (before, cell, after) =
          (@at(column - across, row - down), @at(column, row), @at(column + across, row + down))
        if before.count * cell.count * after.count == 0.0 { continue }
        squares += (before.depth() - 2.0 * cell.depth() + after.depth()).powi(2)
        expected += 1.0 / before.count + 4.0 / cell.count + 1.0 / after.count
      }
    }
  }

  if expected == 0.0 { 0 } else { micrometers((squares / expected).sqrt()) }
}
