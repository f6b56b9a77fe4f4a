// Sorts readings into square cells, by where their rays cross the level of a scale's plate. A stray
// reading slides along its ray, so it stays in the cell of the rim that it came from.

import ./counter { Spacing, View }
import ./layer { Depth }
import ./points { Point }

// The cells are in rows, and cover the view. `left` and `bottom` are in cells from the sensor.
pub data Raster {
  depth: Depth,
  side: CellSide,
  left: i16,
  bottom: i16,
  columns: CellCount,
  rows: CellCount,
}

type CellSide = Int where 2 <= it <= 10_000
type CellCount = Int where 1 <= it <= 32_768

// A cell is a spacing wide, and no narrower than a reading's rounding.
pub fn Raster.new(view: View, countertop: Depth, depth: Depth, spacing: Spacing) -> Raster {
  require depth <= countertop
  claim result.depth == depth

  side = max(spacing, 2)
  (left, right) =
    (cell_of(view.min_x, depth, countertop, side), cell_of(view.max_x, depth, countertop, side))
  (bottom, top) =
    (cell_of(view.min_y, depth, countertop, side), cell_of(view.max_y, depth, countertop, side))
  Raster {
    depth,
    side,
    left,
    bottom,
    columns: (Int(right) - left).abs() + 1,
    rows: (Int(top) - bottom).abs() + 1,
  }
}

fn cell_of(coordinate: i16, depth: Depth, countertop: Depth, side: CellSide) -> i16 {
  require depth <= countertop
  claim -16_384 <= result < 16_384

  i16((coordinate * depth / countertop).floor_div(side))
}

pub inline fn Raster.size(self) -> Size { @columns * @rows }

// The column and the row of a reading's ray. One that's outside the view counts for the nearest
// cell.
pub inline fn Raster.place_of(self, point: Point) -> (i32, i32) {
  claim 0 <= result.0 < @columns and 0 <= result.1 < @rows

  scale = F32(@depth) / F32(@side) / F32(point.z)
  (
    min(i32((F32(point.x) * scale - F32(@left)).to_int_clamped(0, 32_767)), i32(@columns - 1)),
    min(i32((F32(point.y) * scale - F32(@bottom)).to_int_clamped(0, 32_767)), i32(@rows - 1)),
  )
}

pub inline fn Raster.cell_at(self, point: Point) -> Size {
  claim result < @size()

  (column, row) = @place_of(point)
  row * @columns + column
}

// The same raster in squares of 8 cells by 8.
pub inline fn Raster.tile_count(self) -> Size { (@columns / 8 + 1) * (@rows / 8 + 1) }

pub inline fn Raster.tile_at(self, point: Point) -> Size {
  claim result < @tile_count()

  (column, row) = @place_of(point)
  (row >> 3) * (@columns / 8 + 1) + (column >> 3)
}

// The x and y of a cell's middle.
pub fn Raster.middle_of(self, cell: Size) -> (Int, Int) {
  require cell < @size()

  ((cell % @columns + @left) * @side + @side / 2, (cell / @columns + @bottom) * @side + @side / 2)
}

// Whether a test passes for any cell that's no more than `reach` columns and rows from this one.
pub inline fn Raster.any_around(self, cell: Size, reach: u8, test: fn(Size) -> Bool) -> Bool {
  require cell < @size()

  (column, row) = (cell % @columns, cell / @columns)
  for y in max(row - reach, 0)..min(row + reach + 1, @rows) {
    for x in max(column - reach, 0)..min(column + reach + 1, @columns) {
      if test(y * @columns + x) { return true }
    }
  }

  false
}

// Calls `visit` with each of those cells.
pub inline fn Raster.each_around(self, cell: Size, reach: u8, visit: fn(Size)) {
  require cell < @size()

  _ = @any_around(cell, reach, other => {
    visit(other)
    false
  })
}
