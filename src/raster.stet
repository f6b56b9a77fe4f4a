// Sorts readings into square cells, by where their rays cross the level of a scale's plate. A stray
// reading slides along its ray, so it stays in the cell of the rim that it came from.

import ./counter { Spacing, View }
import ./layer { Depth }
import ./points { Point }

// The cells are in rows, and cover the view. `left` and `bottom` are in cells from the sensor.
pub data Raster {
  depth: Depth,
  side: CellSide,
  left: i16,
  bottom: i16,
  columns: CellCount,
  rows: CellCount,
}

type CellSide = Int where 2 <= it <= 10_000
type CellCount = Int where 1 <= it <= 32_768

// A cell is a spacing wide, and no narrower than a reading's rounding.
pub fn Raster.new(view: View, countertop: Depth, depth: Depth, spacing: Spacing) -> Raster {
  require depth <= countertop
  claim result.depth == depth

  side = max(spacing, 2)
  (left, right) = (
    cell_along(view.min_x, depth, countertop, side),
    cell_along(view.max_x, depth, countertop, side),
  )
  (bottom, top) = (
    cell_along(view.min_y, depth, countertop, side),
    cell_along(view.max_y, depth, countertop, side),
  )
  Raster {
    depth,
    side,
    left,
    bottom,
    columns: (Int(right) - left).abs() + 1,
    rows: (Int(top) - bottom).abs() + 1,
  }
}

fn cell_along(coordinate: i16, depth: Depth, countertop: Depth, side: CellSide) -> i16 {
  require depth <= countertop
  claim -16_384 <= result < 16_384

  i16((coordinate * depth / countertop).floor_div(side))
}

pub inline fn Raster.size(self) -> Size { @columns * @rows }

pub fn Raster.has(self, place: (i32, i32)) -> Bool {
  0 <= place.0 < @columns and 0 <= place.1 < @rows
}

// The column and the row of a reading's ray. One that's outside the view counts for the nearest
// cell.
pub inline fn Raster.place_of(self, point: Point) -> (i32, i32) {
  claim @has(result)

  scale = F32(@depth) / F32(@side) / F32(point.z)
  (
    min(i32((F32(point.x) * scale - F32(@left)).to_int_clamped(0, 32_767)), i32(@columns - 1)),
    min(i32((F32(point.y) * scale - F32(@bottom)).to_int_clamped(0, 32_767)), i32(@rows - 1)),
  )
}

pub inline fn Raster.cell_of(self, place: (i32, i32)) -> i32 {
  proved require @has(place)
  claim 0 <= result < @size()

  place.1 * i32(@columns) + place.0
}

pub inline fn Raster.cell_at(self, point: Point) -> Size {
  claim result < @size()

  @cell_of(@place_of(point))
}

pub inline fn Raster.place_of_cell(self, cell: Size) -> (i32, i32) {
  require cell < @size()
  claim @has(result)

  (i32(cell % @columns), i32(cell / @columns))
}

// A tile is a square of 8 cells by 8, with a bit for each.
pub inline fn Raster.tile_count(self) -> Size { (@columns / 8 + 1) * (@rows / 8 + 1) }

pub inline fn Raster.tile_of(self, place: (i32, i32)) -> i32 {
  proved require @has(place)
  claim 0 <= result < @tile_count()

  (place.1 >> 3) * i32(@columns / 8 + 1) + (place.0 >> 3)
}

pub inline fn bit_of(place: (i32, i32)) -> i32 { (place.1 & 7) * 8 + (place.0 & 7) }

// The x and y of a cell's middle.
pub fn Raster.middle_of(self, cell: Size) -> (Int, Int) {
  require cell < @size()

  ((cell % @columns + @left) * @side + @side / 2, (cell / @columns + @bottom) * @side + @side / 2)
}

// Whether a test passes for any place that's no more than `reach` columns and rows from this one.
pub inline fn Raster.any_place_around(
  self,
  place: (i32, i32),
  reach: u8,
  test: fn((i32, i32)) -> Bool,
) -> Bool {
  proved require @has(place)

  (column, row) = (Int(place.0), Int(place.1))
  for y in max(row - reach, 0)..min(row + reach + 1, @rows) {
    for x in max(column - reach, 0)..min(column + reach + 1, @columns) {
      if test((i32(x), i32(y))) { return true }
    }
  }

  false
}

pub inline fn Raster.any_around(self, cell: Size, reach: u8, test: fn(Size) -> Bool) -> Bool {
  require cell < @size()

  @any_place_around(@place_of_cell(cell), reach, place => test(@cell_of(place)))
}

// Calls `visit` with each of those cells.
pub inline fn Raster.each_around(self, cell: Size, reach: u8, visit: fn(Size)) {
  require cell < @size()

  _ = @any_around(cell, reach, other => {
    visit(other)
    false
  })
}

// Which cells can be reached from those in `start`, in steps of up to `reach` to places that are
// open.
pub inline fn Raster.joined(
  self,
  take start: List<Size>,
  reach: u8,
  is_open: fn((i32, i32)) -> Bool,
) -> List<Bool> {
  proved require every cell in start { cell < @size() }
  claim result.size == @size()

  var joined = List.filled(@size(), false), pending = start
  for cell in pending { joined[cell] = true }
  while pending.pop() is some(cell) {
    invariant joined.size == @size() and every other in pending { other < @size() }
    decreases pending.size + joined.count(is_joined => not is_joined)

    _ = @any_place_around(@place_of_cell(cell), reach, place => {
      next = @cell_of(place)
      if not joined[next] and is_open(place) {
        joined[next] = true
        pending.push(next)
      }

      false
    })
  }

  joined
}
