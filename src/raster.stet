// Sorts readings into square cells, by where their rays cross the level of a scale's plate. A stray
// reading slides along its ray, so it stays in the cell of the rim that it came from.

import ./counter { Spacing, View }
import ./layer { Depth }
import ./points { Point }

// The cells are in rows, and cover the view. `left` and `bottom` are in cells from the sensor.
pub data Raster {
  depth: Depth,
  side: CellSide,
  left: i16,
  bottom: i16,
  columns: CellCount,
  rows: CellCount,
}

// A cell's column and row.
pub type Address = (i32, i32)

type CellSide = Int where 2 <= it <= 10_000
type CellCount = Int where 1 <= it <= 32_768

// A cell is a spacing wide, and no narrower than a reading's rounding.
pub fn Raster.new(view: View, countertop: Depth, depth: Depth, spacing: Spacing) -> Raster {
  require depth <= countertop
  claim result.depth == depth

  side = max(spacing, 2)
  (left, right) = (
    cell_along(view.min_x, depth, countertop, side),
    cell_along(view.max_x, depth, countertop, side),
  )
  (bottom, top) = (
    cell_along(view.min_y, depth, countertop, side),
    cell_along(view.max_y, depth, countertop, side),
  )
  Raster {
    depth,
    side,
    left,
    bottom,
    columns: (Int(right) - left).abs() + 1,
    rows: (Int(top) - bottom).abs() + 1,
  }
}

fn cell_along(coordinate: i16, depth: Depth, countertop: Depth, side: CellSide) -> i16 {
  require depth <= countertop
  claim -16_384 <= result < 16_384

  i16((coordinate * depth / countertop).floor_div(side))
}

pub inline fn Raster.size(self) -> Size { @columns * @rows }

pub fn Raster.has(self, address: Address) -> Bool {
  0 <= address.0 < @columns and 0 <= address.1 < @rows
}

// The cell that a reading's ray crosses. One that's outside the view counts for the nearest cell.
pub inline fn Raster.address_of(self, point: Point) -> Address {
  claim @has(result)

  scale = F32(@depth) / F32(@side) / F32(point.z)
  (
    min(i32((F32(point.x) * scale - F32(@left)).to_int_clamped(0, 32_767)), i32(@columns - 1)),
    min(i32((F32(point.y) * scale - F32(@bottom)).to_int_clamped(0, 32_767)), i32(@rows - 1)),
  )
}

pub inline fn Raster.cell_of(self, address: Address) -> i32 {
  proved require @has(address)
  claim 0 <= result < @size()

  address.1 * i32(@columns) + address.0
}

pub inline fn Raster.cell_at(self, point: Point) -> Size {
  claim result < @size()

  @cell_of(@address_of(point))
}

pub inline fn Raster.address_of_cell(self, cell: Size) -> Address {
  require cell < @size()
  claim @has(result)

  (i32(cell % @columns), i32(cell / @columns))
}

// A tile is a square of 8 cells by 8, with a bit for each.
pub inline fn Raster.tile_count(self) -> Size { (@columns / 8 + 1) * (@rows / 8 + 1) }

pub inline fn Raster.tile_of(self, address: Address) -> i32 {
  proved require @has(address)
  claim 0 <= result < @tile_count()

  (address.1 >> 3) * i32(@columns / 8 + 1) + (address.0 >> 3)
}

pub inline fn bit_of(address: Address) -> i32 { (address.1 & 7) * 8 + (address.0 & 7) }

// The x and y of a cell's middle.
pub fn Raster.middle_of(self, cell: Size) -> (Int, Int) {
  require cell < @size()

  ((cell % @columns + @left) * @side + @side / 2, (cell / @columns + @bottom) * @side + @side / 2)
}

// Whether a test passes for any cell that's no more than `reach` columns and rows from this one.
pub inline fn Raster.any_address_around(
  self,
  address: Address,
  reach: u8,
  test: fn(Address) -> Bool,
) -> Bool {
  proved require @has(address)

  (column, row) = (Int(address.0), Int(address.1))
  for y in max(row - reach, 0)..min(row + reach + 1, @rows) {
    for x in max(column - reach, 0)..min(column + reach + 1, @columns) {
      if test((i32(x), i32(y))) { return true }
    }
  }

  false
}

pub inline fn Raster.any_around(self, cell: Size, reach: u8, test: fn(Size) -> Bool) -> Bool {
  require cell < @size()

  @any_address_around(@address_of_cell(cell), reach, address => test(@cell_of(address)))
}

// Calls `visit` with each of those cells.
pub inline fn Raster.each_around(self, cell: Size, reach: u8, visit: fn(Size)) {
  require cell < @size()

  _ = @any_around(cell, reach, other => {
    visit(other)
    false
  })
}

// Which cells have one of the points in them, or next to them. Scattered lost readings leave none
// out.
pub fn Raster.cells_near(self, points: [Point]) -> List<Bool> {
  claim result.size == @size()

  var is_near = List.filled(@size(), false)
  for point in points {
    @each_around(@cell_at(point), 1, cell => { is_near[cell] = true })
  }

  is_near
}

// Which cells can be reached from those in `start`, in steps of up to `reach` to cells that are
// open.
pub inline fn Raster.joined(
  self,
  take start: List<Size>,
  reach: u8,
  is_open: fn(Address) -> Bool,
) -> List<Bool> {
  proved require every cell in start { cell < @size() }
  claim result.size == @size()

  var joined = List.filled(@size(), false), pending = start
  for cell in pending { joined[cell] = true }
  while pending.pop() is some(cell) {
    invariant joined.size == @size() and every other in pending { other < @size() }
    decreases pending.size + joined.count(is_joined => not is_joined)

    _ = @any_address_around(@address_of_cell(cell), reach, address => {
      next = @cell_of(address)
      if not joined[next] and is_open(address) {
        joined[next] = true
        pending.push(next)
      }

      false
    })
  }

  joined
}
