// Finds the specks among points that are in no useful order, by sorting them into square cells.
//
// Once they're sorted, most points have their neighbors right beside them. Each of the others
// searches the cells around it, which lie together in a few runs.

import masks
import cpu/simd512
import ./columns { Columns, Nearby, first }
import ./counter { Distance }
import ./points { Point, first_lanes, lanes }

// A point, with the tag that it came with.
pub data Speck { point: Point, tag: u16 }

// Returns the points from `low_y` to `high_y` that have fewer than `neighbors` others within reach.
// There's a tag for each point.
pub simd fn specks_among(
  points: Columns,
  tags: [u16],
  low_y: i16,
  high_y: i16,
  reach: Distance,
  neighbors: u8,
) -> List<Speck> {
  require first + tags.size + 2 * lanes <= points.xs.size

  simd512.enable()
  grid = Grid.new(points, tags, reach)
  var specks = List<Speck>()
  for start in 0..tags.size by lanes {
    counts = grid.points.neighbors_beside(first + start, reach, neighbors)
    var doubtful = first_lanes(tags.size - start) & masks.bitmask_x32(k => {
      y = grid.points.at(first + start + k).y
      (counts[k] < neighbors) & (low_y <= y) & (y <= high_y)
    })

    while doubtful != 0 {
      index = start + doubtful.trailing_zeros()
      point = grid.points.at(first + index)
      if not grid.has_neighbors(point, reach, neighbors) {
        specks.push(Speck { point, tag: grid.tags[index] })
      }

      doubtful &= doubtful - 1
    }
  }

  specks
}

type Grid {
  layout: Layout,
  // These two are sorted by cell, and cell c's run from `starts[c]` up to `starts[c + 1]`.
  points: Columns,
  tags: List<u16>,
  starts: List<Int>,
}

// This is a counting sort.
simd fn Grid.new(points: Columns, tags: [u16], reach: Distance) -> Grid {
  require first + tags.size <= points.xs.size

  simd512.enable()
  layout = Layout.new(tags.size, reach)
  var cells = List.filled(tags.size, u16(0))
  for i in 0..tags.size { cells[i] = layout.cell_of(points.at(first + i)) }

  var starts = List.filled(layout.size() + 1, 0), total = 0
  for cell in cells { starts[cell] += 1 }
  for edit start in starts {
    total += start
    start = total
  }

  var sorted = Columns(tags.size), sorted_tags = List.filled(tags.size, u16(0))
  for i, cell in cells {
    to = starts[cell] - 1
    starts[cell] = to
    sorted.xs[first + to] = points.xs[first + i]
    sorted.ys[first + to] = points.ys[first + i]
    sorted.zs[first + to] = points.zs[first + i]
    sorted_tags[to] = tags[i]
  }

  Grid { layout, points: sorted, tags: sorted_tags, starts }
}

inline fn Grid.has_neighbors(self, point: Point, reach: Distance, neighbors: u8) -> Bool {
  nearby = Nearby(point, reach)
  (first_column, columns) = @layout.lines_in_reach(point.x, reach)
  (first_row, rows) = @layout.lines_in_reach(point.y, reach)
  width = 1 << @layout.column_bits
  left = first_column & (width - 1)

  // The point finds itself too.
  var lacking = Int(neighbors) + 1
  for row in first_row..first_row + rows {
    row_start = (row << @layout.column_bits) & (@layout.size() - 1)
    right = left + columns
    lacking -= @count_nearby(nearby, row_start + left, row_start + min(right, width), lacking)
    if right > width {
      lacking -= @count_nearby(nearby, row_start, row_start + right - width, lacking)
    }

    if lacking <= 0 { return true }
  }

  false
}

// Counts what's nearby in a run of cells. It may stop once it has `enough`.
inline fn Grid.count_nearby(
  self,
  nearby: Nearby,
  from_cell: Int,
  to_cell: Int,
  enough: Int,
) -> Int {
  var count = 0, at = @starts[from_cell]
  end = @starts[to_cell]
  loop {
    count += (@points.find_nearby(nearby, first + at) & first_lanes(end - at)).count_ones()
    at += lanes
    if (at >= end) | (count >= enough) { return count }
  }
}

// A point's reach covers no more than three cells each way, so with four, none is visited twice.
type Bits = Int where 2 <= it <= 8

// The cells repeat like tiles, so a table of any size serves points that are spread over any area.
// Those that share a cell from far apart only cost time.
type Layout {
  // The cells in 65,536 mm.
  scale: u16,
  column_bits: Bits,
  row_bits: Bits,
}

// A cell is about as wide as the reach and never less, and there's one for every few points.
fn Layout.new(points: Size, reach: Distance) -> Layout {
  bits = points.bit_width() - 1
  Layout {
    scale: u16(min(65_536 / (reach + 1), 65_535)),
    column_bits: (bits / 2 + 1).clamp(2, 8),
    row_bits: ((bits - 1) / 2).clamp(2, 8),
  }
}

inline fn Layout.size(self) -> Int { 1 << (@column_bits + @row_bits) }

inline fn Layout.line_of(self, coordinate: i16) -> u16 {
  u16((u32(u16.wrap(coordinate) ^ 0x8000) * @scale) >> 16)
}

inline fn Layout.cell_of(self, point: Point) -> u16 {
  column = @line_of(point.x) & u16((1 << @column_bits) - 1)
  row = @line_of(point.y) & u16((1 << @row_bits) - 1)
  (row <<% @column_bits) | column
}

// Returns the first row or column that's within reach, and how many are.
inline fn Layout.lines_in_reach(self, coordinate: i16, reach: Distance) -> (Int, Int) {
  low = Int(@line_of(coordinate.saturating_sub(i16(reach))))
  (low, @line_of(coordinate.saturating_add(i16(reach))) - low + 1)
}
