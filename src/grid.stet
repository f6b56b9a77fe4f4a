// Finds the specks among points that are in no useful order, by sorting them into square cells.
//
// Once they're sorted, most points have their neighbors right beside them. Each of the others
// searches the cells around it, which lie together in a few runs.

import masks
import cpu/simd512
import ./columns { Columns, Nearby, first }
import ./counter { Distance, Sieve }
import ./points { Point, first_lanes, lanes }
import ./scratch

// Points, each with a tag that says where it came from.
pub data Tagged { points: Columns, tags: List<u16> }
  where first + tags.size + 2 * lanes <= points.xs.size

pub data Speck { point: Point, tag: u16 }

// Returns the points from `low_y` to `high_y` that have too few neighbors.
pub fn specks_among(tagged: Tagged, low_y: i16, high_y: i16, sieve: Sieve) -> List<Speck> {
  budget = 16 * tagged.tags.size + depth_count
  if Grid(tagged, sieve).specks(low_y, high_y, budget) is some(specks) { return specks }

  // The cells are crowded with points that are far apart in depth, as on a pole, and comparing each
  // pair would take too long.
  zs = tagged.points.zs[first..first + tagged.tags.size]
  (deepest_first, _) = tagged.sorted_by(zs.map(z => z ^ 0x7fff), depth_count)
  grid = Grid { ..Grid(deepest_first, sieve), is_by_depth: true }
  grid.specks(low_y, high_y, Int.max_value()) else panic("the search has no budget to run out of")
}

const depth_count = 32_768

// This is a counting sort, which reverses the order of equal keys. It also returns where each key's
// points start, and where the last one's end.
fn Tagged.sorted_by(self, keys: [u16], key_count: Size) -> (Tagged, List<Int>) {
  require keys.size == @tags.size

  var starts = scratch.filled(key_count + 1, 0), total = 0
  for key in keys { starts[key] += 1 }
  for edit start in starts {
    total += start
    start = total
  }

  var points = Columns(keys.size), tags = scratch.filled(keys.size, u16(0))
  for i, key in keys {
    to = starts[key] - 1
    starts[key] = to
    points.xs[first + to] = @points.xs[first + i]
    points.ys[first + to] = @points.ys[first + i]
    points.zs[first + to] = @points.zs[first + i]
    tags[to] = @tags[i]
  }

  (Tagged { points, tags }, starts)
}

type Grid {
  sieve: Sieve,
  layout: Layout,
  // They're sorted by cell, and cell c's run from `starts[c]` up to `starts[c + 1]`.
  sorted: Tagged,
  starts: List<Int>,
  // Whether each cell's points are in order of depth.
  is_by_depth: Bool = false,
}

simd fn Grid.new(tagged: Tagged, sieve: Sieve) -> Grid {
  simd512.enable()
  layout = Layout.new(tagged.tags.size, sieve.reach)
  var cells = scratch.filled(tagged.tags.size, u16(0))
  for i in 0..cells.size { cells[i] = layout.cell_of(tagged.points.at(first + i)) }
  (sorted, starts) = tagged.sorted_by(cells, layout.size())
  Grid { sieve, layout, sorted, starts }
}

// Returns none once it has searched more than `budget` vectors of points.
simd fn Grid.specks(self, low_y: i16, high_y: i16, budget: Int) -> List<Speck>? {
  simd512.enable()
  (points, size) = (@sorted.points, @sorted.tags.size)
  var specks = List<Speck>(), work = 0
  for start in 0..size by lanes {
    if work > budget { return none }
    counts = points.neighbors_beside(first + start, @sieve.reach, @sieve.neighbors)
    var doubtful = first_lanes(size - start) & masks.bitmask_x32(k => {
      y = points.at(first + start + k).y
      (counts[k] < @sieve.neighbors) & (low_y <= y) & (y <= high_y)
    })

    while doubtful != 0 {
      index = start + doubtful.trailing_zeros()
      point = points.at(first + index)
      if not @has_neighbors(point, edit work) {
        specks.push(Speck { point, tag: @sorted.tags[index] })
      }

      doubtful &= doubtful - 1
    }
  }

  specks
}

inline fn Grid.has_neighbors(self, point: Point, edit work: Int) -> Bool {
  (first_column, columns) = @layout.lines_in_reach(point.x, @sieve.reach)
  (first_row, rows) = @layout.lines_in_reach(point.y, @sieve.reach)
  (nearby, width) = (Nearby(point, @sieve.reach), 1 << @layout.column_bits)

  // The point finds itself too.
  var lacking = Int(@sieve.neighbors) + 1
  for row in first_row..first_row + rows {
    row_start = (row << @layout.column_bits) & (@layout.size() - 1)
    var column = first_column
    while column < first_column + columns {
      // Cells that are side by side make one run, up to the table's side.
      offset = column & (width - 1)
      cells = if @is_by_depth { 1 } else { min(first_column + columns - column, width - offset) }
      (start, end) = @run(row_start + offset, cells, point.z)
      column += cells

      var at = start
      loop {
        found = @sorted.points.find_nearby(nearby, first + at) & first_lanes(end - at)
        (lacking, at, work) = (lacking - found.count_ones(), at + lanes, work + 1)
        if lacking <= 0 { return true }
        if at >= end { break }
      }
    }
  }

  false
}

// Where the points of some cells start and end. If it can, it leaves out those that are too far
// from a depth of `z`.
inline fn Grid.run(self, cell: Int, cells: Int, z: i16) -> (Int, Int) {
  (start, end) = (@starts[cell], @starts[cell + cells])
  if not @is_by_depth { return (start, end) }

  zs = @sorted.points.zs[first + start..first + end]
  (
    start + zs.partition_point(other => other < z - @sieve.reach),
    start + zs.partition_point(other => other <= z + @sieve.reach),
  )
}

// A point's reach covers no more than three cells each way, so with four, none is visited twice.
type Bits = Int where 2 <= it <= 8

// The cells repeat like tiles, so a table of any size serves points that are spread over any area.
// Those that share a cell from far apart only cost time.
type Layout {
  // The cells in 65,536 mm.
  scale: u16,
  column_bits: Bits,
  row_bits: Bits,
}

// A cell is about as wide as the reach and never less, and there's one for every few points.
fn Layout.new(points: Size, reach: Distance) -> Layout {
  bits = points.bit_width() - 1
  Layout {
    scale: u16(min(65_536 / (reach + 1), 65_535)),
    column_bits: (bits / 2 + 1).clamp(2, 8),
    row_bits: ((bits - 1) / 2).clamp(2, 8),
  }
}

inline fn Layout.size(self) -> Int { 1 << (@column_bits + @row_bits) }

inline fn Layout.line_of(self, coordinate: i16) -> u16 {
  u16((u32(u16.wrap(coordinate) ^ 0x8000) * @scale) >> 16)
}

inline fn Layout.cell_of(self, point: Point) -> u16 {
  column = @line_of(point.x) & u16((1 << @column_bits) - 1)
  row = @line_of(point.y) & u16((1 << @row_bits) - 1)
  (row <<% @column_bits) | column
}

// Returns the first row or column that's within reach, and how many are.
inline fn Layout.lines_in_reach(self, coordinate: i16, reach: Distance) -> (Int, Int) {
  low = Int(@line_of(coordinate.saturating_sub(i16(reach))))
  (low, @line_of(coordinate.saturating_add(i16(reach))) - low + 1)
}
