// Finds the specks among points that are in no useful order, by sorting them into square cells.
//
// Once they're sorted, most points have their neighbors right beside them. Each of the others
// searches the cells around it, which lie together in a few runs.

import masks
import cpu/simd512
import ./columns { Nearby, first }
import ./counter { Distance, Sieve }
import ./points { Point, first_lanes, lanes }
import ./scratch
import ./sorting { KeyCount, Tagged, TaggedPoint, keys_below, more_keys_below, place_is_in_run }
import ./sorting { place_of, places_are_all_taken, places_are_in_order }

part proofs/grid

// Returns the points from `low_y` to `high_y` that have too few neighbors.
pub fn specks_among(tagged: Tagged, low_y: i16, high_y: i16, sieve: Sieve) -> List<TaggedPoint> {
  proved require tagged.is_sound()

  budget = 16 * tagged.tags.size + depth_count
  if Grid(tagged, sieve, is_by_depth: false).specks(low_y, high_y, budget) is some(specks) {
    return specks
  }

  // The cells are crowded with points that are far apart in depth, as on a pole, and comparing each
  // pair would take too long.
  grid = Grid(deepest_first(tagged), sieve, is_by_depth: true)
  grid.specks(low_y, high_y, Int.max_value()) else panic("the search has no budget to run out of")
}

fn deepest_first(tagged: Tagged) -> Tagged {
  proved require tagged.is_sound()
  claim every reach: Distance { result.is_reordered(tagged, reach) }
  claim result.is_sound() and is_deepest_first(result.all())

  keys = tagged.points.zs[first..first + tagged.tags.size].map(z => z ^ 0x7fff)
  prove every i in 0..keys.size { keys[i] == 32_767 - tagged.all()[i].z } by {
    flipped_depth(tagged.points.zs[first + i])
  }

  (sorted, _) = tagged.sorted_by(keys, depth_count)
  prove sorted.is_reordered(tagged, 0)
  proof sorted_by_depth(tagged, keys, sorted)
  sorted
}

const depth_count = 32_768

type Grid {
  sieve: Sieve,
  layout: Layout,
  // They're sorted by cell, and cell c's run from `starts[c]` up to `starts[c + 1]`.
  sorted: Tagged,
  starts: List<Int>,
  // Whether each cell's points are in order of depth.
  is_by_depth: Bool,
}
  claim @sorted.is_sound() and @layout.suits(@sieve.reach)
  claim are_starts(@starts, @sorted.all(), @layout)
  claim if @is_by_depth { has_cells_by_depth(@sorted.all(), @layout) }

simd fn Grid.new(tagged: Tagged, sieve: Sieve, is_by_depth: Bool) -> Grid {
  proved require tagged.is_sound(), if is_by_depth { is_deepest_first(tagged.all()) }
  claim result.sieve == sieve and result.sorted.is_reordered(tagged, sieve.reach)

  simd512.enable()
  layout = Layout.new(tagged.tags.size, sieve.reach)
  var cells = scratch.filled(tagged.tags.size, u16(0))
  for i in 0..cells.size {
    invariant cells.size == tagged.tags.size
    invariant every done in 0..i { cells[done] == layout.cell_of(tagged.all()[done]) }

    cells[i] = layout.cell_of(tagged.points.at(first + i))
  }

  (sorted, starts) = tagged.sorted_by(cells, layout.size())
  proof sorted_by_cell(tagged, cells, sorted, starts, layout)
  Grid { sieve, layout, sorted, starts, is_by_depth }
}

// Returns none once it has searched more than `budget` vectors of points.
simd fn Grid.specks(self, low_y: i16, high_y: i16, budget: Int) -> List<TaggedPoint>? {
  simd512.enable()
  (points, size) = (@sorted.points, @sorted.tags.size)
  var specks = List<TaggedPoint>(), work = 0
  for start in 0..size by lanes {
    if work > budget { return none }
    counts = points.neighbors_beside(first + start, @sieve.reach, @sieve.neighbors)
    var doubtful = first_lanes(size - start) & masks.bitmask_x32(k => {
      y = points.at(first + start + k).y
      (counts[k] < @sieve.neighbors) & (low_y <= y) & (y <= high_y)
    })

    while doubtful != 0 {
      index = start + doubtful.trailing_zeros()
      point = points.at(first + index)
      if not @has_neighbors(point, edit work) {
        specks.push(TaggedPoint { point, tag: @sorted.tags[index] })
      }

      doubtful &= doubtful - 1
    }
  }

  specks
}

inline fn Grid.has_neighbors(self, point: Point, edit work: Int) -> Bool {
  (first_column, columns) = @layout.lines_in_reach(point.x, @sieve.reach)
  (first_row, rows) = @layout.lines_in_reach(point.y, @sieve.reach)
  (nearby, width) = (Nearby(point, @sieve.reach), 1 << @layout.column_bits)

  // The point finds itself too.
  var lacking = Int(@sieve.neighbors) + 1
  for row in first_row..first_row + rows {
    row_start = (row << @layout.column_bits) & (@layout.size() - 1)
    var column = first_column
    while column < first_column + columns {
      // Cells that are side by side make one run, up to the table's side.
      offset = column & (width - 1)
      cells = if @is_by_depth { 1 } else { min(first_column + columns - column, width - offset) }
      (start, end) = @run(row_start + offset, cells, point.z)
      column += cells

      var at = start
      loop {
        found = @sorted.points.find_nearby(nearby, first + at) & first_lanes(end - at)
        (lacking, at, work) = (lacking - found.count_ones(), at + lanes, work + 1)
        if lacking <= 0 { return true }
        if at >= end { break }
      }
    }
  }

  false
}

// Where the points of some cells start and end. If it can, it leaves out those that are too far
// from a depth of `z`.
inline fn Grid.run(self, cell: Int, cells: Int, z: i16) -> (Int, Int) {
  (start, end) = (@starts[cell], @starts[cell + cells])
  if not @is_by_depth { return (start, end) }

  zs = @sorted.points.zs[first + start..first + end]
  (
    start + zs.partition_point(other => other < z - @sieve.reach),
    start + zs.partition_point(other => other <= z + @sieve.reach),
  )
}

// A point's reach covers no more than three cells each way, so with four, none is visited twice.
type Bits = Int where 2 <= it <= 8

// The cells repeat like tiles, so a table of any size serves points that are spread over any area.
// Those that share a cell from far apart only cost time.
type Layout {
  // The cells in 65,536 mm.
  scale: u16,
  column_bits: Bits,
  row_bits: Bits,
}

// A cell is about as wide as the reach and never less, and there's one for every few points.
fn Layout.new(points: Size, reach: Distance) -> Layout {
  claim result.suits(reach)

  bits = points.bit_width() - 1
  Layout {
    scale: u16(min(65_536 / (reach + 1), 65_535)),
    column_bits: (bits / 2 + 1).clamp(2, 8),
    row_bits: ((bits - 1) / 2).clamp(2, 8),
  }
}

spec fn Layout.suits(self, reach: Distance) -> Bool { @scale * (reach + 1) <= 65_536 }

inline fn Layout.size(self) -> KeyCount { 1 << (@column_bits + @row_bits) }

inline fn Layout.line_of(self, coordinate: i16) -> u16 {
  u16((u32(u16.wrap(coordinate) ^ 0x8000) * @scale) >> 16)
}

inline fn Layout.cell_of(self, point: Point) -> u16 {
  claim result < @size()

  column = @line_of(point.x) & u16((1 << @column_bits) - 1)
  row = @line_of(point.y) & u16((1 << @row_bits) - 1)
  (row <<% @column_bits) | column
}

// Returns the first row or column that's within reach, and how many are.
inline fn Layout.lines_in_reach(self, coordinate: i16, reach: Distance) -> (Int, Int) {
  low = Int(@line_of(coordinate.saturating_sub(i16(reach))))
  (low, @line_of(coordinate.saturating_add(i16(reach))) - low + 1)
}
