// Finds the specks among points that are in no useful order, by sorting them into square cells.
//
// Once they're sorted, most points have their neighbors right beside them. Each of the others
// searches the cells around it, which lie together in a few runs.

import masks
import cpu/simd512
import ./columns { Nearby, beside_is_part, counts_split, first }
import ./counter { Distance, Sieve, has_company, is_neighbor, neighbor_count }
import ./points { Point, first_lanes, lanes, lowest_lane, ones_are_count }
import ./scratch
import ./sorting { KeyCount, Tagged, TaggedPoint, keys_below, more_keys_below, rank_is_in_run }
import ./sorting { rank_of, ranks_are_all_taken, ranks_are_in_order }

part proofs/grid

// Returns the points from `low_y` to `high_y` that have too few neighbors.
pub fn specks_among(tagged: Tagged, low_y: i16, high_y: i16, sieve: Sieve) -> List<TaggedPoint> {
  proved require tagged.is_sound()
  claim are_specks_of(result, tagged, low_y, high_y, sieve)

  if Grid(tagged, sieve, is_by_depth: false).specks(low_y, high_y) is some(specks) { return specks }

  // The cells are crowded with points that are far apart in depth, as on a pole, and comparing each
  // pair would take too long.
  grid = Grid(deepest_first(tagged), sieve, is_by_depth: true)
  grid.specks(low_y, high_y) else never
}

// The list has every speck from `low_y` to `high_y`, with its tag, and nothing else.
pub spec fn are_specks_of(
  specks: [TaggedPoint],
  tagged: Tagged,
  low_y: Int,
  high_y: Int,
  sieve: Sieve,
) -> Bool {
  (every speck in specks { is_speck(speck.point, tagged.all(), low_y, high_y, sieve) })
    and every i in 0..tagged.tags.size {
      if is_speck(tagged.all()[i], tagged.all(), low_y, high_y, sieve) {
        specks.has(TaggedPoint { point: tagged.all()[i], tag: tagged.tags[i] })
      }
    }
}

pub spec fn is_speck(point: Point, all: [Point], low_y: Int, high_y: Int, sieve: Sieve) -> Bool {
  low_y <= point.y <= high_y and not has_company(point, all, sieve)
}

fn deepest_first(tagged: Tagged) -> Tagged {
  proved require tagged.is_sound()
  claim every reach: Distance { result.is_reordered(tagged, reach) }
  claim result.is_sound() and is_deepest_first(result.all())

  keys = tagged.points.zs[first..first + tagged.tags.size].map(z => z ^ 0x7fff)

  (sorted, _) = tagged.sorted_by(keys, depth_count)
  proof sorted_by_depth(tagged, keys, sorted)
  sorted
}

const depth_count = 32_768

type Grid {
  sieve: Sieve,
  layout: Layout,
  // They're sorted by cell, and cell c's run from `starts[c]` up to `starts[c + 1]`.
  sorted: Tagged,
  starts: List<Int>,
  // Whether each cell's points are in order of depth.
  is_by_depth: Bool,
}
  claim @sorted.is_sound() and @layout.suits(@sieve.reach)
  claim are_starts(@starts, @sorted.all(), @layout)
  claim if @is_by_depth { has_cells_by_depth(@sorted.all(), @layout) }

simd fn Grid.new(tagged: Tagged, sieve: Sieve, is_by_depth: Bool) -> Grid {
  proved require tagged.is_sound(), if is_by_depth { is_deepest_first(tagged.all()) }
  claim result.sieve == sieve and result.is_by_depth == is_by_depth
  claim result.sorted.is_reordered(tagged, sieve.reach)

  simd512.enable()
  layout = Layout.new(tagged.tags.size, sieve.reach)
  var cells = scratch.filled(tagged.tags.size, u16(0))
  for i in 0..cells.size { cells[i] = layout.cell_of(tagged.points.at(first + i)) }

  (sorted, starts) = tagged.sorted_by(cells, layout.size())
  proof sorted_by_cell(tagged, cells, sorted, starts, layout)
  Grid { sieve, layout, sorted, starts, is_by_depth }
}

// The vectors of points that one search may take, on average, before it's better to sort by depth.
const budget_each = 16

// Unless the cells are in order of depth, it returns none once it has searched too many points.
simd fn Grid.specks(self, low_y: i16, high_y: i16) -> List<TaggedPoint>? {
  claim if result is some(specks) {
    are_specks_of(specks, @sorted, low_y, high_y, @sieve)
  } else {
    not @is_by_depth
  }

  simd512.enable()
  (points, size) = (@sorted.points, @sorted.tags.size)
  var specks = List<TaggedPoint>(), budget = budget_each * size + depth_count
  for start in 0..size by lanes {
    invariant @has_found(specks, min(start, size), low_y, high_y)
      and 0 <= budget <= budget_each * size + depth_count

    counts = points.neighbors_beside(first + start, @sieve.reach, @sieve.neighbors)
    var doubtful = first_lanes(size - start) & masks.bitmask_x32(k => {
      y = points.at(first + start + k).y
      (counts[k] < @sieve.neighbors) & (low_y <= y) & (y <= high_y)
    })

    prove every k in 0..min(lanes, size - start) {
      has_bit32(doubtful, k)
        or not is_speck(@sorted.all()[start + k], @sorted.all(), low_y, high_y, @sieve)
    } by {
      beside_is_part(points, size, first + start + k, min(@sieve.neighbors, lanes), @sieve.reach)
    }

    spec var done = start
    while doubtful != 0 {
      invariant start <= done <= min(start + lanes, size)
        and @has_found(specks, done, low_y, high_y)
      invariant 0 <= budget <= budget_each * size + depth_count
      invariant every k in 0..lanes {
        if has_bit32(doubtful, k) {
          done <= start + k < size and low_y <= @sorted.all()[start + k].y <= high_y
        }
      }

      invariant every i in done..min(start + lanes, size) {
        has_bit32(doubtful, i - start)
          or not is_speck(@sorted.all()[i], @sorted.all(), low_y, high_y, @sieve)
      }

      proof lowest_lane(doubtful)
      index = start + doubtful.trailing_zeros()
      point = points.at(first + index)
      prove point == @sorted.all()[index] and @has_found(specks, index, low_y, high_y)
      (is_kept, work) = @has_neighbors(point)
      if not is_kept { specks.push(TaggedPoint { point, tag: @sorted.tags[index] }) }
      if not @is_by_depth {
        if work > budget { return none }
        budget -= work
      }

      doubtful &= doubtful - 1
      spec done = index + 1
    }

    prove @has_found(specks, min(start + lanes, size), low_y, high_y)
  }

  specks
}

// Returns whether a point has enough neighbors, and how many vectors of points that took to tell.
inline fn Grid.has_neighbors(self, point: Point) -> (Bool, Int) {
  proved require point.z > 0
  claim result.0 == has_company(point, @sorted.all(), @sieve) and result.1 >= 0

  (first_column, columns) = @layout.lines_in_reach(point.x, @sieve.reach)
  (first_row, rows) = @layout.lines_in_reach(point.y, @sieve.reach)
  (nearby, width) = (Nearby(point, @sieve.reach), 1 << @layout.column_bits)

  // The point finds itself too.
  var lacking = Int(@sieve.neighbors) + 1, work = 0
  proof none_passed(self, point, first_row, first_column)
  for row in first_row..first_row + rows {
    invariant lacking == @sieve.neighbors + 1 - @passed(point, row, first_column)
      and 0 < lacking <= 256

    row_start = (row << @layout.column_bits) & (@layout.size() - 1)
    var column = first_column
    while column < first_column + columns {
      invariant lacking == @sieve.neighbors + 1 - @passed(point, row, column) and 0 < lacking <= 256
      invariant 0 <= work <= ((row - first_row) << 52) + ((column - first_column) << 50)

      // Cells that are side by side make one run, up to the table's side.
      offset = column & (width - 1)
      cells = if @is_by_depth { 1 } else { min(first_column + columns - column, width - offset) }
      proof cells_are_in_table(@layout, row, column, cells)
      (start, end) = @run(row_start + offset, cells, point.z)
      proof run_passed(self, point, row, column, cells, start, end)
      column += cells

      (found, vectors) = @count_in_run(nearby, start, end, lacking, proof_only(point))
      (lacking, work) = (lacking - found, work + vectors)
      if lacking <= 0 { return (true, work) }
    }

    proof row_passed(self, point, row, first_column, first_column + columns)
  }

  proof all_passed(self, point, first_row + rows, first_column)
  (false, work)
}

// Counts the nearby points from `start` up to `end`, and stops once it has `enough`. It also
// returns how many vectors it read.
inline fn Grid.count_in_run(
  self,
  nearby: Nearby,
  start: Int,
  end: Int,
  enough: Int,
  point: ProofOnly<Point>,
) -> (Int, Int) {
  spec all = neighbor_count(point, @sorted.all()[start..end], @sieve.reach)
  proved require 0 <= start <= end <= @sorted.tags.size
  proved require every other: Point { nearby.has(other) == is_neighbor(point, other, @sieve.reach) }
  claim 0 <= result.0 <= all and (result.0 == all or result.0 >= enough)
  claim result.0 <= end - start and 1 <= result.1 <= end - start + 1

  var at = start, count = 0, vectors = 0
  loop {
    invariant count == neighbor_count(point, @sorted.all()[start..at], @sieve.reach)

    found = @sorted.points.find_nearby(nearby, first + at) & first_lanes(end - at)
    proof found_in_vector(@sorted, at, min(at + lanes, end), found, point, @sieve.reach)
    proof counts_split(point, @sorted.all(), start, at, min(at + lanes, end), end, @sieve.reach)
    (count, at, vectors) = (count + found.count_ones(), at + lanes, vectors + 1)
    if count >= enough or at >= end { return (count, vectors) }
  }
}

// Where the points of some cells start and end. If it can, it leaves out those that are too far
// from a depth of `z`.
inline fn Grid.run(self, cell: Int, cells: Int, z: i16) -> (Int, Int) {
  proved require 0 <= cell and cells >= 1 and cell + cells <= @layout.size()
  proved require cells == 1 or not @is_by_depth
  claim @is_run(result.0, result.1, cell, cells, z)

  (start, end) = (@starts[cell], @starts[cell + cells])
  if not @is_by_depth { return (start, end) }

  zs = @sorted.points.zs[first + start..first + end]
  low = zs.partition_point(other => other < z - @sieve.reach)
  high = zs.partition_point(other => other <= z + @sieve.reach)

  (start + low, start + high)
}

// A point's reach covers no more than three cells each way, so with four, none is visited twice.
type Bits = Int where 2 <= it <= 8

// The cells repeat like tiles, so a table of any size serves points that are spread over any area.
// Those that share a cell from far apart only cost time.
type Layout {
  // The cells in 65,536 mm.
  scale: u16,
  column_bits: Bits,
  row_bits: Bits,
}

// A cell is about as wide as the reach and never less, and there's one for every few points.
fn Layout.new(points: Size, reach: Distance) -> Layout {
  claim result.suits(reach)

  bits = points.bit_width() - 1
  Layout {
    scale: u16(min(65_536 / (reach + 1), 65_535)),
    column_bits: (bits / 2 + 1).clamp(2, 8),
    row_bits: ((bits - 1) / 2).clamp(2, 8),
  }
}

spec fn Layout.suits(self, reach: Distance) -> Bool { @scale * (reach + 1) <= 65_536 }

inline fn Layout.size(self) -> KeyCount { 1 << (@column_bits + @row_bits) }

inline fn Layout.line_of(self, coordinate: i16) -> u16 {
  claim result == (coordinate + 32_768) * @scale / 65_536

  u16((u32(u16.wrap(coordinate) ^ 0x8000) * @scale) >> 16)
}

inline fn Layout.cell_of(self, point: Point) -> u16 {
  claim result < @size()

  column = @line_of(point.x) & u16((1 << @column_bits) - 1)
  row = @line_of(point.y) & u16((1 << @row_bits) - 1)
  (row <<% @column_bits) | column
}

// Returns the first row or column that's within reach, and how many are.
inline fn Layout.lines_in_reach(self, coordinate: i16, reach: Distance) -> (Int, Int) {
  proved require @suits(reach)
  claim 0 <= result.0 < 65_536 and 1 <= result.1 <= 3
  claim every other: i16 {
    if -reach <= other - coordinate <= reach { result.0 <= @line_of(other) < result.0 + result.1 }
  }

  low = Int(@line_of(coordinate.saturating_sub(i16(reach))))
  (low, @line_of(coordinate.saturating_add(i16(reach))) - low + 1)
}
