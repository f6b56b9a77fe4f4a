part of grid

spec fn is_deepest_first(points: [Point]) -> Bool {
  every j in 0..points.size {
    every i in 0..j { points[i].z >= points[j].z }
  }
}

spec fn has_cells_by_depth(points: [Point], layout: Layout) -> Bool {
  every j in 0..points.size {
    every i in 0..j {
      layout.cell_of(points[i]) != layout.cell_of(points[j]) or points[i].z <= points[j].z
    }
  }
}

// The points before a cell's start are just those of the earlier cells.
spec fn are_starts(starts: [Int], points: [Point], layout: Layout) -> Bool {
  starts.size == layout.size() + 1 and every cell in 0..starts.size {
    0 <= starts[cell] <= points.size
      and every i in 0..points.size { (i < starts[cell]) == (layout.cell_of(points[i]) < cell) }
  }
}

proof fn sorted_by_depth(tagged: Tagged, keys: [u16], sorted: Tagged) {
  require sorted.is_sorted_from(tagged, keys)
  require every i in 0..keys.size { keys[i] == 32_767 - tagged.all()[i].z }
  claim is_deepest_first(sorted.all())

  ranks_are_all_taken(keys)
}

proof fn sorted_by_cell(
  tagged: Tagged,
  cells: [u16],
  sorted: Tagged,
  starts: [Int],
  layout: Layout,
) {
  require sorted.is_sorted_from(tagged, cells), starts.size == layout.size() + 1
  require every i in 0..cells.size { cells[i] == layout.cell_of(tagged.all()[i]) }
  require every cell in 0..starts.size { starts[cell] == keys_below(cells, cell) }
  claim are_starts(starts, sorted.all(), layout)
  claim if is_deepest_first(tagged.all()) { has_cells_by_depth(sorted.all(), layout) }

  ranks_are_all_taken(cells)
  prove every cell in 0..starts.size {
    every i in 0..cells.size { (rank_of(cells, i) < starts[cell]) == (cells[i] < cell) }
  } by {
    rank_is_in_run(cells, i)
    if cells[i] < cell { more_keys_below(cells, cells[i] + 1, cell) }
  }

  prove every i in 0..cells.size {
    every j in 0..i {
      if cells[i] == cells[j] { rank_of(cells, i) < rank_of(cells, j) }
    }
  } by {
    ranks_are_in_order(cells, i, j)
  }
}

// The list has the specks among the grid's first few points, and only specks.
spec fn Grid.has_found(self, specks: [TaggedPoint], end: Int, low_y: Int, high_y: Int) -> Bool {
  (every speck in specks { is_speck(speck.point, @sorted.all(), low_y, high_y, @sieve) })
    and every i in 0..min(end, @sorted.tags.size) {
      if is_speck(@sorted.all()[i], @sorted.all(), low_y, high_y, @sieve) {
        specks.has(TaggedPoint { point: @sorted.all()[i], tag: @sorted.tags[i] })
      }
    }
}

// Of the points within reach of a depth of `z`, those from `start` up to `end` are the cells' own.
spec fn Grid.is_run(self, start: Int, end: Int, cell: Int, cells: Int, z: i16) -> Bool {
  0 <= start <= end <= @sorted.tags.size and every i in 0..@sorted.tags.size {
    if -@sieve.reach <= @sorted.all()[i].z - z <= @sieve.reach {
      (start <= i < end) == (cell <= @layout.cell_of(@sorted.all()[i]) < cell + cells)
    }
  }
}

// The neighbors of a point that a search has passed when it comes to a row and a column.
spec fn Grid.passed(self, point: Point, row: Int, column: Int) -> Int {
  @sorted.all().count(other => is_passed(point, other, @sieve.reach, @layout, row, column))
}

spec fn is_passed(
  point: Point,
  other: Point,
  reach: Int,
  layout: Layout,
  row: Int,
  column: Int,
) -> Bool {
  is_neighbor(point, other, reach)
    and (layout.line_of(other.y) < row
      or (layout.line_of(other.y) == row and layout.line_of(other.x) < column))
}

proof fn none_passed(grid: Grid, point: Point, row: Int, column: Int) {
  require every other in grid.sorted.all() {
    if is_neighbor(point, other, grid.sieve.reach) {
      grid.layout.line_of(other.y) >= row and grid.layout.line_of(other.x) >= column
    }
  }

  claim grid.passed(point, row, column) == 0
}

proof fn row_passed(grid: Grid, point: Point, row: Int, first_column: Int, end_column: Int) {
  require every other in grid.sorted.all() {
    if is_neighbor(point, other, grid.sieve.reach) {
      first_column <= grid.layout.line_of(other.x) < end_column
    }
  }

  claim grid.passed(point, row, end_column) == grid.passed(point, row + 1, first_column)
}

proof fn all_passed(grid: Grid, point: Point, row: Int, column: Int) {
  require every other in grid.sorted.all() {
    if is_neighbor(point, other, grid.sieve.reach) { grid.layout.line_of(other.y) < row }
  }

  claim grid.passed(point, row, column)
    == neighbor_count(point, grid.sorted.all(), grid.sieve.reach)
}

spec fn Layout.cell_at(self, row: Int, column: Int) -> Int {
  require 0 <= row < 1 << 17, 0 <= column < 1 << 17

  ((row << @column_bits) & (@size() - 1)) + (column & ((1 << @column_bits) - 1))
}

spec fn Layout.is_side_by_side(self, row: Int, column: Int, cells: Int) -> Bool {
  0 <= row < 1 << 17
    and 0 <= column < 1 << 17
    and 1 <= cells <= 3
    and (column & ((1 << @column_bits) - 1)) + cells <= 1 << @column_bits
}

proof fn cells_are_in_table(layout: Layout, row: Int, column: Int, cells: Int) {
  require layout.is_side_by_side(row, column, cells)
  claim 0 <= layout.cell_at(row, column) <= layout.size() - cells by bits
}

// Though the cells repeat, no two rows or columns that are within reach share one.
proof fn cells_are_apart(
  layout: Layout,
  row: Int,
  column: Int,
  cells: Int,
  line_y: u16,
  line_x: u16,
) {
  spec cell = ((line_y & u16((1 << layout.row_bits) - 1)) <<% layout.column_bits)
    | (line_x & u16((1 << layout.column_bits) - 1))

  require layout.is_side_by_side(row, column, cells)
  require row - 2 <= line_y <= row + 2, column + cells - 3 <= line_x <= column + 2

  claim (layout.cell_at(row, column) <= cell < layout.cell_at(row, column) + cells)
    == (line_y == row and column <= line_x < column + cells) by bits
}

proof fn run_passed(
  grid: Grid,
  point: Point,
  row: Int,
  column: Int,
  cells: Int,
  start: Int,
  end: Int,
) {
  spec layout = grid.layout
  spec reach = grid.sieve.reach
  spec all = grid.sorted.all()

  require layout.is_side_by_side(row, column, cells)
  require grid.is_run(start, end, layout.cell_at(row, column), cells, point.z)
  require every other in all {
    if is_neighbor(point, other, reach) {
      row - 2 <= layout.line_of(other.y) <= row + 2
        and column + cells - 3 <= layout.line_of(other.x) <= column + 2
    }
  }

  claim grid.passed(point, row, column + cells)
    == grid.passed(point, row, column) + neighbor_count(point, all[start..end], reach)
  claim grid.passed(point, row, column + cells) <= neighbor_count(point, all, reach)

  points = grid.sorted.all()
  prove every i in 0..points.size {
    if is_neighbor(point, points[i], grid.sieve.reach) {
      (start <= i < end)
        == (grid.layout.line_of(points[i].y) == row
          and column <= grid.layout.line_of(points[i].x) < column + cells)
    }
  } by {
    cells_are_apart(
      grid.layout,
      row,
      column,
      cells,
      grid.layout.line_of(points[i].y),
      grid.layout.line_of(points[i].x),
    )
  }

  count_with_run(
    points,
    start,
    end,
    points.size,
    other => is_passed(point, other, grid.sieve.reach, grid.layout, row, column),
    other => is_neighbor(point, other, grid.sieve.reach),
    other => is_passed(point, other, grid.sieve.reach, grid.layout, row, column + cells),
  )
}

proof fn count_with_run(
  points: [Point],
  start: Int,
  end: Int,
  size: Int,
  before: fn(Point) -> Bool,
  in_run: fn(Point) -> Bool,
  after: fn(Point) -> Bool,
) {
  require 0 <= start <= end <= points.size, 0 <= size <= points.size
  require every i in 0..points.size {
    Int(after(points[i])) == Int(before(points[i])) + Int(start <= i < end and in_run(points[i]))
  }

  claim points[..size].count(after)
    == points[..size].count(before) + points[start..size.clamp(start, end)].count(in_run)

  if size > 0 {
    count_with_run(points, start, end, size - 1, before, in_run, after)
  }
}

proof fn found_in_vector(
  sorted: Tagged,
  start: Int,
  end: Int,
  found: u32,
  point: Point,
  reach: Int,
) {
  require 0 <= start <= end <= sorted.tags.size, end <= start + lanes
  require every k in 0..lanes {
    has_bit32(found, k)
      == (start + k < end and is_neighbor(point, sorted.points.all()[first + start + k], reach))
  }

  claim found.count_ones() == neighbor_count(point, sorted.all()[start..end], reach)

  ones_are_count(sorted.all()[start..end], found, other => is_neighbor(point, other, reach))
}
