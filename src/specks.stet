// Removes isolated points, such as dust and stray reflections.
//
// A sensor sends its points row by row, so nearly all of them find enough neighbors right beside
// them in the list, which vectors check 16 at a time. The rest are looked up in a grid. The order
// of the points changes only how long that takes.

import ./counter { Distance }
import ./points { Cloud }

// Returns the points that have at least `neighbors` others within `reach` millimeters on all three
// axes, in their order.
pub fn without_specks(take cloud: Cloud, reach: Distance, neighbors: u8) -> Cloud {
  claim every z in result.zs { (old cloud).zs.has(z) }

  lacking = lacking_in_list(cloud, reach, neighbors)
  if lacking.all(count => count == 0) { return cloud }

  grid = Grid.new(cloud, reach)
  var specks = List<Int>()
  for index, count in lacking {
    if count > 0 and not grid.has_neighbors(cloud, index, neighbors) { specks.push(index) }
  }

  Cloud { xs, ys, zs } = take cloud
  Cloud { xs: without(xs, specks), ys: without(ys, specks), zs: without(zs, specks) }
}

// Returns how many neighbors each point still lacks, after looking just beside it in the list.
fn lacking_in_list(cloud: Cloud, reach: Distance, neighbors: u8) -> List<u8> {
  size = cloud.size()
  var lacking = List.filled(size, neighbors), is_near = List.filled(size, u8(0))
  for gap in 1..min(Int(neighbors) + 1, size) {
    mark_near_pairs(cloud, gap, reach, edit is_near[..size - gap])
    count_down(edit lacking[..size - gap], is_near[..size - gap])
    count_down(edit lacking[gap..], is_near[..size - gap])
  }

  lacking
}

// Sets `is_near[i]` to 1 if the points at `i` and `i + gap` are neighbors, and otherwise to 0.
simd fn mark_near_pairs(cloud: Cloud, gap: Size, reach: Distance, edit is_near: [u8]) {
  require is_near.size + gap == cloud.xs.size

  limit = u16(reach)
  for i in 0..is_near.size { is_near[i] = u8(separation(cloud, i, i + gap) <= limit) }
}

simd fn count_down(edit lacking: [u8], is_near: [u8]) {
  require lacking.size == is_near.size

  for i in 0..lacking.size { lacking[i] -= min(lacking[i], is_near[i]) }
}

// How far apart two points are, on the axis where they differ most.
inline fn separation(cloud: Cloud, i: Int, j: Int) -> u16 {
  require 0 <= i < cloud.xs.size, 0 <= j < cloud.xs.size

  across = max(difference(cloud.xs[i], cloud.xs[j]), difference(cloud.ys[i], cloud.ys[j]))
  max(across, difference(cloud.zs[i], cloud.zs[j]))
}

// The difference of two i16s always fits a u16, so wrapping gives it exactly, in 16-bit lanes.
inline fn difference(a: i16, b: i16) -> u16 { u16.wrap(max(a, b)) -% u16.wrap(min(a, b)) }

// Closes up the gaps at `indexes`, which are in rising order.
fn without(take column: List<i16>, indexes: [Int]) -> List<i16> {
  claim every value in result { (old column).has(value) }

  for removed, index in indexes {
    end = indexes.get(removed + 1) else column.size
    column.copy_items(index + 1, index - removed, end - index - 1)
  }

  column.truncate(column.size - indexes.size)
  column
}

// A hash table of cubic cells. A cell is small enough that all the points in it are neighbors, so a
// crowded cell settles its own points at once, and only a few others ever have to search it.
type Grid {
  reach: Distance,
  // The cells in 65,536 mm.
  scale: u32,
  // The points of each bucket form a chain, from `last[bucket]` back through `previous[point]`.
  // Each link leads to an earlier point, so a chain always ends.
  last: List<Int>,
  previous: List<Int>,
}

const end_of_chain = -1

data Cell { x: u32, y: u32, z: u32 }

simd fn Grid.new(cloud: Cloud, reach: Distance) -> Grid {
  scale = u32(65_536.ceil_div(reach + 1))
  var last = List.filled(1 << min(cloud.size().bit_width(), 32), end_of_chain)
  mask = u32(last.size - 1)

  // The vectors leave each point's bucket where its link will go.
  var previous = List.filled(cloud.size(), 0)
  for i in 0..cloud.size() { previous[i] = cell_of(cloud, i, scale).hash() & mask }
  for i, edit link in previous { link = replace(edit last[link], i) }

  Grid { reach, scale, last, previous }
}

fn Grid.has_neighbors(self, cloud: Cloud, index: Int, neighbors: u8) -> Bool {
  // The point finds itself too.
  var lacking = Int(neighbors) + 1
  home = cell_of(cloud, index, @scale)
  lacking -= @count_near(cloud, index, home, lacking)
  if lacking == 0 { return true }

  (first_x, last_x) = @cells_in_reach(cloud.xs[index])
  (first_y, last_y) = @cells_in_reach(cloud.ys[index])
  (first_z, last_z) = @cells_in_reach(cloud.zs[index])
  for z in first_z..=last_z {
    for y in first_y..=last_y {
      for x in first_x..=last_x {
        cell = Cell { x, y, z }
        if cell != home { lacking -= @count_near(cloud, index, cell, lacking) }
        if lacking == 0 { return true }
      }
    }
  }

  false
}

// Counts the points of one cell that are within reach of the one at `index`, up to `most`.
inline fn Grid.count_near(self, cloud: Cloud, index: Int, cell: Cell, most: Int) -> Int {
  var count = 0, other = @last[Int(cell.hash()) & (@last.size - 1)]
  while other != end_of_chain and count < most {
    // Two cells may share a bucket, and a point mustn't be counted for both.
    if separation(cloud, index, other) <= @reach and cell_of(cloud, other, @scale) == cell {
      count += 1
    }

    other = @previous[other]
  }

  count
}

fn Grid.cells_in_reach(self, coordinate: i16) -> (u32, u32) {
  low = i16(max(coordinate - @reach, -32_768))
  high = i16(min(coordinate + @reach, 32_767))
  (cell_number(low, @scale), cell_number(high, @scale))
}

inline fn cell_of(cloud: Cloud, index: Int, scale: u32) -> Cell {
  require 0 <= index < cloud.xs.size

  Cell {
    x: cell_number(cloud.xs[index], scale),
    y: cell_number(cloud.ys[index], scale),
    z: cell_number(cloud.zs[index], scale),
  }
}

inline fn cell_number(coordinate: i16, scale: u32) -> u32 {
  require scale <= 65_536

  (u32(i32(coordinate) + 32_768) * scale) >> 16
}

// Cells that are side by side in x get buckets that are too, which saves cache misses.
inline fn Cell.hash(self) -> u32 {
  row = ((@y <<% 16) | @z) *% 0x9e37_79b1
  (row ^ (row >> 15)) +% @x
}
