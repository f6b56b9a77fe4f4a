// Removes isolated points, such as dust and stray reflections.
//
// A sensor sends its points row by row, so nearly all of them find enough neighbors right beside
// them in the list, which vectors check 16 at a time. The rest are looked up in a grid. The order
// of the points changes only how long that takes.

import ./columns { Columns, first }
import ./counter { Distance }
import ./grid { specks_among }
import ./points { Cloud }

// Returns the points that have at least `neighbors` others within `reach` millimeters on all three
// axes, in their order. They all have to be readings, with a z above 0.
pub fn without_specks(take cloud: Cloud, reach: Distance, neighbors: u8) -> Cloud {
  claim every z in result.zs { (old cloud).zs.has(z) }

  lacking = lacking_in_list(cloud, reach, neighbors)
  if lacking.all(count => count == 0) { return cloud }

  specks = specks_in(cloud, reach, neighbors)
  Cloud { xs, ys, zs } = take cloud
  Cloud { xs: without(xs, specks), ys: without(ys, specks), zs: without(zs, specks) }
}

// Returns how many neighbors each point still lacks, after looking just beside it in the list.
fn lacking_in_list(cloud: Cloud, reach: Distance, neighbors: u8) -> List<u8> {
  size = cloud.size()
  var lacking = List.filled(size, neighbors), is_near = List.filled(size, u8(0))
  for gap in 1..min(Int(neighbors) + 1, size) {
    mark_near_pairs(cloud, gap, reach, edit is_near[..size - gap])
    count_down(edit lacking[..size - gap], is_near[..size - gap])
    count_down(edit lacking[gap..], is_near[..size - gap])
  }

  lacking
}

// Sets `is_near[i]` to 1 if the points at `i` and `i + gap` are neighbors, and otherwise to 0.
simd fn mark_near_pairs(cloud: Cloud, gap: Size, reach: Distance, edit is_near: [u8]) {
  require is_near.size + gap == cloud.xs.size

  limit = u16(reach)
  for i in 0..is_near.size { is_near[i] = u8(separation(cloud, i, i + gap) <= limit) }
}

simd fn count_down(edit lacking: [u8], is_near: [u8]) {
  require lacking.size == is_near.size

  for i in 0..lacking.size { lacking[i] -= min(lacking[i], is_near[i]) }
}

// How far apart two points are, on the axis where they differ most.
inline fn separation(cloud: Cloud, i: Int, j: Int) -> u16 {
  require 0 <= i < cloud.xs.size, 0 <= j < cloud.xs.size

  across = max(difference(cloud.xs[i], cloud.xs[j]), difference(cloud.ys[i], cloud.ys[j]))
  max(across, difference(cloud.zs[i], cloud.zs[j]))
}

// The difference of two i16s always fits a u16, so wrapping gives it exactly, in 16-bit lanes.
inline fn difference(a: i16, b: i16) -> u16 { u16.wrap(max(a, b)) -% u16.wrap(min(a, b)) }

// Closes up the gaps at `indexes`, which are in rising order.
fn without(take column: List<i16>, indexes: [Int]) -> List<i16> {
  claim every value in result { (old column).has(value) }

  for removed, index in indexes {
    end = indexes.get(removed + 1) else column.size
    column.copy_items(index + 1, index - removed, end - index - 1)
  }

  column.truncate(column.size - indexes.size)
  column
}

// Returns the positions of the specks, in rising order. A tag is the low 16 bits of a position.
fn specks_in(cloud: Cloud, reach: Distance, neighbors: u8) -> List<Int> {
  var points = Columns(cloud.size()), positions = List<Int>()
  for i in 0..cloud.size() { points.xs[first + i] = u16.wrap(cloud.xs[i]) }
  for i in 0..cloud.size() { points.ys[first + i] = u16.wrap(cloud.ys[i]) }
  for i in 0..cloud.size() { points.zs[first + i] = u16.wrap(cloud.zs[i]) }
  tags = List.filled_by(cloud.size(), i => u16.wrap(i))
  for speck in specks_among(points, tags, reach, neighbors) {
    for i in Int(speck.tag)..cloud.size() by 65_536 {
      if cloud.at(i) == speck.point { positions.push(i) }
    }
  }

  positions.sort()
  positions.dedup()
  positions
}
