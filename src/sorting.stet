// Sorts points by a small key, such as their cell in a grid.

import ./batches { Batch }
import ./columns { Columns, first }
import ./counter { Distance, neighbor_count }
import ./points { Point, append_lanes, lane_numbers, lanes, lanes_of, picked }
import ./scratch

part proofs/sorting

// Points, each with a tag that says where it came from.
pub data Tagged { points: Columns, tags: List<u16> }
  where first + tags.size + 2 * lanes <= points.xs.size

pub data TaggedPoint { point: Point, tag: u16 }

pub spec fn Tagged.all(self) -> [Point] { @points.points(@tags.size) }

pub spec fn Tagged.is_sound(self) -> Bool { @points.has_readings(@tags.size) }

pub spec fn Tagged.has(self, point: Point, tag: u16) -> Bool {
  any i in 0..@tags.size { @all()[i] == point and @tags[i] == tag }
}

// No point has lost its tag, and none has more or fewer neighbors than it had.
pub spec fn Tagged.is_reordered(self, from: Tagged, reach: Int) -> Bool {
  @is_sound()
    and @tags.size == from.tags.size
    and (every i in 0..from.tags.size { @has(from.all()[i], from.tags[i]) })
    and every point: Point {
      neighbor_count(point, @all(), reach) == neighbor_count(point, from.all(), reach)
    }
}

// Where an item goes when they're sorted by key, with equal keys in reverse.
pub spec fn rank_of(keys: [u16], i: Int) -> Int {
  opaque

  require 0 <= i < keys.size

  keys_below(keys, keys[i]) + keys_at(keys[i + 1..], keys[i])
}

pub spec fn keys_below(keys: [u16], key: Int) -> Int { keys.count(other => other < key) }

spec fn keys_at(keys: [u16], key: Int) -> Int { keys.count(other => other == key) }

pub spec fn Tagged.is_sorted_from(self, from: Tagged, keys: [u16]) -> Bool {
  @tags.size == keys.size
    and from.tags.size == keys.size
    and every i in 0..keys.size { @has_at(rank_of(keys, i), from.all()[i], from.tags[i]) }
}

spec fn Tagged.has_at(self, index: Int, point: Point, tag: u16) -> Bool {
  0 <= index < @tags.size and @all()[index] == point and @tags[index] == tag
}

// This is a counting sort, which reverses the order of equal keys. It also returns where each key's
// points start, and where the last one's end.
pub fn Tagged.sorted_by(self, keys: [u16], key_count: KeyCount) -> (Tagged, List<Int>) {
  require keys.size == @tags.size
  proved require @is_sound(), every key in keys { key < key_count }
  claim result.0.is_sorted_from(self, keys)
  claim every reach: Distance { result.0.is_reordered(self, reach) }
  claim result.1.size == key_count + 1
  claim every key in 0..=key_count { result.1[key] == keys_below(keys, key) }

  var starts = ends_of(keys, key_count)
  var sorted = Tagged { points: Columns(keys.size), tags: scratch.filled(keys.size, u16(0)) }
  proof ranks_are_apart(keys)
  for i, key in keys {
    invariant every other in 0..=key_count {
      starts[other] == keys_below(keys, other) + keys_at(keys[i..], other)
    }

    invariant sorted.points.holds(sorted.all())
    invariant every done in 0..i {
      sorted.has_at(rank_of(keys, done), @all()[done], @tags[done])
    }

    invariant every later in i..keys.size { sorted.all()[rank_of(keys, later)].z == 0 }

    // Each point goes into a blank, so none is lost or repeated.
    invariant has_neighbors_of(sorted.all(), @all()[..i])

    to = starts[key] - 1
    prove to == rank_of(keys, i)
    starts[key] = to
    proof blank_filled(sorted.all(), to, @all(), i)
    sorted.put(to, self, i)
  }

  proof ranks_are_all_taken(keys)
  prove every point in sorted.all() { point.z > 0 }
  (sorted, starts)
}

pub type KeyCount = Int where 0 <= it <= 1 << 16

// Returns where each key's items will end.
inline fn ends_of(keys: [u16], key_count: KeyCount) -> List<Int> {
  proved require every key in keys { key < key_count }
  claim result.size == key_count + 1
  claim every key in 0..=key_count { result[key] == keys_below(keys, key) + keys_at(keys, key) }

  var ends = scratch.filled(key_count + 1, 0), total = 0
  for done, key in keys {
    invariant every other in 0..=key_count { ends[other] == keys_at(keys[..done], other) }

    ends[key] += 1
  }

  for key in 0..ends.size {
    invariant ends.size == key_count + 1 and total == keys_below(keys, key)

    total += ends[key]
    ends[key] = total
  }

  ends
}

inline fn Tagged.put(edit self, to: Int, from: Tagged, index: Int) {
  require 0 <= to < @tags.size, 0 <= index < from.tags.size
  claim @tags == (old @tags).with_item_at(to, from.tags[index])
  claim @all() == (old self).all().with_item_at(to, from.all()[index])
  claim if (old @points).holds((old self).all()) { @points.holds(@all()) }

  @points.xs[first + to] = from.points.xs[first + index]
  @points.ys[first + to] = from.points.ys[first + index]
  @points.zs[first + to] = from.points.zs[first + index]
  @tags[to] = from.tags[index]
}

// Writes a batch's selected points from position `end` on, and returns the new end. A point's tag
// is the low 16 bits of its lane's position, if the batch is at `index`.
pub inline fn Tagged.append(
  edit self,
  end: Size,
  batch: Batch,
  selected: u32,
  index: Size,
) -> Size {
  require end + lanes <= @tags.size and index < 1 << 48
  claim @tags.size == old @tags.size and @points.xs.size == old @points.xs.size
  claim result == end + selected.count_ones()
    and every i in 0..first { @points.zs[i] == (old @points.zs)[i] }
  claim @all()[..result] == (old self).all()[..end] + picked(batch.row(), selected)
  claim @tags[..end] == (old @tags)[..end]
  claim every i in end..result { @tags[i] == tag_of(index, lanes_of(selected)[i - end]) }

  _ = append_lanes(lane_numbers(index * lanes), selected, edit @tags, end)
  @points.append(first + end, selected, k => batch.at(k)) - first
}

pub spec fn tag_of(index: Int, lane: Int) -> Int { (index * lanes + lane) % 65_536 }
