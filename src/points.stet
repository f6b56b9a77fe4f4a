// Points, and the lanes in which vectors work on them.

import masks { Lane32 }
import cpu/filters

part proofs/points

// A reading in millimeters from a sensor that looks straight down. x and y are 0 directly below the
// sensor, and z is the depth, so the top of a parcel has a smaller z than the countertop.
pub data Point { x: i16, y: i16, z: i16 }

// The points that vectors work on at once. A mask has a bit for each.
pub const lanes = 32

pub inline fn has_lane(mask: u32, lane: Int) -> Bool {
  require 0 <= lane < lanes

  (mask >> lane) & 1 == 1
}

// The mask of the first `count` lanes, or of them all if there are fewer.
pub inline fn first_lanes(count: Size) -> u32 {
  claim every k in 0..lanes { has_bit32(result, k) == (k < count) }

  u32((u64(1) << min(count, lanes)) - 1)
}

// Calls `visit` with each lane that has a bit in the mask.
pub inline fn each_lane(mask: u32, visit: fn(Lane32)) {
  var left = mask
  while left != 0 {
    decreases left

    visit(left.trailing_zeros())
    left &= left - 1
  }
}

// The low 16 bits of each lane's position, if the first is at `start`.
pub inline fn lane_numbers(start: Int) -> [u16; lanes] {
  claim every k in 0..lanes { result[k] == u16.wrap(start) +% u16(k) }

  var numbers = [u16(0); lanes]
  for k in 0..lanes { numbers[k] = u16.wrap(start) +% u16(k) }
  numbers
}

// Writes the selected lanes' values from position `end` on, and returns the new end. It may spoil
// the rest of a vector's worth after that.
pub inline fn append_lanes(values: [u16; lanes], selected: u32, edit out: [u16], end: Int) -> Int {
  require 0 <= end <= out.size - lanes
  claim result == end + lanes_of(selected).size
  claim every i in 0..end { out[i] == (old out)[i] }
  claim every i in end..result { out[i] == values[lanes_of(selected)[i - end]] }

  proof selected_by_lanes(values, selected, lanes)
  filters.append_selected_u16(values, selected, edit out, end)
}

// The lanes that have a bit in the mask, in order.
pub spec fn lanes_of(mask: u32) -> [Int] {
  opaque

  claim result.size == mask.count_ones() and result.size <= lanes
  claim every k in result { 0 <= k < lanes and has_bit32(mask, k) }

  proof ones_are_lanes(mask)

  lanes_below(mask, lanes)
}

// The points in the lanes of a row that have a bit in the mask.
pub spec fn picked(row: [Point], mask: u32) -> [Point] {
  opaque

  require row.size == lanes
  claim result.size == lanes_of(mask).size
  claim every i in 0..result.size { result[i] == row[lanes_of(mask)[i]] }

  lanes_of(mask).map(k => row[k])
}
