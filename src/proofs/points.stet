part of points

spec fn lanes_below(mask: u32, end: Int) -> [Int] {
  claim result.size <= max(end, 0)
  claim every k in result { 0 <= k < end and has_bit32(mask, k) }

  if end <= 0 { return [] }
  lanes_below(mask, end - 1) + if has_bit32(mask, end - 1) { [end - 1] } else { [] }
}

proof fn ones_are_lanes(mask: u32) { claim mask.count_ones() == lanes_below(mask, lanes).size }

proof fn selected_by_lanes(values: [u16; lanes], mask: u32, end: Int) {
  require 0 <= end <= lanes
  claim filters.selected(values, mask, end).size == lanes_below(mask, end).size
  claim every i in 0..lanes_below(mask, end).size {
    filters.selected(values, mask, end)[i] == values[lanes_below(mask, end)[i]]
  }

  if end > 0 { selected_by_lanes(values, mask, end - 1) }
}

// If one mask has just those lanes of another whose points pass a test, it picks just those points.
pub proof fn picked_by_test(row: [Point], all: u32, passed: u32, test: fn(Point) -> Bool) {
  require row.size == lanes
  require every k in 0..lanes { has_bit32(passed, k) == (has_bit32(all, k) and test(row[k])) }
  claim picked(row, passed) == picked(row, all).filter(test)

  prove every end in 0..=lanes {
    picked_below(row, passed, end) == picked_below(row, all, end).filter(test)
  }

  picked_below_is(row, passed, lanes)
  picked_below_is(row, all, lanes)
}

// The same, for a mask that tests the whole row.
pub proof fn picked_from_row(row: [Point], passed: u32, test: fn(Point) -> Bool) {
  require row.size == lanes
  require every k in 0..lanes { has_bit32(passed, k) == test(row[k]) }
  claim picked(row, passed) == row.filter(test)

  prove every end in 0..=lanes { picked_below(row, passed, end) == row[..end].filter(test) }

  picked_below_is(row, passed, lanes)
}

spec fn picked_below(row: [Point], mask: u32, end: Int) -> [Point] {
  require end <= row.size

  if end <= 0 { return [] }
  picked_below(row, mask, end - 1) + if has_bit32(mask, end - 1) { [row[end - 1]] } else { [] }
}

proof fn picked_below_is(row: [Point], mask: u32, end: Int) {
  require 0 <= end <= row.size
  claim picked_below(row, mask, end).size == lanes_below(mask, end).size
  claim every i in 0..lanes_below(mask, end).size {
    picked_below(row, mask, end)[i] == row[lanes_below(mask, end)[i]]
  }

  if end > 0 { picked_below_is(row, mask, end - 1) }
}

pub proof fn picked_has(row: [Point], mask: u32, k: Int) {
  require row.size == lanes, has_bit32(mask, k)
  claim picked(row, mask).has(row[k])

  lane_is_among(mask, k)
}

pub proof fn lane_is_among(mask: u32, k: Int) {
  require has_bit32(mask, k)
  claim lanes_of(mask).has(k)

  prove every end in k + 1..=lanes { lanes_below(mask, end).has(k) }
}

// A loop that takes the lowest bit each time visits the lanes in order.
pub proof fn lowest_lane(mask: u32) {
  require mask != 0
  claim 0 <= mask.trailing_zeros() < lanes and has_bit32(mask, mask.trailing_zeros())
  claim every k in 0..mask.trailing_zeros() { not has_bit32(mask, k) }
  claim every k in 0..lanes {
    has_bit32(mask & (mask - 1), k) == (has_bit32(mask, k) and k != mask.trailing_zeros())
  }
}

pub proof fn lowest_lane_is_first(mask: u32) {
  require mask != 0
  claim lanes_of(mask) == [mask.trailing_zeros()] + lanes_of(mask & (mask - 1))

  lanes_after(mask, mask & (mask - 1), mask.trailing_zeros(), lanes)
}

proof fn lanes_after(mask: u32, rest: u32, lowest: Int, end: Int) {
  require has_bit32(mask, lowest), 0 <= end <= lanes
  require every k in 0..lowest { not has_bit32(mask, k) }
  require every k in 0..lanes { has_bit32(rest, k) == (has_bit32(mask, k) and k != lowest) }
  claim if end <= lowest {
    lanes_below(mask, end).size == 0 and lanes_below(rest, end).size == 0
  } else {
    lanes_below(mask, end) == [lowest] + lanes_below(rest, end)
  }

  if end > 0 { lanes_after(mask, rest, lowest, end - 1) }
}

// A mask that tests a few points has a bit for each that passes.
pub proof fn ones_are_count(points: [Point], passed: u32, test: fn(Point) -> Bool) {
  require points.size <= lanes
  require every k in 0..lanes {
    has_bit32(passed, k) == (k < points.size and test(points[k]))
  }

  claim passed.count_ones() == points.count(test)

  prove every end in 0..=lanes {
    lanes_below(passed, end).size == points[..min(end, points.size)].count(test)
  }

  ones_are_lanes(passed)
}

pub proof fn picked_in_two(row: [Point], all: u32, one: u32, other: u32, test: fn(Point) -> Bool) {
  require row.size == lanes
  require every k in 0..lanes {
    Int(has_bit32(all, k)) == Int(has_bit32(one, k)) + Int(has_bit32(other, k))
  }

  claim picked(row, all).count(test)
    == picked(row, one).count(test) + picked(row, other).count(test)

  prove every end in 0..=lanes {
    picked_below(row, all, end).count(test)
      == picked_below(row, one, end).count(test) + picked_below(row, other, end).count(test)
  }

  picked_below_is(row, all, lanes)
  picked_below_is(row, one, lanes)
  picked_below_is(row, other, lanes)
  prove picked(row, all) == picked_below(row, all, lanes)
  prove picked(row, one) == picked_below(row, one, lanes)
  prove picked(row, other) == picked_below(row, other, lanes)
}
