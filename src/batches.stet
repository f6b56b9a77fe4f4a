// Points laid out for vectors, with a mask that says which of them are kept.

import masks
import ./counter { Sieve, has_company }
import ./points { Point, has_lane, lane_is_among, lanes, lanes_of, lowest_lane_is_first, picked }
import ./points { picked_by_test, picked_from_row, picked_has, picked_in_two }
import ./polygon { Corner }

part proofs/batches

// A lane with a z of 0 is empty. A speck stays in its lane, but has no bit in `kept`.
pub data Batch {
  xs: [i16; lanes] = [0; lanes],
  ys: [i16; lanes] = [0; lanes],
  zs: [i16; lanes] = [0; lanes],
  kept: u32 = 0,
}

pub inline fn Batch.at(self, lane: Int) -> Point {
  require 0 <= lane < lanes

  Point { x: @xs[lane], y: @ys[lane], z: @zs[lane] }
}

pub inline fn Batch.corner(self, lane: Int) -> Corner {
  require 0 <= lane < lanes

  Corner { x: @xs[lane], y: @ys[lane] }
}

// Adds the first and the last of the chosen lanes to a sample, if there are any.
pub inline fn Batch.sample(self, chosen: u32, edit sample: List<Corner>) {
  claim (old sample).is_prefix_of(sample)
  claim every i in old sample.size..sample.size {
    any k in 0..lanes { has_bit32(chosen, k) and sample[i] == @corner(k) }
  }

  if chosen == 0 { return }
  sample.extend([@corner(chosen.trailing_zeros()), @corner(chosen.bit_width() - 1)])
}

// Adds all of the chosen lanes to a list.
pub inline fn Batch.push_corners(self, chosen: u32, edit corners: List<Corner>) {
  claim @has_pushed(chosen, corners, old corners)

  var left = chosen
  while left != 0 {
    // Each chosen lane is still to come, or has been added.
    invariant every k in 0..lanes {
      if has_bit32(chosen, k) {
        has_bit32(left, k) or corners.has(@corner(k))
      } else {
        not has_bit32(left, k)
      }
    }

    corners.push(@corner(left.trailing_zeros()))
    left &= left - 1
  }
}

pub spec fn Batch.has_pushed(self, chosen: u32, corners: [Corner], before: [Corner]) -> Bool {
  before.is_prefix_of(corners)
    and (every k in 0..lanes {
      if has_bit32(chosen, k) { corners.has(@corner(k)) }
    })
    and every i in before.size..corners.size {
      any k in 0..lanes { has_bit32(chosen, k) and corners[i] == @corner(k) }
    }
}

pub inline fn Batch.put(edit self, lane: Int, point: Point) {
  require 0 <= lane < lanes
  claim every k in 0..lanes {
    @at(k) == (if k == lane { point } else { (old self).at(k) })
      and has_bit32(@kept, k) == (has_bit32(old @kept, k) or k == lane)
  }

  (@xs[lane], @ys[lane], @zs[lane]) = (point.x, point.y, point.z)
  @kept |= u32(1) << lane
}

pub inline fn Batch.keep(edit self, lane: Int) {
  require 0 <= lane < lanes
  claim self == Batch { ..old self, kept: @kept }
  claim has_bit32(old @kept, lane) or @kept.count_ones() == (old @kept).count_ones() + 1
  claim every k in 0..lanes {
    has_bit32(@kept, k) == (has_bit32(old @kept, k) or k == lane)
  }

  @kept |= u32(1) << lane
}

pub inline fn Batch.leave_out(edit self, lane: Int) {
  require 0 <= lane < lanes
  claim self == Batch { ..old self, kept: @kept }
  claim every k in 0..lanes {
    has_bit32(@kept, k) == (has_bit32(old @kept, k) and k != lane)
  }

  @kept &= ~(u32(1) << lane)
}

// The mask of the lanes that aren't empty.
pub inline fn Batch.filled(self) -> u32 {
  claim every k in 0..lanes { has_bit32(result, k) == (@zs[k] > 0) }

  masks.bitmask_x32(k => @zs[k] > 0)
}

// The mask of the kept points that pass a test.
pub inline fn Batch.select(self, test: fn(Point) -> Bool) -> u32 {
  claim every k in 0..lanes {
    has_bit32(result, k) == (has_bit32(@kept, k) and test(@at(k)))
  }

  masks.bitmask_x32(k => test(@at(k))) & @kept
}

// Proofs speak of a batch's kept points, all of its points, or those that aren't kept.
pub spec type Pick = kept | filled | left_out

pub spec fn Batch.mask(self, pick: Pick) -> u32 {
  opaque

  claim every k in 0..lanes {
    has_bit32(result, k) == match pick {
      :kept => has_bit32(@kept, k)
      :filled => @zs[k] > 0
      :left_out => @zs[k] > 0 and not has_bit32(@kept, k)
    }
  }

  match pick {
    :kept => @kept
    :filled => @filled()
    :left_out => @filled() & ~@kept
  }
}

pub spec fn Batch.row(self) -> [Point] {
  opaque

  claim result.size == lanes and every k in 0..lanes { result[k] == @at(k) }

  range_list(0, lanes).map(k => @at(k))
}

pub spec fn Batch.points(self, pick: Pick) -> [Point] { picked(@row(), @mask(pick)) }

pub spec fn points_in(batches: [Batch], pick: Pick) -> [Point] {
  batches.flat_map(batch => batch.points(pick))
}

// No empty lane is kept.
pub spec fn Batch.is_sound(self) -> Bool {
  every k in 0..lanes {
    if has_bit32(@kept, k) { @zs[k] > 0 }
  }
}

// Whether these batches have just these points, with empty lanes only after the last.
pub spec fn is_laid_out(batches: [Batch], points: [Point]) -> Bool {
  batches.size == (points.size + lanes - 1) / lanes
    and every b in 0..batches.size { batches[b].has_from(points, b * lanes) }
}

pub spec fn Batch.has_from(self, points: [Point], start: Int) -> Bool {
  start >= 0 and every k in 0..lanes {
    if start + k < points.size { @at(k) == points[start + k] and @zs[k] > 0 } else { @zs[k] == 0 }
  }
}

// The least and the greatest of each coordinate. With no points, `low` is above `high`.
pub data Bounds { low: Point, high: Point }

pub inline fn Bounds.of(batches: [Batch]) -> Bounds {
  claim result.are_of(batches)

  (low_x, high_x) = extremes(batches, point => point.x)
  (low_y, high_y) = extremes(batches, point => point.y)
  (low_z, high_z) = extremes(batches, point => point.z)
  Bounds {
    low: Point { x: low_x, y: low_y, z: low_z },
    high: Point { x: high_x, y: high_y, z: high_z },
  }
}

// They hold every kept point, and the least depth is a kept point's, if there are any.
pub spec fn Bounds.are_of(self, batches: [Batch]) -> Bool {
  (every batch in batches {
    every k in 0..lanes {
      if has_bit32(batch.kept, k) { @hold(batch.at(k)) }
    }
  })
    and (@low.z == i16.max_value() or any batch in batches {
      any k in 0..lanes { has_bit32(batch.kept, k) and batch.zs[k] == @low.z }
    })
}

pub spec fn Bounds.hold(self, point: Point) -> Bool {
  @low.x <= point.x <= @high.x and @low.y <= point.y <= @high.y and @low.z <= point.z <= @high.z
}

pub inline fn Bounds.is_empty(self) -> Bool { @low.z > @high.z }

pub fn Bounds.widened(self, to: Point) -> Bounds {
  Bounds {
    low: Point { x: min(@low.x, to.x), y: min(@low.y, to.y), z: min(@low.z, to.z) },
    high: Point { x: max(@high.x, to.x), y: max(@high.y, to.y), z: max(@high.z, to.z) },
  }
}

inline fn extremes(batches: [Batch], coordinate: fn(Point) -> i16) -> (i16, i16) {
  claim every batch in batches {
    every k in 0..lanes {
      if has_bit32(batch.kept, k) { result.0 <= coordinate(batch.at(k)) <= result.1 }
    }
  }

  claim result.0 == i16.max_value() or any batch in batches {
    any k in 0..lanes {
      has_bit32(batch.kept, k) and coordinate(batch.at(k)) == result.0
    }
  }

  var lows = [i16.max_value(); lanes], highs = [i16.min_value(); lanes]
  for done, batch in batches {
    invariant every b in 0..done {
      every k in 0..lanes {
        if has_bit32(batches[b].kept, k) { lows[k] <= coordinate(batches[b].at(k)) <= highs[k] }
      }
    }

    invariant every k in 0..lanes {
      lows[k] == i16.max_value() or any b in 0..done {
        has_bit32(batches[b].kept, k) and coordinate(batches[b].at(k)) == lows[k]
      }
    }

    for k in 0..lanes {
      value = coordinate(batch.at(k))
      lows[k] = if has_lane(batch.kept, k) { min(lows[k], value) } else { lows[k] }
      highs[k] = if has_lane(batch.kept, k) { max(highs[k], value) } else { highs[k] }
    }
  }

  var low = i16.max_value(), high = i16.min_value()
  for k in 0..lanes {
    invariant every j in 0..k { low <= lows[j] }

    low = min(low, lows[k])
  }

  for k in 0..lanes { high = max(high, highs[k]) }

  (low, high)
}

// A point that isn't kept yet, and where it is in its share.
pub data Doubt { point: Point, lane: u8, batch: Size }

pub spec fn Doubt.is_in(self, batches: [Batch]) -> Bool {
  @batch < batches.size and @lane < lanes and batches[@batch].at(@lane) == @point and @point.z > 0
}

// Lists the points that aren't kept, given the batch's position in its share.
pub inline fn Batch.list_doubts(self, position: Size, edit doubts: List<Doubt>) {
  claim doubts == old doubts + @doubts(position)

  var left = @filled() & ~@kept
  spec all = @doubts(position)
  spec var done = 0
  while left != 0 {
    invariant 0 <= done <= all.size and doubts == old doubts + all[..done]
    invariant lanes_of(left) == lanes_of(@mask(:left_out))[done..]

    proof lowest_lane_is_first(left)
    lane = left.trailing_zeros()
    doubts.push(Doubt { point: @at(lane), lane: u8(lane), batch: position })
    left &= left - 1
    spec done += 1
  }
}

pub spec fn Batch.doubts(self, position: Size) -> [Doubt] {
  opaque
  spec left = lanes_of(@mask(:left_out))
  claim result.size == left.size and every i in 0..left.size {
    result[i] == Doubt { point: @at(left[i]), lane: u8(left[i]), batch: position }
  }

  lanes_of(@mask(:left_out)).map(k => {
    lane = k.clamp(0, lanes - 1)
    Doubt { point: @at(lane), lane: u8(lane), batch: position }
  })
}

// A doubt for each point that isn't kept.
pub spec fn doubts_of(batches: [Batch]) -> [Doubt] {
  require batches.size <= 1 << 48

  last = batches.last() else return []
  doubts_of(batches[..batches.size - 1]) + last.doubts(batches.size - 1)
}

pub spec fn kept_count(batches: [Batch]) -> Int { batches.sum(batch => batch.kept.count_ones()) }

// Whether a kept point is above this corner.
pub spec fn has_corner(batches: [Batch], corner: Corner) -> Bool {
  any batch in batches {
    any k in 0..lanes { has_bit32(batch.kept, k) and batch.corner(k) == corner }
  }
}

// Whether every kept point has enough neighbors among these.
pub spec fn keeps_no_speck(batches: [Batch], raised: [Point], sieve: Sieve) -> Bool {
  every batch in batches {
    every k in 0..lanes {
      if has_bit32(batch.kept, k) { has_company(batch.at(k), raised, sieve) }
    }
  }
}

// Whether the kept points are just those that have enough neighbors among these.
pub spec fn is_settled(batches: [Batch], raised: [Point], sieve: Sieve) -> Bool {
  every batch in batches {
    every k in 0..lanes {
      has_bit32(batch.kept, k) == (batch.zs[k] > 0 and has_company(batch.at(k), raised, sieve))
    }
  }
}
