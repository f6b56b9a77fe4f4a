// Notes where a scan shows the countertop along the four sides of the view. Each core does that for
// a stripe that it has just read, since a second pass over the whole scan would cost far more.
// If there's a scale, it keeps a watch on that too.

import masks
import ./batches { Batch }
import ./columns { Columns, first }
import ./counter { Counter, Distance, Level, View, is_near_view, micrometers, sieve_for }
import ./marked { without_marked }
import ./points { Point, first_lanes, has_lane, lanes }
import ./scale { plan_of }
import ./scratch
import ./sides { Middle, ViewSide, countertop_band, hit_in_view }
import ./specks { sift }
import ./tally { Tally }
import ./tilt { Tilt }
import ./watch { Watch }

// The depths that go into a level reach a little beyond the clearance. Otherwise a move would push
// part of the noise out of them, and seem smaller than it is.
fn reach_of(counter: Counter) -> Distance { min(counter.clearance + 2, 32_767) }

// `seen` has a byte for each millimeter of each side, which is 1 if the countertop was seen there.
pub type Sighting {
  pub readonly counter: Counter,
  middle: Middle,
  seen: List<u8>,
  tallies: [Tally; 4] = [Tally {}; 4],
  pub readonly watch: Watch?,
} where seen.size == start_of(4, counter.view)
  claim @watch?.plan == @counter.scale.map(scale => plan_of(scale))

pub fn Sighting.new(counter: Counter) -> Sighting {
  claim result.counter == counter

  Sighting {
    counter,
    middle: Middle(counter, reach_of(counter)),
    seen: scratch.filled(start_of(4, counter.view), u8(0)),
    watch: counter.scale.map(scale => Watch(scale, counter)),
  }
}

// What a scan shows that has been leveled already.
pub fn sighting_of(scan: [Point], counter: Counter) -> Sighting? {
  var sighting: Sighting? = Sighting(counter)
  _ = sift(scan, Tilt {}, sieve_for(counter), edit sighting)
  sighting
}

// Where a side starts in `seen`.
inline fn start_of(side: Int, view: View) -> Int {
  require 0 <= side <= 4

  min(side, 2) * (Int(view.max_y) - view.min_y + 1)
    + max(side - 2, 0) * (Int(view.max_x) - view.min_x + 1)
}

// What was seen along a side, from its lower end.
pub inline fn Sighting.along(self, side: ViewSide) -> [u8] {
  claim result.size > 0

  @seen[start_of(side, @counter.view)..start_of(side + 1, @counter.view)]
}

// How deep the countertop is along each side, or none if one has no readings.
pub fn Sighting.levels(self) -> [Level; 4]? {
  [try @level(0), try @level(1), try @level(2), try @level(3)]
}

pub fn Sighting.level(self, side: ViewSide) -> Level? {
  tally = @tallies[side]
  readings = try tally.count.to_int(1, 1 << 48)
  Level { depth: micrometers(tally.mean()), readings }
}

pub simd fn Sighting.add(edit self, other: Sighting) {
  proved require other.counter == @counter
  claim @counter == old @counter

  for at, mark in other.seen { @seen[at] |= mark }
  for side in 0..4 { @tallies[side].add(other.tallies[side]) }
  if edit @watch is some(whole) and other.watch is some(part) { whole.add(part) }
}

// Most of a stripe is in the middle, which is quick to tell. The rest is packed into `outer`, to
// fill whole vectors.
pub inline fn Sighting.look_at(edit self, stripe: [Point], edit outer: Columns) {
  proved require first + stripe.size + lanes <= outer.xs.size
  claim @counter == old @counter and outer.xs.size == old outer.xs.size
  claim every i in 0..first { outer.zs[i] == (old outer.zs)[i] }

  (middle, counter) = (@middle, @counter)
  end = if counter.border?.looks_beyond != false {
    outer.fill_from(stripe, point => not middle.has(point))
  } else {
    outer.fill_from(stripe, point => (not middle.has(point)) & is_near_view(point, counter))
  }

  for at in first..end by lanes {
    @note(without_marked(outer.batch_at(at, first_lanes(end - at)), @counter.marked_place))
  }

  if edit @watch is some(watch) { watch.look_at(stripe, edit outer) }
}

inline fn Sighting.note(edit self, batch: Batch) {
  claim @counter == old @counter

  counter = @counter
  (view, band) = (counter.view, u16(countertop_band(counter)))
  (width, height) = (u16(Int(view.max_x) - view.min_x), u16(Int(view.max_y) - view.min_y))
  var xs = [u16(0); lanes], ys = [u16(0); lanes]
  for k in 0..lanes { (xs[k], ys[k]) = hit_in_view(batch.at(k), counter) }
  countertop = batch.select(point => is_within(point, counter.depth, counter.clearance))
  nearby = batch.select(point => is_within(point, counter.depth, reach_of(counter)))
  sides = [
    masks.bitmask_x32(k => xs[k] <= band),
    masks.bitmask_x32(k => width - xs[k] <= band),
    masks.bitmask_x32(k => ys[k] <= band),
    masks.bitmask_x32(k => height - ys[k] <= band),
  ]

  for side in 0..4 {
    if sides[side] == 0 { continue }
    @mark(side, if side < 2 { ys } else { xs }, sides[side] & countertop)
    @tallies[side].add(tally_of(batch, sides[side] & nearby))
  }
}

inline fn tally_of(batch: Batch, chosen: u32) -> Tally {
  var total = i32(0)
  for k in 0..lanes {
    total += if has_lane(chosen, k) { batch.zs[k] } else { 0 }
  }

  Tally { count: F64(chosen.count_ones()), total: F64(total) }
}

inline fn is_within(point: Point, depth: Distance, distance: Distance) -> Bool {
  (point.z > 0) & ((i32(point.z) - i32(depth)).abs() <= i32(distance))
}

// This spells out `each_lane`, since in a closure the index can't be proved to be in range.
inline fn Sighting.mark(edit self, side: ViewSide, positions: [u16; lanes], chosen: u32) {
  proved require every at in positions { start_of(side, @counter.view) + at < @seen.size }

  edit seen = @seen[start_of(side, @counter.view)..]
  var left = chosen
  while left != 0 {
    decreases left

    seen[positions[left.trailing_zeros()]] = 1
    left &= left - 1
  }
}
