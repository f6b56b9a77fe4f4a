// Notes where a scan shows the countertop along the four sides of the view. Each core does that for
// a stripe that it has just read, since a second pass over the whole scan would cost far more.
// If there's a scale, it keeps a watch on that too.

import masks
import cpu/simd512
import ./batches { Batch }
import ./columns { Columns, first }
import ./counter { Counter, Distance, Level, View, is_near_view, micrometers, sieve_for }
import ./marked { without_marked }
import ./points { Point, each_lane, first_lanes, has_lane, lanes }
import ./rays { projected }
import ./scale { plan_of }
import ./scratch
import ./specks { sift }
import ./stretch { Stretch }
import ./tally { Tally }
import ./tilt { Tilt }
import ./watch { Watch }

// The sides at `min_x`, `max_x`, `min_y` and `max_y`, in that order.
pub type ViewSide = Int where 0 <= it < 4

// The countertop has to be a little further out than a parcel may come. Otherwise a frame could end
// on a row that rounding puts within the edge band for the one, and clear of it for the other.
pub fn countertop_band(counter: Counter) -> Distance { counter.edge_band * 3 / 4 }

// The depths that go into a level reach a little beyond the clearance. Otherwise a move would push
// part of the noise out of them, and seem smaller than it is.
fn reach_of(counter: Counter) -> Distance { min(counter.clearance + 2, 32_767) }

// Where a reading's ray meets the countertop, from the corner at `min_x` and `min_y`. One that's
// outside the view counts for the nearest spot on its sides.
pub inline fn hit_in_view(point: Point, counter: Counter) -> (u16, u16) {
  View { min_x, max_x, min_y, max_y } = counter.view
  (
    u16(projected(point.x, point.z, counter.depth).clamp(min_x, max_x) - min_x),
    u16(projected(point.y, point.z, counter.depth).clamp(min_y, max_y) - min_y),
  )
}

// The reading that a ray would give if nothing were in its way. Like a leveled one, it stops at the
// end of a Point's range.
pub inline fn on_countertop(point: Point, counter: Counter) -> Point {
  Point {
    x: i16(projected(point.x, point.z, counter.depth).clamp(-32_768, 32_767)),
    y: i16(projected(point.y, point.z, counter.depth).clamp(-32_768, 32_767)),
    z: i16(counter.depth),
  }
}

// Levels a scan, and returns the readings whose rays go to a side of the view, at any depth.
pub simd fn along_sides(scan: [Point], counter: Counter) -> List<Point> {
  simd512.enable()
  (view, band) = (counter.view, countertop_band(counter))
  middle = Middle {
    x: Stretch(view.min_x + band + 1, view.max_x - band - 1),
    y: Stretch(view.min_y + band + 1, view.max_y - band - 1),
  }

  var outer = List<Point>(), row = [Point { x: 0, y: 0, z: 0 }; lanes]
  for at in 0..scan.size by lanes {
    given = scan[at..].first_items(lanes)
    counter.tilt.level(given, edit row)
    chosen =
      masks.bitmask_x32(k => (row[k].z > 0) & (not middle.has(on_countertop(row[k], counter))))
    each_lane(chosen & first_lanes(given.size), k => outer.push(row[k]))
  }

  outer
}

// `seen` has a byte for each millimeter of each side, which is 1 if the countertop was seen there.
pub type Sighting {
  pub readonly counter: Counter,
  middle: Middle,
  seen: List<u8>,
  tallies: [Tally; 4] = [Tally {}; 4],
  pub readonly watch: Watch?,
} where seen.size == start_of(4, counter.view)
  claim @watch?.plan == @counter.scale.map(scale => plan_of(scale))

pub fn Sighting.new(counter: Counter) -> Sighting {
  claim result.counter == counter

  Sighting {
    counter,
    middle: Middle(counter),
    seen: scratch.filled(start_of(4, counter.view), u8(0)),
    watch: counter.scale.map(scale => Watch(scale, counter)),
  }
}

// What a scan shows that has been leveled already.
pub fn sighting_of(scan: [Point], counter: Counter) -> Sighting? {
  var sighting: Sighting? = Sighting(counter)
  _ = sift(scan, Tilt {}, sieve_for(counter), edit sighting)
  sighting
}

// Where a side starts in `seen`.
inline fn start_of(side: Int, view: View) -> Int {
  require 0 <= side <= 4

  min(side, 2) * (Int(view.max_y) - view.min_y + 1)
    + max(side - 2, 0) * (Int(view.max_x) - view.min_x + 1)
}

// What was seen along a side, from its lower end.
pub inline fn Sighting.along(self, side: ViewSide) -> [u8] {
  claim result.size > 0

  @seen[start_of(side, @counter.view)..start_of(side + 1, @counter.view)]
}

// How deep the countertop is along each side, or none if one has no readings.
pub fn Sighting.levels(self) -> [Level; 4]? {
  [try @level(0), try @level(1), try @level(2), try @level(3)]
}

pub fn Sighting.level(self, side: ViewSide) -> Level? {
  tally = @tallies[side]
  readings = try tally.count.to_int(1, 1 << 48)
  Level { depth: micrometers(tally.mean()), readings }
}

pub simd fn Sighting.add(edit self, other: Sighting) {
  proved require other.counter == @counter
  claim @counter == old @counter

  for at, mark in other.seen { @seen[at] |= mark }
  for side in 0..4 { @tallies[side].add(other.tallies[side]) }
  if edit @watch is some(whole) and other.watch is some(part) { whole.add(part) }
}

// Most of a stripe is in the middle, which is quick to tell. The rest is packed into `outer`, to
// fill whole vectors.
pub inline fn Sighting.look_at(edit self, stripe: [Point], edit outer: Columns) {
  proved require first + stripe.size + lanes <= outer.xs.size
  claim @counter == old @counter and outer.xs.size == old outer.xs.size
  claim every i in 0..first { outer.zs[i] == (old outer.zs)[i] }

  (middle, counter) = (@middle, @counter)
  end = if counter.border?.looks_beyond != false {
    outer.fill_from(stripe, point => not middle.has(point))
  } else {
    outer.fill_from(stripe, point => (not middle.has(point)) & is_near_view(point, counter))
  }

  for at in first..end by lanes {
    @note(without_marked(outer.batch_at(at, first_lanes(end - at)), @counter.marked_place))
  }

  if edit @watch is some(watch) { watch.look_at(stripe, edit outer) }
}

inline fn Sighting.note(edit self, batch: Batch) {
  claim @counter == old @counter

  counter = @counter
  (view, band) = (counter.view, u16(countertop_band(counter)))
  (width, height) = (u16(Int(view.max_x) - view.min_x), u16(Int(view.max_y) - view.min_y))
  var xs = [u16(0); lanes], ys = [u16(0); lanes]
  for k in 0..lanes { (xs[k], ys[k]) = hit_in_view(batch.at(k), counter) }
  countertop = batch.select(point => is_within(point, counter.depth, counter.clearance))
  nearby = batch.select(point => is_within(point, counter.depth, reach_of(counter)))
  sides = [
    masks.bitmask_x32(k => xs[k] <= band),
    masks.bitmask_x32(k => width - xs[k] <= band),
    masks.bitmask_x32(k => ys[k] <= band),
    masks.bitmask_x32(k => height - ys[k] <= band),
  ]

  for side in 0..4 {
    if sides[side] == 0 { continue }
    @mark(side, if side < 2 { ys } else { xs }, sides[side] & countertop)
    @tallies[side].add(tally_of(batch, sides[side] & nearby))
  }
}

inline fn tally_of(batch: Batch, chosen: u32) -> Tally {
  var total = i32(0)
  for k in 0..lanes {
    total += if has_lane(chosen, k) { batch.zs[k] } else { 0 }
  }

  Tally { count: F64(chosen.count_ones()), total: F64(total) }
}

inline fn is_within(point: Point, depth: Distance, distance: Distance) -> Bool {
  (point.z > 0) & ((i32(point.z) - i32(depth)).abs() <= i32(distance))
}

inline fn Sighting.mark(edit self, side: ViewSide, positions: [u16; lanes], chosen: u32) {
  proved require every at in positions { start_of(side, @counter.view) + at < @seen.size }

  edit seen = @seen[start_of(side, @counter.view)..]
  var left = chosen
  while left != 0 {
    decreases left

    seen[positions[left.trailing_zeros()]] = 1
    left &= left - 1
  }
}

// A rectangle in which no reading of the countertop is along a side, however deep it is.
type Middle { x: Stretch, y: Stretch }

fn Middle.new(counter: Counter) -> Middle {
  View { min_x, max_x, min_y, max_y } = counter.view
  Middle { x: between_bands(min_x, max_x, counter), y: between_bands(min_y, max_y, counter) }
}

inline fn Middle.has(self, point: Point) -> Bool { @x.has(point.x) & @y.has(point.y) }

fn between_bands(from: i16, to: i16, counter: Counter) -> Stretch {
  (depth, reach) = (max(counter.depth, 1), reach_of(counter))
  (near, far) = (max(depth - reach, 1), depth + reach)

  // A hit is rounded toward 0, which may take it up to a millimeter into the band.
  (low, high) = (from + countertop_band(counter) + 1, to - countertop_band(counter) - 1)
  Stretch(max(low * near, low * far).ceil_div(depth), min(high * near, high * far).floor_div(depth))
}
