// Decides whether a scan shows the countertop along all four sides of the view, where calibration
// found it.

import masks
import cpu/simd512
import ./cloud { Cloud }
import ./counter { Border, Counter, Level }
import ./points { Point, each_lane, first_lanes, lanes }
import ./rays { projected }
import ./sides { Middle, countertop_band, hit_in_view }
import ./sighting { Sighting, sighting_of }
import ./specks { is_solid }
import ./surface { noise_limit }

// `parcel` is what was retained of the scan.
pub fn shows_countertop(sighting: Sighting, border: Border, parcel: Cloud) -> Bool {
  if has_any_gap(sighting, border.longest_gap) { return false }
  levels = sighting.levels() else return false
  not has_moved(levels, border) and not reaches_cut_corner(parcel, sighting)
}

// Whether a scan that doesn't show the countertop is whole, and from a sensor that hasn't moved, so
// that things along the view's sides are to blame. With a scale, those may be too low to be
// retained. This reads the scan again, which is only done for one that's refused.
pub fn is_only_hidden(scan: [Point], counter: Counter, border: Border, parcel: Cloud) -> Bool {
  outer = along_sides(scan, counter)
  raised = outer.filter(point => counter.depth - point.z > counter.clearance)
  if not is_solid(raised, counter) { return false }

  (hidden, bare) =
    (raised.map(point => on_countertop(point, counter)), Counter { ..counter, scale: none })
  whole = sighting_of(outer + hidden, bare) else return false
  if has_any_gap(whole, border.longest_gap) or reaches_cut_corner(parcel, whole) { return false }

  // Noise puts part of a thin thing within the clearance, so the squares that it's in are left out.
  squares = Set.of(hidden.map(point => square_of(point, border)))
  clear = outer.filter(point => not squares.has(square_of(on_countertop(point, counter), border)))
  has_stayed(sighting_of(clear, bare) else return false, border)
}

// Levels a scan, and returns the readings whose rays go to a side of the view, at any depth.
simd fn along_sides(scan: [Point], counter: Counter) -> List<Point> {
  simd512.enable()
  middle = Middle(counter, 0)
  var outer = List<Point>(), row = [Point { x: 0, y: 0, z: 0 }; lanes]
  for at in 0..scan.size by lanes {
    given = scan[at..].first_items(lanes)
    counter.tilt.level(given, edit row)
    chosen =
      masks.bitmask_x32(k => (row[k].z > 0) & (not middle.has(on_countertop(row[k], counter))))
    each_lane(chosen & first_lanes(given.size), k => outer.push(row[k]))
  }

  outer
}

// The reading that a ray would give if nothing were in its way. Like a leveled one, it stops at the
// end of a Point's range.
inline fn on_countertop(point: Point, counter: Counter) -> Point {
  Point {
    x: i16(projected(point.x, point.z, counter.depth).clamp(-32_768, 32_767)),
    y: i16(projected(point.y, point.z, counter.depth).clamp(-32_768, 32_767)),
    z: i16(counter.depth),
  }
}

fn square_of(point: Point, border: Border) -> (Int, Int) {
  side = border.longest_gap + 1
  (Int(point.x).floor_div(side), Int(point.y).floor_div(side))
}

// A side that has under a tenth of its readings left tells nothing. So that the average can't hide
// a move, one that does tell has to be within 2 mm of where it was.
fn has_stayed(sighting: Sighting, border: Border) -> Bool {
  var levels = border.levels, is_found = false
  for side in 0..4 {
    if sighting.level(side) is some(now) and 10 * now.readings >= levels[side].readings {
      is_found |= (now.depth - levels[side].depth).abs() <= 2000
      levels[side] = now
    }
  }

  is_found and not has_moved(levels, border)
}

// A move of 2 mm has to be told from none, so the line is halfway between, on the average of the
// four sides. A sensor that's been knocked out of level may keep its average, but then has a side
// that's deeper. One side that's nearer may only have something thin lying on it.
fn has_moved(levels: [Level; 4], border: Border) -> Bool {
  var shifts = 0.0, variances = 0.0
  for side in 0..4 {
    (now, before) = (levels[side], border.levels[side])
    shift = F64(now.depth - before.depth)
    variance = F64(border.noise).powi(2) * (1.0 / F64(now.readings) + 1.0 / F64(before.readings))
    if shift > 2000.0 and shift > noise_limit(variance) { return true }
    (shifts, variances) = (shifts + shift, variances + variance)
  }

  shifts.abs() / 4.0 > 1000.0 and shifts.abs() > noise_limit(variances)
}

pub fn has_any_gap(sighting: Sighting, longest: Size) -> Bool {
  for side in 0..4 {
    if has_gap(sighting.along(side), longest) { return true }
  }

  false
}

// Whether it's ever more than `longest` from one reading to the next, or to an end of the side.
fn has_gap(seen: [u8], longest: Size) -> Bool {
  require seen.size > 0

  var rest = seen[1..]
  while rest.size > longest {
    decreases rest.size

    next = rest[..longest].find_last(1) else return true
    rest = rest[next + 1..]
  }

  false
}

// Gaps that are short enough to let through may still meet at a corner, where the frame's edge then
// cuts across the view. A parcel that comes as far as the last readings of both sides may run off
// it there.
fn reaches_cut_corner(parcel: Cloud, sighting: Sighting) -> Bool {
  counter = sighting.counter
  rounding = counter.edge_band - countertop_band(counter)
  for x_end in 0..2 {
    for y_end in 0..2 {
      (along_x, along_y) = (sighting.along(2 + y_end), sighting.along(x_end))
      (bare_x, bare_y) = (bare_at(x_end, along_x), bare_at(y_end, along_y))

      // Calibration lets a whole frame's readings stop this far from a corner.
      if max(bare_x, bare_y) <= counter.edge_band { continue }
      is_reached = parcel.points().any(point => {
        (x, y) = hit_in_view(point, counter)
        distance_to(x_end, x, along_x) <= bare_x + rounding
          and distance_to(y_end, y, along_y) <= bare_y + rounding
      })

      if is_reached { return true }
    }
  }

  false
}

// How much of a side is bare at its start, which is end 0, or at its other end.
fn bare_at(end: Int, seen: [u8]) -> Size {
  nearest = (if end == 0 { seen.find(1) } else { seen.find_last(1) }) else return seen.size
  distance_to(end, nearest, seen)
}

fn distance_to(end: Int, position: Size, side: [u8]) -> Int {
  if end == 0 { position } else { side.size - 1 - position }
}
