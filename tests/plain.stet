// The slow and obvious way to measure a parcel, which the fast code has to match. It uses the
// package's types, and none of its functions but a Counter's constructor and those that look a
// cell up in a scale's plan. Its claims are in the package's own words, so that proved.stet can
// show that the two agree.

import ../parcel { retained_points }
import ../src/calibration { CalibrationError }
import ../src/counter { Border, Counter, Distance, Level, View, is_by_marked_place }
import ../src/counter { is_clear_of_edge }
import ../src/footprint { from_above, furthest, is_box_of, is_first_smallest, is_lengthwise }
import ../src/footprint { is_smaller, is_snuggest, smaller_is_ordered, span, toward, furthest_is }
import ../src/plan { Cell, Plan }
import ../src/points { Point }
import ../src/polygon { Corner }
import ../src/scale { Scale, inset_at, plan_of }
import ../src/slope { Slope }
import ../src/tilt { Shift, Tilt, leveled_scan }
import ../src/upright { Heading, UprightBox, is_snug }

part proofs/plain

pub type Outcome =
  | measured(List<Point>, UprightBox)
  | no_parcel
  | touches_edge
  | touches_place
  | countertop_not_found
  | off_scale
  | too_thin

pub fn measure(scan: [Point], counter: Counter) -> Outcome {
  (outcome, readings) =
    (measure_unchecked(scan, counter), leveled(scan, counter.tilt).filter(p => p.z > 0))
  unmarked = readings.filter(point => not is_marked(point, counter))
  has_other = counter.scale is some(scale) and shows_something_low(unmarked, counter, scale)
  if outcome is :touches_edge | :touches_place or (outcome is :no_parcel and not has_other) {
    return outcome
  }

  points: [Point] = if outcome is :measured(kept, _) { kept } else { [] }
  if counter.border is some(border) and not shows_countertop(readings, points, counter, border) {
    is_hidden = counter.scale is not none and is_only_hidden(readings, points, counter, border)
    return if is_hidden { :off_scale } else { :countertop_not_found }
  }

  :measured(_, box) = outcome else return :off_scale
  if counter.scale is some(scale)
      and (has_other
        or misses_plate(readings, counter, scale)
        or not is_on_plate(points, box, scale)) {
    return :off_scale
  }

  if counter.slope is some(slope) and is_too_thin(points, counter, slope) {
    :too_thin
  } else {
    outcome
  }
}

// Most of the points are no more than 2 mm over the clearance, once they've slid down the slope as
// far as any of them is. Heights here are in ten-thousandths of a millimeter.
fn is_too_thin(points: [Point], counter: Counter, slope: Slope) -> Bool {
  drops = points.map(p => Int(slope.x) * p.x + Int(slope.y) * p.y)
  lowest = drops.max() else panic("there are points")
  heights =
    List.filled_by(points.size, i => 10_000 * (counter.base() - points[i].z) - (lowest - drops[i]))
  2 * heights.count(height => height <= 10_000 * (counter.clearance + 2)) > points.size
}

// Something is over the clearance from both the countertop and the plate. It's where the plate
// should be, or else above the scale's lower parts and over two cells from anything higher. If it's
// dense, it only has to be that far from what's joined to the plate.
fn shows_something_low(readings: [Point], counter: Counter, scale: Scale) -> Bool {
  (plan, clearance) = (plan_of(scale), counter.clearance)
  (reach, neighbors) = (counter.speck_reach, Int(counter.speck_neighbors))
  higher = readings.filter(p => p.z - scale.depth <= clearance and not is_always_plate(p, plan))
  low = readings.filter(p => p.z - scale.depth > clearance and counter.depth - p.z > clearance)
  instead = low.filter(p => is_always_plate(p, plan))
  beside = low.filter(p => not is_always_plate(p, plan) and part_depth(p, plan) - p.z > clearance)

  covered = Set.of(higher.map(p => address_under(p, plan)))
  var joined =
    Set.of(plan.rim.map(cell => (cell % plan.raster.columns, cell / plan.raster.columns)))
  loop {
    more = around(joined, 1).intersection(covered)
    if joined.has_all(more) { break }
    joined.add_all(more)
  }

  (near_higher, near_joined) = (around(covered, 2), around(joined, 2))
  apart = beside.filter(p => not near_higher.has(address_under(p, plan)))
  walls = without_specks(beside, reach, min(2 * neighbors, 255))
    .filter(p => not near_joined.has(address_under(p, plan)))
  [instead + apart, walls].any(points => not without_specks(points, reach, neighbors).is_empty())
}

fn around(addresses: Set<(Int, Int)>, reach: Int) -> Set<(Int, Int)> {
  var near = Set<(Int, Int)>()
  for (column, row) in addresses {
    for x in -reach..=reach {
      for y in -reach..=reach { near.add((column + x, row + y)) }
    }
  }

  near
}

fn address_under(point: Point, plan: Plan) -> (Int, Int) {
  (column, row) = plan.raster.address_of(point)
  (column, row)
}

// Where there's always plate, something is over the clearance lower, or a square or all of it is
// over 1.25 mm lower and that's five times the noise. Or over three quarters of the rim is
// countertop, or over a fifth of the ring has no reading within a cell.
fn misses_plate(readings: [Point], counter: Counter, scale: Scale) -> Bool {
  (plan, clearance) = (plan_of(scale), counter.clearance)
  inner = readings.filter(point => is_always_plate(point, plan))
  lower = inner.filter(point => point.z - scale.depth > clearance)
  level = inner.filter(point => (point.z - scale.depth).abs() <= clearance)
  squares =
    level.group_by(point => (address_under(point, plan).0 / 8, address_under(point, plan).1 / 8))
  bare_rim = readings
    .filter(p => p.z - scale.depth > clearance and counter.depth - p.z <= clearance)
    .filter(p => cell_under(p, plan).inset == 1)
  seen = readings.filter(p => p.z - scale.depth > clearance or not is_marked(p, counter))
  lit = around(
    Set.of(seen.filter(p => cell_under(p, plan).inset > 0).map(p => address_under(p, plan))),
    1,
  )
  not without_specks(lower, counter.speck_reach, counter.speck_neighbors).is_empty()
    or (squares.values() + [level]).any(square => {
      square.size > 3
        and mean(square.map(point => 1000 * Int(point.z) - plate_micrometers(point, plan)))
          > max(1250.0, 5.0 * F64(plan.noise) / F64(square.size).sqrt())
    })
    or 4 * Set.of(bare_rim.map(point => plan.raster.cell_at(point))).size > 3 * plan.rim.size
    or 5 * plan.ring.count(((column, row)) => not lit.has((Int(column), Int(row)))) > plan.ring.size
}

// The box's middle is over the plate. The points reach four cells onto it, or as far as its middle
// is, both where they are and where their rays cross the top.
fn is_on_plate(points: [Point], box: UprightBox, scale: Scale) -> Bool {
  corners = box.corners()
  (x, y) = (corners.sum(corner => corner.0) / 4.0, corners.sum(corner => corner.1) / 4.0)
  (needed, top) = (min(inset_at(scale.middle.0, scale.middle.1, scale), 4), box.base - box.height)
  inset_at(i16(whole(x)), i16(whole(y)), scale) > 0
    and points.any(p => inset_at(p.x, p.y, scale) >= needed)
    and points.any(p => inset_at(i16(p.x * top / p.z), i16(p.y * top / p.z), scale) >= needed)
}

fn cell_under(point: Point, plan: Plan) -> Cell { plan.cells[plan.raster.cell_at(point)] }

fn is_always_plate(point: Point, plan: Plan) -> Bool { cell_under(point, plan).inset > 4 }

// These two unpack a cell themselves, so that a slip in the package's functions would show.
fn plate_micrometers(point: Point, plan: Plan) -> Int { cell_under(point, plan).expected }

fn part_depth(point: Point, plan: Plan) -> Int { -cell_under(point, plan).expected }

pub fn measure_unchecked(scan: [Point], counter: Counter) -> Outcome {
  spec left = retained_points(scan, counter)
  claim (result is :no_parcel) == left.is_empty()
  claim (result is :touches_edge) == any point in left { not is_clear_of_edge(point, counter) }
  claim (result is :touches_place)
    == ((every point in left { is_clear_of_edge(point, counter) })
      and any point in left { is_by_marked_place(point, counter, counter.edge_band) })
  claim result is not :countertop_not_found and result is not :off_scale
  claim if result is :measured(kept, box) { kept == left and is_box_of(box, left, counter.base()) }

  base = counter.scale?.depth else counter.depth
  raised = leveled(scan, counter.tilt)
    .filter(p => p.z > 0 and base - p.z > counter.clearance and not is_marked(p, counter))
  points = without_specks(raised, counter.speck_reach, counter.speck_neighbors)
  if points.is_empty() { return :no_parcel }
  if points.any(point => is_at_edge(point, counter)) { return :touches_edge }
  if points.any(point => is_marked(point, counter, counter.edge_band)) { return :touches_place }
  :measured(points, snug_box(points, base))
}

pub fn leveled(scan: [Point], tilt: Tilt) -> List<Point> {
  claim result == leveled_scan(scan, tilt)

  scan.map(p => if p.z <= 0 {
    p
  } else {
    Point { x: shifted(p.x, tilt.x, p), y: shifted(p.y, tilt.y, p), z: shifted(p.z, tilt.z, p) }
  })
}

// It's rounded to the nearest millimeter that a Point can have.
fn shifted(coordinate: Int, shift: Shift, point: Point) -> i16 {
  exact =
    65_536 * coordinate + Int(shift.x) * point.x + Int(shift.y) * point.y + Int(shift.z) * point.z
  i16((exact + 32_768).floor_div(65_536).clamp(-32_768, 32_767))
}

// Whether a point is in the marked place, once that's grown by `border` all around.
fn is_marked(point: Point, counter: Counter, border: Distance = 0) -> Bool {
  place = counter.marked_place else return false
  (x, y) = (Int(point.x), Int(point.y))
  beyond = [place.min_x - x, x - place.max_x, place.min_y - y, y - place.max_y]
  beyond.all(distance => distance <= border)
}

// Distances here are multiplied by the countertop's depth, to keep them whole.
pub fn is_at_edge(point: Point, counter: Counter) -> Bool {
  claim result == not is_clear_of_edge(point, counter)

  (x, y, z) = (point.x * counter.depth, point.y * counter.depth, Int(point.z))
  view = counter.view
  gaps = [x - view.min_x * z, view.max_x * z - x, y - view.min_y * z, view.max_y * z - y]
  gaps.any(gap => gap <= counter.edge_band * counter.depth)
}

fn shows_countertop(readings: [Point], parcel: [Point], counter: Counter, border: Border) -> Bool {
  scan = looked_at(readings, counter, border)
  is_whole(scan, parcel, counter, border)
    and not has_moved(levels_in(scan, counter) else return false, border)
}

// More than specks are raised along the sides, and the frame is whole with the countertop that they
// hide. Outside the squares that have any of that, the sides that have a tenth of their readings
// show no move, and one of them is within 2 mm.
fn is_only_hidden(readings: [Point], parcel: [Point], counter: Counter, border: Border) -> Bool {
  raised = readings.filter(
    p => counter.depth - p.z > counter.clearance
      and insets_of(p, counter).any(inset => inset <= counter.edge_band * 3 / 4)
  )
  hidden = raised.map(p => behind(p, counter))
  size = border.longest_gap + 1
  squares = Set.of(hidden.map(p => (Int(p.x).floor_div(size), Int(p.y).floor_div(size))))
  clear = looked_at(readings, counter, border).filter(point => {
    p = behind(point, counter)
    not squares.has((Int(p.x).floor_div(size), Int(p.y).floor_div(size)))
  })

  var levels = border.levels, shifts = List<Int>()
  for side in 0..4 {
    level = level_in(clear, side, counter) else continue
    if 10 * level.readings >= border.levels[side].readings {
      levels[side] = level
      shifts.push(level.depth - border.levels[side].depth)
    }
  }

  not without_specks(raised, counter.speck_reach, counter.speck_neighbors).is_empty()
    and is_whole(looked_at(readings + hidden, counter, border), parcel, counter, border)
    and shifts.any(shift => shift.abs() <= 2000)
    and not has_moved(levels, border)
}

fn behind(point: Point, counter: Counter) -> Point {
  Point {
    x: i16((point.x * counter.depth / point.z).clamp(-32_768, 32_767)),
    y: i16((point.y * counter.depth / point.z).clamp(-32_768, 32_767)),
    z: i16(counter.depth),
  }
}

fn looked_at(readings: [Point], counter: Counter, border: Border) -> List<Point> {
  readings.filter(
    p => not is_marked(p, counter)
      and (border.looks_beyond or beyond(p, counter.view) <= counter.edge_band)
  )
}

fn is_whole(scan: [Point], parcel: [Point], counter: Counter, border: Border) -> Bool {
  countertop = scan.filter(p => p.z > 0 and (p.z - counter.depth).abs() <= counter.clearance)
  band = counter.edge_band * 3 / 4
  all = countertop.map(point => insets_of(point, counter))
  sides = List.filled_by(4, side => all.filter(insets => insets[side] <= band))
  view = counter.view
  for side, readings in sides {
    (start, length) = if side < 2 {
      (2, Int(view.max_y) - view.min_y)
    } else {
      (0, Int(view.max_x) - view.min_x)
    }

    stops = (readings.map(insets => insets[start]) + [0, length]).sorted()
    if gaps_in(stops).any(gap => gap > border.longest_gap) { return false }
  }

  // At each corner, how far the readings along one side stop short of the other.
  for (one, other) in [(0, 2), (0, 3), (1, 2), (1, 3)] {
    bare_one = sides[other].map(insets => insets[one]).min() else Int.max_value() / 2
    bare_other = sides[one].map(insets => insets[other]).min() else Int.max_value() / 2
    slack = counter.edge_band - band
    is_reached = parcel
      .map(point => insets_of(point, counter))
      .any(insets => insets[one] <= bare_one + slack and insets[other] <= bare_other + slack)
    if is_reached and max(bare_one, bare_other) > counter.edge_band { return false }
  }

  true
}

fn beyond(point: Point, view: View) -> Int {
  (x, y) = (Int(point.x), Int(point.y))
  max(max(view.min_x - x, x - view.max_x), max(view.min_y - y, y - view.max_y))
}

fn levels_in(scan: [Point], counter: Counter) -> [Level; 4]? {
  levels = List.filled_by(4, side => level_in(scan, side, counter))
  [try levels[0], try levels[1], try levels[2], try levels[3]]
}

fn level_in(scan: [Point], side: Int, counter: Counter) -> Level? {
  nearby = scan.filter(p => p.z > 0 and (p.z - counter.depth).abs() <= counter.clearance + 2)
  along = nearby.filter(point => insets_of(point, counter)[side] <= counter.edge_band * 3 / 4)
  if along.is_empty() { return none }
  Level { depth: whole(1000.0 * mean(along.map(point => Int(point.z)))), readings: along.size }
}

// The average is over 1 mm off, or a side is over 2 mm deeper, and it's five times the noise.
fn has_moved(levels: [Level; 4], border: Border) -> Bool {
  shifts = List.filled_by(4, side => F64(levels[side].depth - border.levels[side].depth))
  variances = List.filled_by(4, side => {
    F64(border.noise).powi(2)
      * (1.0 / F64(levels[side].readings) + 1.0 / F64(border.levels[side].readings))
  })

  (shifts.sum() / 4.0).abs() > max(1000.0, 5.0 * (variances.sum() / 16.0).sqrt())
    or [0, 1, 2, 3].any(side => shifts[side] > max(2000.0, 5.0 * variances[side].sqrt()))
}

fn mean(numbers: [Int]) -> F64 { F64(numbers.sum()) / F64(numbers.size) }

fn whole(number: F64) -> Int { number.round().to_int() else panic("it's finite") }

// How far a reading's ray is inside the sides at `min_x`, `max_x`, `min_y` and `max_y`.
fn insets_of(point: Point, counter: Counter) -> [Int; 4] {
  View { min_x, max_x, min_y, max_y } = counter.view
  x = (point.x * counter.depth / point.z).clamp(min_x, max_x)
  y = (point.y * counter.depth / point.z).clamp(min_y, max_y)
  [x - min_x, max_x - x, y - min_y, max_y - y]
}

pub fn without_specks(points: [Point], reach: Int, neighbors: Int) -> List<Point> {
  // A point is near itself, so it needs one more than its neighbors.
  points.filter(point => points.count(other => is_near(point, other, reach)) > neighbors)
}

pub fn is_near(a: Point, b: Point, reach: Int) -> Bool {
  (Int(a.x) - b.x).abs() <= reach
    and (Int(a.y) - b.y).abs() <= reach
    and (Int(a.z) - b.z).abs() <= reach
}

pub fn snug_box(points: [Point], base: Int) -> UprightBox {
  claim if every point in points { point.z <= base } { is_box_of(result, points, base) }

  heading = snuggest_heading(points)
  along = extent(points, heading.dx, heading.dy)
  across = extent(points, -heading.dy, heading.dx)
  box = UprightBox {
    length: whole_millimeters(along.span, heading),
    width: whole_millimeters(across.span, heading),
    height: points.map(point => base - point.z).max() else panic("there are points"),
    heading,
    start_along: i32(along.start),
    start_across: i32(across.start),
    base,
  }

  proof if every point in points { point.z <= base } { fitted_is_snug(box, points, along, across) }
  box
}

fn whole_millimeters(span: Int, heading: Heading) -> Int {
  claim is_rounded_up(result, span, heading)

  var side = 0
  while side * side * (heading.dx * heading.dx + heading.dy * heading.dy) < span * span {
    side += 1
  }

  side
}

// Tries every heading on every point.
pub fn snuggest_heading(points: [Point]) -> Heading {
  claim if points.size > 0 { is_snuggest(result, from_above(points)) }

  var best = (0, 0), best_area = i128(0), best_scale = 0
  spec var best_dy = -512
  for dy in -512..512 {
    invariant dy == -512
      or points.is_empty()
      or is_best_before(from_above(points), dy, best_dy, best, best_area, best_scale)

    proof if dy > -512 and points.size > 0 {
      next_heading(from_above(points), dy, best_dy, best, best_area, best_scale)
    }

    (along, across) = (extent(points, 512, dy), extent(points, -dy, 512))
    area = i128(along.span) * across.span
    scale = 512 * 512 + dy * dy
    if dy == -512 or area * best_scale < best_area * scale {
      best = if along.span >= across.span { (512, dy) } else { (-dy, 512) }
      (best_area, best_scale) = (area, scale)
      spec best_dy = dy
    }
  }

  Heading { dx: best.0, dy: best.1 }
}

data Extent { start: Int, span: Int }

fn extent(points: [Point], dx: Int, dy: Int) -> Extent {
  claim if points.size > 0 { is_extent(result, points, dx, dy) }

  var low = Int.max_value(), high = Int.min_value()
  for done, point in points {
    invariant if done == 0 {
      low == Int.max_value() and high == Int.min_value()
    } else {
      are_extremes(points[..done], dx, dy, low, high)
    }

    position = dx * point.x + dy * point.y
    (low, high) = (min(low, position), max(high, position))
  }

  proof if points.size > 0 { extremes_are_furthest(points, dx, dy, low, high) }
  Extent { start: low, span: high - low }
}

pub fn calibrate(empty_scan: [Point], clearance: Int) -> Counter fails CalibrationError {
  readings = empty_scan.filter(point => point.z > 0)
  if readings.is_empty() { fail :too_few_readings }

  depth = Int(readings.map(point => point.z).sorted()[readings.size / 2])
  countertop = readings.filter(point => (point.z - depth).abs() <= clearance)
  hits = countertop.map(point => (point.x * depth / point.z, point.y * depth / point.z))
  bounds = bounds_of(hits) else fail :too_few_readings
  area = (Int(bounds.max_x) - bounds.min_x) * (Int(bounds.max_y) - bounds.min_y)
  average = (area.ceil_div(countertop.size) - 1).isqrt() + 1
  mirrored = hits.map(((x, y)) => (y, x))
  spacing = max(row_spacing(hits, average), row_spacing(mirrored, average))
  if spacing > 10_000 { fail :too_few_readings }

  others = readings.filter(point => (point.z - depth).abs() > clearance)
  if not without_specks(others, 3 * spacing, 3).is_empty() { fail :not_empty_and_level }

  view = covered_view(hits, bounds, spacing) else fail :too_few_readings
  worst = countertop.map(point => (point.z - depth).abs()).max() else panic("it has readings")
  counter = Counter { ..Counter(depth, view, spacing), clearance, noise_margin: worst + 1 }

  var cells = Map<(Int, Int), List<Int>>()
  for i, (x, y) in hits {
    cell = ((x - bounds.min_x + spacing / 2) / spacing, (y - bounds.min_y + spacing / 2) / spacing)
    cells.get_or_insert(cell, []).push(countertop[i].z)
  }

  levels = levels_in(empty_scan, counter) else fail :too_few_readings
  noise = noise_in(cells)
  Counter {
    ..counter,
    height_margin: max(deepest_hollow(cells, depth, F64(noise) / 1000.0) + 1, 2),
    border: Border { longest_gap: 10 * spacing, levels, noise },
    slope: slope_in(cells, spacing, countertop, bounds, F64(noise) / 1000.0),
  }
}

// It counts if it falls by over half a millimeter, and explains over four times the noise.
fn slope_in(
  cells: Map<(Int, Int), List<Int>>,
  spacing: Int,
  countertop: [Point],
  bounds: View,
  noise: F64,
) -> Slope? {
  var rows = Map<Int, List<(Int, Int)>>(), columns = Map<Int, List<(Int, Int)>>()
  for (column, row), depths in cells {
    rows.get_or_insert(row, []).append(depths.map(z => (column, z)))
    columns.get_or_insert(column, []).append(depths.map(z => (row, z)))
  }

  (x, y) = (median_slope(rows.values(), spacing), median_slope(columns.values(), spacing))
  fall = x.abs() * (Int(bounds.max_x) - bounds.min_x) + y.abs() * (Int(bounds.max_y) - bounds.min_y)
  drops = countertop.map(p => x * p.x + y * p.y)
  middle = mean(drops)
  explained = drops.sum(drop => (F64(drop) - middle).powi(2)).sqrt() / 10_000.0
  if fall > 5000 and explained > 4.0 * noise { Slope { x: i16(x), y: i16(y) } } else { none }
}

// Each line has its readings' cells along it, and their depths.
fn median_slope(lines: [List<(Int, Int)>], spacing: Int) -> Int {
  var slopes = List<Int>()
  for line in lines {
    (cells, depths) = (line.sum(((at, _)) => at), line.sum(((_, z)) => z))
    spread = line.size * line.sum(((at, _)) => at * at) - cells * cells
    if spread == 0 { continue }
    step = F64(line.size * line.sum(((at, z)) => at * z) - cells * depths) / F64(spread)
    slopes.push(whole(10_000.0 * (step / F64(spacing))).clamp(-10_000, 10_000))
  }

  slopes.sorted().get(slopes.size / 2) else 0
}

// The squares of each size overlap by half. One counts if four or more of its readings, and most of
// them, are at least 2 mm too deep.
fn deepest_hollow(cells: Map<(Int, Int), List<Int>>, depth: Int, noise: F64) -> Int {
  var deepest = 0
  for step in [1, 2, 4, 8, 16] {
    var squares = Map<(Int, Int), List<Int>>()
    for (x, y), depths in cells {
      for left in max(x / step - 1, 0)..=x / step {
        for bottom in max(y / step - 1, 0)..=y / step {
          squares.get_or_insert((left, bottom), []).extend(depths)
        }
      }
    }

    for _, depths in squares {
      deep = depths.count(z => z >= depth + 2)
      if deep < 4 or 2 * deep <= depths.size { continue }
      surely = mean(depths) - 5.0 * (noise * noise / F64(depths.size)).sqrt()
      deepest = max(deepest, whole(surely.ceil()) - depth)
    }
  }

  deepest
}

// Each cell has the depths of its readings.
fn noise_in(cells: Map<(Int, Int), List<Int>>) -> Int {
  var squares = 0.0, weights = 0.0
  for (x, y), b in cells {
    for (dx, dy) in [(1, 0), (0, 1)] {
      a = cells.get((x - dx, y - dy)) else continue
      c = cells.get((x + dx, y + dy)) else continue
      squares += (mean(a) - 2.0 * mean(b) + mean(c)).powi(2)
      weights += 1.0 / F64(a.size) + 4.0 / F64(b.size) + 1.0 / F64(c.size)
    }
  }

  if weights == 0.0 { 0 } else { whole(1000.0 * (squares / weights).sqrt()) }
}

fn bounds_of(hits: [(Int, Int)]) -> View? {
  (xs, ys) = (hits.map(((x, _)) => x), hits.map(((_, y)) => y))
  (min_x, max_x) = (try i16.of(try xs.min()), try i16.of(try xs.max()))
  (min_y, max_y) = (try i16.of(try ys.min()), try i16.of(try ys.max()))
  if min_x < max_x and min_y < max_y { View { min_x, max_x, min_y, max_y } } else { none }
}

fn row_spacing(hits: [(Int, Int)], average: Int) -> Int {
  var gaps = List<Int>()
  for _, strip in hits.group_by(((x, _)) => x.floor_div(average)) {
    gaps.append(gaps_in(strip.map(((_, y)) => y).sorted()))
  }

  wide = gaps.filter(gap => gap > average).sorted()
  is_spread = wide.size * (average + 1) > gaps.filter(gap => gap <= average).sum()
  if is_spread { wide[wide.size / 2] + 1 } else { average }
}

fn covered_view(hits: [(Int, Int)], bounds: View, spacing: Int) -> View? {
  var sides = [Int(bounds.min_x), bounds.max_x, bounds.min_y, bounds.max_y]
  while sides[0] < sides[1] and sides[2] < sides[3] {
    [min_x, max_x, min_y, max_y] = sides
    shares = [
      bare_share(hits.filter(p => p.0 <= min_x + spacing).map(p => p.1), min_y, max_y, spacing),
      bare_share(hits.filter(p => p.0 >= max_x - spacing).map(p => p.1), min_y, max_y, spacing),
      bare_share(hits.filter(p => p.1 <= min_y + spacing).map(p => p.0), min_x, max_x, spacing),
      bare_share(hits.filter(p => p.1 >= max_y - spacing).map(p => p.0), min_x, max_x, spacing),
    ]

    if shares == [0; 4] { return bounds_of([(min_x, min_y), (max_x, max_y)]) }
    barest = shares.find_max_by(share => share) else panic("there are sides")
    sides[barest] += if barest % 2 == 0 { spacing } else { -spacing }
  }

  none
}

fn bare_share(positions: [Int], from: Int, to: Int, spacing: Int) -> Int {
  stops = (positions.filter(at => from <= at <= to) + [from - spacing, to + spacing]).sorted()
  bare = gaps_in(stops).filter(gap => gap > 3 * spacing).sum()
  (1000 * bare).ceil_div(to - from + 2 * spacing)
}

fn gaps_in(sorted: [Int]) -> List<Int> {
  List.filled_by(max(sorted.size - 1, 0), i => sorted[i + 1] - sorted[i])
}
