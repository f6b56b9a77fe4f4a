// Finds a scale and its plate in a leveled scan with no parcel.

import ./calibration { CalibrationError }
import ./cloud { Cloud }
import ./counter { Counter, Distance, Sieve, Spacing, View, sieve_for, touches_edge }
import ./coverage { bounds_of }
import ./layer { Depth, Flatness, Layer, median_depth, within }
import ./plane { Plane }
import ./points { Point }
import ./raster { Address, Raster }
import ./scale { Cell, Expected, Plan, Scale, scale_with, slack }
import ./search { snuggest_heading }
import ./specks { retained }
import ./tally { Tally }
import ./upright { Heading, UprightBox, enclose }

pub const least_plate_side = 100
pub const lowest_plate = 15
pub const highest_plate = 200

// Returns the scale, its plate's readings, and how flat they are. The counter is for the bare
// countertop, whose readings are off by up to `noise`. The scan has none in its marked place.
pub fn find_scale(
  scan: [Point],
  counter: Counter,
  spacing: Spacing,
  noise: Distance,
) -> (Scale, List<Point>, Flatness) fails CalibrationError {
  (sieve, clearance) = (sieve_for(counter), counter.clearance)
  thing = retained(scan, sieve)
  solid = thing.points()
  depth = plate_depth(solid, clearance, spacing, noise) else fail :no_scale
  countertop = Depth.of(counter.depth) else fail :no_scale
  if depth > countertop { fail :no_scale }
  raster = Raster(counter.view, countertop, depth, spacing)

  // Specks count here, since the readings down a steep wall are far apart.
  raised = scan.filter(point => 0 < point.z <= sieve.deepest)
  joined = joined_to(solid, raised, raster)
  if overlaps_place(solid.filter(point => joined[raster.cell_at(point)]), counter, spacing) {
    fail :place_overlaps_scale
  }

  others = raised.filter(point => not joined[raster.cell_at(point)])
  if retained(others, sieve).size() > 0 { fail :not_empty_and_level }
  if touches_edge(thing, counter) {
    // So much that's lower than the plate is a board that lies against the scale, and not its body.
    is_board = 5 * solid.count(point => point.z > depth + clearance) > scan.size
    fail if is_board { :not_empty_and_level } else { :no_scale }
  }

  // The plate is the highest part, so the empty scale leaves nothing to measure.
  above = retained(scan, Sieve { ..sieve, deepest: max(depth - clearance - 1, 0) })
  if above.size() > 0 { fail :no_scale }

  top = retained(within(solid, depth, clearance), sieve)
  outline = outline_of(top) else fail :no_scale
  lower = retained(solid.filter(point => point.z > depth + clearance), sieve).points()
  ground = within(scan, countertop, clearance)
  mat = mat_around(top.points(), lower + ground, raster) else fail :no_scale
  insets = insets_of(outline, lower + ground, mat, raster)

  // At its rim, a plate's readings are mixed with those of its walls.
  inner = top.points().filter(point => point.z > 0 and insets[raster.cell_at(point)] >= 2)
  plane = Plane.through(inner) else fail :no_scale
  middle = outline.middle() else fail :no_scale
  height = mean_depth(ground) - mean_depth(inner)

  // Each end of a side may fall just short of the next reading, and rounding may put a height most
  // of a millimeter off. A slope that runs on beyond the clearance isn't a flat plate with a lower
  // part.
  if min(outline.length, outline.width) + 2 * spacing < least_plate_side
      or not (F64(lowest_plate) - 0.75 <= height <= F64(highest_plate) + 0.75)
      or insets[raster.cell_at(Point { x: middle.0, y: middle.1, z: i16(depth) })] < 2
      or retained(plane.near(lower, 1), sieve).size() > 0 {
    fail :no_scale
  }

  flatness = (Layer.of(inner, depth) else fail :no_scale).flatness(spacing)
  parts = raised.filter(point => point.z > depth + clearance and joined[raster.cell_at(point)])
  cells = cells_of(insets, inner, parts, raster)
  bounds = bounds_of(top.outline) else fail :no_scale
  var rim = List<Size>()
  for cell, inset in insets {
    if inset == 1 { rim.push(cell) }
  }

  ring = ring_of(insets, cells_near(top.points(), raster), raster)
  plan = Plan { raster, cells, rim, ring, bounds, noise: flatness.noise }
  scale = scale_with(countertop - depth, middle, plan)
  worst = worst_with_overhang(flatness, plane, outline, counter)
  (scale, inner, Flatness { ..flatness, worst })
}

// The place's own readings are left out, so this goes by how close the scale's come to it. They may
// stop a spacing short of it, and a millimeter more for rounding.
fn overlaps_place(scale: [Point], counter: Counter, spacing: Spacing) -> Bool {
  near = (counter.marked_place else return false).widened(spacing + 1)
  scale.any(point => near.has(point))
}

// The median of the highest part. That starts below the highest few readings, which may be strays,
// and is as thick as the noise.
fn plate_depth(solid: [Point], clearance: Distance, spacing: Spacing, noise: Distance) -> Depth? {
  depths = solid.map(point => point.z).sorted()
  quarter = (least_plate_side / 2 / spacing) * (least_plate_side / 2 / spacing)
  start = Int(try depths.get(min(quarter, depths.size / 2)))
  end = start + max(2 * noise, clearance)
  var depth = try median_depth(solid.filter(point => start <= point.z <= end))
  for _ in 0..3 { depth = try median_depth(within(solid, depth, clearance)) }
  depth
}

// Which cells can be reached from the middle one that's solid, by way of raised readings. A step
// may skip one cell, whose reading was lost.
fn joined_to(solid: [Point], raised: [Point], raster: Raster) -> List<Bool> {
  claim result.size == raster.size()

  var is_raised = List.filled(raster.size(), false), start = List<Size>()
  for point in raised { is_raised[raster.cell_at(point)] = true }
  if solid.map(point => raster.cell_at(point)).sorted().get(solid.size / 2) is some(cell) {
    start.push(cell)
  }

  raster.joined(start, 2, address => is_raised[raster.cell_of(address)])
}

// The snug box around the plate, as deep as any point.
fn outline_of(top: Cloud) -> UprightBox? {
  points = top.points()
  if points.is_empty() or top.outline.is_empty() { return none }
  enclose(points, snuggest_heading(top.outline), 32_767)
}

// Which cells may be a dark mat. That's any stretch with no readings that reaches out of the
// octagon around the plate, as a dark patch of the plate itself doesn't.
fn mat_around(plate: [Point], lower: [Point], raster: Raster) -> List<Bool>? {
  claim if result is some(mat) { mat.size == raster.size() }

  if plate.is_empty() { return none }
  square = enclose(plate, Heading { dx: 1, dy: 0 }, 32_767)
  diamond = enclose(plate, Heading { dx: 1, dy: 1 }, 32_767)
  is_lit = cells_near(plate + lower, raster)
  var start = List<Size>()
  for cell in 0..raster.size() {
    if is_lit[cell] or (has_cell(square, cell, raster) and has_cell(diamond, cell, raster)) {
      continue
    }

    start.push(cell)
  }

  // These stop a cell short of any reading.
  is_dark = raster.joined(start, 1, address => not is_lit[raster.cell_of(address)])
  List.filled_by(raster.size(), cell => raster.any_around(cell, 1, near => is_dark[near]))
}

// Whether the cell's middle is in a box that's as deep as any point.
fn has_cell(box: UprightBox, cell: Size, raster: Raster) -> Bool {
  require cell < raster.size()

  (x, y) = raster.middle_of(cell)
  i16.of(x) is some(across)
    and i16.of(y) is some(down)
    and box.contains(Point { x: across, y: down, z: 32_767 })
}

// Each cell's inset. A plate needn't fill its outline, so a cell that has a lower reading, or may
// be a mat, is off it too.
fn insets_of(outline: UprightBox, lower: [Point], mat: [Bool], raster: Raster) -> List<u8> {
  require mat.size == raster.size()
  claim result.size == raster.size()

  var insets = List.filled_by(raster.size(), cell => {
    u8(Int(has_cell(outline, cell, raster) and not mat[cell]))
  })

  for point in lower { insets[raster.cell_at(point)] = 0 }
  for inset in u8(1)..=slack {
    for cell in 0..raster.size() {
      if insets[cell] == inset and not raster.any_around(cell, 1, other => insets[other] < inset) {
        insets[cell] = inset + 1
      }
    }
  }

  insets
}

// Which cells have one of the points in them, or next to them. Scattered lost readings leave none
// out.
fn cells_near(points: [Point], raster: Raster) -> List<Bool> {
  claim result.size == raster.size()

  var is_near = List.filled(raster.size(), false)
  for point in points {
    raster.each_around(raster.cell_at(point), 1, cell => { is_near[cell] = true })
  }

  is_near
}

// A nudge may uncover two cells, so the ring is the third, or the last that a small plate has. It
// leaves out a dark patch of the plate.
fn ring_of(insets: [u8], shows_plate: [Bool], raster: Raster) -> List<Address> {
  require insets.size == raster.size() and shows_plate.size == raster.size()
  claim every address in result { raster.has(address) }

  wanted = min(insets.max() else never, slack - 1)
  var ring = List<Address>()
  for cell, inset in insets {
    if inset == wanted and shows_plate[cell] { ring.push(raster.address_of_cell(cell)) }
  }

  ring
}

// A nudge may bring any part of the scale to a cell near it. So each cell allows for the highest of
// the lower parts around it, and the deepest stretch of the plate.
fn cells_of(insets: [u8], plate: [Point], parts: [Point], raster: Raster) -> List<Cell> {
  require insets.size == raster.size()
  claim result.size == raster.size()

  var tops = List.filled(raster.size(), i16.max_value())
  for point in parts {
    raster.each_around(raster.cell_at(point), slack, near => {
      tops[near] = min(tops[near], point.z)
    })
  }

  var tallies = List.filled(raster.size(), Tally {})
  for point in plate {
    raster.each_around(raster.cell_at(point), 2, near => tallies[near].add(Tally.of(F64(point.z))))
  }

  List.filled_by(raster.size(), cell => {
    inset = insets[cell]
    if inset <= slack {
      return Cell { inset, expected: Expected.lower_part(tops[cell]) }
    }

    // A dark patch has no readings to go by.
    var deepest: F64? = none
    raster.each_around(cell, 2, near => {
      if tallies[near].count > 0.0 { deepest = max(deepest else 0.0, tallies[near].mean()) }
    })

    Cell { inset, expected: Expected.plate(deepest else F64(raster.depth)) }
  })
}

fn mean_depth(points: [Point]) -> F64 { points.sum(point => F64(point.z)) / F64(points.size) }

// A parcel that overhangs a sloping plate goes on rising, as far as the view reaches.
fn worst_with_overhang(
  flatness: Flatness,
  plane: Plane,
  outline: UprightBox,
  counter: Counter,
) -> Int {
  claim 0 <= result < 32_767

  View { min_x, max_x, min_y, max_y } = counter.view
  in_view = min(plane.slope_x * F64(min_x), plane.slope_x * F64(max_x))
    + min(plane.slope_y * F64(min_y), plane.slope_y * F64(max_y))
  var on_plate = F64.infinity()
  for (x, y) in outline.corners() {
    on_plate = min(on_plate, plane.slope_x * x + plane.slope_y * y)
  }

  (F64(flatness.worst) + max(on_plate - in_view, 0.0)).round().to_int_clamped(0, 32_766)
}
