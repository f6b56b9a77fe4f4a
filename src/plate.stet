// Finds a scale and its plate in a leveled scan with no parcel.

import ./calibration { CalibrationError }
import ./candidate { Candidate }
import ./cloud { Cloud }
import ./counter { Counter, Distance, Micrometers, Sieve, Spacing, View, sieve_for }
import ./coverage { bounds_of }
import ./layer { Depth, Flatness, Layer, Relief, within }
import ./plan { Plan, slack }
import ./plane { Plane }
import ./points { Point }
import ./raster { Raster }
import ./scale { Scale, scale_with }
import ./search { snuggest_heading }
import ./specks { retained }
import ./upright { Heading, UprightBox, enclose }

pub const least_plate_side = 100
pub const lowest_plate = 15
pub const highest_plate = 200

// A scale, the leveled readings inside its plate's rim, and how noisy and flat those are.
pub data FoundScale {
  scale: Scale,
  leveled_plate: List<Point>,
  noise: Micrometers,
  flatness: Flatness,
}

// The counter is for the bare countertop, whose readings are off by up to `noise`. The scan has
// none in its marked place.
pub fn find_scale(scan: [Point], counter: Counter, spacing: Spacing, noise: Distance) -> FoundScale
    fails CalibrationError {
  candidate = Candidate.find(scan, counter, spacing, noise) else fail :no_scale
  candidate.check_alone(counter, spacing, scan.size)
  plate = Plate.fit(candidate, scan, counter) else fail :no_scale
  if not plate.has_right_shape(spacing) { fail :no_scale }

  relief = Relief(Layer.of(plate.inner, plate.raster.depth) else fail :no_scale, spacing)
  Flatness { hollow, worst } = relief.flatness()
  plan = Plan(plate, candidate.lower_parts(counter.clearance), relief.noise)
  FoundScale {
    scale: scale_with(counter.depth - plan.raster.depth, plate.middle, plan),
    noise: relief.noise,
    flatness: Flatness { hollow, worst: plate.worst_with_overhang(worst, counter.view) },
    leveled_plate: plate.inner,
  }
}

// The flat top of a candidate.
pub data Plate {
  // Its depth is the plate's.
  raster: Raster,
  // How many cells in from the rim each of the raster's cells is, as in a plan.
  insets: List<u8>,
  readings: List<Point>,
  // Those that are inside the rim, where they aren't mixed with readings of the walls.
  inner: List<Point>,
  plane: Plane,
  outline: UprightBox,
  bounds: View,
  middle: (i16, i16),
  // How far it is above the countertop, on average.
  height: F64,
} where insets.size == raster.size()

// It's none if the candidate has no flat top.
fn Plate.fit(candidate: Candidate, scan: [Point], counter: Counter) -> Plate? {
  claim if result is some(plate) {
    plate.raster == candidate.raster and every point in plate.inner { point.z >= 1 }
  }

  (raster, sieve, clearance) = (candidate.raster, sieve_for(counter), counter.clearance)
  if has_anything_above(raster.depth, scan, counter) { return none }

  top = retained(within(candidate.solid, raster.depth, clearance), sieve)
  lower =
    retained(candidate.solid.filter(point => point.z > raster.depth + clearance), sieve).points()
  ground = within(scan, counter.depth, clearance)
  (readings, off_plate) = (top.points(), lower + ground)
  outline = try outline_of(top)
  insets = insets_of(outline, off_plate, try mat_around(readings, off_plate, raster), raster)
  inner = readings.filter(point => point.z > 0 and insets[raster.cell_at(point)] >= 2)
  plane = try Plane.through(inner)

  // A slope that runs on beyond the clearance isn't a flat plate with a lower part.
  if retained(plane.near(lower, 1), sieve).size() > 0 { return none }

  (bounds, middle) = (try bounds_of(top.outline), try outline.middle())
  height = mean_depth(ground) - mean_depth(inner)
  Plate { raster, insets, readings, inner, plane, outline, bounds, middle, height }
}

// The plate has to be the highest part, so that the empty scale leaves nothing to measure.
fn has_anything_above(plate: Depth, scan: [Point], counter: Counter) -> Bool {
  deepest = max(plate - counter.clearance - 1, 0)
  retained(scan, Sieve { ..sieve_for(counter), deepest }).size() > 0
}

// Whether it's large enough, neither too low nor too high, and has no hole in the middle. Each end
// of a side may fall just short of the next reading, and rounding may put a height most of a
// millimeter off.
fn Plate.has_right_shape(self, spacing: Spacing) -> Bool {
  middle = Point { x: @middle.0, y: @middle.1, z: i16(@raster.depth) }
  min(@outline.length, @outline.width) + 2 * spacing >= least_plate_side
    and F64(lowest_plate) - 0.75 <= @height <= F64(highest_plate) + 0.75
    and @insets[@raster.cell_at(middle)] >= 2
}

// The snug box around the plate, as deep as any point.
fn outline_of(top: Cloud) -> UprightBox? {
  points = top.points()
  if points.is_empty() or top.outline.is_empty() { return none }
  enclose(points, snuggest_heading(top.outline), 32_767)
}

// Which cells may be a dark mat. That's any stretch with no readings that reaches out of the
// octagon around the plate, as a dark patch of the plate itself doesn't.
fn mat_around(plate: [Point], lower: [Point], raster: Raster) -> List<Bool>? {
  claim if result is some(mat) { mat.size == raster.size() }

  if plate.is_empty() { return none }
  square = enclose(plate, Heading { dx: 1, dy: 0 }, 32_767)
  diamond = enclose(plate, Heading { dx: 1, dy: 1 }, 32_767)
  is_lit = raster.cells_near(plate + lower)
  var start = List<Size>()
  for cell in 0..raster.size() {
    if is_lit[cell] or (has_cell(square, cell, raster) and has_cell(diamond, cell, raster)) {
      continue
    }

    start.push(cell)
  }

  // These stop a cell short of any reading.
  is_dark = raster.joined(start, 1, address => not is_lit[raster.cell_of(address)])
  List.filled_by(raster.size(), cell => raster.any_around(cell, 1, near => is_dark[near]))
}

// Whether the cell's middle is in a box that's as deep as any point.
fn has_cell(box: UprightBox, cell: Size, raster: Raster) -> Bool {
  require cell < raster.size()

  (x, y) = raster.middle_of(cell)
  i16.of(x) is some(across)
    and i16.of(y) is some(down)
    and box.contains(Point { x: across, y: down, z: 32_767 })
}

// Each cell's inset. A plate needn't fill its outline, so a cell that has a lower reading, or may
// be a mat, is off it too.
fn insets_of(outline: UprightBox, lower: [Point], mat: [Bool], raster: Raster) -> List<u8> {
  require mat.size == raster.size()
  claim result.size == raster.size()

  var insets = List.filled_by(raster.size(), cell => {
    u8(Int(has_cell(outline, cell, raster) and not mat[cell]))
  })

  for point in lower { insets[raster.cell_at(point)] = 0 }
  for inset in u8(1)..=slack {
    for cell in 0..raster.size() {
      if insets[cell] == inset and not raster.any_around(cell, 1, other => insets[other] < inset) {
        insets[cell] = inset + 1
      }
    }
  }

  insets
}

fn mean_depth(points: [Point]) -> F64 { points.sum(point => F64(point.z)) / F64(points.size) }

// A parcel that overhangs a sloping plate goes on rising, as far as the view reaches.
fn Plate.worst_with_overhang(self, worst: Int, view: View) -> Int {
  claim 0 <= result < 32_767

  View { min_x, max_x, min_y, max_y } = view
  in_view = min(@plane.slope_x * F64(min_x), @plane.slope_x * F64(max_x))
    + min(@plane.slope_y * F64(min_y), @plane.slope_y * F64(max_y))
  var on_plate = F64.infinity()
  for (x, y) in @outline.corners() {
    on_plate = min(on_plate, @plane.slope_x * x + @plane.slope_y * y)
  }

  (F64(worst) + max(on_plate - in_view, 0.0)).round().to_int_clamped(0, 32_766)
}
