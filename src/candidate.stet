// Finds the raised thing that may be a scale, in a leveled scan with no parcel, and checks that it
// stands alone.

import ./calibration { CalibrationError }
import ./cloud { Cloud }
import ./counter { Counter, Distance, Spacing, sieve_for, touches_edge }
import ./layer { Depth, median_depth, within }
import ./plate { least_plate_side }
import ./points { Point }
import ./raster { Raster }
import ./specks { retained }

pub type Candidate {
  // Its depth is that of the thing's highest part.
  pub readonly raster: Raster,
  // What's above the countertop, without specks. It's all the thing's, if that stands alone.
  pub readonly solid: List<Point>,
  solid_cloud: Cloud,
  // The same with its specks, since the readings down a steep wall are far apart.
  raised: List<Point>,
  // Which of the raster's cells the thing is in.
  has_cell: List<Bool>,
} where has_cell.size == raster.size()

// The countertop's readings are off by up to `noise`.
pub fn Candidate.find(
  scan: [Point],
  counter: Counter,
  spacing: Spacing,
  noise: Distance,
) -> Candidate? {
  claim if result is some(found) { found.raster.depth <= counter.depth }

  sieve = sieve_for(counter)
  solid_cloud = retained(scan, sieve)
  solid = solid_cloud.points()
  depth = try top_depth(solid, counter.clearance, spacing, noise)
  if depth > counter.depth { return none }

  raster = Raster(counter.view, counter.depth, depth, spacing)
  raised = scan.filter(point => 0 < point.z <= sieve.deepest)
  has_cell = joined_to(solid, raised, raster)
  Candidate { raster, solid, solid_cloud, raised, has_cell }
}

// The median of the highest part. That starts below the highest few readings, which may be strays,
// and is as thick as the noise.
fn top_depth(solid: [Point], clearance: Distance, spacing: Spacing, noise: Distance) -> Depth? {
  depths = solid.map(point => point.z).sorted()
  quarter = (least_plate_side / 2 / spacing) * (least_plate_side / 2 / spacing)
  start = Int(try depths.get(min(quarter, depths.size / 2)))
  end = start + max(2 * noise, clearance)
  var depth = try median_depth(solid.filter(point => start <= point.z <= end))
  for _ in 0..3 { depth = try median_depth(within(solid, depth, clearance)) }
  depth
}

// Which cells can be reached from the middle one that's solid, by way of raised readings. A step
// may skip one cell, whose reading was lost.
fn joined_to(solid: [Point], raised: [Point], raster: Raster) -> List<Bool> {
  claim result.size == raster.size()

  var is_raised = List.filled(raster.size(), false), start = List<Size>()
  for point in raised { is_raised[raster.cell_at(point)] = true }
  if solid.map(point => raster.cell_at(point)).sorted().get(solid.size / 2) is some(cell) {
    start.push(cell)
  }

  raster.joined(start, 2, address => is_raised[raster.cell_of(address)])
}

inline fn Candidate.has(self, point: Point) -> Bool { @has_cell[@raster.cell_at(point)] }

// Fails unless it's clear of the marked place, the only thing there, and clear of the edge.
pub fn Candidate.check_alone(self, counter: Counter, spacing: Spacing, scan_size: Size)
    fails CalibrationError {
  if overlaps_place(@solid.filter(point => @has(point)), counter, spacing) {
    fail :place_overlaps_scale
  }

  others = @raised.filter(point => not @has(point))
  if retained(others, sieve_for(counter)).size() > 0 { fail :not_empty_and_level }
  if touches_edge(@solid_cloud, counter) {
    // So much that's lower than the plate is a board that lies against the scale, and not its body.
    is_board = 5 * @solid.count(point => point.z > @raster.depth + counter.clearance) > scan_size
    fail if is_board { :not_empty_and_level } else { :no_scale }
  }
}

// The place's own readings are left out, so this goes by how close the scale's come to it. They may
// stop a spacing short of it, and a millimeter more for rounding.
fn overlaps_place(scale: [Point], counter: Counter, spacing: Spacing) -> Bool {
  near = (counter.marked_place else return false).widened(spacing + 1)
  scale.any(point => near.has(point))
}

// Its readings that are more than the clearance below its top, specks and all.
pub fn Candidate.lower_parts(self, clearance: Distance) -> List<Point> {
  @raised.filter(point => point.z > @raster.depth + clearance and @has(point))
}
