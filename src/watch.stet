// Notes what a scan shows around a scale. As with a sighting, each core does that for a stripe that
// it has just read.

import hint
import cpu/simd512
import ./batches { Batch }
import ./columns { Columns, first }
import ./counter { Counter, Distance, Sieve, sieve_for }
import ./points { Point, each_lane, first_lanes, lanes }
import ./scale { Scale }
import ./scratch
import ./specks { retained }

// A low reading is more than the clearance below the plate.
pub type Watch {
  scale: Frozen<Scale>,
  countertop: Distance,
  clearance: Distance,
  // A byte for each cell, which is 1 if it has a reading that isn't low.
  covered: List<u8>,
  // The low readings that are above the countertop, and can't be the scale's.
  beside: List<Point> = [],
} where covered.size == scale.cells.size

pub fn Watch.new(scale: Frozen<Scale>, counter: Counter) -> Watch {
  Watch {
    scale,
    countertop: counter.depth,
    clearance: counter.clearance,
    covered: scratch.filled(scale.cells.size, u8(0)),
  }
}

pub simd fn Watch.add(edit self, other: Watch) {
  require other.covered.size == @covered.size

  for at, mark in other.covered { @covered[at] |= mark }
  @beside.extend(other.beside)
}

// Most of a stripe is countertop, which is quick to tell. The rest is packed into `packed`.
pub simd fn Watch.look_at(edit self, stripe: [Point], edit packed: Columns) {
  proved require first + stripe.size + lanes <= packed.xs.size
  claim packed.xs.size == old packed.xs.size
  claim every i in 0..first { packed.zs[i] == (old packed.zs)[i] }

  hint.no_inline()
  simd512.enable()
  ground = i16(max(@countertop - @clearance, 0))
  end = packed.fill_from(stripe, point => (point.z > 0) & (point.z < ground))
  for at in first..end by lanes { @note(packed.batch_at(at, first_lanes(end - at))) }
}

inline fn Watch.note(edit self, batch: Batch) {
  raster = @scale.raster
  var cells = [i32(0); lanes]
  for k in 0..lanes { cells[k] = i32(raster.cell_at(batch.at(k))) }
  low = batch.select(point => point.z > i32(@scale.depth) + i32(@clearance))
  each_lane(batch.kept & ~low, k => { @covered[cells[k]] = 1 })
  each_lane(low, k => {
    if batch.zs[k] + @clearance < @scale.cells[cells[k]].top { @beside.push(batch.at(k)) }
  })
}

// Whether something that isn't the scale's is above the countertop and below the plate. Strays hang
// from the rim of anything higher, so a reading within two cells of that doesn't count.
pub fn Watch.shows_something_low(self, counter: Counter) -> Bool {
  raster = @scale.raster
  apart = @beside.filter(
    point => not raster.any_around(raster.cell_at(point), 2, cell => @covered[cell] == 1)
  )
  is_solid(apart, counter)
}

// Whether the points are more than specks.
fn is_solid(points: [Point], counter: Counter) -> Bool {
  points.size > counter.speck_neighbors
    and retained(points, Sieve { ..sieve_for(counter), deepest: 32_767 }).size() > 0
}
