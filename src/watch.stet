// Notes what a scan shows around a scale. As with a sighting, each core does that for a stripe that
// it has just read.

import hint
import cpu/simd512
import ./batches { Batch }
import ./columns { Columns, first }
import ./counter { Counter, Distance, Sieve, sieve_for }
import ./layer { depths_within }
import ./points { Point, each_lane, first_lanes, lanes }
import ./scale { Scale }
import ./scratch
import ./sighting { Tally }
import ./specks { retained }
import ./surface { noise_limit }

// A reading is low if it's more than the clearance below the plate.
pub type Watch {
  scale: Frozen<Scale>,
  countertop: Distance,
  clearance: Distance,
  // A byte for each cell around the plate, which is 1 if it has a reading that isn't low.
  covered: List<u8>,
  // The low readings there that are above the countertop, and can't be the scale's.
  beside: List<Point> = [],
  // The cells of the plate's rim in which the countertop shows.
  bare_rim: List<Size> = [],
  // The low readings where there should be plate, however it's nudged.
  instead: List<Point> = [],
  // By how many micrometers the others there are too deep, if they aren't a parcel's.
  tiles: List<Tally>,
} where covered.size == scale.cells.size and tiles.size == scale.raster.tile_count()

pub fn Watch.new(scale: Frozen<Scale>, counter: Counter) -> Watch {
  Watch {
    scale,
    countertop: counter.depth,
    clearance: counter.clearance,
    covered: scratch.filled(scale.cells.size, u8(0)),
    tiles: scratch.filled(scale.raster.tile_count(), Tally {}),
  }
}

pub simd fn Watch.add(edit self, other: Watch) {
  require other.covered.size == @covered.size and other.tiles.size == @tiles.size

  for at, mark in other.covered { @covered[at] |= mark }
  for at, tile in other.tiles { @tiles[at].add(tile) }
  @beside.extend(other.beside)
  @bare_rim.extend(other.bare_rim)
  @instead.extend(other.instead)
}

// Most of a stripe is countertop that the plate never hid, which is quick to tell. The rest is
// packed into `packed`, to fill whole vectors.
pub simd fn Watch.look_at(edit self, stripe: [Point], edit packed: Columns) {
  proved require first + stripe.size + lanes <= packed.xs.size
  claim packed.xs.size == old packed.xs.size
  claim every i in 0..first { packed.zs[i] == (old packed.zs)[i] }

  hint.no_inline()
  simd512.enable()
  (nearest, furthest) = depths_within(@countertop, @clearance)
  (min_x, max_x) = @shadow(@scale.bounds.min_x, @scale.bounds.max_x)
  (min_y, max_y) = @shadow(@scale.bounds.min_y, @scale.bounds.max_y)
  end = packed.fill_from(stripe, point => {
    is_hidden = (min_x <= point.x) & (point.x <= max_x) & (min_y <= point.y) & (point.y <= max_y)
    (point.z > 0) & ((point.z < nearest) | (point.z > furthest) | is_hidden)
  })

  for at in first..end by lanes { @note(packed.batch_at(at, first_lanes(end - at)), nearest) }
}

// Where the rays through a stretch of the plate's cells may meet the countertop.
inline fn Watch.shadow(self, from: i16, to: i16) -> (i16, i16) {
  (nearest, furthest) = depths_within(@countertop, @clearance)
  (low, high) = (from - 2 * @scale.raster.side, to + 2 * @scale.raster.side)
  (
    i16((min(low * nearest, low * furthest) / @scale.depth).clamp(-32_768, 32_767)),
    i16((max(high * nearest, high * furthest) / @scale.depth).clamp(-32_768, 32_767)),
  )
}

// The countertop's readings are no nearer than `ground`.
inline fn Watch.note(edit self, batch: Batch, ground: i16) {
  raster = @scale.raster
  var cells = [i32(0); lanes], tiles = [i32(0); lanes]
  for k in 0..lanes {
    (cells[k], tiles[k]) = (i32(raster.cell_at(batch.at(k))), i32(raster.tile_at(batch.at(k))))
  }

  (nearest, furthest) = depths_within(@scale.depth, @clearance)
  (high, low) =
    (batch.select(point => point.z < nearest), batch.select(point => point.z > furthest))
  each_lane(high, k => { @covered[cells[k]] = 1 })
  each_lane(batch.kept & ~high & ~low, k => {
    cell = @scale.cells[cells[k]]
    if cell.is_always_plate() {
      @tiles[tiles[k]].add(Tally.of(F64(1000 * Int(batch.zs[k]) - cell.level)))
    } else {
      @covered[cells[k]] = 1
    }
  })

  each_lane(low, k => {
    (point, cell) = (batch.at(k), @scale.cells[cells[k]])
    if cell.is_always_plate() {
      @instead.push(point)
    } else if point.z >= ground {
      if cell.inset == 1 { @bare_rim.push(cells[k]) }
    } else if point.z + @clearance < cell.top {
      @beside.push(point)
    }
  })
}

// Whether something that isn't the scale is above the countertop and below the plate. Strays hang
// from the rim of anything higher, so a reading within two cells of that doesn't count.
pub fn Watch.shows_something_low(self, counter: Counter) -> Bool {
  raster = @scale.raster
  var points = @beside.filter(point => {
    not raster.any_around(raster.cell_at(point), 2, cell => @covered[cell] == 1)
  })

  points.append(@instead.filter(point => point.z < @countertop - @clearance))
  is_solid(points, counter)
}

// Whether what shows in the plate's place is lower than it was. A nudge uncovers no more than half
// of its rim, whichever way it's pushed or turned.
pub fn Watch.misses_plate(self, counter: Counter) -> Bool {
  var whole = Tally {}
  for tile in @tiles { whole.add(tile) }
  is_solid(@instead, counter)
    or @has_sunk(whole)
    or @tiles.any(tile => @has_sunk(tile))
    or (4 * @bare_rim.size > 3 * @scale.rim and 4 * Set.of(@bare_rim).size > 3 * @scale.rim)
}

// A drop of 2 mm has to be told from the 1 mm by which the sensor may have moved. The line is
// nearer to that, since the cells' levels are on the deep side. As with specks, three readings
// don't count.
fn Watch.has_sunk(self, tally: Tally) -> Bool {
  tally.count > 3.0
    and tally.total > 1250.0 * tally.count
    and tally.total > noise_limit(F64(@scale.noise).powi(2) * tally.count)
}

// Whether the points are more than specks.
fn is_solid(points: [Point], counter: Counter) -> Bool {
  points.size > counter.speck_neighbors
    and retained(points, Sieve { ..sieve_for(counter), deepest: 32_767 }).size() > 0
}
