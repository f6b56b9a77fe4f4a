// Notes what a scan shows around a scale. As with a sighting, each core does that for a stripe that
// it has just read.

import masks
import cpu/simd
import cpu/simd512
import ./batches { Batch }
import ./columns { Columns, first }
import ./counter { Counter, Distance, Sieve }
import ./layer { depths_within }
import ./marked { MarkedPlace, is_marked, without_marked }
import ./plan { Expected, Plan, drop_from_plate, is_above_part, is_plate }
import ./points { Point, each_lane, first_lanes, has_lane, lanes }
import ./raster { Address, bit_of }
import ./scale { Scale, plan_of }
import ./scratch
import ./specks { is_solid, retained }
import ./stretch { Stretch }
import ./surface { noise_limit }

// A reading is low if it's more than the clearance below the plate.
pub type Watch {
  pub readonly plan: Frozen<Plan>,
  countertop: Distance,
  clearance: Distance,
  marked_place: MarkedPlace?,
  tiles: List<Tile>,
  // The low readings around the plate that are above the countertop, and can't be the scale's.
  beside: List<Point> = [],
  // The cells of the plate's rim in which the countertop shows.
  bare_rim: List<Size> = [],
  // The low readings where there should be plate, however it's nudged.
  instead: List<Point> = [],
} where tiles.size == plan.raster.tile_count()

// What's seen in a square of 64 cells.
data Tile {
  // A bit for each cell that has a reading that isn't low, unless it's always plate.
  covered: u64 = 0,
  // A bit for each cell that has a low reading.
  uncovered: u64 = 0,
  // The readings at the plate's level where there's always plate, and by how many micrometers
  // they're too deep in all. It would take over 2^37 of them to wrap.
  count: Int = 0,
  drop: Int = 0,
}

inline fn Tile.add(edit self, other: Tile) {
  (@covered, @uncovered) = (@covered | other.covered, @uncovered | other.uncovered)
  (@count, @drop) = (@count +% other.count, @drop +% other.drop)
}

pub fn Watch.new(scale: Scale, counter: Counter) -> Watch {
  claim result.plan == plan_of(scale)

  plan = plan_of(scale)
  Watch {
    plan,
    countertop: counter.depth,
    clearance: counter.clearance,
    marked_place: counter.marked_place,
    tiles: scratch.filled(plan.raster.tile_count(), Tile {}),
  }
}

pub fn Watch.add(edit self, other: Watch) {
  proved require other.plan == @plan
  claim @plan == old @plan

  for at, tile in other.tiles { @tiles[at].add(tile) }
  @beside.extend(other.beside)
  @bare_rim.extend(other.bare_rim)
  @instead.extend(other.instead)
}

// Most of a stripe is countertop that the plate never hid, which is quick to tell. The rest is
// packed into `packed`, to fill whole vectors.
pub simd fn Watch.look_at(edit self, stripe: [Point], edit packed: Columns) {
  proved require first + stripe.size + lanes <= packed.xs.size
  claim @plan == old @plan and packed.xs.size == old packed.xs.size
  claim every i in 0..first { packed.zs[i] == (old packed.zs)[i] }

  simd512.enable()
  simd.enable_gathers()
  (nearest, furthest) = depths_within(@countertop, @clearance)
  (ground, bounds) = (Stretch(nearest, furthest), @plan.bounds)
  (across, down) = (@shadow(bounds.min_x, bounds.max_x), @shadow(bounds.min_y, bounds.max_y))
  end = packed.fill_from(stripe, point => {
    (point.z > 0) & ((across.has(point.x) & down.has(point.y)) | (not ground.has(point.z)))
  })

  for at in first..end by lanes { @note(packed.batch_at(at, first_lanes(end - at)), nearest) }
}

// Where the rays through a stretch of the plate's cells may meet the countertop.
inline fn Watch.shadow(self, from: i16, to: i16) -> Stretch {
  (nearest, furthest) = depths_within(@countertop, @clearance)
  (low, high) = (from - 2 * @plan.raster.side, to + 2 * @plan.raster.side)
  Stretch(
    min(low * nearest, low * furthest) / @plan.raster.depth,
    max(high * nearest, high * furthest) / @plan.raster.depth,
  )
}

// The countertop's readings are no nearer than `ground`.
inline fn Watch.note(edit self, batch: Batch, ground: i16) {
  raster = @plan.raster
  known = @plan.cells[..]
  var cells = [u32(0); lanes], tiles = [i32(0); lanes], bits = [i32(0); lanes]
  for k in 0..lanes {
    address = raster.address_of(batch.at(k))
    (cells[k], tiles[k], bits[k]) =
      (u32(raster.cell_of(address)), raster.tile_of(address), bit_of(address))
  }

  var expected = [Expected(0); lanes], drops = [i32(0); lanes]
  for k in 0..lanes { expected[k] = known[Int(cells[k])].expected }
  for k in 0..lanes { drops[k] = drop_from_plate(batch.zs[k], expected[k]) }
  (nearest, furthest) = depths_within(@plan.raster.depth, @clearance)
  (high, low) =
    (batch.select(point => point.z < nearest), batch.select(point => point.z > furthest))
  inner = masks.bitmask_x32(k => is_plate(expected[k])) & batch.kept
  @tally(inner & ~high & ~low, tiles, drops)

  // What's in the marked place isn't beside the scale. A ray that gets there through where the
  // plate was still shows that the plate has gone.
  unmarked = without_marked(batch, @marked_place).kept
  @mark(unmarked & ~inner & ~low, tiles, bits, (edit tile, bit) => { tile.covered |= bit })
  if low == 0 { return }

  bare = batch.select(point => point.z >= ground)
  clearance = @clearance
  above_parts = masks.bitmask_x32(k => is_above_part(batch.zs[k], expected[k], clearance))
  @mark(low, tiles, bits, (edit tile, bit) => { tile.uncovered |= bit })
  each_lane(low & inner, k => @instead.push(batch.at(k)))
  each_lane(low & ~bare & above_parts & unmarked, k => @beside.push(batch.at(k)))
  each_lane(low & bare, k => {
    if @plan.cells[cells[k]].inset == 1 { @bare_rim.push(cells[k]) }
  })
}

// Calls `set` with each chosen lane's tile, and its cell's bit. This spells out `each_lane`, since
// in a closure the tile's index can't be proved to be in range.
inline fn Watch.mark(
  edit self,
  chosen: u32,
  tiles: [i32; lanes],
  bits: [i32; lanes],
  set: fn(edit Tile, u64),
) {
  proved require every tile in tiles { 0 <= tile < @tiles.size }

  var left = chosen
  while left != 0 {
    decreases left

    lane = left.trailing_zeros()
    set(edit @tiles[tiles[lane]], u64(1) << (bits[lane] & 63))
    left &= left - 1
  }
}

// Neighbors in a scan are mostly in the same tile, so they're added up a tile at a time.
inline fn Watch.tally(edit self, chosen: u32, tiles: [i32; lanes], drops: [i32; lanes]) {
  proved require every tile in tiles { 0 <= tile < @tiles.size }

  var left = chosen
  while left != 0 {
    decreases left

    tile = tiles[left.trailing_zeros()]
    together = masks.bitmask_x32(k => tiles[k] == tile) & left
    var drop = i32(0)
    for k in 0..lanes {
      drop = drop +% if has_lane(together, k) { drops[k] } else { 0 }
    }

    @tiles[tile].add(Tile { count: together.count_ones(), drop })
    left &= ~together
  }
}

// Whether something that isn't the scale is above the countertop and below the plate. Strays hang
// from the rim of anything higher, so a reading within two cells of that doesn't count.
pub fn Watch.shows_something_low(self, counter: Counter) -> Bool {
  raster = @plan.raster
  var points = @beside.filter(point => {
    not raster.any_address_around(raster.address_of(point), 2, address => @is_covered(address))
  })

  points.append(
    @instead.filter(
      point => point.z < @countertop - @clearance and not is_marked(point, @marked_place)
    )
  )
  is_solid(points, counter) or @shows_other_wall(counter)
}

// The wall of a tall thing beside the scale is that close to its own top. So it counts if the top
// is apart from the plate and what's on that. A wall has twice the neighbors that it takes not to
// be a speck, which strays seldom do, and so most scans need no search.
fn Watch.shows_other_wall(self, counter: Counter) -> Bool {
  neighbors = counter.speck_neighbors.saturating_mul(2)
  if @beside.size <= neighbors { return false }
  dense = retained(@beside, Sieve { deepest: 32_767, reach: counter.speck_reach, neighbors })
  if dense.size() == 0 { return false }

  raster = @plan.raster
  on_scale = raster.joined(@plan.rim, 1, address => @is_covered(address))
  apart = dense.points().filter(point => {
    not raster.any_around(raster.cell_at(point), 2, cell => on_scale[cell])
  })

  is_solid(apart, counter)
}

inline fn Watch.is_covered(self, address: Address) -> Bool {
  proved require @plan.raster.has(address)

  (@tiles[@plan.raster.tile_of(address)].covered >> bit_of(address)) & 1 == 1
}

inline fn Watch.has_reading(self, address: Address) -> Bool {
  proved require @plan.raster.has(address)

  tile = @tiles[@plan.raster.tile_of(address)]
  ((tile.covered | tile.uncovered) >> bit_of(address)) & 1 == 1
}

// Whether what shows where the plate was is lower than that, or too little shows. A nudge
// uncovers no more than half of its rim, whichever way it's pushed or turned.
pub fn Watch.misses_plate(self, counter: Counter) -> Bool {
  var whole = Tile {}
  for tile in @tiles { whole.add(tile) }
  is_solid(@instead, counter)
    or @has_sunk(whole)
    or @tiles.any(tile => @has_sunk(tile))
    or (4 * @bare_rim.size > 3 * @plan.rim.size and 4 * Set.of(@bare_rim).size > 3 * @plan.rim.size)
    or @has_gone_dark()
}

// Lost readings may be a mat where the plate was. A carton that stands there leaves the outside of
// that area in sight, so only the ring counts. A fifth is less than one side of a square plate,
// and more than a strip of black tape.
fn Watch.has_gone_dark(self) -> Bool {
  raster = @plan.raster
  dark = @plan.ring.count(address => {
    not @has_reading(address)
      and not raster.any_address_around(address, 1, near => @has_reading(near))
  })

  5 * dark > @plan.ring.size
}

// A drop of 2 mm has to be told from the 1 mm by which the sensor may have moved. The line is
// nearer to that, since the cells' levels are on the deep side. As with specks, three readings
// don't count.
fn Watch.has_sunk(self, tile: Tile) -> Bool {
  (count, drop) = (F64(tile.count), F64(tile.drop))
  count > 3.0 and drop > 1250.0 * count and drop > noise_limit(F64(@plan.noise).powi(2) * count)
}
