// Turns a stripe's raised points into a patch, and keeps those that plainly aren't specks.
//
// A sensor sends its points row by row, so nearly all of them have enough neighbors right beside
// them in the list, or at least in their own stripe. The rest are left in doubt.

import masks
import ./batches { Batch, Bounds, Doubt, doubts_of, has_corner, has_same_points, is_laid_out }
import ./batches { keeps_no_speck, laid_out_points, points_in, same_points }
import ./columns { Columns, beside_is_part, count_near, first }
import ./counter { Sieve, has_company }
import ./points { append_lanes, first_lanes, lane_numbers, lanes }
import ./polygon { Corner, Polygon }
import ./shares { Patch, Share, stripe_size }

// Searching a stripe this many times takes about as long as sorting its points would.
const most_searches = 256

// Builds a share, a patch at a time.
pub type Patcher {
  pub readonly share: Share,
  pub readonly sieve: Sieve,
  // The kept points that look like the ends of rows.
  rim: List<Corner> = [],
  // In the newest stripe, the points with just enough neighbors beside them, as a row's end has.
  row_ends: Positions = Positions {},
  // Those with some but too few, which may well find more in the next row.
  lacking: Positions = Positions {},
}

pub spec fn Patcher.is_sound(self) -> Bool {
  @share.is_sound()
    and (@share.has_unlisted or @share.lists_doubts())
    and every corner in @rim { has_corner(@share.batches, corner) }
}

pub inline fn Patcher.new(take share: Share, sieve: Sieve) -> Patcher {
  proved require share == Share {}
  claim result.is_sound() and result.share.patches.is_empty() and result.sieve == sieve

  var patcher = Patcher { share, sieve }
  patcher.rim.reserve(8 * lanes)
  patcher
}

pub inline fn Patcher.finish(take self) -> Share {
  proved require @is_sound()
  claim result.is_ready() and result.batches == @share.batches and result.patches == @share.patches

  inner = Polygon.of(@rim)
  Share { ..take @share, inner }
}

// It calls `meanwhile` with the position of each batch that it starts on.
pub inline fn Patcher.add(edit self, raised: Columns, size: Size, meanwhile: fn(Int)) {
  spec turn = old @share.patches.size
  proved require @is_sound() and size <= stripe_size and raised.has_readings(size)
  claim @is_sound() and @sieve == old @sieve and @share.patches.size == turn + 1
  claim every earlier in 0..turn { @share.turn(earlier) == (old @share).turn(earlier) }
  claim points_in(@share.turn(turn), :filled) == raised.points(size)
  claim keeps_no_speck(@share.turn(turn), raised.points(size), @sieve)

  spec before = @share
  start = @share.batches.size
  lonely = @add_batches(raised, size, meanwhile)
  proof laid_out_points(@share.batches[start..], raised.points(size))

  // If most points have no neighbor beside them, the scan isn't in rows. Then, or if there's a lot
  // to search for, it's quicker to sort them all later.
  if lonely <= size / 2 + lanes and @lacking.size <= most_searches {
    spec unsearched = @share.batches[start..]
    search_patch(edit @share.batches[start..], @lacking.all(), @sieve, edit @row_ends)
    proof same_points(@share.batches[start..], unsearched)
    prove @share.batches[..start] == before.batches
    list_doubts(@share.batches, start, edit @share.doubts)
  } else {
    @share.has_unlisted = true
  }

  add_to_rim(@share.batches, start, @row_ends.all(), edit @rim)
  batches = @share.batches[start..]
  @share.kept += batches.sum(batch => batch.kept.count_ones())
  patch = Patch { start, end: start + batches.size, bounds: Bounds.of(batches) }
  @share.patches.push(patch)
}

// Keeps the points that have enough neighbors right beside them. It returns how many of the others
// have none there, as specks do.
inline fn Patcher.add_batches(edit self, raised: Columns, size: Size, meanwhile: fn(Int)) -> Int {
  spec start = old @share.batches.size
  proved require size <= stripe_size and raised.has_readings(size)
  claim @sieve == old @sieve and @rim == old @rim
  claim @share == Share { ..old @share, batches: @share.batches }
  claim (old @share.batches).is_prefix_of(@share.batches)
  claim is_laid_out(@share.batches[start..], raised.points(size))
  claim every batch in @share.batches[start..] { batch.is_sound() }
  claim keeps_no_speck(@share.batches[start..], raised.points(size), @sieve)
  claim @row_ends.size <= stripe_size
  claim every at in @row_ends.all() { is_kept(@share.batches[start..], at) }
  claim every at in @lacking.all() { is_filled(@share.batches[start..], at) }

  (@row_ends.size, @lacking.size) = (0, 0)
  (reach, neighbors, gaps) = (@sieve.reach, @sieve.neighbors, max(@sieve.neighbors, 1))
  var lonely_count = 0
  for index in 0..(size + lanes - 1) / lanes {
    invariant @share.batches.size == start + index and @share.batches[..start] == old @share.batches

    at = index * lanes
    meanwhile(at)
    counts = raised.neighbors_beside(first + at, reach, gaps)
    filled = first_lanes(size - at)
    kept = masks.bitmask_x32(k => counts[k] >= neighbors) & filled
    lonely = masks.bitmask_x32(k => counts[k] == 0)
    batch = raised.batch_at(first + at, kept)
    prove batch.has_from(raised.points(size), at)
    prove every k in 0..lanes {
      if has_bit32(kept, k) { has_company(batch.at(k), raised.points(size), @sieve) }
    } by {
      beside_is_part(raised, size, first + at + k, min(gaps, lanes), reach)
    }

    @row_ends.add(index, masks.bitmask_x32(k => counts[k] <= gaps) & kept)
    @lacking.add(index, filled & ~kept & ~lonely)
    lonely_count += (filled & ~kept & lonely).count_ones()
    @share.batches.push(batch)
  }

  lonely_count
}

// Searches the whole of a patch for the neighbors of the points at some positions.
inline fn search_patch(edit batches: [Batch], lacking: [u16], sieve: Sieve, edit kept: Positions) {
  spec raised = points_in(old batches, :filled)
  proved require keeps_no_speck(batches, raised, sieve)
  proved require kept.size <= stripe_size and lacking.size <= most_searches
  proved require every batch in batches { batch.is_sound() }
  proved require every at in kept.all() { is_kept(batches, at) }
  proved require every at in lacking { is_filled(batches, at) }
  claim has_same_points(batches, old batches) and every batch in batches { batch.is_sound() }
  claim every at in kept.all() { is_kept(batches, at) }
  claim keeps_no_speck(batches, raised, sieve)

  for at in lacking {
    proof same_points(batches, old batches)

    // The point finds itself too.
    if count_near(batches[at / lanes].at(at % lanes), sieve.reach, batches) > sieve.neighbors {
      batches[at / lanes].keep(at % lanes)
      kept.push(at)
    }
  }
}

inline fn list_doubts(batches: [Batch], start: Size, edit doubts: List<Doubt>) {
  require start <= batches.size
  claim if old doubts == doubts_of(batches[..start]) { doubts == doubts_of(batches) }

  for b in start..batches.size { batches[b].list_doubts(b, edit doubts) }
}

// The positions are in the patch that begins with batch `start`.
inline fn add_to_rim(batches: [Batch], start: Size, row_ends: [u16], edit rim: List<Corner>) {
  require start <= batches.size
  proved require every at in row_ends { is_kept(batches[start..], at) }
  proved require every corner in rim { has_corner(batches[..start], corner) }
  claim every corner in rim { has_corner(batches, corner) }

  for at in row_ends { rim.push(batches[start + at / lanes].corner(at % lanes)) }
}

spec fn is_kept(batches: [Batch], at: u16) -> Bool {
  at / lanes < batches.size and has_bit32(batches[at / lanes].kept, at % lanes)
}

spec fn is_filled(batches: [Batch], at: u16) -> Bool {
  at / lanes < batches.size and batches[at / lanes].zs[at % lanes] > 0
}

const position_room = stripe_size + most_searches

// Positions in a stripe. Adding a mask's worth takes no branch, and one would often be guessed
// wrong.
type Positions { items: [u16; position_room] = [0; position_room], size: Int = 0 }
  where 0 <= size <= position_room

// Adds the selected lanes of the stripe's batch number `batch`.
inline fn Positions.add(edit self, batch: Int, selected: u32) {
  proved require @size <= stripe_size and 0 <= batch < stripe_size / lanes
  claim old @size <= @size <= old @size + lanes and @all()[..old @size] == (old self).all()
  claim every i in old @size..@size {
    @all()[i] / lanes == batch and has_bit32(selected, @all()[i] % lanes)
  }

  @size = append_lanes(lane_numbers(batch * lanes), selected, edit @items, @size)
}

inline fn Positions.push(edit self, position: u16) {
  proved require @size < position_room
  claim @all() == (old self).all() + [position]

  @items[@size] = position
  @size += 1
}

inline fn Positions.all(self) -> [u16] { @items[..@size] }
