// Turns a stripe's raised points into a patch, and keeps those that plainly aren't specks.
//
// A sensor sends its points row by row, so nearly all of them have enough neighbors right beside
// them in the list, or at least in their own stripe. The rest are left in doubt.

import masks
import cpu/filters
import ./cloud { Bounds, Doubt, Patch, Share, stripe_size }
import ./columns { Columns, Nearby, first }
import ./counter { Sieve }
import ./points { first_lanes, lane_numbers, lanes }
import ./polygon { Corner, Polygon }

// Searching a stripe this many times takes about as long as sorting its points would.
const most_searches = 256

// Builds a share, a patch at a time.
pub type Patcher {
  share: Share,
  sieve: Sieve,
  // The kept points that look like the ends of rows.
  rim: List<Corner> = [],
  // In the newest stripe, the points with just enough neighbors beside them, as a row's end has.
  row_ends: Positions = Positions {},
  // Those with some but too few, which may well find more in the next row.
  lacking: Positions = Positions {},
  // Those with none, which are probably specks, and then those that the search didn't help.
  doubtful: Positions = Positions {},
}

pub inline fn Patcher.new(take share: Share, sieve: Sieve) -> Patcher {
  var patcher = Patcher { share, sieve }
  patcher.rim.reserve(8 * lanes)
  patcher
}

pub inline fn Patcher.finish(take self) -> Share {
  inner = Polygon.of(@rim)
  Share { ..take @share, inner }
}

// It calls `meanwhile` with the position of each batch that it starts on.
pub inline fn Patcher.add(edit self, raised: Columns, size: Size, meanwhile: fn(Int)) {
  start = @share.batches.size
  (@row_ends.size, @lacking.size, @doubtful.size) = (0, 0, 0)
  (reach, neighbors, gaps) = (@sieve.reach, @sieve.neighbors, max(@sieve.neighbors, 1))
  for at in 0..size by lanes {
    meanwhile(at)
    counts = raised.neighbors_beside(first + at, reach, gaps)
    filled = first_lanes(size - at)
    kept = masks.bitmask_x32(k => counts[k] >= neighbors) & filled
    lonely = masks.bitmask_x32(k => counts[k] == 0)
    @row_ends.add(at, masks.bitmask_x32(k => counts[k] <= gaps) & kept)
    @lacking.add(at, filled & ~kept & ~lonely)
    @doubtful.add(at, filled & ~kept & lonely)
    @share.batches.push(raised.batch_at(first + at, kept))
  }

  // If most points have no neighbor beside them, the scan isn't in rows. Then, or if there's a lot
  // to search for, it's quicker to sort them all later.
  if @doubtful.size <= size / 2 + lanes and @lacking.size <= most_searches {
    @search_for_lacking(start)
    @list_doubts(start)
  }

  batches = @share.batches[start..]
  for at in @row_ends.all() { @rim.push(batches[at / lanes].corner(at % lanes)) }
  for batch in batches { @share.kept += batch.kept.count_ones() }
  @share.filled += size
  @share.patches.push(Patch { start, end: start + batches.size, bounds: Bounds.of(batches) })
}

// Searches the whole of the patch that begins with batch `start`.
inline fn Patcher.search_for_lacking(edit self, start: Size) {
  edit batches = @share.batches[start..]
  for at in @lacking.all() {
    nearby = Nearby(batches[at / lanes].at(at % lanes), @sieve.reach)
    var count = 0
    for batch in batches {
      count += masks.bitmask_x32(k => nearby.has(batch.at(k))).count_ones()
    }

    // The point finds itself too.
    if count > @sieve.neighbors {
      batches[at / lanes].kept |= u32(1) << (at % lanes)
      @row_ends.push(at)
    } else {
      @doubtful.push(at)
    }
  }
}

inline fn Patcher.list_doubts(edit self, start: Size) {
  for at in @doubtful.all() {
    (batch, lane) = (start + at / lanes, u8(at % lanes))
    point = @share.batches[batch].at(lane)
    @share.doubts.push(Doubt { point, lane, batch, patch: @share.patches.size })
  }
}

// Positions in a stripe. Adding a mask's worth takes no branch, and one would often be guessed
// wrong.
type Positions { items: [u16; stripe_size + lanes] = [0; stripe_size + lanes], size: Int = 0 }

inline fn Positions.add(edit self, start: Int, selected: u32) {
  @size = filters.append_selected_u16(lane_numbers(start), selected, edit @items, @size)
}

inline fn Positions.push(edit self, position: u16) {
  @items[@size] = position
  @size += 1
}

inline fn Positions.all(self) -> [u16] { @items[..@size] }
