// Reads a scan a stripe at a time, and removes the countertop.
//
// A sensor sends its points row by row, so nearly all of them have enough neighbors right beside
// them in the list, or at least in their own stripe. Those are kept at once, while the stripe is
// still in the cache. The rest are left in doubt, for a later step to settle.

import masks
import cpu/simd512
import ./cloud { Batch, Bounds, Doubt, Patch, Share }
import ./columns { Columns, Nearby, first }
import ./counter { Distance }
import ./points { Point, first_lanes, lanes }
import ./polygon { Corner, Polygon }

// The most points in a stripe. That's several rows of a scan, and fits in the fastest cache.
pub const stripe_size = 2048

// A point is kept if its depth is from 1 to `deepest`, and it has `neighbors` other such points
// within `reach` millimeters on all three axes. A depth of 0 or less means no reading.
pub data Sieve { deepest: Distance, reach: Distance, neighbors: u8 }

// The cores that one scan can keep busy. More would spend the time on handing out the work.
const most_shares = 4

pub fn read_shares(scan: [Point], sieve: Sieve) -> List<Share> {
  share_count = if scan.size <= 2 * stripe_size { 1 } else { most_shares }

  // The thread that will free a share allocates it too. It then gets the same memory for each scan,
  // and that's still in the cache of the core that fills it.
  var shares = List.filled_by(share_count, _ => share_with_room(scan.size.ceil_div(share_count)))
  shares.parallel_each((number, edit share) => {
    share = read_share(scan, sieve, number, share_count, replace(edit share, Share {}))
  })

  shares
}

// There's room for a parcel that covers half of the view, and the lists grow if it covers more.
fn share_with_room(points: Size) -> Share {
  var share = Share {}
  stripes = points / stripe_size + 1
  share.patches.reserve(stripes + 1)
  share.batches.reserve(1 << (points / 2 / lanes + stripes).bit_width())
  share.doubts.reserve(16 * stripes)
  share
}

// Reads the stripes of share `number`, out of `share_count`.
simd fn read_share(
  scan: [Point],
  sieve: Sieve,
  number: Size,
  share_count: Size,
  take share: Share,
) -> Share {
  require number < share_count

  simd512.enable()
  var raised = Columns(min(scan.size, stripe_size)), rim = List<Corner>()
  rim.reserve(8 * lanes)
  width = even_stripe(scan.size, share_count)
  stride = share_count * width
  for start in number * width..scan.size by stride {
    (stripe, next) =
      (scan[start..].first_items(width), scan[min(start + stride, scan.size)..].first_items(width))
    size = copy_raised(stripe, next, sieve.deepest, edit raised)
    add_patch(edit share, raised, size, sieve, edit rim, next)
  }

  share.inner = Polygon.of(rim)
  share
}

// Shrinks the stripes a little, so that each share gets as many.
fn even_stripe(points: Size, share_count: Size) -> Size {
  require share_count > 0

  stripes = max(points.ceil_div(stripe_size), 1).round_up(share_count)
  max(points.ceil_div(stripes), 1).round_up(lanes)
}

// How far ahead of the point that's being read the scan is fetched into the cache.
const lookahead = 512

// Asks for the three cache lines that hold the points from `at`.
inline fn prefetch(points: [Point], at: Int) {
  for line in 0..3 { points.prefetch(at + 11 * line) }
}

// Copies a stripe's raised points, and returns how many there are.
inline fn copy_raised(
  stripe: [Point],
  next: [Point],
  deepest: Distance,
  edit raised: Columns,
) -> Size {
  var end = first, at = 0
  while at + lanes <= stripe.size {
    ahead = at + lookahead
    if ahead < stripe.size { prefetch(stripe, ahead) } else { prefetch(next, ahead - stripe.size) }
    end = append_raised(stripe[at..at + lanes], deepest, edit raised, end)
    at += lanes
  }

  if at < stripe.size {
    var last = [Point { x: 0, y: 0, z: 0 }; lanes]
    last[..stripe.size - at].copy_from(stripe[at..])
    end = append_raised(last, deepest, edit raised, end)
  }

  raised.end_at(end)
  end - first
}

inline fn append_raised(points: [Point], deepest: Distance, edit raised: Columns, end: Int) -> Int {
  require points.size == lanes

  // A depth of 0 or less wraps to more than any Distance.
  selected = masks.bitmask_x32(k => u16.wrap(points[k].z) -% 1 < u16(deepest))
  if selected == 0 { return end }
  raised.append(end, selected, k => points[k])
}

// It adds a sample of the points that look like the ends of rows to `rim`.
inline fn add_patch(
  edit share: Share,
  raised: Columns,
  size: Size,
  sieve: Sieve,
  edit rim: List<Corner>,
  next: [Point],
) {
  start = share.batches.size
  var lonely = 0
  for at in 0..size by lanes {
    // The memory would be idle during this loop, so it fetches more of the next stripe.
    for row in 0..2 { prefetch(next, lookahead + 2 * at + row * lanes) }
    counts = raised.neighbors_beside(first + at, sieve.reach, sieve.neighbors)
    filled = first_lanes(size - at)
    lonely += (masks.bitmask_x32(k => counts[k] == 0) & filled).count_ones()
    kept = masks.bitmask_x32(k => counts[k] >= sieve.neighbors) & filled
    share.batches.push(raised.batch_at(first + at, kept))
    share.batches[share.batches.size - 1].sample(
      masks.bitmask_x32(k => counts[k] == sieve.neighbors) & filled,
      edit rim,
    )
  }

  // If most points have no neighbor beside them, the scan isn't in rows, and searching a stripe for
  // each would take longer than sorting them.
  if lonely <= size / 2 + lanes { search_patch(edit share, start, size, sieve, edit rim) }

  batches = share.batches[start..]
  share.filled += size
  for batch in batches { share.kept += batch.kept.count_ones() }
  share.patches.push(Patch { start, end: start + batches.size, bounds: Bounds.of(batches) })
}

// Searches the whole of the newest patch for the neighbors of each point that isn't kept yet.
inline fn search_patch(
  edit share: Share,
  start: Size,
  size: Size,
  sieve: Sieve,
  edit rim: List<Corner>,
) {
  edit batches = share.batches[start..]
  for home in 0..batches.size {
    var doubtful = first_lanes(size - home * lanes) & ~batches[home].kept
    while doubtful != 0 {
      lane = doubtful.trailing_zeros()
      point = batches[home].at(lane)
      nearby = Nearby(point, sieve.reach)

      // The point finds itself too.
      var count = 0
      for batch in batches {
        count += masks.bitmask_x32(k => nearby.has(batch.at(k))).count_ones()
      }

      if count > sieve.neighbors {
        batches[home].kept |= u32(1) << lane
        rim.push(batches[home].corner(lane))
      } else {
        share.doubts.push(Doubt {
          point,
          lane: u8(lane),
          batch: start + home,
          patch: share.patches.size,
        })
      }

      doubtful &= doubtful - 1
    }
  }
}
