// Settles the few points that didn't find enough neighbors in their own stripe. Most are specks,
// but one at the side of a stripe may have neighbors in the next.
//
// Each core counts their neighbors in its own share, and skips the patches that are out of reach.

import cpu/simd512
import ./batches { Batch }
import ./cloud { Cloud }
import ./columns { Nearby, count_kept_near }
import ./counter { Distance }
import ./points { lanes }
import ./polygon { Corner }
import ./shares { Share }

// This is more than any point needs, and the counts from all the shares add up to a u16.
const plenty = 256

// Whether every doubt is listed, and there are few enough that comparing each pair of them takes
// less time than sorting the whole cloud would.
pub fn has_few_doubts(shares: [Share]) -> Bool {
  claim if result {
    every share in shares { not share.has_unlisted }
  }

  if shares.any(share => share.has_unlisted) { return false }
  doubts = shares.sum(share => share.doubts.size)
  doubts <= (128 * (doubts + shares.sum(share => share.kept))).isqrt()
}

// Keeps the doubts that have enough neighbors, given the sum of the shares' counts, and adds them
// to the outline.
pub fn settle_doubts(edit cloud: Cloud, counts: [u16], neighbors: u8) {
  var index = 0
  for edit share in cloud.shares {
    for doubt in share.doubts.take() {
      // The point finds itself too.
      if counts[index] > neighbors {
        share.keep(doubt)
        cloud.outline.push(Corner { x: doubt.point.x, y: doubt.point.y })
      }

      index += 1
    }
  }
}

fn doubts_in(shares: [Share]) -> List<Batch> {
  size = shares.sum(share => share.doubts.size)
  var batches = List.filled(size.ceil_div(lanes), Batch {}), index = 0
  for share in shares {
    for doubt in share.doubts {
      batches[index / lanes].put(index % lanes, doubt.point)
      index += 1
    }
  }

  batches
}

// Counts each doubt's neighbors among one share's kept points. For the doubts that came from that
// share, it also counts their neighbors among all the doubts. A count stops at `plenty`.
pub simd fn neighbors_in(
  shares: [Share],
  number: Size,
  reach: Distance,
  take counts: List<u16>,
) -> List<u16> {
  simd512.enable()
  (share, doubts) = (shares[number], doubts_in(shares))
  counts.grow_to(doubts.size * lanes, 0)
  start = shares[..number].sum(earlier => earlier.doubts.size)
  for index, doubt in share.doubts {
    counts[start + index] = u16(min(count_kept_near(doubt.point, reach, doubts), plenty))
  }

  for patch in share.patches {
    if patch.bounds.is_empty() { continue }
    around = Nearby.around(patch.bounds, reach)
    for index, batch in doubts {
      var close = batch.select(point => around.has(point))
      while close != 0 {
        lane = close.trailing_zeros()
        found = count_kept_near(batch.at(lane), reach, share.batches_in(patch))
        edit count = counts[index * lanes + lane]
        count = u16(min(count + found, plenty))
        close &= close - 1
      }
    }
  }

  counts
}
