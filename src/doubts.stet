// Settles the few points that didn't find enough neighbors in their own stripe. Most are specks,
// but one at the side of a stripe may have neighbors in the next.
//
// Each core counts their neighbors in its own share, and skips the patches that are out of reach.

import parallel
import cpu/simd512
import ./cloud { Batch, Share }
import ./columns { Nearby }
import ./counter { Distance }
import ./points { lanes }
import ./stripes { Sieve }

// Whether every doubt is listed, and there are few enough that comparing each pair of them takes
// less time than sorting the whole cloud would.
pub fn has_few_doubts(shares: [Share]) -> Bool {
  doubts = shares.sum(share => share.doubts.size)
  filled = shares.sum(share => share.filled)
  doubts == filled - shares.sum(share => share.kept) and doubts <= (128 * filled).isqrt()
}

pub fn keep_doubts_with_neighbors(edit shares: [Share], sieve: Sieve) {
  doubts = doubts_in(shares)
  if doubts.is_empty() { return }

  counts =
    parallel.filled_by(shares.size, number => count_in_share(shares, number, doubts, sieve.reach))
  var index = 0
  for edit share in shares {
    for doubt in share.doubts.take() {
      // The point finds itself too.
      if counts.sum(found => found[index]) > sieve.neighbors { share.keep(doubt) }
      index += 1
    }
  }
}

fn doubts_in(shares: [Share]) -> List<Batch> {
  size = shares.sum(share => share.doubts.size)
  var batches = List.filled(size.ceil_div(lanes), Batch {}), index = 0
  for share in shares {
    for doubt in share.doubts {
      batches[index / lanes].put(index % lanes, doubt.point)
      index += 1
    }
  }

  batches
}

// Counts each doubt's neighbors among one share's kept points. For the doubts that came from that
// share, it also counts their neighbors among all the doubts.
simd fn count_in_share(
  shares: [Share],
  number: Size,
  doubts: [Batch],
  reach: Distance,
) -> List<Int> {
  simd512.enable()
  share = shares[number]
  var counts = List.filled(doubts.size * lanes, 0)
  for patch in share.patches {
    if patch.bounds.is_empty() { continue }
    around = Nearby.around(patch.bounds, reach)
    for index, batch in doubts {
      var close = batch.select(point => around.has(point))
      while close != 0 {
        lane = close.trailing_zeros()
        counts[index * lanes + lane] += Nearby(batch.at(lane), reach)
          .count_kept(share.batches_in(patch))
        close &= close - 1
      }
    }
  }

  start = shares[..number].sum(earlier => earlier.doubts.size)
  for index, doubt in share.doubts {
    counts[start + index] += Nearby(doubt.point, reach).count_kept(doubts)
  }

  counts
}
