// Settles the few points that didn't find enough neighbors in their own stripe. Most are specks,
// but one at the side of a stripe may have neighbors in the next.
//
// Each core counts their neighbors in its own share, and skips the patches that are out of reach.

import cpu/simd512
import ./batches { Batch, Bounds, Doubt, bounds_hold_points, doubts_are_left_out, is_settled }
import ./batches { keeps_no_speck, kept_by_test, kept_count_is_size, kept_or_left_out }
import ./batches { laid_out_points, points_in }
import ./columns { Nearby, count_kept_near }
import ./counter { Distance, Sieve, has_company, is_neighbor, neighbor_count }
import ./outline { corners_stay_kept, has_grown_from, is_outline_of, keeps_more, outline_grew }
import ./points { Point, lanes, lowest_lane }
import ./polygon { Corner }
import ./shares { Share, are_dealt, by_share, have_points_of, most_shares, neighbors_by_share }
import ./shares { next_turn, raised_of }

part proofs/doubts

// This is more than any point needs, and the counts from all the shares add up to a u16.
pub const plenty = 256

// Whether every doubt is listed, and there are few enough that comparing each pair of them takes
// less time than sorting the whole cloud would.
pub fn has_few_doubts(shares: [Share]) -> Bool {
  proved require are_dealt(shares)
  claim if result {
    every share in shares { not share.has_unlisted }
  }

  if shares.any(share => share.has_unlisted) { return false }
  doubts = doubt_count(shares)
  prove every share in shares { share.kept <= 1 << 53 } by { kept_count_is_size(share.batches) }
  proof sum_bounds(shares, share => share.kept, 0, 1 << 53)
  doubts <= (128 * (doubts + shares.sum(share => share.kept))).isqrt()
}

// The points of one share's doubts after another.
pub spec fn doubt_points(shares: [Share]) -> [Point] {
  shares.flat_map(share => share.doubts.map(doubt => doubt.point))
}

pub fn doubt_count(shares: [Share]) -> Size {
  require shares.size <= most_shares
  claim result == doubt_points(shares).size and result <= 1 << 50

  var count = 0
  for share in shares { count += share.doubts.size }

  count
}

fn doubts_in(shares: [Share]) -> List<Batch> {
  proved require shares.size <= most_shares and every point in doubt_points(shares) { point.z > 0 }
  claim are_kept_in(doubt_points(shares), result)

  var batches = List.filled(doubt_count(shares).ceil_div(lanes), Batch {}), index = 0
  for number, share in shares {
    invariant index == doubt_points(shares[..number]).size
      and has_first(batches, doubt_points(shares), index)

    proof doubts_next(shares, number)
    for done, doubt in share.doubts {
      invariant index == doubt_points(shares[..number]).size + done
        and has_first(batches, doubt_points(shares), index)

      batches[index / lanes].put(index % lanes, doubt.point)
      index += 1
    }
  }

  batches
}

// Counts each doubt's neighbors among one share's kept points. For the doubts that came from that
// share, it also counts their neighbors among all the doubts. A count stops at `plenty`.
pub simd fn neighbors_in(
  shares: [Share],
  number: Size,
  reach: Distance,
  take counts: List<u16>,
) -> List<u16> {
  require number < shares.size <= most_shares
  proved require counts.is_empty() and shares[number].is_sound()
  proved require every point in doubt_points(shares) { point.z > 0 }
  claim are_counts_in(result, shares, number, reach)

  simd512.enable()
  (share, doubts) = (shares[number], doubts_in(shares))
  spec points = doubt_points(shares)
  counts.grow_to(doubts.size * lanes, 0)
  start = doubt_count(shares[..number])
  proof doubts_next(shares, number)
  proof kept_in_order(points, doubts)
  for index, doubt in share.doubts {
    invariant every j in 0..points.size {
      counts[j]
        == if start <= j < start + index {
          min(neighbor_count(points[j], points, reach), plenty)
        } else {
          0
        }
    }

    counts[start + index] = u16(min(count_kept_near(doubt.point, reach, doubts), plenty))
  }

  for turn, patch in share.patches {
    invariant every j in 0..points.size {
      counts[j] == min(
        own_count(shares, number, j, reach)
          + neighbor_count(points[j], points_in(share.batches[..share.end_of(turn)], :kept), reach),
        plenty,
      )
    }

    proof next_turn(share, turn, :kept)
    add_neighbors(
      edit counts,
      doubts,
      share.batches_in(patch),
      patch.bounds,
      reach,
      proof_only(points),
    )
  }

  counts.truncate(doubt_count(shares))
  counts
}

// Adds each doubt's neighbors among a patch's kept points to its count.
inline fn add_neighbors(
  edit counts: [u16],
  doubts: [Batch],
  patch: [Batch],
  bounds: Bounds,
  reach: Distance,
  points: ProofOnly<List<Point>>,
) {
  require counts.size == doubts.size * lanes
  proved require are_kept_in(points, doubts) and every j in 0..points.size { counts[j] <= plenty }
  proved require bounds.are_of(patch) and every batch in patch { batch.is_sound() }
  claim every j in 0..points.size {
    counts[j]
      == min((old counts)[j] + neighbor_count(points[j], points_in(patch, :kept), reach), plenty)
  }

  proof out_of_reach(patch, bounds, reach)
  if bounds.is_empty() { return }
  around = Nearby.around(bounds, reach)
  for index, batch in doubts {
    invariant every j in 0..points.size {
      counts[j]
        == if j < index * lanes {
          min((old counts)[j] + neighbor_count(points[j], points_in(patch, :kept), reach), plenty)
        } else {
          (old counts)[j]
        }
    }

    var close = batch.select(point => around.has(point))

    while close != 0 {
      invariant every j in 0..points.size {
        counts[j]
          == if j < (index + 1) * lanes and not has_bit32(close, j - index * lanes) {
            min((old counts)[j] + neighbor_count(points[j], points_in(patch, :kept), reach), plenty)
          } else {
            (old counts)[j]
          }
      }

      proof lowest_lane(close)
      lane = close.trailing_zeros()
      found = count_kept_near(batch.at(lane), reach, patch)
      edit count = counts[index * lanes + lane]
      count = u16(min(count + found, plenty))
      close &= close - 1
    }
  }
}

// What `neighbors_in` gives for a share.
pub spec fn are_counts_in(counts: [u16], shares: [Share], number: Int, reach: Int) -> Bool {
  points = doubt_points(shares)
  0 <= number < shares.size and counts.size == points.size and every j in 0..points.size {
    counts[j] == min(
      own_count(shares, number, j, reach)
        + neighbor_count(points[j], points_in(shares[number].batches, :kept), reach),
      plenty,
    )
  }
}

spec fn own_count(shares: [Share], number: Int, j: Int, reach: Int) -> Int {
  require 0 <= number < shares.size, 0 <= j < doubt_points(shares).size

  is_own = doubt_points(shares[..number]).size <= j < doubt_points(shares[..number + 1]).size
  if is_own {
    neighbor_count(doubt_points(shares)[j], doubt_points(shares), reach)
  } else {
    0
  }
}

// Keeps the doubts that have enough neighbors, given the sum of the shares' counts, and adds them
// to the outline.
pub fn settle_doubts(
  edit shares: [Share],
  counts: [u16],
  sieve: Sieve,
  edit outline: List<Corner>,
) {
  spec raised = raised_of(old shares)
  proved require every share in shares { is_pending(share, raised, sieve) }
  proved require are_verdicts(counts, doubt_points(shares), raised, sieve)
  proved require is_outline_of(outline, shares)
  claim have_points_of(shares, old shares) and is_outline_of(outline, shares)
  claim every share in shares {
    share.is_sound() and is_settled(share.batches, raised, sieve)
  }

  all: ProofOnly<List<Point>> = proof_only(raised_of(shares))
  var start = 0
  for number in 0..shares.size {
    invariant have_points_of(shares, old shares)
      and start == doubt_points((old shares)[..number]).size

    // A point that's kept late joins the outline, so that still covers every kept point.
    invariant is_outline_of(outline, shares)

    proof doubts_next(old shares, number)
    end = start + shares[number].doubts.size
    spec (shorter, before) = (outline, shares)
    settle_share(edit shares[number], counts[start..end], sieve, edit outline, all)
    proof outline_grew(outline, shorter, shares, before, number)
    start = end
  }
}

inline fn settle_share(
  edit share: Share,
  counts: [u16],
  sieve: Sieve,
  edit outline: List<Corner>,
  raised: ProofOnly<List<Point>>,
) {
  proved require is_pending(share, raised, sieve)
  proved require are_verdicts(counts, share.doubts.map(doubt => doubt.point), raised, sieve)
  claim share.has_points_of(old share)
    and share.is_sound()
    and is_settled(share.batches, raised, sieve)
  claim keeps_more(share.batches, old share.batches, outline)
  claim has_grown_from(outline, old outline, share.batches)

  doubts = share.doubts.take()
  for index, doubt in doubts {
    invariant share.has_points_of(old share)
      and share.is_sound()
      and keeps_no_speck(share.batches, raised, sieve)
    invariant are_awaited(share.batches, doubts[index..], raised, sieve)

    // The point finds itself too.
    if counts[index] > sieve.neighbors {
      spec before = share.batches
      share.keep(doubt)
      outline.push(Corner { x: doubt.point.x, y: doubt.point.y })
      proof corners_stay_kept(share.batches, before, outline)
    }
  }
}

// The share keeps no speck, and has a doubt for each other point that it doesn't keep yet.
pub spec fn is_pending(share: Share, raised: [Point], sieve: Sieve) -> Bool {
  share.is_sound()
    and keeps_no_speck(share.batches, raised, sieve)
    and (every doubt in share.doubts { doubt.is_in(share.batches) })
    and are_awaited(share.batches, share.doubts, raised, sieve)
}

// Each count is high enough just if its point isn't a speck.
pub spec fn are_verdicts(counts: [u16], points: [Point], raised: [Point], sieve: Sieve) -> Bool {
  counts.size == points.size and every j in 0..points.size {
    (counts[j] > sieve.neighbors) == has_company(points[j], raised, sieve)
  }
}
