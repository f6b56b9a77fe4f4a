part of doubts

pub proof fn doubts_next(shares: [Share], number: Int) {
  spec start = doubt_points(shares[..number]).size

  require 0 <= number < shares.size

  claim doubt_points(shares[..number + 1]).size == start + shares[number].doubts.size
  claim start + shares[number].doubts.size <= doubt_points(shares).size
  claim doubt_points(shares)[start..start + shares[number].doubts.size]
    == shares[number].doubts.map(doubt => doubt.point)
}

// There are batches for all the points, and the first few are in them and kept.
spec fn has_first(batches: [Batch], points: [Point], size: Int) -> Bool {
  0 <= size <= points.size
    and batches.size == (points.size + lanes - 1) / lanes
    and every b in 0..batches.size {
      every k in 0..lanes {
        if b * lanes + k < size {
          has_bit32(batches[b].kept, k) and batches[b].at(k) == points[b * lanes + k]
        } else {
          not has_bit32(batches[b].kept, k) and batches[b].zs[k] == 0
        }
      }
    }
}

spec fn are_kept_in(points: [Point], batches: [Batch]) -> Bool {
  has_first(batches, points, points.size) and every point in points { point.z > 0 }
}

proof fn kept_in_order(points: [Point], batches: [Batch]) {
  require are_kept_in(points, batches)
  claim points_in(batches, :kept) == points

  laid_out_points(batches, points)
  kept_by_test(batches, _ => true)
}

// A point that's too far from a patch's bounds has no neighbors in it.
proof fn out_of_reach(patch: [Batch], bounds: Bounds, reach: Distance) {
  require bounds.are_of(patch), every batch in patch { batch.is_sound() }
  claim every point: Point {
    if point.z > 0 and (bounds.is_empty() or not Nearby.around(bounds, reach).has(point)) {
      neighbor_count(point, points_in(patch, :kept), reach) == 0
    }
  } by {
    bounds_hold_points(patch, bounds)
  }
}

spec fn are_awaited(batches: [Batch], doubts: [Doubt], raised: [Point], sieve: Sieve) -> Bool {
  every b in 0..batches.size {
    every k in 0..lanes {
      if batches[b].zs[k] > 0
          and not has_bit32(batches[b].kept, k)
          and has_company(batches[b].at(k), raised, sieve) {
        any doubt in doubts { doubt.batch == b and doubt.lane == k }
      }
    }
  }
}

// A doubt's neighbors in the first few shares, as far as those shares count them.
pub spec fn counted(shares: [Share], end: Int, j: Int, reach: Int) -> Int {
  require 0 <= end <= shares.size, 0 <= j < doubt_points(shares).size

  points = doubt_points(shares)
  neighbor_count(points[j], by_share(shares[..end], :kept), reach)
    + if j < doubt_points(shares[..end]).size {
      neighbor_count(points[j], points, reach)
    } else {
      0
    }
}

pub spec fn are_totals(totals: [u16], shares: [Share], end: Int, reach: Int) -> Bool {
  0 <= end <= shares.size
    and totals.size == doubt_points(shares).size
    and every j in 0..totals.size {
      totals[j] <= end * plenty
        and min(totals[j], plenty) == min(counted(shares, end, j, reach), plenty)
    }
}

pub proof fn counted_next(shares: [Share], counts: [u16], number: Int, reach: Int) {
  require are_counts_in(counts, shares, number, reach)
  claim every j in 0..counts.size {
    counts[j]
        == min(counted(shares, number + 1, j, reach) - counted(shares, number, j, reach), plenty)
      and 0 <= counted(shares, number, j, reach)
      and (number > 0 or counted(shares, 0, j, reach) == 0)
  }
}

// Either every point that isn't kept is a doubt, or there are none left.
pub spec fn has_all_or_no_doubts(shares: [Share]) -> Bool {
  (every share in shares { share.lists_doubts() })
    or every share in shares { share.doubts.is_empty() }
}

pub proof fn totals_are_verdicts(totals: [u16], shares: [Share], sieve: Sieve) {
  require are_dealt(shares),
    has_all_or_no_doubts(shares),
    are_totals(totals, shares, shares.size, sieve.reach)
  claim are_verdicts(totals, doubt_points(shares), raised_of(shares), sieve)

  neighbors_by_share(shares, sieve.reach)
  if every share in shares { share.lists_doubts() } {
    points = doubt_points(shares)
    prove every j in 0..points.size {
      counted(shares, shares.size, j, sieve.reach)
        == neighbor_count(points[j], by_share(shares, :filled), sieve.reach)
    } by {
      kept_or_doubted(shares, shares.size, points[j], sieve.reach)
    }
  }
}

proof fn kept_or_doubted(shares: [Share], end: Int, point: Point, reach: Int) {
  require 0 <= end <= shares.size,
    every share in shares { share.is_sound() and share.lists_doubts() }
  claim neighbor_count(point, by_share(shares[..end], :filled), reach)
    == neighbor_count(point, by_share(shares[..end], :kept), reach)
      + neighbor_count(point, doubt_points(shares[..end]), reach)

  if end > 0 {
    kept_or_doubted(shares, end - 1, point, reach)
    doubts_are_left_out(shares[end - 1].batches)
    kept_or_left_out(shares[end - 1].batches, other => is_neighbor(point, other, reach))
  }
}

pub proof fn listed_is_pending(share: Share, raised: [Point], sieve: Sieve) {
  require share.is_sound(), share.lists_doubts(), keeps_no_speck(share.batches, raised, sieve)
  claim is_pending(share, raised, sieve)

  doubts_are_left_out(share.batches)
}
