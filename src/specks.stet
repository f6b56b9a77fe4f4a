// Removes the countertop, and isolated points such as dust and stray reflections. The order of a
// scan's points changes only how long that takes.

import ./bands { keep_all_but_specks }
import ./batches { is_settled, kept_by_test, points_in }
import ./cloud { Cloud }
import ./counter { Counter, Distance, Sieve, has_company, raised_in, sifted }
import ./doubts { are_counts_in, are_totals, counted_next, doubt_count, has_few_doubts, is_pending }
import ./doubts { listed_is_pending, neighbors_in, settle_doubts, totals_are_verdicts }
import ./outline { has_parts, is_outline_of, is_outline_part, outline_in, part_added }
import ./outline { parts_make_outline }
import ./points { Point, lanes }
import ./polygon { Corner }
import ./scratch
import ./shares { Share, are_dealt, batches_are_shares, in_scan_order, raised_of, same_raised }
import ./sighting { Sighting }
import ./stripes { read_shares }
import ./tilt { Tilt, leveled_scan }

// Returns a cloud that keeps just the points that pass the sieve.
pub fn retained(scan: [Point], sieve: Sieve) -> Cloud {
  claim result.kept() == sifted(scan, sieve)

  var no_sighting: Sighting? = none
  sift(scan, Tilt {}, sieve, edit no_sighting)
}

// Whether the points are more than specks.
pub fn is_solid(points: [Point], counter: Counter) -> Bool {
  sieve = Sieve { deepest: 32_767, reach: counter.speck_reach, neighbors: counter.speck_neighbors }
  points.size > sieve.neighbors and retained(points, sieve).size() > 0
}

// It levels the scan first. It also notes the countertop along the view's sides, if it's given a
// sighting to add to.
pub fn sift(scan: [Point], tilt: Tilt, sieve: Sieve, edit sighting: Sighting?) -> Cloud {
  spec leveled = leveled_scan(scan, tilt)
  claim result.kept() == sifted(leveled, sieve)
  claim sighting?.counter == (old sighting)?.counter

  var shares = read_shares(scan, tilt, sieve, edit sighting)
  spec (raised, as_read) = (raised_in(leveled, sieve), shares)
  if not has_few_doubts(shares) {
    keep_all_but_specks(edit shares, sieve)
    proof same_raised(shares, as_read)
  }

  prove every share in shares { is_pending(share, raised, sieve) } by {
    if not share.has_unlisted and share.lists_doubts() { listed_is_pending(share, raised, sieve) }
  }

  var found = survey(shares, sieve.reach)
  proof totals_are_verdicts(found.neighbors, shares, sieve)
  settle_doubts(edit shares, found.neighbors, sieve, edit found.outline)
  proof settled_is_sifted(shares, sieve)
  Cloud(shares, take found.outline)
}

// Counts the doubts' neighbors, and finds the outline of the points that are kept so far. Handing
// work to the other cores takes about as long as either job, so they go together.
fn survey(shares: [Share], reach: Distance) -> Findings {
  proved require are_dealt(shares)
  proved require every share in shares {
    every doubt in share.doubts { doubt.point.z > 0 }
  }

  proved require every share in shares { share.has_inner() }
  claim are_totals(result.neighbors, shares, shares.size, reach)
  claim is_outline_of(result.outline, shares)

  doubts = doubt_count(shares)
  var findings = shares.map(_ => Findings {
    neighbors: scratch.with_room(doubts + lanes),
    outline: scratch.with_room(8 * lanes),
  })

  findings.parallel_each((number, edit found) => {
    invariant every done in 0..number {
      are_counts_in(findings[done].neighbors, shares, done, reach)
    }

    invariant every done in 0..number { is_outline_part(findings[done].outline, shares, done) }
    invariant every later in number..shares.size {
      findings[later].neighbors.is_empty() and findings[later].outline.is_empty()
    }

    neighbors = neighbors_in(shares, number, reach, found.neighbors.take())
    found = Findings { neighbors, outline: outline_in(shares, number, found.outline.take()) }
  })

  proof counted_next(shares, findings[0].neighbors, 0, reach)
  var total = Findings {
    neighbors: findings[0].neighbors.take(),
    outline: findings[0].outline.take(),
  }

  for number in 1..shares.size {
    invariant are_totals(total.neighbors, shares, number, reach)

    proof counted_next(shares, findings[number].neighbors, number, reach)
    add_counts(edit total.neighbors, findings[number].neighbors)
    proof part_added(total.outline, findings[number].outline, shares, number)
    total.outline.extend(findings[number].outline)
  }

  proof parts_make_outline(total.outline, shares)
  total
}

inline fn add_counts(edit totals: [u16], counts: [u16]) {
  require totals.size == counts.size
  proved require every j in 0..totals.size { totals[j] + counts[j] <= u16.max_value() }
  claim every j in 0..totals.size { totals[j] == (old totals)[j] + counts[j] }

  for j, count in counts { totals[j] += count }
}

proof fn settled_is_sifted(shares: [Share], sieve: Sieve) {
  spec raised = raised_of(shares)

  require every share in shares { is_settled(share.batches, raised, sieve) }

  claim points_in(in_scan_order(shares), :kept)
    == raised.filter(point => has_company(point, raised, sieve))

  batches_are_shares(shares)
  kept_by_test(in_scan_order(shares), point => has_company(point, raised_of(shares), sieve))
}

// What one core finds in its share. The lists come from the thread that will free them, or each
// would leave a block behind in another thread's heap.
data Findings { neighbors: List<u16>, outline: List<Corner> }
