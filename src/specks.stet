// Removes the countertop, and isolated points such as dust and stray reflections. The order of a
// scan's points changes only how long that takes.

import parallel
import cpu/filters
import cpu/simd512
import ./cloud { Bounds, Cloud, Share }
import ./columns { Columns, first }
import ./doubts { has_few_doubts, neighbors_in, settle_doubts }
import ./grid { Speck, specks_among }
import ./outline { outline_in }
import ./points { Point, lanes }
import ./polygon { Corner, Polygon }
import ./stripes { Sieve, read_shares }

// Returns a cloud that keeps just the points that pass the sieve.
pub fn retained(scan: [Point], sieve: Sieve) -> Cloud {
  var shares = read_shares(scan, sieve)
  if not has_few_doubts(shares) {
    specks = sorted_specks(shares, sieve)
    shares.parallel_each((_, edit share) => keep_all_but(edit share, specks))
  }

  // Handing work to the other cores takes about as long as either of these jobs, so they go
  // together.
  findings = parallel.filled_by(shares.size, number => {
    (neighbors_in(shares, number, sieve.reach), outline_in(shares, number))
  })

  var cloud = Cloud { shares, outline: [] }, counts = List.filled(findings[0].0.size, u16(0))
  cloud.outline.reserve(findings.sum(found => found.1.size) + lanes)
  for (neighbors, outline) in findings {
    for i, count in neighbors { counts[i] += count }
    cloud.outline.extend(outline)
  }

  settle_doubts(edit cloud, counts, sieve.neighbors)
  cloud
}

// Finds the specks with a grid. A speck's tag is the low 16 bits of its lane's position in its
// share.
simd fn sorted_specks(shares: [Share], sieve: Sieve) -> List<Speck> {
  simd512.enable()
  size = shares.sum(share => share.filled)
  var points = Columns(size), tags = List.filled(size + lanes, u16(0)), end = first
  for share in shares {
    for index, batch in share.batches {
      var positions = [u16(0); lanes]
      for k in 0..lanes { positions[k] = u16.wrap(index * lanes) +% u16(k) }
      _ = filters.append_selected_u16(positions, batch.filled(), edit tags, end - first)
      end = points.append(end, batch.filled(), k => batch.at(k))
    }
  }

  specks_among(points, tags[..size], sieve.reach, sieve.neighbors)
}

// A tag may lead to another point that's equal to the speck, but then that's a speck too.
simd fn keep_all_but(edit share: Share, specks: [Speck]) {
  simd512.enable()
  share.doubts = []
  for edit batch in share.batches { batch.kept = batch.filled() }
  for speck in specks {
    lane = Int(speck.tag) % lanes
    for index in Int(speck.tag) / lanes..share.batches.size by 65_536 / lanes {
      if share.batches[index].at(lane) == speck.point {
        share.batches[index].kept &= ~(u32(1) << lane)
      }
    }
  }

  share.kept = share.batches.sum(batch => batch.kept.count_ones())
  for edit patch in share.patches {
    patch.bounds = Bounds.of(share.batches[patch.start..patch.end])
  }

  var sample = List<Corner>()
  sample.reserve(2 * share.batches.size)
  for batch in share.batches { batch.sample(batch.kept, edit sample) }
  share.inner = Polygon.of(sample)
}
