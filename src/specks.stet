// Removes the countertop, and isolated points such as dust and stray reflections. The order of a
// scan's points changes only how long that takes.

import parallel
import ./bands { keep_all_but_specks }
import ./cloud { Cloud }
import ./counter { Sieve }
import ./doubts { has_few_doubts, neighbors_in, settle_doubts }
import ./outline { outline_in }
import ./points { Point, lanes }
import ./stripes { read_shares }

// Returns a cloud that keeps just the points that pass the sieve.
pub fn retained(scan: [Point], sieve: Sieve) -> Cloud {
  var shares = read_shares(scan, sieve)
  if not has_few_doubts(shares) { keep_all_but_specks(edit shares, sieve) }

  // Handing work to the other cores takes about as long as either of these jobs, so they go
  // together.
  findings = parallel.filled_by(shares.size, number => {
    (neighbors_in(shares, number, sieve.reach), outline_in(shares, number))
  })

  var cloud = Cloud { shares, outline: [] }, counts = List.filled(findings[0].0.size, u16(0))
  cloud.outline.reserve(findings.sum(found => found.1.size) + lanes)
  for (neighbors, outline) in findings {
    for i, count in neighbors { counts[i] += count }
    cloud.outline.extend(outline)
  }

  settle_doubts(edit cloud, counts, sieve.neighbors)
  cloud
}
