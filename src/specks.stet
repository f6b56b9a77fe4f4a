// Removes the countertop, and isolated points such as dust and stray reflections. The order of a
// scan's points changes only how long that takes.

import ./bands { keep_all_but_specks }
import ./cloud { Cloud }
import ./counter { Sieve }
import ./doubts { has_few_doubts, neighbors_in, settle_doubts }
import ./outline { outline_in }
import ./points { Point, lanes }
import ./polygon { Corner }
import ./scratch
import ./stripes { read_shares }

// Returns a cloud that keeps just the points that pass the sieve.
pub fn retained(scan: [Point], sieve: Sieve) -> Cloud {
  var shares = read_shares(scan, sieve)
  if not has_few_doubts(shares) { keep_all_but_specks(edit shares, sieve) }

  // Handing work to the other cores takes about as long as either of these jobs, so they go
  // together.
  doubts = shares.sum(share => share.doubts.size)
  var findings = shares.map(_ => Findings {
    neighbors: scratch.with_room(doubts + lanes),
    outline: scratch.with_room(8 * lanes),
  })

  findings.parallel_each((number, edit found) => {
    neighbors = neighbors_in(shares, number, sieve.reach, found.neighbors.take())
    found = Findings { neighbors, outline: outline_in(shares, number, found.outline.take()) }
  })

  var total = findings.pop() else panic("there's a share")
  for found in findings {
    for i, count in found.neighbors { total.neighbors[i] += count }
    total.outline.extend(found.outline)
  }

  var cloud = Cloud { shares, outline: take total.outline }
  settle_doubts(edit cloud, total.neighbors, sieve.neighbors)
  cloud
}

// What one core finds in its share. The lists come from the thread that will free them, or each
// would leave a block behind in another thread's heap.
data Findings { neighbors: List<u16>, outline: List<Corner> }
