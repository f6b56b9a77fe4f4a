// Reads a scan a stripe at a time on several cores, levels it, and removes the countertop. This is
// the only pass over the whole scan, and it goes about as fast as the memory can deliver it.

import masks
import cpu/simd512
import ./batches { Batch, keeps_no_speck, points_in, points_in_join }
import ./columns { Columns, first }
import ./counter { Sieve, is_raised_for, raised_in }
import ./patches { Patcher }
import ./points { Point, lanes, picked_from_row }
import ./shares { Share, are_dealt, batches_have_turns, most_shares, raised_of, round, rounds }
import ./shares { stripe_size }
import ./scratch
import ./sighting { Sighting }
import ./tilt { Tilt, leveled_scan }

part proofs/stripes

type ShareCount = Int where 1 <= it <= most_shares

// If there's a sighting, what the scan shows along the view's sides is added to it.
pub fn read_shares(
  scan: [Point],
  tilt: Tilt,
  sieve: Sieve,
  edit sighting: Sighting?,
) -> List<Share> {
  spec leveled = leveled_scan(scan, tilt)
  spec raised = raised_in(leveled, sieve)
  claim are_dealt(result) and raised_of(result) == raised
  claim sighting?.counter == (old sighting)?.counter
  claim every share in result {
    share.is_ready() and keeps_no_speck(share.batches, raised, sieve)
  }

  // A small scan is done before the other cores could help.
  share_count = if scan.size <= 4 * stripe_size { 1 } else { most_shares }

  // The thread that will free a share allocates it too. It then gets the same memory for each scan,
  // and that's still in the cache of the core that fills it.
  var jobs = List.filled_by(share_count, _ => Job(scan.size.ceil_div(share_count), sighting))
  jobs.parallel_each((number, edit job) => {
    invariant every done in 0..number {
      jobs[done].share.is_ready() and has_read(jobs[done].share, leveled, sieve, done, share_count)
    }

    invariant every each_job in jobs { each_job.sighting?.counter == sighting?.counter }

    share = replace(edit job.share, Share {})
    job.share = read_share(scan, tilt, sieve, number, share_count, share, edit job.sighting)
  })

  spec filled = jobs
  var shares = List<Share>()
  for done, job in take jobs {
    invariant shares.size == done and every i in 0..done { shares[i] == filled[i].share }

    if edit sighting is some(whole) and job.sighting is some(part) { whole.add(part) }
    shares.push(take job.share)
  }

  proof stripes_make_scan(shares, leveled, sieve)
  shares
}

// What one core fills in.
data Job { share: Share, sighting: Sighting? }

fn Job.new(points: Size, whole: Sighting?) -> Job {
  claim result.share == Share {} and result.sighting?.counter == whole?.counter

  Job { share: share_with_room(points), sighting: whole.map(it => Sighting(it.counter)) }
}

// Whether a share has the raised points of its own stripes, a patch for each, and keeps only those
// with enough neighbors there.
spec fn has_read(
  share: Share,
  scan: [Point],
  sieve: Sieve,
  number: Int,
  count: ShareCount,
) -> Bool {
  require 0 <= number and scan.size <= 1 << 48

  (turns, width) = even_stripes(scan.size, count)
  share.patches.size == turns and every turn in 0..turns {
    is_from(share.turn(turn), stripe_of(scan, turn * count + number, width), sieve)
  }
}

spec fn is_from(batches: [Batch], stripe: [Point], sieve: Sieve) -> Bool {
  raised = raised_in(stripe, sieve)
  points_in(batches, :filled) == raised and keeps_no_speck(batches, raised, sieve)
}

// Stripe number `stripe`. The last few may be short or empty.
spec fn stripe_of(scan: [Point], stripe: Int, width: Int) -> [Point] {
  start = (stripe * width).clamp(0, scan.size)
  scan[start..min(start + max(width, 0), scan.size)]
}

// There's room for a parcel that covers half of the view, and the lists grow if it covers more.
fn share_with_room(points: Size) -> Share {
  claim result == Share {}

  var share = Share {}
  stripes = points / stripe_size + 1
  share.patches.reserve(stripes + 1)
  share.batches.reserve(1 << (points / 2 / lanes + stripes).bit_width())
  share.doubts.reserve(16 * stripes)
  share
}

// Reads the stripes of share `number`, out of `share_count`.
simd fn read_share(
  scan: [Point],
  tilt: Tilt,
  sieve: Sieve,
  number: Size,
  share_count: ShareCount,
  take share: Share,
  edit sighting: Sighting?,
) -> Share {
  spec leveled = leveled_scan(scan, tilt)
  require number < share_count
  proved require share == Share {}
  claim result.is_ready() and has_read(result, leveled, sieve, number, share_count)
  claim sighting?.counter == (old sighting)?.counter

  simd512.enable()
  (turns, width) = even_stripes(scan.size, share_count)
  var raised = Columns(width), patcher = Patcher(share, sieve)
  var room = List<Point>()
  if not tilt.is_level() { room = scratch.filled(width, Point { x: 0, y: 0, z: 0 }) }

  for turn in 0..turns {
    invariant patcher.is_sound() and patcher.sieve == sieve and patcher.share.patches.size == turn
    invariant every done in 0..turn {
      is_from(
        patcher.share.turn(done),
        stripe_of(leveled, done * share_count + number, width),
        sieve,
      )
    }

    as_given = stripe_at(scan, turn * share_count + number, width)
    if not tilt.is_level() { tilt.level(as_given, edit room) }
    stripe = if tilt.is_level() { as_given } else { room[..as_given.size] }
    next = stripe_at(scan, (turn + 1) * share_count + number, width)
    size = copy_raised(stripe, next, sieve, edit raised)

    // The memory would be idle during this, so it fetches more of the next stripe.
    patcher.add(raised, size, at => {
      for row in 0..2 { prefetch(next, lookahead + 2 * at + row * lanes) }
    })

    if edit sighting is some(part) { part.look_at(stripe, edit raised) }
  }

  patcher.finish()
}

inline fn stripe_at(scan: [Point], stripe: Size, width: Width) -> [Point] {
  claim result == stripe_of(scan, stripe, width) and result.size <= width

  scan[min(stripe * width, scan.size)..].first_items(width)
}

type Width = Int where 1 <= it <= stripe_size

// Returns how many stripes each share gets, and their width. They shrink a little to come out even.
fn even_stripes(points: Size, share_count: ShareCount) -> (Size, Width) {
  claim result.0 * share_count * result.1 >= points and result.0 <= points / stripe_size + 1

  turns = max(points.ceil_div(stripe_size).ceil_div(share_count), 1)
  (turns, max(points.ceil_div(turns * share_count), 1).round_up(lanes))
}

// How far ahead of the point that's being read the scan is fetched into the cache.
const lookahead = 512

// Asks for the three cache lines that hold the points from `at`.
inline fn prefetch(points: [Point], at: Int) {
  for line in 0..3 { points.prefetch(at + 11 * line) }
}

// Copies a stripe's raised points, and returns how many there are.
inline fn copy_raised(stripe: [Point], next: [Point], sieve: Sieve, edit raised: Columns) -> Size {
  proved require first + stripe.size + 2 * lanes <= raised.xs.size
  proved require every i in 0..first { raised.zs[i] == 0 }
  claim raised.xs.size == old raised.xs.size
  claim result == raised_in(stripe, sieve).size and raised.holds(raised_in(stripe, sieve))

  var end = first, at = 0
  while at + lanes <= stripe.size {
    invariant raised.all()[first..end] == raised_in(stripe[..at], sieve)

    ahead = at + lookahead
    if ahead < stripe.size { prefetch(stripe, ahead) } else { prefetch(next, ahead - stripe.size) }
    end = append_raised(stripe[at..at + lanes], sieve, edit raised, end)
    at += lanes
  }

  if at < stripe.size {
    var last = [Point { x: 0, y: 0, z: 0 }; lanes]
    last[..stripe.size - at].copy_from(stripe[at..])
    prove raised_in(last[stripe.size - at..], sieve).size == 0
    end = append_raised(last, sieve, edit raised, end)
  }

  raised.end_at(end)
  end - first
}

inline fn append_raised(points: [Point], sieve: Sieve, edit raised: Columns, end: Int) -> Int {
  require points.size == lanes
  proved require first <= end <= raised.xs.size - lanes
  claim raised.xs.size == old raised.xs.size and end <= result <= end + lanes
  claim every i in 0..first { raised.zs[i] == (old raised.zs)[i] }
  claim raised.all()[first..result] == (old raised).all()[first..end] + raised_in(points, sieve)

  // A depth of 0 or less wraps to more than any Distance.
  var selected = masks.bitmask_x32(k => u16.wrap(points[k].z) -% 1 < u16(sieve.deepest))
  if selected != 0 and sieve.marked_place is some(place) {
    selected &= ~masks.bitmask_x32(k => place.has(points[k]))
  }

  proof picked_from_row(points, selected, point => is_raised_for(point, sieve))
  if selected == 0 { return end }
  raised.append(end, selected, k => points[k])
}
