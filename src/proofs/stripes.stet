part of stripes

spec fn have_read(shares: [Share], scan: [Point], sieve: Sieve) -> Bool {
  1 <= shares.size <= most_shares and scan.size <= 1 << 48 and every number, share in shares {
    share.is_sound() and has_read(share, scan, sieve, number, shares.size)
  }
}

proof fn stripes_make_scan(shares: [Share], scan: [Point], sieve: Sieve) {
  spec raised = raised_in(scan, sieve)

  require have_read(shares, scan, sieve)

  claim are_dealt(shares) and raised_of(shares) == raised
  claim every share in shares { keeps_no_speck(share.batches, raised, sieve) }

  (turns, width) = even_stripes(scan.size, shares.size)
  rounds_make_start(shares, scan, sieve, turns, width)
  prove every number in 0..shares.size {
    keeps_no_speck(shares[number].batches, raised_in(scan, sieve), sieve)
  } by {
    share_keeps_no_speck(shares[number], scan, sieve, number, shares.size)
  }
}

// The raised points of the first few stripes.
spec fn raised_before(scan: [Point], stripe: Int, width: Int, sieve: Sieve) -> [Point] {
  raised_in(scan[..(stripe * width).clamp(0, scan.size)], sieve)
}

proof fn one_more_stripe(scan: [Point], stripe: Int, width: Int, sieve: Sieve) {
  require stripe >= 0, width >= 0
  claim raised_before(scan, stripe + 1, width, sieve)
    == raised_before(scan, stripe, width, sieve) + raised_in(stripe_of(scan, stripe, width), sieve)
}

proof fn rounds_make_start(shares: [Share], scan: [Point], sieve: Sieve, turns: Int, width: Int) {
  require have_read(shares, scan, sieve), 0 <= turns <= shares[0].patches.size
  require width == even_stripes(scan.size, shares.size).1
  claim points_in(rounds(shares, turns), :filled)
    == raised_before(scan, turns * shares.size, width, sieve)

  if turns > 0 {
    rounds_make_start(shares, scan, sieve, turns - 1, width)
    start = (turns - 1) * shares.size
    prove every number in 0..shares.size {
      is_from(shares[number].turn(turns - 1), stripe_of(scan, start + number, width), sieve)
    }

    round_adds_stripes(shares, scan, sieve, turns - 1, start, shares.size, width)
    points_in_join(rounds(shares, turns - 1), round(shares, turns - 1), :filled)
  }
}

proof fn round_adds_stripes(
  shares: [Share],
  scan: [Point],
  sieve: Sieve,
  turn: Int,
  start: Int,
  end: Int,
  width: Int,
) {
  require 0 <= end <= shares.size, start >= 0, width >= 0
  require every number in 0..shares.size {
    is_from(shares[number].turn(turn), stripe_of(scan, start + number, width), sieve)
  }

  claim raised_before(scan, start + end, width, sieve)
    == raised_before(scan, start, width, sieve) + points_in(round(shares[..end], turn), :filled)

  if end > 0 {
    round_adds_stripes(shares, scan, sieve, turn, start, end - 1, width)
    one_more_stripe(scan, start + end - 1, width, sieve)
  }
}

proof fn share_keeps_no_speck(
  share: Share,
  scan: [Point],
  sieve: Sieve,
  number: Int,
  count: ShareCount,
) {
  require 0 <= number,
    scan.size <= 1 << 48,
    share.is_sound(),
    has_read(share, scan, sieve, number, count)
  claim keeps_no_speck(share.batches, raised_in(scan, sieve), sieve)

  width = even_stripes(scan.size, count).1
  prove every turn in 0..share.patches.size {
    keeps_no_speck(share.turn(turn), raised_in(scan, sieve), sieve)
  } by {
    stripe_is_part(share.turn(turn), scan, turn * count + number, width, sieve)
  }

  batches_have_turns(share)
}

// A point has no fewer neighbors in the whole scan than in its stripe.
proof fn stripe_is_part(batches: [Batch], scan: [Point], stripe: Int, width: Int, sieve: Sieve) {
  require is_from(batches, stripe_of(scan, stripe, width), sieve)
  claim keeps_no_speck(batches, raised_in(scan, sieve), sieve)

  start = (stripe * width).clamp(0, scan.size)
  end = min(start + max(width, 0), scan.size)
  middle = raised_in(scan[start..end], sieve)

  // A point's neighbors in its stripe are among those in the whole scan.
  prove raised_in(scan, sieve)
    == raised_in(scan[..start], sieve) + middle + raised_in(scan[end..], sieve)
}
