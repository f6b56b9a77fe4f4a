part of shares

pub proof fn round_next(shares: [Share], number: Int, turn: Int, pick: Pick) {
  require 0 <= number < shares.size
  claim points_in(round(shares[..number + 1], turn), pick)
    == points_in(round(shares[..number], turn), pick) + points_in(shares[number].turn(turn), pick)
}

// Every batch is in some patch.
pub proof fn batches_have_turns(share: Share) {
  require share.is_sound()
  claim every b in 0..share.batches.size {
    any turn in 0..share.patches.size {
      share.patches[turn].start <= b < share.patches[turn].end
        and share.turn(turn)[b - share.patches[turn].start] == share.batches[b]
    }
  }

  prove every b in 0..share.batches.size {
    any patch in share.patches { patch.start <= b < patch.end }
  } by {
    in_some_patch(share.patches, share.batches.size, b, share.patches.size - 1)
  }
}

proof fn in_some_patch(patches: [Patch], size: Int, b: Int, last: Int) {
  require is_tiled(patches, size), 0 <= last < patches.size, 0 <= b < patches[last].end
  claim any patch in patches { patch.start <= b < patch.end }
  decreases last

  if b < patches[last].start { in_some_patch(patches, size, b, last - 1) }
}

// Where the batches of a share's first few stripes end.
pub spec fn Share.end_of(self, turns: Int) -> Int {
  claim 0 <= result <= @batches.size

  if @patches.get(turns - 1) is some(patch) { min(patch.end, @batches.size) } else { 0 }
}

pub proof fn next_turn(share: Share, turn: Int, pick: Pick) {
  require share.is_sound(), 0 <= turn < share.patches.size
  claim points_in(share.batches[..share.end_of(turn + 1)], pick)
    == points_in(share.batches[..share.end_of(turn)], pick) + points_in(share.turn(turn), pick)
}

// The picked points of one share after another.
pub spec fn by_share(shares: [Share], pick: Pick) -> [Point] {
  shares.flat_map(share => points_in(share.batches, pick))
}

pub proof fn by_share_next(shares: [Share], number: Int, pick: Pick) {
  require 0 <= number < shares.size
  claim by_share(shares[..number + 1], pick)
    == by_share(shares[..number], pick) + points_in(shares[number].batches, pick)
}

// Counting a share at a time gives the same as counting in the scan's order.
pub proof fn order_is_ignored(shares: [Share], pick: Pick, test: fn(Point) -> Bool) {
  require are_dealt(shares)
  claim points_in(in_scan_order(shares), pick).count(test) == by_share(shares, pick).count(test)

  turns = shares[0].patches.size
  rounds_count(shares, turns, pick, test)
  prove every share in shares { share.batches[..share.end_of(turns)] == share.batches }
  flat_map_same(
    shares,
    share => points_in(share.batches[..share.end_of(turns)], pick),
    shares,
    share => points_in(share.batches, pick),
  )
}

spec fn by_share_until(shares: [Share], turns: Int, pick: Pick) -> [Point] {
  shares.flat_map(share => points_in(share.batches[..share.end_of(turns)], pick))
}

proof fn rounds_count(shares: [Share], turns: Int, pick: Pick, test: fn(Point) -> Bool) {
  require are_dealt(shares), 0 <= turns <= shares[0].patches.size
  claim points_in(rounds(shares, turns), pick).count(test)
    == by_share_until(shares, turns, pick).count(test)

  if turns > 0 {
    rounds_count(shares, turns - 1, pick, test)
    round_count(shares, shares.size, turns - 1, pick, test)
  }
}

proof fn round_count(shares: [Share], end: Int, turn: Int, pick: Pick, test: fn(Point) -> Bool) {
  require are_dealt(shares), 0 <= turn < shares[0].patches.size, 0 <= end <= shares.size
  claim by_share_until(shares[..end], turn + 1, pick).count(test)
    == by_share_until(shares[..end], turn, pick).count(test)
      + points_in(round(shares[..end], turn), pick).count(test)

  if end > 0 {
    share = shares[end - 1]
    round_count(shares, end - 1, turn, pick, test)
    round_next(shares, end - 1, turn, pick)
    next_turn(share, turn, pick)
  }
}

pub proof fn neighbors_by_share(shares: [Share], reach: Int) {
  require are_dealt(shares)
  claim every point: Point {
    neighbor_count(point, raised_of(shares), reach)
      == neighbor_count(point, by_share(shares, :filled), reach)
  } by {
    order_is_ignored(shares, :filled, other => is_neighbor(point, other, reach))
  }
}

pub spec fn have_points_of(shares: [Share], others: [Share]) -> Bool {
  shares.size == others.size
    and every number in 0..shares.size { shares[number].has_points_of(others[number]) }
}

pub proof fn same_raised(shares: [Share], others: [Share]) {
  require have_points_of(shares, others),
    are_dealt(others),
    every share in shares { share.is_sound() }
  claim are_dealt(shares) and raised_of(shares) == raised_of(others)

  same_rounds(shares, others, shares[0].patches.size)
}

proof fn same_rounds(shares: [Share], others: [Share], turns: Int) {
  require have_points_of(shares, others)
  claim points_in(rounds(shares, turns), :filled) == points_in(rounds(others, turns), :filled)

  if turns > 0 {
    same_rounds(shares, others, turns - 1)
    same_round(shares, others, turns - 1, shares.size)
  }
}

proof fn same_round(shares: [Share], others: [Share], turn: Int, end: Int) {
  require have_points_of(shares, others), 0 <= end <= shares.size
  claim points_in(round(shares[..end], turn), :filled)
    == points_in(round(others[..end], turn), :filled)

  if end > 0 {
    same_round(shares, others, turn, end - 1)
    same_points(shares[end - 1].turn(turn), others[end - 1].turn(turn))
  }
}

proof fn bounds_widened(before: [Batch], after: [Batch], doubt: Doubt, was: Patch, patch: Patch) {
  require doubt.is_in(before), after.size == before.size, was.start <= was.end <= before.size
  require after == before.with_item_at(doubt.batch, Batch {
    ..before[doubt.batch],
    kept: after[doubt.batch].kept,
  })

  require every k in 0..lanes {
    has_bit32(after[doubt.batch].kept, k)
      == (has_bit32(before[doubt.batch].kept, k) or k == doubt.lane)
  }

  require was.bounds.are_of(before[was.start..was.end])
  require if was.start <= doubt.batch < was.end {
    patch.bounds == was.bounds.widened(doubt.point)
  } else {
    patch.bounds == was.bounds
  }

  claim patch.bounds.are_of(after[was.start..was.end])
}

// Each batch in the scan's order is one of the shares'.
pub proof fn batches_are_shares(shares: [Share]) {
  claim every batch in in_scan_order(shares) {
    any share in shares { share.batches.has(batch) }
  }
}

// The kept points of a share's first few stripes.
pub spec fn Share.kept_until(self, turns: Int) -> [Point] {
  points_in(@batches[..@end_of(turns)], :kept)
}

// All that a search of a share's kept points needs to know about its next patch.
pub proof fn patch_points(share: Share, turn: Int) {
  spec patch = share.patches[turn]
  spec points = points_in(share.turn(turn), :kept)

  require share.is_sound(), 0 <= turn < share.patches.size

  claim share.turn(turn) == share.batches[patch.start..patch.end]
  claim share.kept_until(turn + 1) == share.kept_until(turn) + points
  claim every point in points { patch.bounds.hold(point) }
  claim patch.bounds.low.z == i16.max_value()
    or any point in points { point.z == patch.bounds.low.z }

  (batches, bounds) = (share.turn(turn), share.patches[turn].bounds)
  bounds_hold_points(batches, bounds)
  prove every b in 0..batches.size {
    every k in 0..lanes {
      if has_bit32(batches[b].kept, k) { points_in(batches, :kept).has(batches[b].at(k)) }
    }
  } by {
    lane_is_listed(batches, b, k, :kept)
  }
}

pub proof fn same_members(shares: [Share]) {
  spec in_order = points_in(in_scan_order(shares), :kept)

  require are_dealt(shares)

  claim every point in in_order { by_share(shares, :kept).has(point) } by {
    order_is_ignored(shares, :kept, other => other == point)
  }

  claim every point in by_share(shares, :kept) { in_order.has(point) } by {
    order_is_ignored(shares, :kept, other => other == point)
  }
}

pub proof fn by_share_has(shares: [Share], number: Int) {
  require 0 <= number < shares.size
  claim every point in points_in(shares[number].batches, :kept) {
    by_share(shares, :kept).has(point)
  }
}
