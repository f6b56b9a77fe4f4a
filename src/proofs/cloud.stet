part of cloud

proof fn size_is_sum(shares: [Share]) {
  require are_dealt(shares)
  claim points_in(in_scan_order(shares), :kept).size == shares.sum(share => share.kept)

  order_is_ignored(shares, :kept, _ => true)
  prove every end in 0..=shares.size {
    by_share(shares[..end], :kept).size == shares[..end].sum(share => share.kept)
  } by {
    if end > 0 {
      by_share_next(shares, end - 1, :kept)
      kept_count_is_size(shares[end - 1].batches)
    }
  }
}

spec fn is_top(top: Int, points: [Point]) -> Bool {
  (every point in points { top <= point.z })
    and (top == i16.max_value() or any point in points { point.z == top })
}

// The kept points that come before one share's stripe number `turn` in the scan.
spec fn kept_until(shares: [Share], turn: Int, number: Int) -> [Point] {
  require 0 <= number <= shares.size

  points_in(rounds(shares, turn), :kept) + points_in(round(shares[..number], turn), :kept)
}

proof fn next_round(shares: [Share], turn: Int) {
  require turn >= 0
  claim kept_until(shares, turn + 1, 0) == kept_until(shares, turn, shares.size)
}

proof fn next_patch(shares: [Share], turn: Int, number: Int, test: fn(Point) -> Bool) {
  spec through = kept_until(shares, turn, number + 1).filter(test)

  require 0 <= number < shares.size, 0 <= turn < shares[0].patches.size

  claim through
    == kept_until(shares, turn, number).filter(test)
      + points_in(shares[number].turn(turn), :kept).filter(test)
  claim through.size <= points_in(in_scan_order(shares), :kept).count(test)

  round_next(shares, number, turn, :kept)
  next_round(shares, turn)
  prove shares == shares[..number + 1] + shares[number + 1..]
  prove round(shares, turn) == round(shares[..number + 1], turn) + round(shares[number + 1..], turn)
  points_in_join(round(shares[..number + 1], turn), round(shares[number + 1..], turn), :kept)
  rounds_grow(shares, turn + 1, shares[0].patches.size, test)
}

proof fn rounds_grow(shares: [Share], turns: Int, more: Int, test: fn(Point) -> Bool) {
  require 0 <= turns <= more
  claim points_in(rounds(shares, turns), :kept).count(test)
    <= points_in(rounds(shares, more), :kept).count(test)

  if turns < more { rounds_grow(shares, turns, more - 1, test) }
}
