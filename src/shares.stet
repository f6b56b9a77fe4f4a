// One core's part of a scan.
//
// A scan is cut into stripes, which are dealt out to the shares in turn, so that each gets its part
// of a parcel wherever that lies. One core reads a share and does all the later work on it, and so
// its points stay in that core's cache.

import ./batches { Batch, Bounds, Doubt, Pick, bounds_hold_points, doubts_of, has_corner }
import ./batches { has_same_points, kept_count, lane_is_listed, points_in, same_points }
import ./counter { is_neighbor, neighbor_count }
import ./points { Point, has_lane, lanes }
import ./polygon { Polygon, sector_count }

part proofs/shares

// The most points in a stripe. That's several rows of a scan, and fits in the fastest cache.
pub const stripe_size = 2048

// The cores that one scan can keep busy. More would spend the time on handing out the work.
pub const most_shares = 4

// The batches that came from one stripe, and the bounds of their kept points. If the scan comes row
// by row, that's a thin slice of the parcel, which most searches can skip.
pub data Patch { start: Size, end: Size, bounds: Bounds }

pub data Share {
  batches: List<Batch> = [],
  // There's one for each stripe, even if it's empty.
  patches: List<Patch> = [],
  // The number of kept points.
  kept: Size = 0,
  // Those that are still to be settled. A stripe that isn't in rows has too many to list.
  doubts: List<Doubt> = [],
  has_unlisted: Bool = false,
  // The extremes of some of the kept points, as a first guess at the outline.
  inner: Polygon = Polygon.empty(),
}

// Its patches and its count agree with its batches.
pub spec fn Share.is_sound(self) -> Bool {
  is_tiled(@patches, @batches.size)
    and (every patch in @patches { patch.bounds.are_of(@batches[patch.start..patch.end]) })
    and (every batch in @batches { batch.is_sound() })
    and @kept == kept_count(@batches)
}

// Each patch starts where the last one ended, and together they have `size` batches.
pub spec fn is_tiled(patches: [Patch], size: Int) -> Bool {
  (every patch in patches { patch.start <= patch.end <= size })
    and (every j in 0..patches.size {
      every i in 0..j { i + 1 < j or patches[i].end == patches[j].start }
    })
    and if patches.size == 0 {
      size == 0
    } else {
      patches[0].start == 0 and patches[patches.size - 1].end == size
    }
}

// The batches of the share's stripe number `turn`, if it has one.
pub spec fn Share.turn(self, turn: Int) -> [Batch] {
  if @patches.get(turn) is some(patch) and patch.start <= patch.end <= @batches.size {
    @batches[patch.start..patch.end]
  } else {
    []
  }
}

// Its doubts and its polygon are what they say they are.
pub spec fn Share.is_ready(self) -> Bool {
  @is_sound() and (@has_unlisted or @lists_doubts()) and @has_inner()
}

pub spec fn Share.lists_doubts(self) -> Bool { @doubts == doubts_of(@batches) }

pub spec fn Share.has_inner(self) -> Bool {
  @inner.is_empty() or every k in 0..sector_count { has_corner(@batches, @inner.corner(k)) }
}

// Whether it has the same points as another, at the same positions, whichever of them are kept.
pub spec fn Share.has_points_of(self, other: Share) -> Bool {
  has_same_points(@batches, other.batches) and has_same_spans(@patches, other.patches)
}

pub spec fn has_same_spans(patches: [Patch], others: [Patch]) -> Bool {
  patches.size == others.size and every turn in 0..patches.size {
    patches[turn].start == others[turn].start and patches[turn].end == others[turn].end
  }
}

pub inline fn Share.batches_in(self, patch: Patch) -> [Batch] {
  proved require patch.start <= patch.end <= @batches.size

  @batches[patch.start..patch.end]
}

// Works out each patch's bounds afresh.
pub inline fn Share.renew_bounds(edit self) {
  proved require is_tiled(@patches, @batches.size)
  claim self == Share { ..old self, patches: @patches } and has_same_spans(@patches, old @patches)
  claim is_tiled(@patches, @batches.size)
  claim every patch in @patches { patch.bounds.are_of(@batches[patch.start..patch.end]) }

  for turn in 0..@patches.size {
    @patches[turn].bounds = Bounds.of(@batches_in(@patches[turn]))
  }
}

// Keeps a doubt after all. Keeping one twice changes nothing.
pub fn Share.keep(edit self, doubt: Doubt) {
  proved require @is_sound() and doubt.is_in(@batches)
  claim @is_sound() and @has_points_of(old self)
  claim every b in 0..@batches.size {
    every k in 0..lanes {
      has_bit32(@batches[b].kept, k)
        == (has_bit32((old @batches)[b].kept, k) or (b == doubt.batch and k == doubt.lane))
    }
  }

  if has_lane(@batches[doubt.batch].kept, doubt.lane) { return }
  @batches[doubt.batch].keep(doubt.lane)
  prove @batches == (old @batches).with_item_at(doubt.batch, @batches[doubt.batch])
  @kept += 1
  for turn in 0..@patches.size {
    invariant has_same_spans(@patches, old @patches)
    invariant every patch in @patches[..turn] {
      patch.bounds.are_of(@batches[patch.start..patch.end])
    }

    invariant every later in turn..@patches.size { @patches[later] == (old @patches)[later] }

    spec before = @patches[turn]
    edit patch = @patches[turn]
    if patch.start <= doubt.batch < patch.end { patch.bounds = patch.bounds.widened(doubt.point) }
    proof bounds_widened(old @batches, @batches, doubt, before, patch)
  }
}

// Whether there are some shares, all sound, and with as many stripes each.
pub spec fn are_dealt(shares: [Share]) -> Bool {
  1 <= shares.size <= most_shares and every share in shares {
    share.is_sound() and share.patches.size == shares[0].patches.size
  }
}

// Every share's batches, in the order that their stripes had in the scan.
pub spec fn in_scan_order(shares: [Share]) -> [Batch] {
  rounds(shares, if shares.size == 0 { 0 } else { shares[0].patches.size })
}

// All of the shares' points, kept or not.
pub spec fn raised_of(shares: [Share]) -> [Point] { points_in(in_scan_order(shares), :filled) }

// The batches from each share's first few stripes.
pub spec fn rounds(shares: [Share], turns: Int) -> [Batch] {
  if turns <= 0 { [] } else { rounds(shares, turns - 1) + round(shares, turns - 1) }
}

pub spec fn round(shares: [Share], turn: Int) -> [Batch] {
  shares.flat_map(share => share.turn(turn))
}
