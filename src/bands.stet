// Removes the specks from a cloud that has too many doubts to look up, as when its points came in
// no order. Each core sorts a band of it into a grid.

import masks
import parallel
import cpu/simd512
import ./batches { Batch, has_corner, has_same_points, is_settled, points_in }
import ./columns { Columns, first }
import ./counter { Sieve, has_company }
import ./grid { is_speck, specks_among }
import ./points { Point, lane_is_among, lanes, lanes_of, picked, picked_by_test }
import ./polygon { Corner, Polygon }
import ./scratch
import ./shares { Share, are_dealt, by_share, have_points_of, is_tiled, most_shares }
import ./shares { neighbors_by_share, raised_of }
import ./sorting { Tagged, TaggedPoint, tag_of }

part proofs/bands

pub fn keep_all_but_specks(edit shares: [Share], sieve: Sieve) {
  proved require are_dealt(shares)
  claim have_points_of(shares, old shares)
  claim every share in shares { is_done(share, raised_of(old shares), sieve) }

  boundaries = boundaries_of(shares)
  specks = parallel.filled_by(shares.size, band => {
    specks_in_band(shares, boundaries[band], boundaries[band + 1] - 1, sieve)
  })

  proof bands_cover(shares, boundaries, specks, sieve)
  raised: ProofOnly<List<Point>> = proof_only(raised_of(shares))
  shares.parallel_each((number, edit share) => {
    invariant have_points_of(shares, old shares)
    invariant every done in 0..number { is_done(shares[done], raised, sieve) }
    invariant every later in number..shares.size { shares[later] == (old shares)[later] }

    keep_all_but(edit share, specks, raised, sieve)
  })
}

// The share keeps just the points that aren't specks, and has none left in doubt.
pub spec fn is_done(share: Share, raised: [Point], sieve: Sieve) -> Bool {
  share.is_sound()
    and share.has_inner()
    and share.doubts.is_empty()
    and is_settled(share.batches, raised, sieve)
}

// Returns the y at which each band starts, and then where the last ends. A sample of the points
// gives the bands about as many each.
fn boundaries_of(shares: [Share]) -> List<Boundary> {
  require 1 <= shares.size <= most_shares
  claim result.size == shares.size + 1 and result[0] == -32_768 and result[shares.size] == 32_768

  var sample = List<i16>()
  for share in shares {
    for index in 0..share.batches.size by share.batches.size / 16 + 1 {
      sample.push(share.batches[index].ys[0])
    }
  }

  sample.sort()
  List.filled_by(shares.size + 1, band => {
    if band == 0 { return -32_768 }
    if band == shares.size or sample.is_empty() { return 32_768 }
    Boundary(sample[sample.size * band / shares.size])
  })
}

type Boundary = Int where -32_768 <= it <= 32_768

// Finds the specks whose y is from `low` to `high`. A speck's tag is the low 16 bits of its lane's
// position in its share.
simd fn specks_in_band(shares: [Share], low: Int, high: Int, sieve: Sieve) -> List<TaggedPoint> {
  require low >= -32_768 and high <= 32_767
  proved require are_dealt(shares)
  claim are_band_specks(result, shares, low, high, sieve)

  simd512.enable()
  if low > high { return [] }

  // Their neighbors may be just outside the band.
  reach = i16(sieve.reach)
  (least, most) = (i16(low).saturating_sub(reach), i16(high).saturating_add(reach))
  band = band_of(shares, least, most)
  proof band_has_neighbors(shares, low, high, least, most, sieve)
  specks_among(band, i16(low), i16(high), sieve)
}

// Gathers the points whose y is from `least` to `most`.
inline fn band_of(shares: [Share], least: i16, most: i16) -> Tagged {
  proved require shares.size <= most_shares
  claim result.is_sound() and result.all() == in_band(by_share(shares, :filled), least, most)
  claim every share in shares {
    has_tags_of(result.all(), result.tags, share.batches, least, most)
  }

  size = band_size(shares, least, most)
  var band = Tagged { points: Columns(size + lanes), tags: scratch.filled(size + lanes, u16(0)) }
  var end: Size = 0
  for number, share in shares {
    invariant band.all()[..end] == in_band(by_share(shares[..number], :filled), least, most)

    proof band_next(shares, number, least, most)
    spec (points_before, tags_before) = (band.all()[..end], band.tags[..end])
    end = add_between(edit band, end, share.batches, least, most)
    prove every done in 0..number {
      has_tags_of(band.all()[..end], band.tags[..end], shares[done].batches, least, most)
    } by {
      tags_stay(
        points_before,
        tags_before,
        band.all()[..end],
        band.tags[..end],
        shares[done].batches,
        least,
        most,
      )
    }
  }

  spec (points, tags) = (band.all()[..end], band.tags[..end])
  band.points.end_at(first + end)
  band.tags.truncate(end)
  prove band.all() == points and band.tags == tags
  band
}

inline fn band_size(shares: [Share], least: i16, most: i16) -> Size {
  proved require shares.size <= most_shares
  claim result == in_band(by_share(shares, :filled), least, most).size and result <= 1 << 55

  var size = 0
  for number, share in shares {
    invariant size == in_band(by_share(shares[..number], :filled), least, most).size

    spec before = size
    for index, batch in share.batches {
      invariant size
        == before + in_band(points_in(share.batches[..index], :filled), least, most).size
      invariant size <= before + index * lanes

      selected = between(batch, least, most)
      proof batch_next(share.batches, index, selected, least, most)
      size += selected.count_ones()
    }
  }

  size
}

// Writes one share's part of a band from position `start` on, and returns where that ends.
inline fn add_between(
  edit band: Tagged,
  start: Size,
  batches: [Batch],
  least: i16,
  most: i16,
) -> Size {
  spec added = in_band(points_in(batches, :filled), least, most)
  proved require start + added.size + lanes <= band.tags.size
  proved require every i in 0..first { band.points.zs[i] == 0 }
  claim band.tags.size == old band.tags.size and band.points.xs.size == old band.points.xs.size
  claim result == start + added.size and every i in 0..first { band.points.zs[i] == 0 }
  claim band.all()[..result] == (old band).all()[..start] + added
  claim band.tags[..start] == (old band.tags)[..start]
  claim has_tags_of(band.all()[..result], band.tags[..result], batches, least, most)

  var end = start
  for index, batch in batches {
    spec so_far = in_band(points_in(batches[..index], :filled), least, most)

    invariant end == start + so_far.size and end + lanes <= band.tags.size

    selected = between(batch, least, most)
    proof batch_next(batches, index, selected, least, most)
    spec (points, tags) = (band.all()[..end], band.tags[..end])
    end = band.append(end, batch, selected, index)
    proof tags_added(
      points,
      tags,
      band.all()[..end],
      band.tags[..end],
      batches,
      index,
      selected,
      least,
      most,
    )
  }

  end
}

inline fn between(batch: Batch, least: i16, most: i16) -> u32 {
  claim every k in 0..lanes {
    has_bit32(result, k) == (batch.zs[k] > 0 and least <= batch.ys[k] <= most)
  }

  masks.bitmask_x32(k => (least <= batch.ys[k]) & (batch.ys[k] <= most) & (batch.zs[k] > 0))
}

simd fn keep_all_but(
  edit share: Share,
  specks: [List<TaggedPoint>],
  raised: ProofOnly<List<Point>>,
  sieve: Sieve,
) {
  proved require is_tiled(share.patches, share.batches.size)
  proved require lists_specks(specks, share.batches, raised, sieve)
  claim share.has_points_of(old share) and is_done(share, raised, sieve)

  simd512.enable()
  leave_out_specks(edit share.batches, specks, raised, sieve)
  share.renew_bounds()
  share.kept = share.batches.sum(batch => batch.kept.count_ones())
  share.inner = Polygon.of(sample_of(share.batches))
  share.doubts.clear()
  share.has_unlisted = false
}

inline fn leave_out_specks(
  edit batches: [Batch],
  specks: [List<TaggedPoint>],
  raised: ProofOnly<List<Point>>,
  sieve: Sieve,
) {
  proved require lists_specks(specks, batches, raised, sieve)
  claim has_same_points(batches, old batches) and is_settled(batches, raised, sieve)

  for b in 0..batches.size { batches[b].kept = batches[b].filled() }

  for number, band in specks {
    invariant every earlier in specks[..number] {
      every speck in earlier { is_left_out(speck, batches) }
    }

    spec before = batches
    for done, speck in band {
      invariant keeps_fewer(batches, before)
        and every earlier in band[..done] { is_left_out(earlier, batches) }

      leave_out(edit batches, speck, raised, sieve)
    }
  }
}

// The batches that a tag's 16 bits can tell apart.
const tagged_batches = 65_536 / lanes

// A tag may lead to another point that's equal to the speck, but then that's a speck too.
inline fn leave_out(
  edit batches: [Batch],
  speck: TaggedPoint,
  raised: ProofOnly<List<Point>>,
  sieve: Sieve,
) {
  proved require keeps_all_others(batches, raised, sieve)
    and not has_company(speck.point, raised, sieve)
  claim keeps_fewer(batches, old batches) and keeps_all_others(batches, raised, sieve)
  claim is_left_out(speck, batches)

  lane = Int(speck.tag) % lanes
  var index = Int(speck.tag) / lanes
  while index < batches.size {
    invariant 0 <= index and index % tagged_batches == speck.tag / lanes

    if batches[index].at(lane) == speck.point { batches[index].leave_out(lane) }
    index += tagged_batches
  }
}

inline fn sample_of(batches: [Batch]) -> List<Corner> {
  claim every corner in result { has_corner(batches, corner) }

  var sample = scratch.with_room<Corner>(2 * batches.size)
  for batch in batches { batch.sample(batch.kept, edit sample) }

  sample
}
