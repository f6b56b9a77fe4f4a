part of bands

spec fn in_band(points: [Point], least: Int, most: Int) -> [Point] {
  points.filter(point => point.z > 0 and least <= point.y <= most)
}

// Each of the batches' points that's in the band is in the list, with its own tag.
spec fn has_tags_of(points: [Point], tags: [u16], batches: [Batch], least: Int, most: Int) -> Bool {
  points.size == tags.size and every b in 0..batches.size {
    every k in 0..lanes {
      if batches[b].zs[k] > 0 and least <= batches[b].ys[k] <= most {
        any i in 0..points.size { points[i] == batches[b].at(k) and tags[i] == tag_of(b, k) }
      }
    }
  }
}

proof fn tags_stay(
  points: [Point],
  tags: [u16],
  more_points: [Point],
  more_tags: [u16],
  batches: [Batch],
  least: Int,
  most: Int,
) {
  require has_tags_of(points, tags, batches, least, most), more_points.size == more_tags.size
  require points.is_prefix_of(more_points), tags.is_prefix_of(more_tags)
  claim has_tags_of(more_points, more_tags, batches, least, most)
}

spec fn is_band_mask(mask: u32, batch: Batch, least: Int, most: Int) -> Bool {
  every k in 0..lanes {
    has_bit32(mask, k) == (batch.zs[k] > 0 and least <= batch.ys[k] <= most)
  }
}

proof fn tags_added(
  points: [Point],
  tags: [u16],
  more_points: [Point],
  more_tags: [u16],
  batches: [Batch],
  b: Int,
  mask: u32,
  least: Int,
  most: Int,
) {
  require 0 <= b < batches.size, is_band_mask(mask, batches[b], least, most)
  require has_tags_of(points, tags, batches[..b], least, most), more_points.size == more_tags.size
  require more_points == points + picked(batches[b].row(), mask), tags.is_prefix_of(more_tags)
  require every i in tags.size..more_tags.size {
    more_tags[i] == tag_of(b, lanes_of(mask)[i - tags.size])
  }

  claim has_tags_of(more_points, more_tags, batches[..b + 1], least, most)

  prove every k in 0..lanes {
    if has_bit32(mask, k) {
      any i in 0..more_points.size {
        more_points[i] == batches[b].at(k) and more_tags[i] == tag_of(b, k)
      }
    }
  } by {
    lane_is_among(mask, k)
  }
}

proof fn batch_next(batches: [Batch], b: Int, mask: u32, least: Int, most: Int) {
  require 0 <= b < batches.size, is_band_mask(mask, batches[b], least, most)

  spec through = in_band(points_in(batches[..b + 1], :filled), least, most)
  claim through
    == in_band(points_in(batches[..b], :filled), least, most) + picked(batches[b].row(), mask)
  claim through.size <= in_band(points_in(batches, :filled), least, most).size

  picked_by_test(
    batches[b].row(),
    batches[b].mask(:filled),
    mask,
    point => point.z > 0 and least <= point.y <= most,
  )
}

proof fn band_next(shares: [Share], number: Int, least: Int, most: Int) {
  require 0 <= number < shares.size

  spec through = in_band(by_share(shares[..number + 1], :filled), least, most)
  claim through
    == in_band(by_share(shares[..number], :filled), least, most)
      + in_band(points_in(shares[number].batches, :filled), least, most)
  claim through.size <= in_band(by_share(shares, :filled), least, most).size
}

// A point in the band has all of its neighbors in the wider one.
proof fn band_has_neighbors(
  shares: [Share],
  low: Int,
  high: Int,
  least: Int,
  most: Int,
  sieve: Sieve,
) {
  require are_dealt(shares),
    least <= max(low - sieve.reach, -32_768),
    most >= min(high + sieve.reach, 32_767)
  claim every point: Point {
    if low <= point.y <= high {
      has_company(point, in_band(by_share(shares, :filled), least, most), sieve)
        == has_company(point, raised_of(shares), sieve)
    }
  } by {
    neighbors_by_share(shares, sieve.reach)
  }
}

spec fn is_listed(specks: [TaggedPoint], batches: [Batch], b: Int, k: Int) -> Bool {
  require 0 <= b < batches.size, 0 <= k < lanes

  any speck in specks {
    speck.point == batches[b].at(k) and speck.tag == tag_of(b, k)
  }
}

spec fn are_band_specks(
  specks: [TaggedPoint],
  shares: [Share],
  low: Int,
  high: Int,
  sieve: Sieve,
) -> Bool {
  (every speck in specks { not has_company(speck.point, raised_of(shares), sieve) })
    and every share in shares {
      every b in 0..share.batches.size {
        every k in 0..lanes {
          if share.batches[b].zs[k] > 0
              and is_speck(share.batches[b].at(k), raised_of(shares), low, high, sieve) {
            is_listed(specks, share.batches, b, k)
          }
        }
      }
    }
}

// The bands list only specks, and every one that's in these batches.
spec fn lists_specks(
  bands: [List<TaggedPoint>],
  batches: [Batch],
  raised: [Point],
  sieve: Sieve,
) -> Bool {
  (every band in bands {
    every speck in band { not has_company(speck.point, raised, sieve) }
  })
    and every b in 0..batches.size {
      every k in 0..lanes {
        if batches[b].zs[k] > 0 and not has_company(batches[b].at(k), raised, sieve) {
          any band in bands { is_listed(band, batches, b, k) }
        }
      }
    }
}

proof fn bands_cover(
  shares: [Share],
  boundaries: [Boundary],
  bands: [List<TaggedPoint>],
  sieve: Sieve,
) {
  require boundaries.size == bands.size + 1,
    boundaries[0] == -32_768,
    boundaries[bands.size] == 32_768
  require every band in 0..bands.size {
    are_band_specks(bands[band], shares, boundaries[band], boundaries[band + 1] - 1, sieve)
  }

  claim every share in shares { lists_specks(bands, share.batches, raised_of(shares), sieve) }

  prove every share in shares {
    every b in 0..share.batches.size {
      every k in 0..lanes {
        if share.batches[b].zs[k] > 0
            and not has_company(share.batches[b].at(k), raised_of(shares), sieve) {
          any band in bands { is_listed(band, share.batches, b, k) }
        }
      }
    }
  } by {
    band = band_at(boundaries, bands.size, share.batches[b].ys[k])
    prove is_listed(bands[band], share.batches, b, k)
  }
}

spec fn band_at(boundaries: [Boundary], end: Int, y: Int) -> Int {
  require 0 <= end < boundaries.size, boundaries[0] <= y < boundaries[end]
  claim 0 <= result < end and boundaries[result] <= y < boundaries[result + 1]

  if boundaries[end - 1] <= y { end - 1 } else { band_at(boundaries, end - 1, y) }
}

// No empty lane is kept, and no point is left out but a speck.
spec fn keeps_all_others(batches: [Batch], raised: [Point], sieve: Sieve) -> Bool {
  every batch in batches {
    every k in 0..lanes {
      if has_bit32(batch.kept, k) {
        batch.zs[k] > 0
      } else {
        batch.zs[k] <= 0 or not has_company(batch.at(k), raised, sieve)
      }
    }
  }
}

spec fn keeps_fewer(batches: [Batch], before: [Batch]) -> Bool {
  has_same_points(batches, before) and every b in 0..batches.size {
    every k in 0..lanes {
      if has_bit32(batches[b].kept, k) { has_bit32(before[b].kept, k) }
    }
  }
}

spec fn is_left_out(speck: TaggedPoint, batches: [Batch]) -> Bool {
  every b in 0..batches.size {
    every k in 0..lanes {
      if speck.point == batches[b].at(k) and speck.tag == tag_of(b, k) {
        not has_bit32(batches[b].kept, k)
      }
    }
  }
}
