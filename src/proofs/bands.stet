part of bands

spec fn in_band(points: [Point], least: Int, most: Int) -> [Point] {
  points.filter(point => point.z > 0 and least <= point.y <= most)
}

// Each of the batches' points that's in the band is in the list, with its own tag.
spec fn has_tags_of(points: [Point], tags: [u16], batches: [Batch], least: Int, most: Int) -> Bool {
  points.size == tags.size and every b in 0..batches.size {
    every k in 0..lanes {
      if batches[b].zs[k] > 0 and least <= batches[b].ys[k] <= most {
        any i in 0..points.size { points[i] == batches[b].at(k) and tags[i] == tag_of(b, k) }
      }
    }
  }
}

proof fn tags_stay(
  points: [Point],
  tags: [u16],
  more_points: [Point],
  more_tags: [u16],
  batches: [Batch],
  least: Int,
  most: Int,
) {
  require has_tags_of(points, tags, batches, least, most), more_points.size == more_tags.size
  require points.is_prefix_of(more_points), tags.is_prefix_of(more_tags)
  claim has_tags_of(more_points, more_tags, batches, least, most)
}

spec fn is_band_mask(mask: u32, batch: Batch, least: Int, most: Int) -> Bool {
  every k in 0..lanes {
    has_bit32(mask, k) == (batch.zs[k] > 0 and least <= batch.ys[k] <= most)
  }
}

proof fn tags_added(
  points: [Point],
  tags: [u16],
  more_points: [Point],
  more_tags: [u16],
  batches: [Batch],
  b: Int,
  mask: u32,
  least: Int,
  most: Int,
) {
  require 0 <= b < batches.size, is_band_mask(mask, batches[b], least, most)
  require has_tags_of(points, tags, batches[..b], least, most), more_points.size == more_tags.size
  require more_points == points + picked(batches[b].row(), mask), tags.is_prefix_of(more_tags)
  require every i in tags.size..more_tags.size {
    more_tags[i] == tag_of(b, lanes_of(mask)[i - tags.size])
  }

  claim has_tags_of(more_points, more_tags, batches[..b + 1], least, most)

  tags_stay(points, tags, more_points, more_tags, batches[..b], least, most)
  prove every k in 0..lanes {
    if has_bit32(mask, k) {
      any i in 0..more_points.size {
        more_points[i] == batches[b].at(k) and more_tags[i] == tag_of(b, k)
      }
    }
  } by {
    lane_is_among(mask, k)
    if lanes_of(mask).find(k) is some(i) {
      prove more_points[points.size + i] == batches[b].at(k)
        and more_tags[points.size + i] == tag_of(b, k)
    }
  }
}

proof fn batch_next(batches: [Batch], b: Int, mask: u32, least: Int, most: Int) {
  require 0 <= b < batches.size, is_band_mask(mask, batches[b], least, most)

  spec through = in_band(points_in(batches[..b + 1], :filled), least, most)
  claim through
    == in_band(points_in(batches[..b], :filled), least, most) + picked(batches[b].row(), mask)
  claim through.size <= in_band(points_in(batches, :filled), least, most).size

  points_in_next(batches, b, :filled)
  picked_by_test(
    batches[b].row(),
    batches[b].mask(:filled),
    mask,
    point => point.z > 0 and least <= point.y <= most,
  )
  points_in_join(batches[..b + 1], batches[b + 1..], :filled)
  prove batches == batches[..b + 1] + batches[b + 1..]
}

proof fn band_next(shares: [Share], number: Int, least: Int, most: Int) {
  require 0 <= number < shares.size

  spec through = in_band(by_share(shares[..number + 1], :filled), least, most)
  claim through
    == in_band(by_share(shares[..number], :filled), least, most)
      + in_band(points_in(shares[number].batches, :filled), least, most)
  claim through.size <= in_band(by_share(shares, :filled), least, most).size

  by_share_next(shares, number, :filled)
  prove shares == shares[..number + 1] + shares[number + 1..]
  prove by_share(shares, :filled)
    == by_share(shares[..number + 1], :filled) + by_share(shares[number + 1..], :filled)
}
