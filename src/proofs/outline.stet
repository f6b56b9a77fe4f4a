part of outline

// The mask has only kept lanes, and each one that the polygon doesn't surround.
spec fn are_outside(mask: u32, batch: Batch, polygon: Polygon) -> Bool {
  every k in 0..lanes {
    if has_bit32(batch.kept, k) {
      has_bit32(mask, k) or polygon.surrounds(batch.corner(k))
    } else {
      not has_bit32(mask, k)
    }
  }
}

// The outline is made of the first few shares' parts.
pub spec fn has_parts(outline: [Corner], shares: [Share], end: Int) -> Bool {
  polygon = merged_inner(shares)
  1 <= end <= shares.size
    and are_kept_corners(outline, shares)
    and (every number in 0..end { has_all_outside(outline, shares[number].batches, polygon) })
    and (polygon.is_empty() or every k in 0..sector_count { outline.has(polygon.corner(k)) })
}

pub proof fn part_added(outline: [Corner], piece: [Corner], shares: [Share], number: Int) {
  require has_parts(outline, shares, number), is_outline_part(piece, shares, number)
  claim has_parts(outline + piece, shares, number + 1)
}

pub proof fn parts_make_outline(outline: [Corner], shares: [Share]) {
  require has_parts(outline, shares, shares.size)
  claim is_outline_of(outline, shares)

  polygon = merged_inner(shares)
  prove every point: Corner {
    if polygon.surrounds(point) or outline.has(point) { is_covered(point, outline) }
  } by {
    if not outline.has(point) { surrounded_is_covered(polygon, point, outline) }
  }
}

// The batches keep all that they did, and the outline has each point that they've kept since.
pub spec fn keeps_more(batches: [Batch], before: [Batch], outline: [Corner]) -> Bool {
  has_same_points(batches, before) and every b in 0..batches.size {
    every k in 0..lanes {
      if has_bit32(batches[b].kept, k) {
        has_bit32(before[b].kept, k) or outline.has(batches[b].corner(k))
      } else {
        not has_bit32(before[b].kept, k)
      }
    }
  }
}

pub proof fn corners_stay_kept(batches: [Batch], before: [Batch], outline: [Corner]) {
  require keeps_more(batches, before, outline)
  claim every corner: Corner {
    if has_corner(before, corner) { has_corner(batches, corner) }
  }
}

pub proof fn outline_grew(
  outline: [Corner],
  shorter: [Corner],
  shares: [Share],
  before: [Share],
  number: Int,
) {
  require 0 <= number < shares.size, shares.size == before.size, is_outline_of(shorter, before)
  require every other in 0..shares.size { other == number or shares[other] == before[other] }
  require keeps_more(shares[number].batches, before[number].batches, outline)
  require has_grown_from(outline, shorter, shares[number].batches)
  claim is_outline_of(outline, shares)

  prove every point: Corner {
    if is_covered(point, shorter) or outline.has(point) { is_covered(point, outline) }
  }
}

// The same as `is_outline_of`, for a list of points.
pub spec fn is_outline(outline: [Corner], points: [Point]) -> Bool {
  (every corner in outline {
    any point in points { point.x == corner.x and point.y == corner.y }
  }) and every point in points { is_covered(Corner { x: point.x, y: point.y }, outline) }
}

pub proof fn outline_of_points(outline: [Corner], shares: [Share]) {
  require are_dealt(shares), is_outline_of(outline, shares)
  claim is_outline(outline, points_in(in_scan_order(shares), :kept))

  kept = points_in(in_scan_order(shares), :kept)
  same_members(shares)
  prove every number in 0..shares.size {
    every b in 0..shares[number].batches.size {
      every k in 0..lanes {
        if has_bit32(shares[number].batches[b].kept, k) {
          kept.has(shares[number].batches[b].at(k))
        }
      }
    }
  } by {
    lane_is_listed(shares[number].batches, b, k, :kept)
  }

  batches_are_shares(shares)
  prove every point in kept { is_covered(Corner { x: point.x, y: point.y }, outline) } by {
    listed_is_lane(in_scan_order(shares), point, :kept)
  }
}
