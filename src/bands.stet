// Removes the specks from a cloud that has too many doubts to look up, as when its points came in
// no order. Each core sorts a band of it into a grid.

import masks
import parallel
import cpu/filters
import cpu/simd512
import ./batches { Batch, Bounds }
import ./columns { Columns, first }
import ./counter { Sieve }
import ./grid { Speck, Tagged, specks_among }
import ./points { lane_numbers, lanes }
import ./polygon { Corner, Polygon }
import ./scratch
import ./shares { Share }

pub fn keep_all_but_specks(edit shares: [Share], sieve: Sieve) {
  borders = borders_of(shares)
  specks = parallel.filled_by(shares.size, band => {
    specks_in_band(shares, borders[band], borders[band + 1] - 1, sieve)
  })

  shares.parallel_each((_, edit share) => keep_all_but(edit share, specks))
}

// Returns the y at which each band starts, and then where the last ends. A sample of the points
// gives the bands about as many each.
fn borders_of(shares: [Share]) -> List<Int> {
  var sample = List<i16>()
  for share in shares {
    for index in 0..share.batches.size by share.batches.size / 16 + 1 {
      sample.push(share.batches[index].ys[0])
    }
  }

  sample.sort()
  List.filled_by(shares.size + 1, band => {
    if band == 0 { return -32_768 }
    if band == shares.size { return 32_768 }
    Int(sample[sample.size * band / shares.size])
  })
}

// Finds the specks whose y is from `low` to `high`. A speck's tag is the low 16 bits of its lane's
// position in its share.
simd fn specks_in_band(shares: [Share], low: Int, high: Int, sieve: Sieve) -> List<Speck> {
  simd512.enable()
  if low > high { return [] }

  // Their neighbors may be just outside the band.
  reach = i16(sieve.reach)
  (least, most) = (i16(low).saturating_sub(reach), i16(high).saturating_add(reach))
  var size = 0
  for share in shares {
    for batch in share.batches { size += between(batch, least, most).count_ones() }
  }

  var points = Columns(size), tags = scratch.filled(size + lanes, u16(0)), end = first
  for share in shares {
    for index, batch in share.batches {
      selected = between(batch, least, most)
      _ = filters.append_selected_u16(lane_numbers(index * lanes), selected, edit tags, end - first)
      end = points.append(end, selected, k => batch.at(k))
    }
  }

  tags.truncate(size)
  specks_among(Tagged { points, tags }, i16(low), i16(high), sieve)
}

inline fn between(batch: Batch, least: i16, most: i16) -> u32 {
  masks.bitmask_x32(k => (least <= batch.ys[k]) & (batch.ys[k] <= most) & (batch.zs[k] > 0))
}

// A tag may lead to another point that's equal to the speck, but then that's a speck too.
simd fn keep_all_but(edit share: Share, specks: [List<Speck>]) {
  simd512.enable()
  edit batches = share.batches[..]
  for edit batch in batches { batch.kept = batch.filled() }
  for band in specks {
    for speck in band {
      lane = Int(speck.tag) % lanes
      for index in Int(speck.tag) / lanes..batches.size by 65_536 / lanes {
        if batches[index].at(lane) == speck.point { batches[index].kept &= ~(u32(1) << lane) }
      }
    }
  }

  var sample = scratch.with_room<Corner>(2 * batches.size)
  for batch in batches { batch.sample(batch.kept, edit sample) }
  for edit patch in share.patches { patch.bounds = Bounds.of(batches[patch.start..patch.end]) }
  share.kept = batches.sum(batch => batch.kept.count_ones())
  share.inner = Polygon.of(sample)
  share.doubts.clear()
  share.has_unlisted = false
}
