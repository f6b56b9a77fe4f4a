// Finds which part of the countertop a sensor's readings cover, and how closely. A hit is where a
// reading's ray meets the countertop.

import ./counter { Spacing, View }
import ./polygon { Corner }

// Returns the rectangle around the hits, or none if it has no area.
pub simd fn bounds_of(hits: [Corner]) -> View? {
  claim if result is some(bounds) { hits.size > 0 and are_within(hits, bounds) }

  var min_x = i16.max_value(), max_x = i16.min_value()
  var min_y = i16.max_value(), max_y = i16.min_value()
  for done, hit in hits {
    invariant every i in 0..done { min_x <= hits[i].x <= max_x and min_y <= hits[i].y <= max_y }

    (min_x, max_x) = (min(min_x, hit.x), max(max_x, hit.x))
    (min_y, max_y) = (min(min_y, hit.y), max(max_y, hit.y))
  }

  view_between(min_x, max_x, min_y, max_y)
}

pub spec fn are_within(hits: [Corner], view: View) -> Bool {
  every hit in hits {
    view.min_x <= hit.x <= view.max_x and view.min_y <= hit.y <= view.max_y
  }
}

// Returns the distance between neighboring readings, in whichever direction it's greater. Their
// number alone gives too little if the rows are far apart, or the scan has several frames.
pub fn spacing_of(hits: [Corner], bounds: View) -> Spacing? {
  require hits.size > 0

  // The side of the square that each reading has to itself.
  area = (Int(bounds.max_x) - bounds.min_x) * (Int(bounds.max_y) - bounds.min_y)
  average = try Spacing.of((area.ceil_div(hits.size) - 1).isqrt() + 1)

  mirrored = hits.map(hit => Corner { x: hit.y, y: hit.x })
  Spacing.of(max(row_spacing(hits, average), row_spacing(mirrored, average)))
}

// Goes down strips that are `average` wide, and looks at the gaps in y from one reading to the
// next. Unless those that are wider than the average outweigh the rest, it returns the average.
fn row_spacing(hits: [Corner], average: Spacing) -> Int {
  // The strips are laid end to end, with more between them than any gap within one.
  var positions = hits.map(hit => Int(hit.x).floor_div(average) * 2 * widest_gap + hit.y)
  positions.sort_by_int(position => position)

  var wide = List<Int>(), narrow_length = i128(0)
  for i in 1..positions.size {
    gap = positions[i] - positions[i - 1]
    if gap <= average { narrow_length += gap } else if gap <= widest_gap { wide.push(gap) }
  }

  // A wide gap counts as only just wide, so a few large holes don't decide.
  if i128(wide.size) * (average + 1) <= narrow_length { return average }

  // Rounding may have taken a millimeter off.
  wide.sort()
  wide[wide.size / 2] + 1
}

const widest_gap = 65_536

// The readings seldom fill their bounds: a sensor may be turned a little, a leveled scan is a
// trapezoid, and a lens bends the sides. So this moves the barest side in, a spacing at a time,
// until there are readings all along every side. Holes in the middle don't matter, since a parcel
// is still seen over a mat that returns nothing.
pub fn covered_view(hits: [Corner], bounds: View, spacing: Spacing) -> View? {
  proved require are_within(hits, bounds)

  (first_x, first_y) = (Int(bounds.min_x), Int(bounds.min_y))
  var rows = List.filled(bounds.max_y - first_y + 1, Ends {})
  var columns = List.filled(bounds.max_x - first_x + 1, Ends {})
  for hit in hits {
    rows[hit.y - first_y].include(hit.x)
    columns[hit.x - first_x].include(hit.y)
  }

  var view = bounds
  loop {
    invariant bounds.min_x <= view.min_x and view.max_x <= bounds.max_x
    invariant bounds.min_y <= view.min_y and view.max_y <= bounds.max_y
    decreases Int(view.max_x) - view.min_x + view.max_y - view.min_y

    View { min_x, max_x, min_y, max_y } = view
    shares = [
      bare_share(min_y, max_y, spacing, y => rows[y - first_y].low <= Int(min_x) + spacing),
      bare_share(min_y, max_y, spacing, y => rows[y - first_y].high >= Int(max_x) - spacing),
      bare_share(min_x, max_x, spacing, x => columns[x - first_x].low <= Int(min_y) + spacing),
      bare_share(min_x, max_x, spacing, x => columns[x - first_x].high >= Int(max_y) - spacing),
    ]

    if shares.all(share => share == 0) { return view }
    view = try match shares.find_max_by(share => share) else never {
      0 => view_between(Int(min_x) + spacing, max_x, min_y, max_y)
      1 => view_between(min_x, Int(max_x) - spacing, min_y, max_y)
      2 => view_between(min_x, max_x, Int(min_y) + spacing, max_y)
      else => view_between(min_x, max_x, min_y, Int(max_y) - spacing)
    }
  }
}

// How much of a side is bare, in thousandths and rounded up. A few lost readings don't count, so
// that takes a stretch of over three spacings. At a corner it takes two, or the scan's edge could
// cut across the corner beyond the edge band.
inline fn bare_share(from: i16, to: i16, spacing: Spacing, has_reading: fn(Int) -> Bool) -> Int {
  require from < to

  var last = Int(from) - spacing, bare = 0
  for at in Int(from)..=Int(to) {
    if not has_reading(at) { continue }
    if at - last > 3 * spacing { bare += at - last }
    last = at
  }

  end = Int(to) + spacing
  if end - last > 3 * spacing { bare += end - last }
  (1000 * bare).ceil_div(Int(to) - from + 2 * spacing)
}

fn view_between(min_x: Int, max_x: Int, min_y: Int, max_y: Int) -> View? {
  if min_x >= max_x or min_y >= max_y { return none }
  View {
    min_x: try i16.of(min_x),
    max_x: try i16.of(max_x),
    min_y: try i16.of(min_y),
    max_y: try i16.of(max_y),
  }
}

// Where the readings start and end on a line across the bounds. There's a line for each millimeter.
data Ends { low: i32 = i32.max_value(), high: i32 = i32.min_value() }

inline fn Ends.include(edit self, position: i16) {
  (@low, @high) = (min(@low, position), max(@high, position))
}
