// The four sides of the view, the bands along them in which the countertop has to show, and the
// middle that those leave.

import ./counter { Counter, Distance, View }
import ./points { Point }
import ./rays { projected }
import ./stretch { Stretch }

// The sides at `min_x`, `max_x`, `min_y` and `max_y`, in that order.
pub type ViewSide = Int where 0 <= it < 4

// The countertop has to be a little further out than a parcel may come. Otherwise a frame could end
// on a row that rounding puts within the edge band for the one, and clear of it for the other.
pub fn countertop_band(counter: Counter) -> Distance { counter.edge_band * 3 / 4 }

// Where a reading's ray meets the countertop, from the corner at `min_x` and `min_y`. One that's
// outside the view counts for the nearest spot on its sides.
pub inline fn hit_in_view(point: Point, counter: Counter) -> (u16, u16) {
  View { min_x, max_x, min_y, max_y } = counter.view
  (
    u16(projected(point.x, point.z, counter.depth).clamp(min_x, max_x) - min_x),
    u16(projected(point.y, point.z, counter.depth).clamp(min_y, max_y) - min_y),
  )
}

// A rectangle in which no reading is along a side.
pub type Middle { x: Stretch, y: Stretch }

// It's for readings that are no further than `reach` from the countertop's depth.
pub fn Middle.new(counter: Counter, reach: Distance) -> Middle {
  View { min_x, max_x, min_y, max_y } = counter.view
  Middle {
    x: between_bands(min_x, max_x, counter, reach),
    y: between_bands(min_y, max_y, counter, reach),
  }
}

pub inline fn Middle.has(self, point: Point) -> Bool { @x.has(point.x) & @y.has(point.y) }

fn between_bands(from: i16, to: i16, counter: Counter, reach: Distance) -> Stretch {
  depth = max(counter.depth, 1)
  (near, far) = (max(depth - reach, 1), depth + reach)

  // A hit is rounded toward 0, which may take it up to a millimeter into the band.
  (low, high) = (from + countertop_band(counter) + 1, to - countertop_band(counter) - 1)
  Stretch(max(low * near, low * far).ceil_div(depth), min(high * near, high * far).floor_div(depth))
}
