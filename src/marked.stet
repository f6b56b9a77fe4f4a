// A place on the counter that's set aside for something that stays there, such as a tape dispenser.

import ./batches { Batch, Bounds }
import ./counter { Distance, View }
import ./points { Point }

// A rectangle in leveled millimeters, from the spot straight below the sensor. Its sides count as
// inside.
pub data MarkedPlace { min_x: i16, max_x: i16, min_y: i16, max_y: i16 }
  where min_x <= max_x and min_y <= max_y

// Whether a leveled reading is in the place, at any height.
pub inline fn MarkedPlace.has(self, point: Point) -> Bool {
  (@min_x <= point.x) & (point.x <= @max_x) & (@min_y <= point.y) & (point.y <= @max_y)
}

pub fn is_marked(point: Point, marked_place: MarkedPlace?) -> Bool {
  marked_place is some(place) and place.has(point)
}

// The batch keeps none of its points that are in the place.
pub inline fn without_marked(batch: Batch, marked_place: MarkedPlace?) -> Batch {
  marked = if marked_place is some(place) { batch.select(point => place.has(point)) } else { 0 }
  Batch { ..batch, kept: batch.kept & ~marked }
}

// Whether any point within these bounds could be in the place.
internal inline fn MarkedPlace.meets(self, bounds: Bounds) -> Bool {
  (low, high) = (bounds.low, bounds.high)
  @min_x <= high.x and low.x <= @max_x and @min_y <= high.y and low.y <= @max_y
}

internal fn MarkedPlace.is_within(self, view: View) -> Bool {
  view.min_x <= @min_x and @max_x <= view.max_x and view.min_y <= @min_y and @max_y <= view.max_y
}

// It's larger by `distance` on every side, as far as a Point can reach.
internal fn MarkedPlace.widened(self, distance: Distance) -> MarkedPlace {
  MarkedPlace {
    min_x: @min_x.saturating_sub(i16(distance)),
    max_x: @max_x.saturating_add(i16(distance)),
    min_y: @min_y.saturating_sub(i16(distance)),
    max_y: @max_y.saturating_add(i16(distance)),
  }
}
