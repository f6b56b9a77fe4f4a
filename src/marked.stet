// A place on the counter that's set aside for something that stays there, such as a tape dispenser.

import ./points { Point }

// A rectangle in leveled millimeters, from the spot straight below the sensor. Its sides count as
// inside.
pub data MarkedPlace { min_x: i16, max_x: i16, min_y: i16, max_y: i16 }
  where min_x <= max_x and min_y <= max_y

// Whether a leveled reading is in the place, at any height.
pub inline fn MarkedPlace.has(self, point: Point) -> Bool {
  (@min_x <= point.x) & (point.x <= @max_x) & (@min_y <= point.y) & (point.y <= @max_y)
}

pub fn is_marked(point: Point, marked_place: MarkedPlace?) -> Bool {
  marked_place is some(place) and place.has(point)
}
