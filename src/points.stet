// Points, as the sensor sends them and as the vector loops want them.

// A reading in millimeters from a sensor that looks straight down. x and y are 0 directly below the
// sensor, and z is the depth, so the top of a parcel has a smaller z than the countertop.
pub data Point { x: i16, y: i16, z: i16 }

// Points with a list for each coordinate, so that a vector can load many at once.
pub data Cloud { xs: List<i16>, ys: List<i16>, zs: List<i16> }
  where xs.size == ys.size and xs.size == zs.size

pub fn Cloud.of(points: [Point]) -> Cloud {
  Cloud { xs: points.map(p => p.x), ys: points.map(p => p.y), zs: points.map(p => p.z) }
}

pub fn Cloud.size(self) -> Size { @xs.size }

pub inline fn Cloud.at(self, index: Int) -> Point {
  require 0 <= index < @xs.size

  Point { x: @xs[index], y: @ys[index], z: @zs[index] }
}

pub fn Cloud.points(self) -> List<Point> { List.filled_by(@xs.size, index => @at(index)) }
