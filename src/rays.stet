// Follows a reading's ray, which runs from the sensor through the reading.

import ./counter { Distance }

// The x or y at which a reading's ray reaches `depth`. That's `coordinate * depth / z`, or some
// number beyond a Point's range if that is. Vectors can only divide floats, and wide ones are too
// slow here. Narrow ones may be out by one, which the remainder shows.
pub inline fn projected(coordinate: i16, z: i16, depth: Distance) -> i32 {
  product = i32(coordinate.abs()) * i32(depth)
  guess = i32((F32(product) * (1.0 / F32(z))).to_int_clamped(0, 32_768))
  left = product - guess * z
  whole = guess + (if left < 0 { -1 } else if left >= z { 1 } else { 0 })
  if coordinate < 0 { -whole } else { whole }
}
