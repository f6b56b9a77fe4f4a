// Beyond a Point's range, it only has to be beyond the same end.
fn expect_exact(coordinate: i16, z: i16, depth: Distance) {
  if z <= 0 { return }
  expect projected(coordinate, z, depth).clamp(-32_769, 32_768)
    == (coordinate * depth / z).clamp(-32_769, 32_768)
}

test "a ray's hit is exact" (coordinate: i16, z: i16, depth: Distance) {
  expect_exact(coordinate, z, depth)
}

test "a ray's hit is exact even far away, where a float can't tell millimeters apart" {
  for z in 32_700..=32_767 {
    for coordinate in -32_768..-32_700 { expect_exact(i16(coordinate), i16(z), 32_767) }
  }
}
