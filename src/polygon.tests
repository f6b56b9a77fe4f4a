import random

test "an edge of any length excludes the points that are barely beyond it" (seed: u32) {
  var rng = random.new(seed)
  [from, to] = List.filled_by(2, _ => Corner {
    x: i16(rng.between(-32_000, 32_000)),
    y: i16(rng.between(-32_000, 32_000)),
  }) else panic("there are two")

  (dx, dy) = (Int(to.x) - from.x, Int(to.y) - from.y)
  for percent in 0..=100 {
    x = from.x + dx * percent / 100 + rng.between(-1, 1)
    y = from.y + dy * percent / 100 + rng.between(-1, 1)
    if dy * (x - from.x) > dx * (y - from.y) { expect Edge(from, to).may_exclude(i16(x), i16(y)) }
  }
}
