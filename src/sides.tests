import random

test "no reading in the middle is within a band" (seed: u32) {
  var rng = random.new(seed)
  (min_x, depth) = (rng.between(-900, 300), rng.between(100, 2000))
  view = View { min_x: i16(min_x), max_x: i16(min_x + rng.between(1, 1500)), min_y: -9, max_y: 9 }
  (counter, reach) = (Counter(depth, view, rng.between(1, 12)), rng.below(52))
  z = i16(depth + rng.between(-1, 1) * reach)

  // The ends of the middle are the likeliest to be wrong.
  middle = Middle(counter, reach)
  if middle.x.size == 0 { return }
  for x in [middle.x.start, middle.x.start +% (middle.x.size - 1)] {
    (hit, _) = hit_in_view(Point { x: i16.wrap(x), y: 0, z }, counter)
    expect countertop_band(counter) < hit < Int(view.max_x) - view.min_x - countertop_band(counter)
  }
}
