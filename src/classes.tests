const carton = Shipment {
  length: 300,
  width: 100,
  height: 200,
  side_margin: 4,
  height_margin: 1,
  grams: 900,
}

// With its margins, the carton is from 296 x 199 x 96 to 304 x 201 x 104.
fn carton_misses(limit: Limit) -> Int { limit.missed_by(carton) }

test carton_misses {
  :max_grams(900)                   => 0
  :max_grams(899)                   => 1
  :max_sides(304, 201, 104)         => 0
  :max_sides(104, 304, 201)         => 0
  :max_sides(300, 200, 200)         => 4
  :max_sides(900, 900, 100)         => 4
  :max_sides(900, 200, 150)         => 1
  :min_sides(96, 199, 296)          => 0
  :min_sides(10, 200, 200)          => 1
  :max_longest_side(303)            => 1
  :max_longest_plus_shortest(400)   => 8
  :max_sum_of_sides(600)            => 9
  :max_length_plus_girth(914)       => 0
  :max_volumetric_grams(1271, 5000) => 0
  :max_volumetric_grams(1270, 5000) => 1
}

fn by_weight(rows: [(Size, Size)]) -> List<ShippingClass> {
  rows.map(((price, grams)) => ShippingClass {
    name: "{grams} g",
    price,
    limits: [:max_grams(grams)],
  })
}

test "the cheapest class that fits wins, in an unsorted table" {
  expect cheapest(by_weight([(700, 5000), (100, 500), (400, 900), (500, 2000)]), carton) == 2
}

test "the first of two equal prices wins" {
  expect cheapest(by_weight([(900, 9000), (400, 2000), (400, 1000)]), carton) == 1
}

test "there may be no class" {
  expect cheapest([], carton) is none
  expect cheapest(by_weight([(100, 500)]), carton) is none
}

test "a class has to meet all of its limits" {
  limits: List<Limit> = [:max_grams(2000), :max_sides(400, 400, 400), :max_sum_of_sides(608)]
  expect cheapest([ShippingClass { name: "small", price: 1, limits }], carton) is none
}

fn expect_longest(limit: Limit, length: Side, width: Side, height: Side, grams: Size) {
  shipment = Shipment { length, width, height, side_margin: 0, height_margin: 0, grams }
  is_met = limit is :min_sides(_, _, _) or limit.missed_by(shipment) <= 0
  expect is_met == (height <= limit.longest_beside(length, width, grams))
}

test "a side meets a limit just if it's no longer than the longest for it" (
  limit: Limit,
  sides: (Side, Side, Side),
  grams: Size,
) {
  expect_longest(limit, sides.0, sides.1, sides.2, grams)
}

test "the longest side for a limit is exact for every small box, where ties are common" {
  for size in 0..24 {
    limits: List<Limit> = [
      :max_sides(size % 5, 4, size / 4),
      :max_longest_side(size / 4),
      :max_longest_plus_shortest(size / 2),
      :max_sum_of_sides(size),
      :max_length_plus_girth(size),
      :max_volumetric_grams(size, 3),
    ]

    for limit in limits {
      for box in 0..6 * 6 * 6 { expect_longest(limit, box % 6, box / 6 % 6, box / 36, 1) }
    }
  }
}
