// A made-up shop's classes from two carriers, priced in cents.

import parcel { ShippingClass }

pub const classes: List<ShippingClass> = [
  ShippingClass {
    name: "Post letter",
    price: 210,
    limits: [:max_grams(750), :max_sides(353, 250, 25)],
  },
  ShippingClass {
    name: "Post small",
    price: 395,
    limits: [:max_grams(2000), :max_sides(450, 350, 160)],
  },
  ShippingClass {
    name: "Post medium",
    price: 695,
    limits: [:max_grams(10_000), :max_sides(610, 460, 460)],
  },
  ShippingClass {
    name: "Courier",
    price: 1150,
    limits: [
      :max_grams(30_000),
      :min_sides(150, 100, 10),
      :max_length_plus_girth(3000),
      :max_volumetric_grams(30_000, 5000),
    ],
  },
]
