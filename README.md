# parcel

This package prices parcels at a shop counter that has a depth sensor overhead. It finds a snug upright box around the parcel in a scan, and chooses the cheapest of your shipping classes that the box safely fits. It also shows the bulge that prevents a cheaper one.

## Quoting a parcel

Add the package to a Stet program with `stet add DIR shop/parcel`, where DIR is this folder. Calibrate once with a scan of the empty counter, and then measure and quote each parcel. To try that, save this as your program's src/main.stet, and run `stet run`.

```stet
import shop/parcel { Point, ShippingClass }

// This stands in for the sensor: a reading every 5 mm, with a carton of 300 x 200 mm in the middle.
fn scan(carton_height: i16) -> List<Point> {
  var points = List<Point>()
  for y in -300..=300 by 5 {
    for x in -400..=400 by 5 {
      height = if x.abs() <= 150 and y.abs() <= 100 { carton_height } else { 0 }
      points.push(Point { x: i16(x), y: i16(y), z: 1000 - height })
    }
  }

  points
}

const classes: List<ShippingClass> = [
  ShippingClass { name: "Letter", price: 210, limits: [:max_grams(750), :max_sides(353, 250, 25)] },
  ShippingClass { name: "Small", price: 395, limits: [:max_grams(2000), :max_sum_of_sides(900)] },
]

fn main() {
  counter = parcel.calibrate(scan(0))  // Do this once, with nothing on the counter.
  quote = parcel.measure(scan(80), counter).quote(1500, classes)
  box = quote.box
  Console.print("{box.length} x {box.width} x {box.height} mm: {quote.class.name}")
}
```

That prints `300 x 200 x 80 mm: Small`. demo/main.stet goes further, with a noisy sensor, a bulge and refusals. To try it from this folder, run `stet build demo/main.stet -o tmp/demo && tmp/demo`.

## What's proved

The proofs show that the box holds every point that the scan kept, and that the class is the cheapest that fits that box. They don't show that the scan saw the whole parcel, or that calibration got your counter right. Those jobs are only tested, and have [limits](#limits).

These hold for every scan, counter and table. With a tilt they're of the leveled points, and with a scale heights are from its plate. The claims are in parcel.stet and proved.stet, and [Settings](#settings) explains the clearance, specks, the edge band and the margins.

**Measuring**
- Only these are thrown away: lost readings, specks, readings in the marked place, and what's no more than the clearance above the countertop or the plate. The rest of the scan's points are retained, in order.
- Every retained point lies inside the reported box, and a millimeter off any side would leave one out.
- The box has the smallest footprint of the 1,024 headings, before its sides are rounded. If several tie, it's the first.
- A measured parcel has the same points and box as in the plain version, which is the slow and obvious code in tests/plain.stet.
- `calibrate_real` gives its counter the place that you marked.

**Refusing**
- A scan gets `:touches_edge` just if a retained point is at the edge.
- Otherwise it gets `:touches_place` just if a retained point is within the edge band of the marked place.
- A scan with no retained points is refused, and no other gets `:no_parcel`. With a scale, the refusal may be `:off_scale` or `:countertop_not_found` instead.
- Any other scan is measured, unless it gets `:countertop_not_found`, `:off_scale` or `:too_thin`. The first takes a counter with a `border`, the second one with a scale, and the third one with a `slope`. **When those three are given is only tested.** Every calibrated counter has a `border`, so it isn't proved that one accepts a good scan, or refuses a cut frame.

**Quoting**
- The chosen class meets every size and weight limit, for any sides within the margins of the reported box.
- No cheaper class does, and a quote is refused only if no class does.
- A quote's bulge names a cheaper class, which the box fits once it's pressed in by that depth. In a `NoClass` it's the same, but may name any class in the table.
- A bulge lists just the retained points that would then stick out. That's at least one, and no more than a quarter.
- There's a bulge whenever pressing in one face would reach such a class, and no more than a quarter of the points stick out. The one that's given has the fewest points, and is no deeper than it has to be.
- The misses name just the limits that rule out the cheaper classes, or in a `NoClass`, every class.

**Stopping.** No call panics, and `calibrate`, `calibrate_real`, `measure` and `quote` always end. Many indexes are still tested as the code runs, but those tests can't fail. Your own `stet prove` checks that again, which takes about half a minute the first time.

**Where the proofs stop**
- They start from the `Counter`. Nothing proves that its tilt, its slope and its scale are the real ones, that its view is where the scan really ends, that its margins suit your sensor, or that the scan shows the whole parcel.
- Classes and bulges are judged by the one reported box, and not by the parcel that was really there.
- Of the marked place, they cover only the readings that land in it or beside it. A thing that stands there can still hide part of a parcel, or leave strays outside it.
- "Inside" means what `box.contains` says, "at the edge" what `is_clear_of_edge` says, and "leveled" what `tilt.leveled` says. Tests check those by other geometry.
- They're about the source, and take the claims of Stet's own library as given. The scripts in test/ compare the built code, on its real threads and vectors, with the plain version.
- They say nothing of time, or of running out of memory.
- Your own code still panics if it builds a value outside its type, such as a `View` with no area or a negative weight.

## What's only tested

All of the tests use simulated sensors. These things are compared with the plain version:
- The settings that `calibrate` gives, and which scans it refuses.
- Which scans get `:countertop_not_found`, `:off_scale` and `:too_thin`.

These are compared with what was really on the simulated counter:
- `calibrate_real` finds the tilt and the scale, refuses a board, and isn't swayed by a tray in the marked place.
- A parcel at the scan's real edge is refused, and the margins cover a carton. The sensors were tilted by up to 15 degrees, turned, noisy, distorting or had widely spaced rows, over countertops with slopes and hollows.
- A cut frame and a sensor that has moved are refused. A whole frame shows the countertop, even with things at the edge beside a scale.
- At any accepted tilt or slope, a carton or a flat parcel gets no class whose maximum it misses.
- None of the scale is charged for, and a lone carton on the countertop gets no quote. The scales were of many sizes, and were nudged, lowered or taken away, also from a dark mat.
- What stands in a marked place doesn't stop calibration, change a box or get a parcel refused. A carton that's partly in the place gets no class whose maximum it misses.

Tests also check which class or face wins a tie, that a bulge names the cheapest class that it reaches, the amount of each miss, the box's corners, and that a leveled point turns back to within a millimeter.

## The calls

| Call | What it gives |
|-|-|
| `calibrate(empty_scan)` | A `Counter`, with the countertop's depth, the `view` (the rectangle of it that the sensor sees), and settings that suit the sensor |
| `calibrate_real(empty_scan)` | The same for [a real counter](#a-real-counter), which may have a tilted sensor, a scale and a marked place |
| `Counter(depth, view, spacing)` | A `Counter` from numbers that you know, with no check of the countertop. The sensor has to see all of the view |
| `measure(scan, counter)` | A `Parcel`, with its `box` and its retained `points()` |
| `found.quote(grams, classes)`, on a Parcel | The `box`, the `class`, the `misses` that rule out cheaper classes, and the `bulge` |

**Points** are whole millimeters from a sensor that looks straight down: x and y are 0 directly below it, and z is the depth. If it's tilted, use `calibrate_real`, or level them first. A depth of 0 or less means that there was no reading. Calibrate again whenever the sensor moves, or you crop its frames differently.

**The box** has the smallest footprint among 1,024 headings over a quarter turn. It has `length`, `width` and `height`, `contains(point)`, and `corners()` for drawing.

**A class's limits** are `max_grams`, `max_sides`, `min_sides`, `max_longest_side`, `max_longest_plus_shortest`, `max_sum_of_sides`, `max_length_plus_girth` and `max_volumetric_grams`, in grams and millimeters. The parcel may be turned onto any face to meet them. A class fits safely if it does even when each side is off by its margin. The reported sides don't include the margins.

**A bulge** says that if one `face` of the box were pressed in by `depth` millimeters, the box would fit a cheaper `class`, and lists the `points` that stick out. There's none if the weight is to blame, or if that would take more than one face or more than a quarter of the points. The `misses` still say which limits were missed, and by how much.

## Refusals

Each refusal prints as a message for the clerk. `measure` gives the first of these that applies.

| | Refusal | What's wrong | What the clerk does |
|-|-|-|-|
| 1 | `:no_parcel` | No point is retained, and nothing low lies by a scale | Puts the parcel in view, or measures it by hand if it's too flat to show |
| 2 | `:touches_edge` | Something that's retained is at the edge of the view | Moves the parcel toward the middle, and clears the edge |
| 3 | `:touches_place` | The parcel comes within the edge band of the marked place, or a thing sticks out of that | Keeps the parcel clear of the place, and the thing well inside it |
| 4 | `:countertop_not_found` | The countertop doesn't show along all four sides of the view, where calibration found it. The frame is cut, or the sensor has moved | Scans again, and calibrates again if that persists |
| 5 | `:off_scale` | The parcel isn't on [the scale](#the-scale), something lies beside it, or the scale has moved or gone | Puts the parcel on the scale with nothing beside it, and calibrates again if the scale has moved |
| 6 | `:too_thin` | The parcel lies on a slope, and its low end may dip under the clearance | Measures it by hand, or levels what it lies on and calibrates again |

After those, `quote` fails with `NoClass` if no class takes the parcel. That has `misses` and a `bulge` too, so the clerk can say what to repack.

Calibration checks these in turn, and `calibrate` gives only the second and the third.

| | Refusal | What's wrong | What the clerk does |
|-|-|-|-|
| 1 | `:too_tilted` | The sensor is tilted by over 10.0 degrees | Straightens it |
| 2 | `:not_empty_and_level` | The scan shows a second surface, such as a board, the floor, or a scale that wasn't asked for. A lower one counts, since the first could then be a large parcel's lid | Clears the counter. For the floor, your program has to crop it out, or give the numbers to `Counter` |
| 3 | `:too_few_readings` | The readings leave no view | Uncovers the sensor, and moves any dark mat or marked place that cuts across the scan |
| 4 | `:place_overlaps_scale` | The marked place overlaps the scale, or comes within about a spacing of it | Moves the place or the scale |
| 5 | `:no_scale` | A scale was asked for, and there's none of the right shape that's clear of the edge | Empties the scale, and moves it toward the middle |

There are two exceptions to that order. A scan with too few readings to show any surface gets `:too_few_readings` at once. With a scale, a second raised thing gets `:not_empty_and_level` only after the fourth check.

## A real counter

```stet
counter = parcel.calibrate_real(empty_scan, clearance: 5, has_scale: true)
Console.print("Tilted by {counter.tilt.degrees()} degrees")
if counter.scale is some(scale) { Console.print("A plate {scale.height} mm high at {scale.middle}") }

quote = parcel.measure(scan, counter).quote(grams, classes)  // The scan is as the sensor gives it.
if quote.bulge is some(bulge) { draw(bulge.points.map(point => counter.tilt.unleveled(point))) }
```

### The tilt

The sensor may be tilted in any direction, by up to 10.0 degrees. Retained points, corners, bulges and the counter's own numbers are in leveled whole millimeters, as if the sensor looked straight down. `counter.tilt.unleveled(point)` turns a point back, to within a millimeter on each axis.

Leveling rounds each point again, so each margin is 1 mm larger, and the clearance needs that much to spare over the noise. The spacing is that of the far side, where the readings are furthest apart. A sloping countertop is leveled too, which leaves only a plate's slope. A tilt that's too slight to move any reading isn't leveled, and without a scale you then get the settings that `calibrate` gives.

### The scale

The scale has to be the one raised thing in the empty scan, and clear of the edge. Its plate is its highest part: flat to within the clearance, at least 100 x 100 mm, and 15 to 200 mm high. Lower parts that adjoin it, such as a keypad, belong to it.

Heights, the clearance and the height margins are then from the plate. A parcel may overhang it or hide it, and gets `:off_scale` if:
- the middle of its box isn't over the plate, to within a spacing or two.
- something beside the scale is more than the clearance above the countertop, and more than the clearance below the plate. So is the wall of a taller thing, if the sensor sees it.
- something hides the countertop at a side of the view, and isn't retained. That may be a scale that's been nudged to the very edge.
- what shows where the plate should be is 2 mm or more lower.
- too much of the plate's place returns no readings, as when the scale has been taken off a dark mat. Black film can cause that too.

Noise, dust, scattered lost readings, strays along a rim, and nudging the scale by less than the edge band don't otherwise cause that.

### A marked place

A tape dispenser or a card reader can stay on the counter, if you mark a place for it.

```stet
place = parcel.MarkedPlace { min_x: 250, max_x: 370, min_y: 130, max_y: 270 }
counter = parcel.calibrate_real(empty_scan, has_scale: true, marked_place: place)
```

It's in leveled millimeters from the spot straight below the sensor, and its sides count as inside. No reading whose x and y are in it is retained, at any height. What stands there doesn't stop calibration or a quote, and isn't beside the scale. It needn't be there at calibration, and may be taken away or swapped afterward. To move the place itself, calibrate again.

**The place should take in the countertop that the thing hides from the sensor,** with two spacings to spare all around for noise and strays. That's on its far side from the sensor, and grows with its height: under a sensor at 1,000 mm, a thing that's 150 mm high and reaches x = 310 hides up to 310 x 1000 / 850, or 365. Allow for the tallest thing that will stand there. Also leave more than the edge band between the place and a scale, so that a parcel can use the whole plate.

## Settings

A counter's settings can be changed, as in `Counter { ..counter, side_margin: 3 }`. A spacing is the distance between readings on the countertop, in whichever direction it's greater.

| Setting | Default | Meaning |
|-|-|-|
| `clearance` | 5 mm | Anything no higher than this is countertop |
| `speck_neighbors`, `speck_reach` | 3, and 3 spacings | A point needs this many others within this reach on all three axes, or it's a speck |
| `edge_band` | 2 spacings | A point this close to the side of the view touches the edge. The view narrows toward the sensor. It's the same for a marked place |
| `side_margin`, `height_margin` | 2 spacings + 1 mm, and 2 mm | A class has to fit even if the measured sides are off by this much. If the countertop slopes or has hollows, calibration raises the second to 1 mm more than its lowest part is off by. Noise and lone strays add nothing |
| `noise_margin` | 0 mm | Against a minimum, this takes the place of `height_margin` if it's larger. Calibration makes it 1 mm more than the countertop's worst reading is off by |
| `border` | From calibration, and otherwise `none` | What a scan has to show of the countertop, along the four sides of the view. To send only a parcel's points, set it to `none` |
| `slope` | From calibration, and otherwise `none` | How the countertop or the plate slopes |

## Limits

### Too small a box, with no warning

The package can't measure what the sensor doesn't see. So it may miss:
- black film that returns no reading.
- an end that's hidden in a gap that's let through, as when a few rows are lost from the middle of a frame.
- the far side of a tube or a padded bag that's away from the middle. That can be more than the margin.
- a handle or a bulge low on a side, which the parcel's own top can hide, even in the middle of the counter.
- an end that's hidden behind a thing in too small a marked place.
- any part that's no higher than the clearance, such as the thin envelope around a lump. A parcel that's all that low gets `:no_parcel`.
- part of a parcel that's within about a millimeter of the clearance, which is still quoted where calibration finds no slope. Noise may show patches of one that's just under it, and rounding may hide patches of one that's just over.

And a parcel may read too low if:
- its top is seen by only a few readings, which noise may lower. Noise raises a larger top, which is why `height_margin` leaves it out.
- it sits in a hollow that calibration couldn't make out: one under a dark mat, or less than about four spacings wide.
- the scale has gone, and the parcel hides where the plate was, or all but a strip at its rim. It's then taken to be on the scale, and is too low by the plate's height, even if the keypad's place is bare.

### Prices and bulges

- Every class is judged by one box, so an odd shape may pay more than it would in another. A right triangle of 320 x 220 mm fits a letter's 353 x 250, but usually gets a box of about 385 x 180.
- A speck that's within the speck reach of a lid is kept, and raises the box.
- A bulge's depth has nothing to spare, so about one in ten new scans of a parcel that's been pressed in just misses the class.
- The margin against a minimum doesn't cover a reading that's worse than any in the empty scan. That's rare, and takes bell-shaped noise or a small, noisy hump. A larger `noise_margin` covers it, and turns more thin parcels away from such classes.

### Slopes

- A parcel gets `:too_thin` if most of its points would be no more than 2 mm over the clearance at its lowest end, since heights are taken from one depth.
- So the thinnest that's quoted on a slope is 3 mm thicker than the clearance, plus as much as its low end lies below that depth. That's usually 8 mm on the high half, and 12 mm if it reaches 400 mm down a slope of 1 in 100. One that's a millimeter thinner may be quoted too.
- A slope counts if it falls by over half a millimeter across the view, and noise can't explain it. That may include a tilt that's too slight to be leveled. With a reading every 4 mm that's off by up to 1 mm, a plate has to fall by up to half a millimeter from side to side. With no noise, a fall of about a millimeter may not show at all.

### Cut frames, and a sensor that has moved

- The largest gap that's let through along a side is ten spacings from one reading to the next, or 40 mm at a spacing of 4. A reading counts if it's in the outer three quarters of the edge band, or further out. If shorter gaps meet at a corner, a parcel that reaches that corner is refused too.
- The largest move that's let through reads as 1 mm, up or down, on the average of the four sides. Readings are rounded, so a sensor with no noise may have moved by just under 2 mm. That isn't added to the height margin. No side may be over 2 mm deeper, as one is if the sensor was knocked out of level.
- Noise isn't taken for a move, so those two limits grow to five times the noise that's left after averaging, if that's more. It takes a sensor that's both coarse and noisy, such as a spacing of 20 mm with depths off by over 4 mm. At a spacing of 10 mm with depths off by up to 11 mm, a move of 2 mm was missed one time in three.
- A wide sheet within the clearance at the edge may get `:countertop_not_found`, since it reads like a move. So may a thing in too small a marked place, and a whole frame if you narrow `edge_band` after calibration.
- A sensor that has moved, with thin boards along the sides, may get `:off_scale` instead. That's rare.

### Calibration

- The thinnest board that it notices is 1 mm thicker than the clearance, or 2 mm if the sensor is tilted, coarse, or off by over 1 mm. A thinner one that's wide may be taken for a slight tilt, with wider height margins. One that fills the whole scan is taken for the countertop.
- A thick board under a coarse, noisy sensor may get `:too_tilted`. That's rare.
- A scale whose body is about the clearance below its plate may get `:no_scale`, or have its body taken for the plate, so that parcels read too high.

### Around a scale

The distances here are along x and y, where the sensor's rays cross the plate's level.
- The smallest thing that's noticed is four readings within the speck reach of each other. That's two spacings by two, or 10 x 10 mm for a tilted sensor with a reading every 4 mm, and a pen that's one reading wide is enough.
- It may be missed within three spacings of the plate or the parcel, where it looks like strays. It may be within five of the scale's walls and lower parts too, unless it's more than the clearance above them.
- A taller thing whose wall the sensor doesn't see goes in the box with the parcel, as on a bare counter.
- A drop in the plate is looked for from about six spacings inside its rim. If it's within the clearance, it has to be of all that shows there or of a square of 16 spacings, and over five times the noise that's left after averaging. Nearer the rim, the countertop has to show along three quarters of it.
- A fifth of a band inside the plate's rim may return no readings, and so may all the rest of the plate. The band is from one to four spacings in, and a stretch counts if it's dark right across, for three spacings or more. One that was dark at calibration doesn't count. So on a dark mat, a carton that reaches into four fifths of that band is taken to be on the scale, and so is one that stands in a strip that a moved scale leaves, if the two cover that much.

### Around a marked place

- In a place that's too small, strays from a thing's rim may stop a quote or go in the box.
- A place may lie across the edge of the scan. As with a dark mat, the view is then cut down to a rectangle that ends short of it. That can take most of the view, so check `counter.view`. Under a tilted sensor, the side margin may grow by a few millimeters too.
- If that view leaves the scale at the edge, calibration gets `:no_scale`. A place that cuts the scan in two gets `:too_few_readings`.

## Speed

On a four-core AMD EPYC, a scan of 30,000 points takes about 15 µs to measure, or 31 µs under a tilted sensor with a scale. `calibrate` takes 1.5 ms for it, and `calibrate_real` from 7 to 18 ms. [bench/README.md](bench/README.md) has the other measurements.

A scan of more than 8,192 points is shared among up to four cores, which gives the same answers as one. `STET_CORES=1` keeps a program to one. It's fastest when a point's neighbors are beside it in the scan, so scans that are much coarser than the calibration's take about as long as shuffled ones. With a scale, a frame that doesn't show the countertop is read twice, so refusing it takes three or four times as long.

To work on the package, start with [src/README.md](src/README.md).
