# parcel

Finds a snug upright box around a parcel's depth scan, and chooses the cheapest shipping class that it safely fits. It also shows the bulge that prevents a cheaper one.

Add it to a Stet program with `stet add DIR shop/parcel`, where DIR is this folder.

```stet
import shop/parcel { Point, ShippingClass }

// This stands in for the sensor: a reading every 5 mm, with a carton of 300 x 200 mm in the middle.
fn scan(carton_height: i16) -> List<Point> {
  var points = List<Point>()
  for y in -300..=300 by 5 {
    for x in -400..=400 by 5 {
      height = if x.abs() <= 150 and y.abs() <= 100 { carton_height } else { 0 }
      points.push(Point { x: i16(x), y: i16(y), z: 1000 - height })
    }
  }

  points
}

const classes: List<ShippingClass> = [
  ShippingClass { name: "Letter", price: 210, limits: [:max_grams(750), :max_sides(353, 250, 25)] },
  ShippingClass { name: "Small", price: 395, limits: [:max_grams(2000), :max_sum_of_sides(900)] },
]

fn main() {
  counter = parcel.calibrate(scan(0))  // Do this once, with nothing on the counter.
  quote = parcel.measure(scan(80), counter).quote(1500, classes)
  box = quote.box
  Console.print("{box.length} x {box.width} x {box.height} mm: {quote.class.name}")
}
```

That prints `300 x 200 x 80 mm: Small`. demo/main.stet goes further, with a noisy sensor, a bulge and refusals. To try it, run `stet build demo/main.stet -o tmp/demo && tmp/demo`.

## The calls

| Call | What it gives | It fails with |
|-|-|-|
| `calibrate(empty_scan)` | A `Counter`: the countertop's depth, the view, and settings that suit the sensor | `:too_few_readings`, `:not_empty_and_level` |
| `calibrate_real(empty_scan, has_scale: true)` | The same for a sensor that may be tilted, with or without a scale. See [A real counter](#a-real-counter), and [A marked place](#a-marked-place) for a thing that stays there | Those, `:too_tilted`, `:no_scale` and `:place_overlaps_scale` |
| `Counter(depth, view, spacing)` | A `Counter` from numbers that you know, with no check of the countertop. The sensor has to see all of the view | |
| `measure(scan, counter)` | A `Parcel`, with its `box` and its retained `points()` | `:no_parcel`, `:touches_edge`, `:touches_place`, `:countertop_not_found`, `:off_scale`, `:too_thin` |
| `found.quote(grams, classes)`, on a Parcel | The `box`, the `class`, the `misses` that rule out cheaper classes, and the `bulge` | `NoClass`, which has `misses` and a `bulge` too |

**Points** are whole millimeters from a sensor that looks straight down: x and y are 0 directly below it, and z is the depth. If it's tilted, use `calibrate_real`, or level them first. A depth of 0 or less means that there was no reading.

**The box** has the smallest footprint among 1,024 headings over a quarter turn. It has `length`, `width` and `height`, `contains(point)`, and `corners()` for drawing. Every class is judged by this one box, so an odd shape may pay more than it would in another. A right triangle of 320 x 220 mm fits a letter's 353 x 250, but usually gets a box of about 385 x 180.

**Limits** are `max_grams`, `max_sides`, `min_sides`, `max_longest_side`, `max_longest_plus_shortest`, `max_sum_of_sides`, `max_length_plus_girth` and `max_volumetric_grams`, in grams and millimeters. The parcel may be turned onto any face to meet them. A class fits safely if it does even when each side is off by its margin. The reported sides don't include the margins.

**A bulge** says that if one `face` of the box were pressed in by `depth` millimeters, the box would fit a cheaper `class`, and lists the `points` that stick out. There's none if the weight is to blame, or if that would take more than one face or more than a quarter of the points. The `misses` still say which limits were missed, and by how much. The depth has nothing to spare, so about one in ten new scans of a parcel that's been pressed in just misses the class.

**Settings** can be changed, as in `Counter { ..counter, side_margin: 3 }`. The spacing is the distance between readings on the countertop, in whichever direction it's greater.

| Setting | Default | Meaning |
|-|-|-|
| `clearance` | 5 mm | Anything no higher than this is countertop |
| `speck_neighbors`, `speck_reach` | 3, and 3 spacings | A point needs this many others within this reach on all three axes, or it's a speck. So a speck that's this close above a lid is kept, and raises the box |
| `edge_band` | 2 spacings | A point this close to the side of the view touches the edge. The view narrows toward the sensor. It's the same for a marked place |
| `side_margin`, `height_margin` | 2 spacings + 1 mm, and 2 mm | A class has to fit even if the measured sides are off by this much. If the countertop slopes or has hollows, calibration raises the second to 1 mm more than its lowest part is off by. Noise and lone strays add nothing |
| `noise_margin` | 0 mm | Against a minimum, this takes the place of `height_margin` if it's larger. Calibration makes it 1 mm more than the countertop's worst reading is off by |
| `border` | From calibration, and otherwise `none` | What a scan has to show of the countertop, as below |
| `slope` | From calibration, and otherwise `none` | How the countertop or the plate slopes, as below |

**On a slope,** a thin parcel's low end may dip under the clearance, since heights are taken from one depth. So a parcel gets `:too_thin` if most of its points would be no more than 2 mm over the clearance at its lowest end. The other refusals come first.
- **The thinnest parcel that's quoted on a slope is 3 mm thicker than the clearance, plus as much as its low end lies below that depth.** So it's usually 8 mm on the high half, and 12 mm if it reaches 400 mm down a slope of 1 in 100. One that's a millimeter thinner may be quoted too.
- A slope counts if it falls by over half a millimeter across the view, and noise can't explain it. With a reading every 4 mm that's off by up to 1 mm, a plate has to fall by up to half a millimeter from side to side. With no noise, a fall of about a millimeter may not show at all.
- `calibrate_real` levels a sloping countertop, which leaves only a plate's slope.

**The countertop** has to show along all four sides of the view, where calibration found it, or a scan that would be measured gets `:countertop_not_found`. To send only a parcel's points, turn that off with `Counter { ..counter, border: none }`. It's off for a counter that's built from known numbers.
- **The largest gap that's let through is ten spacings** from one reading to the next, or 40 mm at a spacing of 4. A reading counts if it's in the outer three quarters of the edge band, or further out.
- If shorter gaps meet at a corner, a parcel that reaches that corner is refused too.
- **The largest move that's let through reads as 1 mm,** up or down, on the average of the four sides. Readings are rounded, so a sensor with no noise may have moved by just under 2 mm. That isn't added to the height margin. No side may be over 2 mm deeper, as one is if the sensor was knocked out of level.
- Noise isn't taken for a move, so those two limits grow to five times the noise that's left after averaging, if that's more. It takes a sensor that's both coarse and noisy, such as a spacing of 20 mm with depths off by over 4 mm. A very coarse, noisy sensor may miss a move of 2 mm. At a spacing of 10 mm with depths off by up to 11 mm, that happened one time in three.

The package can't measure what the sensor doesn't see, and **gives too small a box with no warning** for:
- black film that returns no reading.
- an end that's hidden in a gap that's let through, as when a few rows are lost from the middle of a frame.
- the far side of a tube or a padded bag that's away from the middle. That can be more than the margin.
- a handle or a bulge low on a side, which the parcel's own top can hide, even in the middle of the counter.
- an end that's hidden behind what stands in a marked place, if the place doesn't take in the countertop that it hides.
- any part that's no higher than the clearance, such as the thin envelope around a lump.
- an envelope that's just under the clearance, which noise may show in patches. Rounding may do the same to one that's up to about a millimeter over it, unless calibration found a slope.
- a top that's seen by only a few readings, which may read low by the noise. A larger top reads high by it, which is why `height_margin` leaves noise out.
- a parcel that sits in a hollow that calibration couldn't make out: one under a dark mat, or less than about four spacings wide.

The margin against a minimum doesn't cover a reading that's worse than any in the empty scan. That's rare, and takes bell-shaped noise or a small, noisy hump. A larger `noise_margin` covers it, and turns more thin parcels away from such classes.

Calibrate again whenever the sensor moves, or you crop its frames differently.

## A real counter

```stet
counter = parcel.calibrate_real(empty_scan, clearance: 5, has_scale: true)
Console.print("Tilted by {counter.tilt.degrees()} degrees")
if counter.scale is some(scale) { Console.print("A plate {scale.height} mm high at {scale.middle}") }

quote = parcel.measure(scan, counter).quote(grams, classes)  // The scan is as the sensor gives it.
if quote.bulge is some(bulge) { draw(bulge.points.map(point => counter.tilt.unleveled(point))) }
```

**The tilt** may be in any direction, and up to 10.0 degrees. Retained points, corners, bulges and the counter's own numbers are in leveled whole millimeters, as from a sensor in the same place that looks straight down. `counter.tilt.unleveled(point)` turns a point back, to within a millimeter on each axis.
- Leveling rounds each point again, so each margin is 1 mm larger, and the clearance needs that much to spare over the noise. The spacing is that of the far side, where the readings are furthest apart.
- A tilt that's too slight to move any reading changes nothing. Without a scale, you then get the settings that `calibrate` gives.
- **The thinnest board that calibration notices is 1 mm thicker than the clearance,** or 2 mm if the sensor is tilted, coarse, or off by over 1 mm. It gets `:not_empty_and_level`. A thinner one that's wide may be taken for a slight tilt, with wider height margins. One that fills the whole scan is taken for the countertop.

**The scale** is the one raised thing in the empty scan, and is clear of the edge. Its plate is its highest part: flat to within the clearance, at least 100 x 100 mm, and 15 to 200 mm high. Lower parts that adjoin it, such as a keypad, belong to it. Without such a scale calibration fails with `:no_scale`. A second thing, or a scale that wasn't asked for, is `:not_empty_and_level`. A scale whose body is about the clearance below its plate may get `:no_scale`, or have its body taken for the plate, so that parcels read too high.

Heights, the clearance and the height margins are then from the plate. A parcel may overhang it or hide it, and gets `:off_scale` if:
- the middle of its box isn't over the plate, to within a spacing or two.
- something beside the scale is more than the clearance above the countertop, and more than the clearance below the plate. So is the wall of a taller thing, if the sensor sees it.
- something hides the countertop at a side of the view, and isn't retained. That may be a scale that's been nudged to the very edge. A cut frame or a sensor that has moved still gets `:countertop_not_found`.
- what shows where the plate should be is 2 mm or more lower.
- too much of the plate's place returns no readings, as when the scale has been taken off a dark mat. Black film can cause that too.

Noise, dust, scattered lost readings, strays along a rim, and nudging the scale by less than the edge band don't otherwise cause that. The other refusals come first, apart from `:too_thin`, but something low beside the scale doesn't get `:no_parcel`.

**The smallest thing that's noticed** is four readings within the speck reach of each other. That's two spacings by two, or 10 x 10 mm for a tilted sensor with a reading every 4 mm, and a pen that's one reading wide is enough. The distances below are along x and y, where the sensor's rays cross the plate's level.
- It may be missed within three spacings of the plate or the parcel, where it looks like strays. It may be within five of the scale's walls and lower parts too, unless it's more than the clearance above them.
- A drop is looked for from about six spacings inside the plate's rim. If it's within the clearance, it has to be of all that shows there or of a square of 16 spacings, and over five times the noise that's left after averaging. Nearer the rim, the countertop has to show along three quarters of it.
- **Of the plate's place, a fifth of a band inside its rim may return no readings,** and so may all the rest. The band is from one to four spacings in, and a stretch counts if it's dark right across, for three spacings or more. One that was dark at calibration doesn't count. So on a dark mat, a carton that reaches into four fifths of that band is taken to be on the scale, and so is one that stands in a strip that a moved scale leaves, if the two cover that much.
- **A parcel that hides the scale's whole place is taken to be on it.** So is one that hides just the plate's place, or all but such a strip at its rim. If the scale has gone, that parcel is measured too low by the plate's height, with no warning, even if the keypad's place is bare.
- A taller thing whose wall the sensor doesn't see goes in the box with the parcel, as on a bare counter.

## A marked place

A tape dispenser or a card reader can stay on the counter, if you mark a place for it.

```stet
place = parcel.MarkedPlace { min_x: 250, max_x: 370, min_y: 130, max_y: 270 }
counter = parcel.calibrate_real(empty_scan, has_scale: true, marked_place: place)
```

It's in leveled millimeters from the spot straight below the sensor, and its sides count as inside. No reading whose x and y are in it is retained, at any height. What stands there doesn't stop calibration or a quote, and isn't beside the scale. It needn't be there at calibration, and may be taken away or swapped afterward. To move the place itself, calibrate again.

**The place should take in the countertop that the thing hides from the sensor,** with two spacings to spare all around for noise and strays. That's on its far side from the sensor, and grows with its height: under a sensor at 1,000 mm, a thing that's 150 mm high and reaches x = 310 hides up to 310 x 1000 / 850, or 365. Allow for the tallest thing that will stand there. In a place that's too small, a thing may hide a parcel's end or the view's side, and strays from its rim may stop a quote or go in the box.

- **A parcel that reaches into the place gets `:touches_place`,** since it would be measured short. So does one within the edge band of it, and a thing that sticks out of it. `:touches_edge` comes first.
- Calibration fails with `:place_overlaps_scale` if the place overlaps the scale, or comes within about a spacing of it. Leave more than the edge band, so that a parcel can use the whole plate.
- A place may lie across the edge of the scan. As with a dark mat, the view is then cut down to a rectangle that ends short of it, so check `counter.view`. Under a tilted sensor, the side margin may grow by a few millimeters too. If the view leaves the scale at the edge it's `:no_scale`, and a place that cuts the scan in two gets `:too_few_readings`.

## What's proved

These hold for every scan, counter and table. With a tilt they're of the leveled points, and with a scale heights are from its plate. The claims are in parcel.stet, apart from the match with the plain version, which is in proved.stet.

**Measuring**
- Only these are thrown away: lost readings, specks, readings in the marked place, and what's no more than the clearance above the countertop or the plate. The rest of the scan's points are retained, in order.
- Every retained point lies inside the reported box, and a millimeter off any side would leave one out.
- The box has the smallest footprint of the 1,024 headings, before its sides are rounded. If several tie, it's the first.
- A measured parcel has the same points and box as in the plain version, which is tests/plain.stet.
- `calibrate_real` gives its counter the place that you marked.

**Refusing**
- A scan gets `:touches_edge` just if a retained point is at the edge.
- Otherwise it gets `:touches_place` just if a retained point is within the edge band of the marked place.
- A scan with no retained points is refused, and no other gets `:no_parcel`. With a scale, the refusal may be `:off_scale` or `:countertop_not_found` instead.
- Any other scan is measured, unless it gets `:countertop_not_found`, `:off_scale` or `:too_thin`. The first takes a counter with a `border`, the second one with a scale, and the third one with a `slope`. **When those three are given is only tested.** Every calibrated counter has a `border`, so it isn't proved that one accepts a good scan, or refuses a cut frame.

**Quoting**
- The chosen class meets every size and weight limit, for any sides within the margins of the reported box.
- No cheaper class does, and a quote is refused only if no class does.
- A quote's bulge names a cheaper class, which the box fits once it's pressed in by that depth. In a `NoClass` it's the same, but may name any class in the table.
- A bulge lists just the retained points that would then stick out. That's at least one, and no more than a quarter.
- There's a bulge whenever pressing in one face would reach such a class, and no more than a quarter of the points stick out. The one that's given has the fewest points, and is no deeper than it has to be.
- The misses name just the limits that rule out the cheaper classes, or in a `NoClass`, every class.

**Stopping.** No call panics, and `calibrate`, `calibrate_real`, `measure` and `quote` always end. Many indexes are still tested as the code runs, but those tests can't fail. Your own `stet prove` checks that again, which takes about half a minute the first time.

## Where the proofs stop

- They start from the `Counter`. Nothing proves that its tilt, its slope and its scale are the real ones, that its view is where the scan really ends, that its margins suit your sensor, or that the scan shows the whole parcel.
- Classes and bulges are judged by the one reported box, and not by the parcel that was really there.
- Of the marked place, they cover only the readings that land in it or beside it. A thing that stands there can still hide part of a parcel, or leave strays outside it.
- "Inside" means what `box.contains` says, "at the edge" what `is_clear_of_edge` says, and "leveled" what `tilt.leveled` says. Tests check those by other geometry.
- They're about the source, and take the claims of Stet's own library as given. The scripts in test/ compare the built code, on its real threads and vectors, with the plain version.
- They say nothing of time, or of running out of memory.
- Your own code still panics if it builds a value outside its type, such as a `View` with no area or a negative weight.

## What's only tested

- The settings that calibration gives, and which scans it refuses. For `calibrate`, these are compared with the plain version. For `calibrate_real`, they're compared with the simulated sensors and scales that made the scans.
- That a board is refused, and that a tray in the marked place doesn't change the tilt. Those were tried on simulated boards and trays of many sizes.
- Which scans get `:off_scale`. That's compared with the plain version, and tried on simulated scales of many sizes that have been nudged, lowered or taken away, also from a dark mat.
- That at any accepted tilt a carton gets no class whose maximum it misses, that none of the scale is charged for, and that a lone carton on the countertop gets no quote.
- That what stands in a marked place, with the countertop that it hides, doesn't stop calibration, change a parcel's box or get it refused. Also that a carton that's partly in the place gets no class whose maximum it misses. Those were tried on simulated places and things of many sizes.
- Which scans get `:too_thin`, and that on a slope a flat parcel gets no class whose maximum it misses. The first is compared with the plain version, and both are tried on simulated countertops and plates.
- That a point turns back to within a millimeter.
- Which scans get `:countertop_not_found`. That's compared with the plain version, and tried on whole frames, also with things at the edge beside a scale, on ones that are cut anywhere, and on sensors that have moved.
- Which class or face wins a tie, and that a bulge names the cheapest class that it reaches.
- The amount of each miss, beyond its being more than 0, and the corners.
- That with a calibrated counter, a parcel at the scan's real edge is refused, and the margins cover a carton. That was tried only on simulated sensors: tilted by up to 15 degrees, turned, noisy, with a distorting lens or widely spaced rows, and over a countertop with a slope or a hollow.

## Speed

On a four-core AMD EPYC, a scan of 30,000 points takes about 15 µs to measure, or 31 µs under a tilted sensor with a scale. `calibrate` takes 1.5 ms for it, and `calibrate_real` from 7 to 18 ms. [bench/README.md](bench/README.md) has the other measurements.

A scan of more than 8,192 points is shared among up to four cores, which gives the same answers as one. `STET_CORES=1` keeps a program to one. It's fastest when a point's neighbors are beside it in the scan, so scans that are much coarser than the calibration's take about as long as shuffled ones. With a scale, a frame that doesn't show the countertop is read twice, so refusing it takes three or four times as long.

To work on the package, start with [src/README.md](src/README.md).
