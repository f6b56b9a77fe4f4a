# Reviews

## 2027-01-07, of 5a8c1a5

The inputs come from demo/sensor.stet. `S` is the ticket's sensor, `Sensor { spacing: 4.0, noise: 1.0 }`. A place is given as min_x, max_x, min_y, max_y. Letter (210) takes 353 x 250 x 25 mm, and Parcel (395) takes 610 x 460 x 460.

**Tried,** through callers that aren't committed:
- About 10,000 random counters, with readings 0.7 to 8 mm apart, from 1 to 1.5 m up, tilted, turned and dirty. They had scales off to a side and nudged, and places of many sizes. Two thirds had cartons of known size checked against the margins. The rest were calibrated with and without the place, with and without the thing, and shuffled.
- Cartons whose ends fall just short of a reading, where the readings are furthest apart, and 6,000 lone cartons against a scale.
- Times with and without a place, on one core and four, in rows and shuffled.

Outside the gaps that are listed last, no carton measured too small by more than its margins, no lone carton or empty counter got a quote, and the order never mattered. Nothing panicked or was slow.

### Bugs

**1. Under a tilted sensor, a wide, low thing in the marked place can stop calibration, or give it the wrong tilt.** The ticket and README.md say that what stands there doesn't stop calibration, and needn't be there for it. So it should give the counter that the bare scan gives. In each case below, the thing and what it hides are well inside the place, and the bare scan calibrates with the right tilt.

| Sensor | Place | Thing, as a `Block` | `calibrate_real(scan, marked_place: place)` |
|-|-|-|-|
| `S` with `lean: 3.0` | 180, 600, -400, 400 | 300 x 700 x 25 at x = 350 | `:too_few_readings` with seeds 1, 5 and 12, of 20 |
| `S` with `lean: 6.0` | 120, 600, -400, 400 | 400 x 700 x 25 at x = 340 | `:too_few_readings` with 12 seeds of 20, such as 1 |
| `lean: 9.0`, and no noise | 120, 700, -400, 400 | the same | `:too_few_readings` |
| `S` with `lean: 6.0, seed: 13` | 180, 600, -400, 400 | 300 x 700 x 20 at x = 350 | Accepted, with a tilt of 5.2 degrees and a height margin of 6 mm, not 3 |

The last one overcharges with no warning. A packet of 230 x 160 x 18 at (0, 0), scanned beside the thing with seed 99, goes as Parcel. On the counter from the bare scan it goes as Letter.

I saw this only with things 20 to 60 mm high that run along a whole side of the scan, such as a tray or a shelf. I never saw it with a level sensor, or a thing of the dispenser's size.

**2. Under a tilted sensor, a place across the edge can widen the margins, so a parcel elsewhere pays more.** NOTES.md says "Marking a place doesn't widen the spacing, so a parcel elsewhere keeps its margins."
- Input: `S` with `lean: 6.0, lean_toward: 90.0`, calibrated on the bare countertop with the place 320, 500, -400, 600. Then an envelope of 340 x 229 x 18 at (0, 60), scanned with seed 2.
- Right answer: a side margin of 12 mm, and Letter, as it gets with no place.
- The program: the same box of 340 x 226 x 20, but a side margin of 14 mm, and Parcel.

It happened on 44 of 3,600 random counters, at tilts of 5 to 10 degrees, by 2 or 4 mm.

### For the owner to decide

README.md or NOTES.md names each of these gaps. I saw each one, with `S` unless it says otherwise.

A parcel gets too cheap a class, with no warning:
- **The place is too small for what the thing hides.** With the place -280, 0, 90, 150, a thing of 180 x 50 x 300 at (-100, 120) stands inside it. A packet of 400 x 30 x 15 at (80, 180) then measures 292 long, and goes as Letter. Nothing checks that a place is large enough.
- **The scale has gone, and the parcel hides its place.** After calibration with a plate of 320 x 300 x 50, a carton of 330 x 310 x 70 on the countertop measures 21 high.
- **A thin envelope has a lump.** One of 450 x 320 x 3, with a lump of 100 x 100 x 15, measures 94 x 94 x 16 and goes as Letter.
- **Readings are lost.** A packet of 420 x 200 x 15 with black film on its last 100 mm measures 315 long. One of 300 x 270 x 15 measures 233 wide if the nine rows across its end are lost. Both go as Letter.
- **The sensor has moved a little.** With no noise, a lean of 0.3 degrees and a rise of 0.4 mm are let through. A packet that's 25.5 high at (320, 230) then measures 23, and goes as Letter.
- **It's round, and away from the middle.** A tube that's 150 across, at y = 170, measures 139. A padded bag that's 300 long, at x = 200, measures 289. The margin is 9.

A parcel is refused, or may pay more:
- **A place across one edge can take most of the view, and calibration doesn't say so.** With 320, 390, 0, 350, the view ends at y = 0. The ticket's carton in the middle, 170 mm from the place, gets `:touches_edge`. The larger place 320, 450, 0, 350 lets it be measured. With 250, 370, -250, 350, calibration accepts a view of 800 x 52 mm, and with 250, 370, -350, 350 it fails, though 650 x 600 mm are clear in both.
- **A black dispenser widens the margins.** If the ticket's dispenser returns no readings at calibration, the side margin is 11 mm, not 9.

Speed: a thing that fills three fifths of a scan of 308,321 points, beside a scale, takes 2.0 to 2.2 times as long on one core. The ticket allows twice. README.md gives another such case, with a dark mat, which I didn't time.

## 2027-01-07, a second review, of d561c59

The code is the same, so the two bugs above are still open. `S` and the classes are as above. Calibration scans have seed 1 and later ones seed 2, unless it says otherwise. "The ticket's scale" is `scale` in tests/shop.stet. On "the mat", each reading with z over 994 and with x and y from -220 to 220 is lost.

**Tried,** through callers that aren't committed, and mostly with no marked place:
- 16,000 random counters with cartons of known size, most with a scale. The sensors were 0.6 to 3 m up, turned, distorting or wide-angled, with readings 0.7 to 20 mm apart, uneven rows, several frames, or a clearance of 2 to 13 mm.
- 5,800 scales that were nudged, with a keypad or a body in the plate's shadow, and 2,000 sensors with a carton whose ends fall just short of a reading.
- Thin envelopes, slopes, dark mats, parts of a scale near the clearance, things left on the counter at calibration, and settings that are changed afterward.
- README.md's three samples in a new project, by `stet add`. All compile, and the first prints what it should.
- 400 scans measured from several threads at once, which gave the same answers, and a scan of 5.3 million points: 1.5 s to calibrate, and 4 to 11 ms to measure.

Nothing panicked or was slow.

### Bugs

**1. On a slope that calibration accepts, an envelope that's thicker than the clearance loses its low end, and goes too cheaply with no warning.** It's 400 mm long, so it should go as Parcel, or get no quote (rule 11). README.md's gap is for a part that's no higher than the clearance, and all of this one is higher than that above what it lies on.

| Calibration | Envelope | The program |
|-|-|-|
| `calibrate`, over `Countertop { fall_x: 0.01 }` | 400 x 230 x 7 at x = 150 | 291 x 222 x 8, Letter. At x = -150 it's 397 long, and Parcel |
| `calibrate`, with `lean: 0.5` | 400 x 230 x 7 at x = 170 | 307 x 222 x 8, Letter |
| `calibrate_real`, with a plate of 320 x 300 x 50 and `fall: 0.025` | 400 x 230 x 10 at x = 100, with `lift: 47.5` and the same fall | 313 x 226 x 13, Letter |
| The same with `fall: 0.01` | 400 x 230 x 6 at x = 0, with `lift: 50.0` and the same fall | 336 x 226 x 9, Letter |

**2. Beside a round plate on a dark mat, a lone carton on the countertop gets a quote, and is 50 mm too low.**
- Input: a `:drum` of 300 x 300 x 50 at (0, 0) on the mat, calibrated with `has_scale: true`. Then a carton of 200 x 60 x 70 stands on the mat at (0, 182), clear of the plate.
- Right answer: `:off_scale` (rules 11 and 12), as it gets with no mat. A round plate and a dark mat in the middle are both allowed.
- The program: 194 x 57 x 21, and Letter. That's with five calibration seeds of six, on all four sides of the plate. At other angles it was refused.

**3. `calibrate_real` can take a board on the counter for a tilt.** It should fail with `:not_empty_and_level`, as `calibrate` does on both of these scans.
- A board of 420 x 600 x 8 at x = 200, under a level sensor, is accepted as a tilt of 0.9 degrees, with a height margin of 6 mm. A packet of 200 x 150 x 20 at x = -220 then goes as Parcel, and not Letter. Once the board has gone, it gets `:countertop_not_found`. Boards of 6 and 7 mm are accepted too.
- One of 450 x 650 x 20 at x = 180 gets `:too_few_readings`, with 20 seeds of 20, so the clerk isn't told to clear the counter. So do ones that are 40 and 100 mm high. This looks like the first review's bug 1, but takes no place and no tilt.

**4. A scale gets `:no_scale` if its plate is about the clearance above a body that shows more than the plate.** README.md says that a lower part belongs to the scale, and NOTES.md that one within the clearance is plate, so either way it should be accepted.
- Input: a plate of 200 x 200 x 50 on a body of 320 x 300 x 44, with `noise: 2.0`. Or the body is 44.5 high, with `S`.
- The program: `:no_scale` with 10 seeds of 10. With a body that's 43 or 46 high, it's accepted.

**5. With a scale, a whole frame can get `:countertop_not_found`,** which rule 9 rules out. The clerk is told to calibrate again, and not to move the packet.
- Input: the ticket's scale, and a packet of 100 x 100 x 20 on the countertop at x = 350, with or without a parcel on the plate.
- Right answer: `:off_scale`, as it gets at x = 330, or `:touches_edge`, as it gets if it's 70 mm high.
- It also happened once when a scale near the edge was nudged toward it, by less than the edge band.

### For the owner to decide

README.md names these only in part, or not at all.

A parcel gets too cheap a class, with no warning:
- **The scale has gone, on a dark mat.** After calibration with the ticket's scale on the mat, a carton of 200 x 150 x 70 in its place measures 21 high, and goes as Letter. It hides only a third of the plate's place. README.md warns only of a parcel that hides it all.
- **A bulge low on a side is hidden by the parcel's own top,** even in the middle of the counter. A carton of 300 x 200 x 300, with handles that stick out 30 mm at each end from 100 to 140 mm up, measures 298 long, not 360. README.md names only tubes and padded bags away from the middle.
- **An envelope that's just under the clearance is seen in patches.** With `bell_noise: 1.0` as its only noise, one of 450 x 320 x 3 or 3.5 went as Letter in 4 scans of 12, once with a box of 0 x 0 x 6. NOTES.md says that it gets `:no_parcel`.

A parcel is refused, or may pay more:
- **A body that's just below the plate is taken for it.** With bug 4's plate on a body that's 45 high, the plate is reported as 46. A packet of 230 x 160 x 20 then measures 25 high and goes as Parcel. Without the body it's a Letter.
- **One speck that's within the speck reach of a lid is kept.** One that's 11 mm above an envelope of 324 x 229 x 18 makes it a Parcel.
- **A smaller `edge_band` can refuse a whole frame.** With `lean: 5.0, lean_toward: 30.0`, setting it to 4 gives `:countertop_not_found`.

Each of these came up just once, and I didn't narrow it down: `:off_scale` for an empty scale with strays and a reading every 0.8 mm, the same for a parcel on a nudged scale under a wide-angled sensor, and a carton that was 1 mm longer than its box and margin under a sensor that was coarse, tilted by 14 degrees and distorting.
