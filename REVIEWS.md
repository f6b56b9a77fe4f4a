# Reviews

## 2027-01-07, of 5a8c1a5

The inputs come from demo/sensor.stet. `S` is the ticket's sensor, `Sensor { spacing: 4.0, noise: 1.0 }`. A place is given as min_x, max_x, min_y, max_y. Letter (210) takes 353 x 250 x 25 mm, and Parcel (395) takes 610 x 460 x 460.

**Tried,** through callers that aren't committed:
- About 10,000 random counters, with readings 0.7 to 8 mm apart, from 1 to 1.5 m up, tilted, turned and dirty. They had scales off to a side and nudged, and places of many sizes. Two thirds had cartons of known size checked against the margins. The rest were calibrated with and without the place, with and without the thing, and shuffled.
- Cartons whose ends fall just short of a reading, where the readings are furthest apart, and 6,000 lone cartons against a scale.
- Times with and without a place, on one core and four, in rows and shuffled.

Outside the gaps that are listed last, no carton measured too small by more than its margins, no lone carton or empty counter got a quote, and the order never mattered. Nothing panicked or was slow.

### Bugs

**1. Under a tilted sensor, a wide, low thing in the marked place can stop calibration, or give it the wrong tilt.** The ticket and README.md say that what stands there doesn't stop calibration, and needn't be there for it. So it should give the counter that the bare scan gives. In each case below, the thing and what it hides are well inside the place, and the bare scan calibrates with the right tilt.

| Sensor | Place | Thing, as a `Block` | `calibrate_real(scan, marked_place: place)` |
|-|-|-|-|
| `S` with `lean: 3.0` | 180, 600, -400, 400 | 300 x 700 x 25 at x = 350 | `:too_few_readings` with seeds 1, 5 and 12, of 20 |
| `S` with `lean: 6.0` | 120, 600, -400, 400 | 400 x 700 x 25 at x = 340 | `:too_few_readings` with 12 seeds of 20, such as 1 |
| `lean: 9.0`, and no noise | 120, 700, -400, 400 | the same | `:too_few_readings` |
| `S` with `lean: 6.0, seed: 13` | 180, 600, -400, 400 | 300 x 700 x 20 at x = 350 | Accepted, with a tilt of 5.2 degrees and a height margin of 6 mm, not 3 |

The last one overcharges with no warning. A packet of 230 x 160 x 18 at (0, 0), scanned beside the thing with seed 99, goes as Parcel. On the counter from the bare scan it goes as Letter.

I saw this only with things 20 to 60 mm high that run along a whole side of the scan, such as a tray or a shelf. I never saw it with a level sensor, or a thing of the dispenser's size.

**2. Under a tilted sensor, a place across the edge can widen the margins, so a parcel elsewhere pays more.** NOTES.md says "Marking a place doesn't widen the spacing, so a parcel elsewhere keeps its margins."
- Input: `S` with `lean: 6.0, lean_toward: 90.0`, calibrated on the bare countertop with the place 320, 500, -400, 600. Then an envelope of 340 x 229 x 18 at (0, 60), scanned with seed 2.
- Right answer: a side margin of 12 mm, and Letter, as it gets with no place.
- The program: the same box of 340 x 226 x 20, but a side margin of 14 mm, and Parcel.

It happened on 44 of 3,600 random counters, at tilts of 5 to 10 degrees, by 2 or 4 mm.

### For the owner to decide

README.md or NOTES.md names each of these gaps. I saw each one, with `S` unless it says otherwise.

A parcel gets too cheap a class, with no warning:
- **The place is too small for what the thing hides.** With the place -280, 0, 90, 150, a thing of 180 x 50 x 300 at (-100, 120) stands inside it. A packet of 400 x 30 x 15 at (80, 180) then measures 292 long, and goes as Letter. Nothing checks that a place is large enough.
- **The scale has gone, and the parcel hides its place.** After calibration with a plate of 320 x 300 x 50, a carton of 330 x 310 x 70 on the countertop measures 21 high.
- **A thin envelope has a lump.** One of 450 x 320 x 3, with a lump of 100 x 100 x 15, measures 94 x 94 x 16 and goes as Letter.
- **Readings are lost.** A packet of 420 x 200 x 15 with black film on its last 100 mm measures 315 long. One of 300 x 270 x 15 measures 233 wide if the nine rows across its end are lost. Both go as Letter.
- **The sensor has moved a little.** With no noise, a lean of 0.3 degrees and a rise of 0.4 mm are let through. A packet that's 25.5 high at (320, 230) then measures 23, and goes as Letter.
- **It's round, and away from the middle.** A tube that's 150 across, at y = 170, measures 139. A padded bag that's 300 long, at x = 200, measures 289. The margin is 9.

A parcel is refused, or may pay more:
- **A place across one edge can take most of the view, and calibration doesn't say so.** With 320, 390, 0, 350, the view ends at y = 0. The ticket's carton in the middle, 170 mm from the place, gets `:touches_edge`. The larger place 320, 450, 0, 350 lets it be measured. With 250, 370, -250, 350, calibration accepts a view of 800 x 52 mm, and with 250, 370, -350, 350 it fails, though 650 x 600 mm are clear in both.
- **A black dispenser widens the margins.** If the ticket's dispenser returns no readings at calibration, the side margin is 11 mm, not 9.

Speed: a thing that fills three fifths of a scan of 308,321 points, beside a scale, takes 2.0 to 2.2 times as long on one core. The ticket allows twice. README.md gives another such case, with a dark mat, which I didn't time.
