# Notes

## Open questions
- **Should a parcel be refused unless there's countertop all around it?** `measure` only looks for it along the sides of the view. So these get a quote that's too cheap, with no warning. Asking for countertop would catch them, but would refuse a counter with a dark mat, and a caller that sends only the parcel's points.
  - A parcel that's partly in black film, which returns no reading.
- **Should the margin allow for round parcels?** It covers the gaps between readings. But the far side of a tube or a padded bag curves out of sight when it's away from the middle. A tube of 250 mm that's 100 mm off center measures 239, where the margin is 5 mm. A larger `side_margin` covers that, and costs cartons more.
- **What about an envelope that's thinner than the clearance?** Only its lump is seen. One of 500 x 400 x 4 mm with a lump of 15 mm goes as a letter. A lower `clearance` sees it, if the sensor is quiet enough.
- **What does the sensor send?** SPEC.md says only "points in millimeters". We take whole millimeters, measured from a sensor that looks straight down. If it's mounted at a tilt, the caller has to level the points first.
- **What is "safely"?** We take it that a class has to fit even if each side is off by the counter's margin. The reported sides don't include that margin.
- **What is "the bulge"?** We take it to be the smallest part of the parcel that, pressed in from one face of the box, would bring it into a cheaper class. More than a quarter of the points doesn't count as a bulge. So the whole end of a plain carton that's too long does count, and so may the noise on a flat lid that's just too high.
- **Should a bulge have something to spare?** Its depth is just enough for the box that was reported. A new scan may turn the box a little and find it a millimeter or two longer. With their bulges' points taken out, about one in ten of the benchmark's parcels then missed the promised class.
- **Should the box be turned to suit a class?** We report the box with the smallest footprint, and judge every class by it, since its sides are the ones that go on the label. An odd shape might fit a cheaper class in another box. A right triangle of 320 x 220 mm fits a letter's 353 x 250, but usually gets a box of about 385 x 180 and pays more.

## Rules that must always hold
1. No part of my parcel that the scan kept lies outside the reported box.
2. The box is snug: its sides are rounded up to whole millimeters and no further, and they're the same as the plain version's.
3. Only the countertop and isolated specks are thrown away.
4. The carrier never turns my parcel away: the chosen class meets every size and weight limit.
5. I never pay for a dearer class when a cheaper one fits.
6. A parcel that touches the scan's edge gets no quote.
7. If I press in the bulge that I'm shown, the box fits the cheaper class that I was promised.
8. A parcel that's cut off by the real edge of its frame gets no quote from a calibrated counter.
9. A whole frame from a sensor that hasn't moved never gets `:countertop_not_found`.
10. A carton never gets a class whose maximum or minimum height it misses, on any countertop that calibration accepts.

## Other rules
- Everything that's retained goes in one box, so a pen that's left beside the parcel makes it larger. So do four or more specks close together, and stray readings that trail from a rim.
- A parcel that's no higher than the clearance isn't seen, and gets `:no_parcel`.
- The length is never less than the width. If headings tie for the smallest footprint, the first that's tried wins.
- A parcel that's exactly at a limit, with its margins, meets it. For a minimum size, the margins are taken off instead of added.
- The weight has no margin, and any weight from 0 g is accepted.
- If classes tie on price, the first in the table wins. A class with no limits takes anything.
- A bulge is only as deep as it takes to reach some cheaper class. If that reaches several, it names the cheapest.
- Calibration refuses a scan that shows a second surface, even a lower one such as the floor, since it can't tell a countertop from a large parcel's lid. Crop the floor out, or give the numbers to `Counter`.
- Against a minimum, one stray that's within the clearance raises the height margin for every parcel. Against a maximum it takes four or more close together, and only a countertop that's deeper counts, since a hump can't make a parcel read low.
- The view is a rectangle whose sides run along x and y. Calibration cuts it down until it has readings all along each side, so a sensor that's turned or tilted loses some of what it sees. So does a dark mat that lies across the edge, and if no view is left, that's `:too_few_readings`.
