# Notes

## Open questions
- **Should the margin against a minimum allow for noise that calibration didn't see?** It goes by the empty scan's worst reading, and a parcel's top may have a worse one. That's rare, and takes bell-shaped noise or a small, noisy hump, but it breaks rule 10. With noise of 1.8 mm on a hump of 3 mm, a carton of 28.1 mm once read 38 and met a minimum of 29. A larger `noise_margin` covers that, and turns more thin parcels away from such classes.
- **What about a sensor that's too coarse and noisy to show a move of 2 mm?** Rule 9 wins, so the move may be let through. At a spacing of 10 mm with depths off by up to 11 mm, that happened one time in three. With the usual clearance and a spacing of up to 20 mm, it never did in hundreds of tries. Calibration could refuse such a sensor instead.

## Rules that must always hold
1. No part of my parcel that the scan kept lies outside the reported box.
2. The box is snug: its sides are rounded up to whole millimeters and no further, and they're the same as the plain version's.
3. Only the countertop and isolated specks are thrown away.
4. The carrier never turns my parcel away: the chosen class meets every size and weight limit.
5. I never pay for a dearer class when a cheaper one fits.
6. A parcel that touches the scan's edge gets no quote.
7. If I press in the bulge that I'm shown, the box fits the cheaper class that I was promised.
8. A parcel that's cut off by the real edge of its frame gets no quote from a calibrated counter.
9. A whole frame from a sensor that hasn't moved never gets `:countertop_not_found`.
10. A carton never gets a class whose maximum or minimum height it misses, on any countertop that calibration accepts.

## Other rules
- Everything that's retained goes in one box, so a pen that's left beside the parcel makes it larger. So do four or more specks close together, and stray readings that trail from a rim.
- A parcel that's no higher than the clearance isn't seen, and gets `:no_parcel`.
- The length is never less than the width. If headings tie for the smallest footprint, the first that's tried wins.
- A parcel that's exactly at a limit, with its margins, meets it. For a minimum size, the margins are taken off instead of added.
- The weight has no margin, and any weight from 0 g is accepted.
- If classes tie on price, the first in the table wins. A class with no limits takes anything.
- A bulge is the smallest part of the parcel that, pressed in from one face of the box, would bring it into a cheaper class. More than a quarter of the points doesn't count. So the whole end of a plain carton that's too long does count, and so may the noise on a flat lid that's just too high.
- A bulge is only as deep as it takes to reach some cheaper class. If that reaches several, it names the cheapest.
- Calibration refuses a scan that shows a second surface, even a lower one such as the floor, since it can't tell a countertop from a large parcel's lid. Crop the floor out, or give the numbers to `Counter`.
- Against a minimum, one stray that's within the clearance raises the height margin for every parcel. Against a maximum it takes four or more close together, and only a countertop that's deeper counts, since a hump can't make a parcel read low.
- The view is a rectangle whose sides run along x and y. Calibration cuts it down until it has readings all along each side, so a sensor that's turned or tilted loses some of what it sees. So does a dark mat that lies across the edge, and if no view is left, that's `:too_few_readings`.
- A side that's nearer than it was, by no more than the clearance, isn't a move unless it shifts the average of the four. So a thin envelope at the edge of the view seldom stops a quote.
