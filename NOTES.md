# Notes

## Rules that must always hold
1. Only the countertop, isolated specks and the readings in the marked place are thrown away, and with a scale, what's no more than the clearance above its plate.
2. No part of my parcel that the scan kept lies outside the reported box, and the box is snug: its sides are rounded up to whole millimeters and no further, and they're the same as the plain version's.
3. The carrier never turns my parcel away, and I never pay too much: the chosen class is the cheapest that meets every size and weight limit.
4. If I press in the bulge that I'm shown, the box fits the cheaper class that I was promised.
5. A parcel that touches the scan's edge gets no quote. From a calibrated counter, nor does one that's cut off by the real edge of its frame.
6. A whole frame from a sensor that hasn't moved never gets `:countertop_not_found`. But a wide sheet within the clearance at the edge may still get it, and so may a thing in too small a marked place.
7. On any countertop, scale, tilt or slope that calibration accepts, a carton or a flat parcel that's thicker than the clearance never gets a class whose maximum it misses. On any such countertop, nor does a carton get one whose minimum height it misses. But a parcel within about a millimeter of the clearance is still quoted where calibration finds no slope, and the margin against a minimum doesn't cover a reading that's worse than any in the empty scan.
8. While the scale is in place, none of it is charged for, and a lone carton that stands on the countertop gets no quote. Nor does one that stands on a dark mat, even if the scale has gone, within README.md's limits.
9. What stands in the marked place is never charged for, and a parcel that reaches into that place, or comes within the edge band of it, gets no quote.

## Other rules
- Everything that's retained goes in one box, so a pen that's left beside the parcel makes it larger. So do four or more specks close together, and stray readings that trail from a rim.
- The length is never less than the width. If headings tie for the smallest footprint, the first that's tried wins.
- A parcel that's exactly at a limit, with its margins, meets it. For a minimum size, the margins are taken off instead of added.
- The weight has no margin, and any weight from 0 g is accepted.
- If classes tie on price, the first in the table wins. A class with no limits takes anything.
- The whole end of a plain carton that's too long counts as a bulge, and so may the noise on a flat lid that's just too high. If a bulge reaches several cheaper classes, it names the cheapest.
- Against a minimum, one stray that's within the clearance raises the height margin for every parcel. Against a maximum it takes four or more close together, and only a countertop that's deeper counts, since a hump can't make a parcel read low.
- The view is a rectangle whose sides run along x and y. Calibration cuts it down until it has readings all along each side, so a sensor that's turned or tilted loses some of what it sees. So does a dark mat that lies across the edge, and if no view is left, that's `:too_few_readings`.
- A side that's nearer than it was, by no more than the clearance, isn't a move unless it shifts the average of the four. So a thin envelope at the edge of the view seldom stops a quote.
- A tilt is rounded to a tenth of a degree before it's judged, so 10.04 is accepted.
- A plate may be three quarters of a millimeter outside its heights, and two spacings short of its sides, since the sensor can't tell. It may be round or turned.
- A dark patch of the plate is plate, unless it joins a dark mat at the rim. Then a parcel's middle can't be over it, and it's `:no_scale` if it takes in the plate's middle.
- To calibration, anything within about two spacings of the scale is part of it. A part that's well within the clearance of the plate's height is plate, and a flat parcel that's left on the scale is taken for the plate.
- A board that lies against the scale is part of it, and gets `:no_scale` if it reaches the edge. It's `:not_empty_and_level` instead if it also fills over a fifth of the scan.
- A parcel also has to reach three or four spacings onto the plate, or it's off the scale. Otherwise a thin carton could stand on the countertop that a nudge uncovers.
- Something that lies on the keypad counts as beside the scale, if it's more than the clearance above that and below the plate.
- If the scale has gone, an empty counter gets `:no_parcel`, and a low packet in its place gets `:off_scale`. A missing keypad doesn't show that it has gone.
- Something low beside the scale gets `:countertop_not_found` if nine tenths of every side is hidden. So may the empty scale after a hard knock, which makes the countertop look raised.
- A hollow that's less than half as long and half as wide as the scan seldom counts as a slope. A plate with a step in it may count as one, and so may a level plate, if the sensor is tilted and has almost no noise or a hollow sways the tilt.
- A thin parcel with a lump is still `:too_thin`, unless the lump is at least half of it.
- If the plate slopes, the margin against a minimum allows for a parcel that overhangs it as far as the view reaches.
- The allowance for a nudge and the plate's outline are fixed by calibration. Changing `edge_band` afterward doesn't change them.
- A reading in the marked place is nobody's neighbor, so up to three that stray out of it are specks.
- A marked place that takes in the whole scale gets `:no_scale`.
- Marking a place doesn't widen the spacing, so a parcel elsewhere keeps its margins, unless the place lies across the edge under a tilted sensor. A thing in it that returns no readings at calibration may widen them too, as a dark mat does.
- If a place reaches beyond the view, the countertop has to show within the edge band of the view's sides, and further out doesn't count. That's unless calibration found a dark mat there, so one that's laid across a side later calls for calibrating again.
