# How it works

| Step | Where |
|-|-|
| Calibration finds the countertop, its hollows, the noise, the spacing, and the view that the readings cover | calibration.stet, layer.stet, coverage.stet, surface.stet |
| For a real counter, it first finds the tilt from the countertop's plane | mounting.stet, plane.stet, tilt.stet |
| It then finds the scale, fits its plate, and maps it in cells | candidate.stet, plate.stet, plan.stet, raster.stet, scale.stet |
| Each core reads stripes of the scan, levels them, drops the countertop and the marked place, and keeps the points that have neighbors in their own stripe | stripes.stet, marked.stet, patches.stet |
| It also notes the countertop along the view's sides, which is judged once they're all done | sighting.stet, sides.stet, border.stet |
| It does the same for what shows around a scale | watch.stet |
| The few that are left are looked up in the other stripes | doubts.stet |
| Or, if the scan isn't in rows, it's sorted into a grid | bands.stet, sorting.stet, grid.stet |
| `measure` asks whether the countertop and the scale are as they should be | surroundings.stet |
| A polygon of extremes rules out all but the outline | polygon.stet, outline.stet |
| Vectors try 1,024 headings on the outline, and the box is fitted to the best | search.stet, upright.stet |
| On a slope, vectors count the points that would be too low at the parcel's lowest end | slope.stet |
| A quote picks the class, and then counts what would stick out of each face | classes.stet, bulge.stet, faces.stet |

The points are held as batches.stet, shares.stet and cloud.stet describe. footprint.stet says which box they should get. rays.stet, stretch.stet and tally.stet are small tools that several steps share, and each module's lemmas are in proofs/. To read a module without its proofs, run `stet doc FILE --code`.

## Helpers for tests

| For | See |
|-|-|
| A simulated sensor, and the usual scale, packet and dispenser | demo/sensor.stet, demo/things.stet |
| Noisy scans, and a shop's two classes | tests/shop.tests |
| Random sensors, cartons and slopes | tests/draws.stet |
| Classes that a carton only just misses | tests/near_misses.tests |
| A scan's answer or refusal, as a value | tests/answers.stet |
| The slow and obvious version, which has to stay apart from the code that it checks | tests/plain.stet |
