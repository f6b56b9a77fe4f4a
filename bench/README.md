# Benchmarks

Build one and run it, as in `stet build bench/main.stet -o tmp/bench && tmp/bench`. These times were measured on a four-core AMD EPYC with AVX-512. On four cores they vary by up to a third from run to run.

busy_counter.stet calibrates once, and then measures and quotes 400 different scans of 39,000 points on average, against 40 classes.

| A scan | On four cores | On one |
|-|-:|-:|
| With AVX-512 | 38 µs | 51 µs |
| Without it | 49 µs | 87 µs |

main.stet repeats one scan, so it's in the cache. About a quarter of the points are parcel.

| Points | `measure` | If they're shuffled | The plain version | `quote` |
|-:|-:|-:|-:|-:|
| 4,941 | 5 µs | 11 µs | 1.5 ms | 0.5 µs |
| 30,351 | 15 µs | 40 µs | 33 ms | 1.8 µs |
| 308,321 | 58 µs | 251 µs | not timed | 6.7 µs |

calibration.stet times each way to calibrate.

| Points | `calibrate` | `calibrate_real` | With a scale | With a marked place too |
|-:|-:|-:|-:|-:|
| 30,351 | 1.5 ms | 6.8 ms | 8.9 ms | 18 ms |
| 308,321 | 11 ms | 73 ms | 90 ms | 197 ms |

real_counter.stet times `measure` on a counter from `calibrate_real`, against a level sensor's scans of the same parcel. It has three parcels and three sizes of scan, and a smaller parcel gives a larger ratio.

| Times as long | Tilted | With a scale too |
|-|-:|-:|
| 30,351 points and a packet of 230 x 160 mm | 1.1 | 2.1 |
| All nine | 1.1 to 2.4 | 2.0 to 4.2 |

marked_place.stet times `measure` with a place and a thing in it, against the same counter with neither. A dispenser in a corner or across the edge takes about as long, and a thing that fills two fifths of the scan takes up to 1.6 times as long.

unusual.stet times odder input. Two million points of pure noise take 61 ms.

## On another machine

These were measured earlier, on a four-core Xeon with AVX-512, where a busy counter's scan took 63 µs.
- With a pause before each scan, when more cores don't help, it took 220 µs.
- The busy counter used about 4 MB beyond the scans themselves.
- Checking the countertop was a fifth to a third of its time. A counter with no `border` skips that.
- If a dark mat lies across the side of a view that a marked place has cut down, all the readings beyond that have to be checked. With two fifths of the view cut off, that took 1.4 to 2.9 times as long.
