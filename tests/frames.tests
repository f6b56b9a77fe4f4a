// Frames that don't show the countertop all around, and whole ones that do.

import parcel { Point, calibrate, measure }
import random
import ../demo/sensor { Block }
import ./shop { answer, overhead }

const packet = Block { length: 340.0, width: 300.0, height: 20.0 }
const lost = Point { x: 0, y: 0, z: 0 }

fn cut_short(frame: [Point]) -> List<Point> { copy frame[..frame.size * 6 / 10] }

test "a packet that runs off a frame that's cut short gets no quote" {
  (counter, frame) = (calibrate(overhead.scan([])), overhead.scan([packet]))
  expect answer(frame, counter) == "20 mm high, Parcel"

  var start = cut_short(frame), rng = random.new(1)
  expect measure(start, counter) fails
  expect measure(start + List.filled(frame.size - start.size, lost), counter) fails
  rng.shuffle(edit start)
  expect measure(start, counter) fails
}
