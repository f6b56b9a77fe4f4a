// A morning at the parcel counter, with a simulated sensor.

import parcel { Counter }
import ./prices
import ./sensor { Block, Sensor }

const overhead = Sensor { spacing: 4.0, noise: 1.5, dust: 0.0005, dropouts: 0.01 }

fn serve(what: Str, blocks: [Block], grams: Size, counter: Counter) {
  Console.print("{what}, {grams} g")
  found = parcel.measure(overhead.scan(blocks), counter) catch e {
    Console.print("  No quote: {e}")
    return
  }

  Console.print("  {found.box.length} x {found.box.width} x {found.box.height} mm")
  quote = found.quote(grams, prices.classes) catch e {
    Console.print("  No quote: {e}")
    return
  }

  Console.print("  {quote.class.name}, {quote.class.price} cents")
  if quote.bulge is some(bulge) {
    point = bulge.points[bulge.points.size / 2]
    Console.print(
      "  A bulge on the {bulge.face}, at x = {point.x} and y = {point.y}, is {bulge.depth} mm too much"
    )
    Console.print("  Without it: {bulge.class.name}, {bulge.class.price} cents")
  }
}

fn main() {
  counter = parcel.calibrate(overhead.scan([]))
  carton = Block { length: 380.0, width: 260.0, height: 140.0, degrees: 20.0 }
  knot = Block { length: 40.0, width: 40.0, height: 175.0, x: 60.0, y: -30.0 }

  serve("A carton", [carton], 1500, counter)
  serve("The same carton with a knot on top", [carton, knot], 1500, counter)
  serve("The same carton, pushed aside", [Block { ..carton, x: 200.0 }], 1500, counter)
  serve("The same carton, full of lead", [carton], 45_000, counter)
}
