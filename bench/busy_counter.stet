// Times a busy counter: one calibration, and then 400 scans that are measured and quoted, all of
// that 50 times over. It prints a digest of the answers, which every build should agree on.
//
// An argument gives the number of points in the calibration's scan. The speck settings follow from
// that, and decide how many points have their neighbors right beside them.

import parcel { Bulge, Counter, Miss, Point, ShippingClass }
import ./day { Customer }

const rounds = 50

fn main() {
  calibration_points = Env.args().first()?.to_float() else 30_000.0
  empty_scan = day.sensor_with(calibration_points, 0).scan([])
  customers = List.filled_by(400, number => day.customer(number))
  classes = day.classes()

  var takings = 0
  start = Clock.monotonic()
  for _ in 0..rounds {
    counter = parcel.calibrate(empty_scan)
    for customer in customers { takings += price(customer, counter, classes) }
  }

  time = Clock.monotonic() - start
  counter = parcel.calibrate(empty_scan)
  var digest = Digest {}
  for customer in customers { digest.add_answers(customer, counter, classes) }
  Console.print("takings {takings}, digest {digest.value.hex(16)}")
  Log.line("{time.ms()} ms, or {time.micros() / (rounds * customers.size)} us a scan")
}

fn price(customer: Customer, counter: Counter, classes: [ShippingClass]) -> Int {
  found = parcel.measure(customer.scan, counter) catch _ { return 0 }
  quote = found.quote(customer.grams, classes) catch _ { return 0 }
  quote.class.price
}

type Digest { value: u64 = 0 }

fn Digest.add_answers(edit self, customer: Customer, counter: Counter, classes: [ShippingClass]) {
  found = parcel.measure(customer.scan, counter) catch e { return @add_text("{e}") }
  @add_text("{found.box}")
  @add_points(found.points())
  quote = found.quote(customer.grams, classes) catch e { return @add_reasons(e.misses, e.bulge) }
  @add_text(quote.class.name)
  @add_reasons(quote.misses, quote.bulge)
}

fn Digest.add_reasons(edit self, misses: [Miss], bulge: Bulge?) {
  @add_text("{misses}")
  if bulge is some(found) {
    @add_text("{found.face} {found.depth} {found.class.name}")
    @add_points(found.points)
  }
}

fn Digest.add_points(edit self, points: [Point]) {
  for point in points { @add((Int(point.x) * 65_536 + point.y) * 65_536 + point.z) }
}

fn Digest.add_text(edit self, text: Str) {
  for byte in text.bytes { @add(byte) }
}

fn Digest.add(edit self, number: Int) {
  @value = (@value.rotate_left(23) ^ u64.wrap(number)) *% 0x9e37_79b9_7f4a_7c15
}
