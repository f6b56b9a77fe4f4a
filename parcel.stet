// Finds a snug upright box around a parcel's depth scan, and chooses the cheapest shipping class
// that it safely fits.

pub module

// A panic would stop the caller's program, so every index, sum and conversion has to be proved
// safe.
must not panic

import ./src/bulge { find_bulge, is_enough, is_smallest, lists_what_sticks_out }
import ./src/calibration { counter_from, real_counter_from }
import ./src/classes { Shipment, are_misses, cheapest, fits, meets, missed_limits }
import ./src/cloud { Cloud }
import ./src/counter { default_clearance, is_clear_of_edge, neighbor_count, sieve_for, sifted }
import ./src/counter { is_by_marked_place, touches_edge, touches_place }
import ./src/faces { FarEnds, is_fitted }
import ./src/footprint { from_above, is_box_of, is_snuggest, same_heading }
import ./src/marked
import ./src/outline { is_outline }
import ./src/points
import ./src/polygon { Corner }
import ./src/scale { is_over_plate, reaches_plate }
import ./src/search { snuggest_heading }
import ./src/sighting { Sighting }
import ./src/slope { is_too_thin }
import ./src/specks { sift }
import ./src/surroundings { Countertop, has_something_low, lacks_plate, look_for_countertop }
import ./src/surroundings { sighting_for }
import ./src/tilt { leveled_scan }
import ./src/upright { between_is_inside, enclose, is_snug }
import ./src/layer

part src/proofs/parcel

pub type Depth = layer.Depth

pub type Point = points.Point

pub type Counter = counter.Counter
pub type Border = counter.Border
pub type Level = counter.Level
pub type Micrometers = counter.Micrometers
pub type View = counter.View
pub type Distance = counter.Distance
pub type Spacing = counter.Spacing
pub type Tilt = tilt.Tilt
pub type Tenths = tilt.Tenths
pub type Shift = tilt.Shift
pub type ShiftPart = tilt.ShiftPart
pub type Scale = scale.Scale
pub type Slope = slope.Slope
pub type SlopePart = slope.SlopePart
pub type MarkedPlace = marked.MarkedPlace
pub type CalibrationError = calibration.CalibrationError

pub type UprightBox = upright.UprightBox
pub type Side = upright.Side
pub type Heading = upright.Heading
pub type HeadingPart = upright.HeadingPart

pub type ShippingClass = classes.ShippingClass
pub type Limit = classes.Limit
pub type Divisor = classes.Divisor
pub type Miss = classes.Miss

pub type Bulge = bulge.Bulge
pub type Face = faces.Face

// Finds the countertop, the view and the spacing of the readings in a scan of the empty counter.
// `clearance` has to be more than the sensor's noise.
pub fn calibrate(empty_scan: [Point], clearance: Distance = default_clearance) -> Counter
    fails CalibrationError {
  claim terminates

  counter_from(empty_scan, clearance)
}

// The same for a sensor that may be tilted by up to 10 degrees, and a counter that may have a
// scale, and a place that's marked for something else. The counter takes scans just as the sensor
// gives them, and answers in leveled millimeters.
pub fn calibrate_real(
  empty_scan: [Point],
  clearance: Distance = default_clearance,
  has_scale: Bool = false,
  marked_place: MarkedPlace? = none,
) -> Counter fails CalibrationError {
  claim if succeeds { result.marked_place == marked_place }
  claim terminates

  real_counter_from(empty_scan, clearance, has_scale, marked_place)
}

pub type ScanError =
  | no_parcel
  | touches_edge
  | touches_place
  | countertop_not_found
  | off_scale
  | too_thin

ScanError is Shown {
  fn text(self) -> Text {
    match self {
      :no_parcel => "there's no parcel on the counter"
      :touches_edge => "the parcel touches the edge of the scan, so some of it may be out of sight"
      :touches_place =>
        "keep the parcel clear of the marked place, and what stands there well inside it"
      :countertop_not_found =>
        "the countertop isn't where it should be: scan again, and calibrate again if this persists"
      :off_scale => "put the parcel on the scale with nothing beside it, and calibrate again if the scale has moved"
      :too_thin => "the parcel is too thin to be seen whole on this slope: measure it by hand, or level what it lies on and calibrate again"
    }
  }
}

// A parcel that was seen whole. Only `measure` makes one.
pub type Parcel { pub readonly box: UprightBox, ends: FarEnds, cloud: Cloud, counter: Counter }
  claim @cloud.kept().size > 0
  claim every point in @cloud.kept() { @box.contains(point) }
  claim is_snug(@box, @cloud.kept())
  claim is_snuggest(@box.heading, from_above(@cloud.kept()))
  claim every point in @cloud.kept() { is_clear_of_edge(point, @counter) }
  claim is_fitted(@box, @ends, @cloud.kept())

// What's left of a leveled scan without its lost readings, its isolated specks, what's in the
// marked place, and what's no more than the clearance above the countertop or the scale's plate.
pub spec fn retained_points(scan: [Point], counter: Counter) -> [Point] {
  raised = leveled_scan(scan, counter.tilt).filter(point => stands_out(point, counter))

  // A point is near itself, so it needs one more than its neighbors.
  raised.filter(
    point => raised.count(other => is_near(point, other, counter.speck_reach))
      > counter.speck_neighbors
  )
}

spec fn stands_out(point: Point, counter: Counter) -> Bool {
  point.z > 0
    and counter.base() - point.z > counter.clearance
    and not is_by_marked_place(point, counter, 0)
}

spec fn is_near(a: Point, b: Point, reach: Int) -> Bool {
  -reach <= a.x - b.x <= reach and -reach <= a.y - b.y <= reach and -reach <= a.z - b.z <= reach
}

// Removes the countertop and isolated specks, and fits a box around everything that's left. The
// points may come in any order, but it's fastest if they come row by row.
pub fn measure(scan: [Point], counter: Counter) -> Parcel fails ScanError {
  spec left = retained_points(scan, counter)

  // Only the countertop, isolated specks and what's in the marked place are thrown away.
  claim if succeeds { result.retained() == left }

  // Nothing is charged for that's in the marked place, or that may run on into it.
  claim if succeeds {
    every point in result.retained() { not is_by_marked_place(point, counter, counter.edge_band) }
  }

  // A scan is refused if nothing is left, or something that's left is at the edge or by the marked
  // place. With no border, scale or slope to check, any other is measured.
  claim if counter.scale is none { (fails :no_parcel) == left.is_empty() }
  claim if fails :no_parcel { left.is_empty() }
  claim if left.is_empty() { fails }
  claim (fails :touches_edge) == any point in left { not is_clear_of_edge(point, counter) }
  claim (fails :touches_place)
    == ((every point in left { is_clear_of_edge(point, counter) })
      and any point in left { is_by_marked_place(point, counter, counter.edge_band) })
  claim if fails :countertop_not_found { counter.border is not none }
  claim if fails :off_scale { counter.scale is not none }
  claim if fails :too_thin { counter.slope is not none }
  claim if succeeds and counter.scale is some(weighing) { is_over_plate(result.box, weighing) }

  claim if succeeds {
    result.counter == counter and is_box_of(result.box, left, counter.base())
  }

  claim terminates

  var sighting = sighting_for(counter)
  cloud = sift(scan, counter.tilt, sieve_for(counter), edit sighting)
  proof sieve_follows_counter(scan, counter)

  // Callers rely on this order, which README.md gives.
  if cloud.size() == 0 and not has_something_low(sighting, counter) { fail :no_parcel }
  if touches_edge(cloud, counter) { fail :touches_edge }
  if touches_place(cloud, counter) { fail :touches_place }
  countertop = look_for_countertop(sighting, counter, scan, cloud)
  if countertop is :not_found { fail :countertop_not_found }
  (box, ends) = fit_unless_off_scale(cloud, counter, sighting, countertop) else fail :off_scale
  if is_too_thin(cloud, counter) { fail :too_thin }
  Parcel { box, ends, cloud, counter }
}

// It's none if there's a scale, and the parcel isn't on it with nothing beside it. The checks that
// need no box come first, which saves fitting one.
fn fit_unless_off_scale(
  cloud: Cloud,
  counter: Counter,
  sighting: Sighting?,
  countertop: Countertop,
) -> (UprightBox, FarEnds)? {
  proved require every point in cloud.kept() { 0 < point.z <= counter.base() }
  claim if result is some((box, ends)) {
    is_box_of(box, cloud.kept(), counter.base())
      and is_fitted(box, ends, cloud.kept())
      and if counter.scale is some(weighing) { is_over_plate(box, weighing) }
  }

  claim if result is none and counter.scale is none {
    cloud.kept().is_empty() or countertop is :hidden or sighting?.watch is not none
  }

  // A scan with nothing retained only gets this far if it has something low.
  is_alone =
    cloud.size() > 0 and countertop is not :hidden and not has_something_low(sighting, counter)
  if not is_alone or lacks_plate(sighting, counter) { return none }

  (box, ends) = fit_box(cloud, counter.base())
  weighing = counter.scale else return (box, ends)
  if is_over_plate(box, weighing) and reaches_plate(cloud, weighing) { (box, ends) } else { none }
}

// The box around the outline, raised to the cloud's top, is the box around the cloud.
fn fit_box(cloud: Cloud, base: Distance) -> (UprightBox, FarEnds) {
  proved require cloud.kept().size > 0, every point in cloud.kept() { 0 < point.z <= base }
  claim is_box_of(result.0, cloud.kept(), base) and is_fitted(result.0, result.1, cloud.kept())

  top = cloud.top()
  lid = cloud.outline.map(corner => Point { x: corner.x, y: corner.y, z: top })
  proof lid_stands_in(lid, cloud.outline, cloud.kept(), top)
  box = enclose(lid, snuggest_heading(cloud.outline), base)
  proof same_box(box, lid, cloud.kept())
  proof same_heading(box.heading, cloud.outline, cloud.kept())
  ends = FarEnds.of(lid, box.heading)
  proof same_ends(ends, box.heading, lid, cloud.kept())
  (box, ends)
}

// What `points` returns, for claims.
pub spec fn Parcel.retained(self) -> [Point] { @cloud.kept() }

// The points that were retained, in the scan's order.
pub fn Parcel.points(self) -> List<Point> {
  claim result == @retained()
  claim result.size > 0
  claim every point in result { @box.contains(point) and is_clear_of_edge(point, @counter) }

  @cloud.points()
}

pub data Quote {
  box: UprightBox,
  class: ShippingClass,
  // Every limit that rules out a cheaper class, in the table's order.
  misses: List<Miss>,
  // It's none unless pressing in a quarter of the points or less, from one face, reaches a cheaper
  // class.
  bulge: Bulge?,
}

// No class takes the parcel. The misses and the bulge are as in a Quote, for the whole table.
pub data NoClass { misses: List<Miss>, bulge: Bulge? }

NoClass is Shown {
  fn text(self) -> Text { "the parcel fits no shipping class" }
}

// Chooses the cheapest class that the box fits, with the counter's margins. The classes may be in
// any order, and from several carriers.
pub fn Parcel.quote(self, grams: Size, classes: [ShippingClass]) -> Quote fails NoClass {
  claim fails == every class in classes { not fits(class, @shipment(grams)) }
  claim if succeeds {
    result.box == @box and classes.has(result.class) and fits(result.class, @shipment(grams))
  }

  claim if succeeds {
    every class in classes {
      if fits(class, @shipment(grams)) { result.class.price <= class.price }
    }
  }

  // The carrier accepts the parcel even if every side is larger by its whole margin.
  claim if succeeds {
    (across, up) = (@counter.side_margin, @counter.height_margin)
    every limit in result.class.limits {
      meets(limit, @box.length + across, @box.width + across, @box.height + up, grams)
    }
  }

  // It does too if every side is smaller by its margin, and the height by as much as noise adds.
  claim if succeeds {
    (across, down) = (@counter.side_margin, max(@counter.height_margin, @counter.noise_margin))
    (length, width) = (max(@box.length - across, 0), max(@box.width - across, 0))
    every limit in result.class.limits {
      meets(limit, length, width, max(@box.height - down, 0), grams)
    }
  }

  // A class is passed over only for a limit that's missed within the counter's own margins.
  claim every class in classes {
    (across, up) = (@counter.side_margin, @counter.height_margin)
    (length, width, height) = (@box.length, @box.width, @box.height)
    if fails or class.price < result.class.price {
      any limit in class.limits {
        not meets(limit, length + across, width + across, height + up, grams)
          or not meets(
            limit,
            max(length - across, 0),
            max(width - across, 0),
            max(height - max(up, @counter.noise_margin), 0),
            grams,
          )
      }
    }
  }

  claim if succeeds and result.bulge is some(found) {
    classes.has(found.class)
      and found.class.price < result.class.price
      and is_enough(found, @shipment(grams))
      and lists_what_sticks_out(found, @box, @retained())
  }

  // There's a bulge if one face can be pressed in to reach a cheaper class, and none is smaller.
  claim if succeeds {
    is_smallest(result.bulge, @box, @retained(), @shipment(grams), classes, result.class.price)
  }

  // If no class fits, the bulge may name any of them.
  claim if fails refusal and refusal.bulge is some(found) {
    classes.has(found.class)
      and is_enough(found, @shipment(grams))
      and lists_what_sticks_out(found, @box, @retained())
  }

  claim if fails refusal {
    is_smallest(refusal.bulge, @box, @retained(), @shipment(grams), classes, Int.max_value())
  }

  claim if succeeds {
    are_misses(result.misses, classes, result.class.price, @shipment(grams))
  }

  claim if fails refusal {
    are_misses(refusal.misses, classes, Int.max_value(), @shipment(grams))
  }

  claim terminates

  shipment = @shipment(grams)
  chosen = cheapest(classes, shipment) else fail NoClass {
    misses: missed_limits(classes, Int.max_value(), shipment),
    bulge: find_bulge(@cloud, @box, @ends, shipment, classes, Int.max_value()),
  }

  price = classes[chosen].price
  Quote {
    box: @box,
    class: classes[chosen],
    misses: missed_limits(classes, price, shipment),
    bulge: find_bulge(@cloud, @box, @ends, shipment, classes, price),
  }
}

fn Parcel.shipment(self, grams: Size) -> Shipment {
  Shipment {
    length: @box.length,
    width: @box.width,
    height: @box.height,
    side_margin: @counter.side_margin,
    height_margin: @counter.height_margin,
    noise_margin: @counter.noise_margin,
    grams,
  }
}
