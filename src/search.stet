// Finds the heading that gives the box its smallest footprint.
//
// Every heading is tried, one in each lane, but only on the points that can be furthest along it.
// Those are the two ends of its sector's edge in a Polygon, and the few that are beyond that edge.

import masks
import cpu/simd512
import ./points { lanes }
import ./polygon { Corner, Edge, Polygon, sectors_per_side, trial_count, trials_per_sector }
import ./upright { Heading, heading_scale }

// The vectors of 16 that hold a sector's extremes.
const sector_rows = trials_per_sector / 16

// Returns the direction of the longer side. If footprints tie, the lowest dy wins.
pub fn snuggest_heading(take outline: List<Corner>) -> Heading {
  require outline.size > 0

  polygon = Polygon.of(outline)
  outline.grow_to(outline.size.round_up(lanes), outline[0])

  var spans = Spans { along: [0; trial_count], across: [0; trial_count] }
  spans.add_extremes(outline, polygon)
  best = spans.smallest_footprint()
  heading = trial_heading(best)
  if spans.along[best] >= spans.across[best] { return heading }
  Heading { dx: -heading.dy, dy: heading.dx }
}

inline fn trial_heading(trial: Int) -> Heading {
  require 0 <= trial < trial_count

  Heading { dx: heading_scale, dy: trial - heading_scale }
}

// The distance between the two extremes, along and across each trial heading.
type Spans { along: [i32; trial_count], across: [i32; trial_count] }

// A span is the sum of how far two opposite sides are from 0.
simd fn Spans.add_extremes(edit self, outline: [Corner], polygon: Polygon) {
  simd512.enable()
  for side in 0..4 {
    edit spans = if side % 2 == 0 { @along } else { @across }
    for part in 0..sectors_per_side {
      first = part * trials_per_sector
      (from, to) = polygon.ends(side * sectors_per_side + part)
      var furthest = [[i32.min_value(); 16]; sector_rows]
      reach_to(edit furthest, from, side, first)
      if from != to {
        reach_to(edit furthest, to, side, first)
        edge = Edge(from, to)
        for chunk in 0..outline.size / lanes {
          corners = outline.chunk(chunk, lanes)
          var beyond = masks.bitmask_x32(k => edge.may_exclude(corners[k].x, corners[k].y))
          while beyond != 0 {
            reach_to(edit furthest, corners[beyond.trailing_zeros()], side, first)
            beyond &= beyond - 1
          }
        }
      }

      for row in 0..sector_rows {
        for k in 0..16 { spans[first + 16 * row + k] += furthest[row][k] }
      }
    }
  }
}

// Moves one side of the box out to a point, at each of a sector's headings.
inline fn reach_to(edit furthest: [[i32; 16]; sector_rows], point: Corner, side: Int, first: Int) {
  require 0 <= first <= trial_count - trials_per_sector

  // The point is turned back by the side's quarter turns, instead of turning every heading.
  (x, y) = (i32(point.x), i32(point.y))
  (ahead, aside) = match side {
    0 => (x, y)
    1 => (y, -x)
    2 => (-x, -y)
    else => (-y, x)
  }

  start = heading_scale * ahead + i32(first - heading_scale) * aside
  var in_row = [i32(0); 16]
  for k in 0..16 { in_row[k] = start + i32(k) * aside }
  for row in 0..sector_rows {
    for k in 0..16 {
      furthest[row][k] = max(furthest[row][k], in_row[k])
      in_row[k] += 16 * aside
    }
  }
}

// A footprint is the product of its spans, divided by its heading's length squared.
const area_scales = inverse_lengths_squared()

fn inverse_lengths_squared() -> [F32; trial_count] {
  var scales = [F32(0); trial_count]
  for trial in 0..trial_count {
    scales[trial] = 1.0 / F32(trial_heading(trial).length_squared())
  }

  scales
}

// An estimate is rounded five times, each by no more than a part in 16 million.
const estimate_slack: F32 = 1.000_01

// Floats rule out nearly all of the trials, and exact arithmetic decides among the rest.
simd fn Spans.smallest_footprint(self) -> Int {
  simd512.enable()
  var least = [F32.infinity(); lanes]
  for first in 0..trial_count by lanes {
    for k in 0..lanes {
      area = @estimate(first + k)
      least[k] = if area < least[k] { area } else { least[k] }
    }
  }

  var limit = F32.infinity(), best: Int? = none
  for area in least {
    limit = if area < limit { area } else { limit }
  }

  limit *= estimate_slack
  for first in 0..trial_count by lanes {
    var close = masks.bitmask_x32(k => @estimate(first + k) <= limit)
    while close != 0 {
      trial = first + close.trailing_zeros()
      if best is none or (best is some(other) and @is_smaller(trial, other)) { best = trial }
      close &= close - 1
    }
  }

  best else panic("the least estimate is within the limit")
}

inline fn Spans.estimate(self, trial: Int) -> F32 {
  F32(@along[trial]) * F32(@across[trial]) * area_scales[trial]
}

inline fn Spans.is_smaller(self, trial: Int, other: Int) -> Bool {
  i128(Int(@along[trial]) * @across[trial]) * trial_heading(other).length_squared()
    < i128(Int(@along[other]) * @across[other]) * trial_heading(trial).length_squared()
}
