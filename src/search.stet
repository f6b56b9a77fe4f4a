// Finds the heading that gives the box its smallest footprint.
//
// Every heading is tried, one in each lane, but only on the points that can be furthest along it.
// Those are the two ends of its sector's edge in a Polygon, and the few that are beyond that edge.

import masks
import cpu/simd512
import ./footprint { furthest, is_first_smallest, is_smaller, is_snuggest, smaller_is_ordered }
import ./footprint { span, span_is_in_range, toward }
import ./points { lanes, lowest_lane }
import ./polygon { Corner, Edge, Polygon, behind_edge, is_beyond, position_in, sector_count }
import ./polygon { sectors_per_side, trial_count, trials_per_sector }
import ./upright { Heading, heading_scale }

part proofs/search

// The vectors of 16 that hold a sector's extremes.
const sector_rows = trials_per_sector / 16

// Returns the direction of the longer side. If footprints tie, the lowest dy wins.
pub fn snuggest_heading(take outline: List<Corner>) -> Heading {
  require outline.size > 0
  claim is_snuggest(result, outline)

  points: ProofOnly<List<Corner>> = proof_only(outline)
  polygon = Polygon.of(outline)
  outline.grow_to(outline.size.round_up(lanes), outline[0])

  var spans = Spans { along: [0; trial_count], across: [0; trial_count] }
  spans.add_extremes(outline, polygon, points)
  best = spans.smallest_footprint(points)
  heading = trial_heading(best)
  if spans.along[best] >= spans.across[best] { return heading }
  Heading { dx: -heading.dy, dy: heading.dx }
}

inline fn trial_heading(trial: Int) -> Heading {
  require 0 <= trial < trial_count

  Heading { dx: heading_scale, dy: trial - heading_scale }
}

// The distance between the two extremes, along and across each trial heading.
type Spans { along: [i32; trial_count], across: [i32; trial_count] }

// A span is the sum of how far two opposite sides are from 0.
simd fn Spans.add_extremes(
  edit self,
  outline: [Corner],
  polygon: Polygon,
  points: ProofOnly<List<Corner>>,
) {
  proved require is_searchable(outline, polygon, points)
  proved require every trial in 0..trial_count { @along[trial] == 0 and @across[trial] == 0 }
  claim @are_of(points)

  simd512.enable()
  for side in 0..4 {
    invariant every trial in 0..trial_count {
      @along[trial]
          == (if side > 0 { extreme(points, 0, trial) } else { 0 })
            + (if side > 2 { extreme(points, 2, trial) } else { 0 })
        and @across[trial]
          == (if side > 1 { extreme(points, 1, trial) } else { 0 })
            + (if side > 3 { extreme(points, 3, trial) } else { 0 })
    }

    edit spans = if side % 2 == 0 { @along } else { @across }
    add_side(edit spans, outline, polygon, side, points)
  }
}

// Adds how far one side of the box is from 0, at each trial heading.
inline fn add_side(
  edit spans: [i32; trial_count],
  outline: [Corner],
  polygon: Polygon,
  side: Int,
  points: ProofOnly<List<Corner>>,
) {
  require 0 <= side < 4
  proved require is_searchable(outline, polygon, points)
  proved require every trial in 0..trial_count { -(1 << 25) <= spans[trial] <= 1 << 25 }
  claim every trial in 0..trial_count {
    spans[trial] == (old spans)[trial] + extreme(points, side, trial)
  }

  for eighth in 0..sectors_per_side {
    first = eighth * trials_per_sector
    var extremes = [[i32.min_value(); 16]; sector_rows]
    search_sector(edit extremes, outline, polygon, side, eighth, points)
    for row in 0..sector_rows {
      invariant has_added(spans, old spans, points, side, first + 16 * row)

      for k in 0..16 { spans[first + 16 * row + k] += extremes[row][k] }
    }
  }
}

type Extremes = [[i32; 16]; sector_rows]

inline fn search_sector(
  edit extremes: Extremes,
  outline: [Corner],
  polygon: Polygon,
  side: Int,
  eighth: Int,
  points: ProofOnly<List<Corner>>,
) {
  require 0 <= side < 4, 0 <= eighth < sectors_per_side
  proved require is_searchable(outline, polygon, points)
  proved require every row in 0..sector_rows {
    every k in 0..16 { extremes[row][k] == i32.min_value() }
  }

  claim every row in 0..sector_rows {
    every k in 0..16 {
      extremes[row][k] == extreme(points, side, eighth * trials_per_sector + 16 * row + k)
    }
  }

  first = eighth * trials_per_sector
  (from, to) = polygon.ends(side * sectors_per_side + eighth)
  reach_to(edit extremes, from, side, first, points)
  if from != to {
    reach_to(edit extremes, to, side, first, points)
    edge = Edge(from, to)
    for chunk in 0..outline.size / lanes {
      invariant every i in 0..chunk * lanes {
        if is_beyond(from, to, outline[i]) { has_reached(extremes, outline[i], side, first) }
      }

      corners = outline.chunk(chunk, lanes)
      var beyond = masks.bitmask_x32(k => edge.may_exclude(corners[k].x, corners[k].y))
      while beyond != 0 {
        invariant has_reached(extremes, from, side, first)
          and has_reached(extremes, to, side, first)
        invariant every i in 0..(chunk + 1) * lanes {
          if is_beyond(from, to, outline[i]) {
            has_bit32(beyond, i - chunk * lanes) or has_reached(extremes, outline[i], side, first)
          }
        }

        proof lowest_lane(beyond)
        reach_to(edit extremes, corners[beyond.trailing_zeros()], side, first, points)
        beyond &= beyond - 1
      }
    }
  }

  proof sector_is_searched(extremes, polygon, points, side, eighth)
}

// Moves one side of the box out to a point, at each of a sector's headings.
inline fn reach_to(
  edit extremes: Extremes,
  point: Corner,
  side: Int,
  first: Int,
  points: ProofOnly<List<Corner>>,
) {
  require 0 <= side < 4, 0 <= first <= trial_count - trials_per_sector
  proved require points.has(point) and is_short_of(extremes, points, side, first)
  claim has_reached(extremes, point, side, first) and is_short_of(extremes, points, side, first)
  claim every other: Corner {
    if has_reached(old extremes, other, side, first) { has_reached(extremes, other, side, first) }
  }

  // The point is turned back by the side's quarter turns, instead of turning every heading.
  (x, y) = (i32(point.x), i32(point.y))
  (ahead, aside) = match side {
    0 => (x, y)
    1 => (y, -x)
    2 => (-x, -y)
    else => (-y, x)
  }

  start = heading_scale * ahead + i32(first - heading_scale) * aside
  var in_row = [i32(0); 16]
  for k in 0..16 { in_row[k] = start + i32(k) * aside }

  for row in 0..sector_rows {
    for k in 0..16 {
      invariant every j in 0..16 {
        in_row[j] == position(point, side, first + 16 * row + j + if j < k { 16 } else { 0 })
      }

      invariant has_moved(extremes, old extremes, point, side, first, 16 * row + k)

      proof position_steps(point, side, first + 16 * row + k, 16)
      extremes[row][k] = max(extremes[row][k], in_row[k])
      in_row[k] += 16 * aside
    }
  }

  proof all_moved(extremes, old extremes, point, side, first, points)
}

// A footprint is the product of its spans, divided by its heading's length squared.
const area_scales = inverse_lengths_squared()

type AreaScales { by_trial: [F32; trial_count] }
  claim every trial in 0..trial_count {
    identical(@by_trial[trial], 1.0 / F32(trial_heading(trial).length_squared()))
  }

fn inverse_lengths_squared() -> AreaScales {
  var by_trial = [F32(0); trial_count]
  for trial in 0..trial_count {
    by_trial[trial] = 1.0 / F32(trial_heading(trial).length_squared())
  }

  AreaScales { by_trial }
}

// An estimate is rounded five times, each by no more than a part in 16 million.
const estimate_slack: F32 = 1.000_01

// In square millimeters. The proof compares footprints in 256ths of one.
const estimate_margin: F32 = 0.005

// Floats rule out nearly all of the trials, and exact arithmetic decides among the rest.
simd fn Spans.smallest_footprint(self, points: ProofOnly<List<Corner>>) -> Int {
  proved require @are_of(points)
  claim 0 <= result < trial_count and is_first_smallest(points, result - heading_scale)

  simd512.enable()
  limit = @least_estimate() * estimate_slack + estimate_margin
  var best: Int? = none
  for group in 0..trial_count / lanes {
    invariant @is_best_close(best, group * lanes, limit, points)

    first = group * lanes
    var close = masks.bitmask_x32(k => @estimate(first + k) <= limit)
    spec var done = first
    while close != 0 {
      invariant first <= done <= first + lanes and @is_best_close(best, done, limit, points)
      invariant every trial in first..first + lanes {
        has_bit32(close, trial - first) == (trial >= done and @is_close(trial, limit))
      }

      proof lowest_lane(close)
      trial = first + close.trailing_zeros()
      prove @is_close(trial, limit) and @is_best_close(best, trial, limit, points)
      proof one_more_trial(self, best, trial, limit, points)
      if best is none or (best is some(other) and @is_smaller(trial, other)) { best = trial }
      close &= close - 1
      spec done = trial + 1
    }
  }

  proof best_close_is_best(self, best, limit, points)
  best else never
}

inline fn Spans.least_estimate(self) -> F32 {
  claim @is_estimate(result)

  var least = [F32(0); lanes]
  for k in 0..lanes {
    invariant every j in 0..k { @is_estimate(least[j]) }

    least[k] = @estimate(k)
  }

  for group in 1..trial_count / lanes {
    invariant every k in 0..lanes { @is_estimate(least[k]) }

    for k in 0..lanes {
      area = @estimate(group * lanes + k)
      least[k] = if area < least[k] { area } else { least[k] }
    }
  }

  var lowest = least[0]
  for area in least {
    lowest = if area < lowest { area } else { lowest }
  }

  lowest
}

inline fn Spans.estimate(self, trial: Int) -> F32 {
  F32(@along[trial]) * F32(@across[trial]) * area_scales.by_trial[trial]
}

inline fn Spans.is_smaller(self, trial: Int, other: Int) -> Bool {
  i128(Int(@along[trial]) * @across[trial]) * trial_heading(other).length_squared()
    < i128(Int(@along[other]) * @across[other]) * trial_heading(trial).length_squared()
}
