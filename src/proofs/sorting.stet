part of sorting

pub proof fn more_keys_below(keys: [u16], low: Int, high: Int) {
  require low <= high
  claim 0 <= keys_below(keys, low) <= keys_below(keys, high) <= keys.size
}

pub proof fn rank_is_in_run(keys: [u16], i: Int) {
  require 0 <= i < keys.size
  claim 0
    <= keys_below(keys, keys[i])
    <= rank_of(keys, i)
    < keys_below(keys, keys[i] + 1)
    <= keys.size
}

pub proof fn ranks_are_in_order(keys: [u16], i: Int, j: Int) {
  require 0 <= i < keys.size, 0 <= j < keys.size
  claim if keys[i] < keys[j] or (keys[i] == keys[j] and i > j) {
    rank_of(keys, i) < rank_of(keys, j)
  }

  if keys[i] < keys[j] {
    rank_is_in_run(keys, i)
  } else {
    if i > j {
      prove keys[j + 1..] == keys[j + 1..i] + [keys[i]] + keys[i + 1..]
    }
  }
}

proof fn ranks_are_apart(keys: [u16]) {
  claim every i in 0..keys.size { 0 <= rank_of(keys, i) < keys.size }

  claim every i in 0..keys.size {
    every j in 0..keys.size { i == j or rank_of(keys, i) != rank_of(keys, j) }
  } by {
    ranks_are_in_order(keys, i, j)
    ranks_are_in_order(keys, j, i)
  }
}

pub proof fn ranks_are_all_taken(keys: [u16]) {
  claim every rank in 0..keys.size {
    any i in 0..keys.size { rank_of(keys, i) == rank }
  }

  ranks_are_apart(keys)
  ranks = range_list(0, keys.size).map(i => rank_of(keys, i))
  pigeonhole_in_range(ranks, rank => rank, 0, keys.size)
}

// Blanks are nobody's neighbors, so a list with some can stand for one without.
spec fn has_neighbors_of(points: [Point], others: [Point]) -> Bool {
  every point: Point {
    every reach: Distance {
      neighbor_count(point, points, reach) == neighbor_count(point, others, reach)
    }
  }
}

proof fn blank_filled(sorted: [Point], to: Int, points: [Point], i: Int) {
  require 0 <= to < sorted.size, 0 <= i < points.size
  require sorted[to].z == 0, has_neighbors_of(sorted, points[..i])
  claim has_neighbors_of(sorted.with_item_at(to, points[i]), points[..i + 1])
}
