part of grid

spec fn is_deepest_first(points: [Point]) -> Bool {
  every j in 0..points.size {
    every i in 0..j { points[i].z >= points[j].z }
  }
}

spec fn has_cells_by_depth(points: [Point], layout: Layout) -> Bool {
  every j in 0..points.size {
    every i in 0..j {
      layout.cell_of(points[i]) != layout.cell_of(points[j]) or points[i].z <= points[j].z
    }
  }
}

// The points before a cell's start are just those of the earlier cells.
spec fn are_starts(starts: [Int], points: [Point], layout: Layout) -> Bool {
  starts.size == layout.size() + 1 and every cell in 0..starts.size {
    0 <= starts[cell] <= points.size
      and every i in 0..points.size { (i < starts[cell]) == (layout.cell_of(points[i]) < cell) }
  }
}

proof fn flipped_depth(bits: u16) {
  claim if i16.wrap(bits) > 0 { bits ^ 0x7fff == 32_767 - i16.wrap(bits) }
}

proof fn sorted_by_depth(tagged: Tagged, keys: [u16], sorted: Tagged) {
  require sorted.is_sorted_from(tagged, keys)
  require every i in 0..keys.size { keys[i] == 32_767 - tagged.all()[i].z }
  claim is_deepest_first(sorted.all())

  places_are_all_taken(keys)
  prove every i in 0..keys.size {
    every j in 0..keys.size {
      if keys[i] < keys[j] { place_of(keys, i) < place_of(keys, j) }
    }
  } by {
    places_are_in_order(keys, i, j)
  }
}

proof fn sorted_by_cell(
  tagged: Tagged,
  cells: [u16],
  sorted: Tagged,
  starts: [Int],
  layout: Layout,
) {
  require sorted.is_sorted_from(tagged, cells), starts.size == layout.size() + 1
  require every i in 0..cells.size { cells[i] == layout.cell_of(tagged.all()[i]) }
  require every cell in 0..starts.size { starts[cell] == keys_below(cells, cell) }
  claim are_starts(starts, sorted.all(), layout)
  claim if is_deepest_first(tagged.all()) { has_cells_by_depth(sorted.all(), layout) }

  places_are_all_taken(cells)
  prove every cell in 0..starts.size {
    every i in 0..cells.size { (place_of(cells, i) < starts[cell]) == (cells[i] < cell) }
  } by {
    place_is_in_run(cells, i)
    if cells[i] < cell {
      more_keys_below(cells, cells[i] + 1, cell)
    } else {
      more_keys_below(cells, cell, cells[i])
    }
  }

  prove every i in 0..cells.size {
    every j in 0..i {
      if cells[i] == cells[j] { place_of(cells, i) < place_of(cells, j) }
    }
  } by {
    places_are_in_order(cells, i, j)
  }
}
