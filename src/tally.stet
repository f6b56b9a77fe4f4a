// Averages the depths of some readings.

// Some readings, and their depths added up. These are whole numbers, which floats add exactly and
// so in any order.
pub data Tally { count: F64 = 0.0, total: F64 = 0.0 }

pub inline fn Tally.of(depth: F64) -> Tally { Tally { count: 1.0, total: depth } }

pub inline fn Tally.add(edit self, other: Tally) {
  (@count, @total) = (@count + other.count, @total + other.total)
}

pub inline fn Tally.mean(self) -> F64 { @total / @count }
