// A run of coordinates that a vector can test with one comparison.

// It may be empty. A Range in columns.stet can't be, but can take in every i16, as its proofs need.
pub type Stretch { start: u16, size: u16 }

// It stops at 32,767 either way, so that its size fits.
pub fn Stretch.new(from: Int, to: Int) -> Stretch {
  (start, end) = (max(from, -32_767), min(to, 32_767))
  Stretch { start: u16.wrap(start), size: if start <= end { u16(end - start + 1) } else { 0 } }
}

pub inline fn Stretch.has(self, value: i16) -> Bool { u16.wrap(value) -% @start < @size }
