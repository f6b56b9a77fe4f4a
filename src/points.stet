// A reading in millimeters from a sensor that looks straight down. x and y are 0 directly below the
// sensor, and z is the depth, so the top of a parcel has a smaller z than the countertop.
pub data Point { x: i16, y: i16, z: i16 }

// The points that vectors work on at once. A mask has a bit for each.
pub const lanes = 32

pub inline fn has_lane(mask: u32, lane: Int) -> Bool {
  require 0 <= lane < lanes

  (mask >> lane) & 1 == 1
}

// The mask of the first `count` lanes, or of them all if there are fewer.
pub inline fn first_lanes(count: Size) -> u32 { u32((u64(1) << min(count, lanes)) - 1) }

// The low 16 bits of each lane's position, if the first is at `start`.
pub inline fn lane_numbers(start: Int) -> [u16; lanes] {
  var numbers = [u16(0); lanes]
  for k in 0..lanes { numbers[k] = u16.wrap(start) +% u16(k) }
  numbers
}
