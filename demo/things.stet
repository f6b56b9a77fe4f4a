// The usual things on the simulated counter, for the benchmarks and the tests.

import parcel { MarkedPlace }
import ./sensor { Block }

pub const plate = Block { length: 320.0, width: 300.0, height: 50.0 }
const keypad = Block { length: 200.0, width: 60.0, height: 30.0, y: -180.0 }
pub const scale: List<Block> = [plate, keypad]

// It's small enough to go as a letter.
pub const packet = Block { length: 230.0, width: 160.0, height: 15.0 }

// A tape dispenser, and a place that takes in all the countertop that it hides.
pub const dispenser = Block { length: 60.0, width: 80.0, height: 60.0, x: 300.0, y: 190.0 }
pub const corner_place = MarkedPlace { min_x: 250, max_x: 370, min_y: 130, max_y: 270 }

// The block, lifted to the top of the plate.
pub fn lifted(block: Block) -> Block { Block { ..block, lift: plate.height } }

// The scale, with these blocks on its plate.
pub fn on_scale(blocks: [Block]) -> List<Block> { scale + blocks.map(block => lifted(block)) }
