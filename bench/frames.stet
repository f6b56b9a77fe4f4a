// The frames that a benchmark goes through.

import parcel { Point }
import ../demo/sensor { Block, Sensor }

// Each has its own noise. The program's argument says how many there are.
pub fn frames_of(seeing: Sensor, blocks: [Block]) -> List<List<Point>> {
  count = Env.args().first()?.to_int() else 16
  List.filled_by(count, seed => Sensor { ..seeing, seed }.scan(blocks))
}
