// The lines that show what a comb does.
import ../rules/combs { Pass }
import ../rules/point { Point, hoop_radius }

// `way` is 1 for a tooth that's drawn down or right, and -1 for one that's drawn up or left.
pub data Tooth { key lane: Int, way: Int }

// The teeth that pass through the hoop.
pub fn teeth(pass: Pass) -> List<Tooth> {
  each_side = hoop_radius / pass.teeth.gap
  lanes = List.filled_by(2 * each_side + 1, index => (index - each_side) * pass.teeth.gap)
  lanes.map(lane => Tooth { lane, way: pass.carry(lane).sign() })
}

pub fn track(pass: Pass, tooth: Tooth) -> List<Point> {
  List.filled_by(
    51,
    index => pass.point_at(tooth.lane, tooth.way * (index - 25) * hoop_radius / 25),
  )
}

// What the pass makes of a straight stripe of ink that lay across its way. The stripe starts far
// enough back to end up around `along`.
pub fn stripe(pass: Pass, along: Int) -> List<Point> {
  slowest_lane = if pass.motion == :zigzag { pass.teeth.gap } else { pass.teeth.gap / 2 }
  start = along - (pass.carry(0) + pass.carry(slowest_lane)) / 2
  List.filled_by(65, index => pass.forward(pass.point_at((index - 32) * 175, start)))
}
