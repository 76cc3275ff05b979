// Weights views by their angular spacing.

const half_turn = 180.0

// Returns how many degrees each tilt stands for. The tilts may be in any order.
//
// A tilt stands for the angles that are nearer to it than to its neighbors, and equal tilts share
// theirs. The first and last reach as far outward as they do inward, so the angles that the stage
// never reached stay empty. But they stop where they'd meet, since -90 and 90 are one direction.
pub fn angular_weights(tilts: [F64]) -> List<F64> {
  require not tilts.is_empty()
  claim result.size == tilts.size

  sorted = tilts.sorted_by(tilt => tilt)
  runs = sorted.chunks_by(tilt => tilt)
  angles = runs.map(run => run[0])
  tilts.map(tilt => {
    at = angles.partition_point(angle => angle < tilt)
    reach(angles, at) / F64(runs[at].size)
  })
}

// Returns how many degrees one of these distinct, rising angles stands for.
fn reach(angles: [F64], at: Int) -> F64 {
  last = angles.size - 1
  if last == 0 { return half_turn }
  if 0 < at < last { return (angles[at + 1] - angles[at - 1]) / 2.0 }

  inward = if at == 0 { angles[1] - angles[0] } else { angles[last] - angles[last - 1] }
  unreached = half_turn - (angles[last] - angles[0])
  (inward + min(inward, unreached)) / 2.0
}
