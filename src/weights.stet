// Weights views by their angular spacing.

const half_turn = 180.0

// The rule for how many degrees one of a series' tilts stands for.
pub spec fn weight_among(tilts: [F64], tilt: F64) -> F64 {
  opaque
  sharers = Size.of(tilts.count(other => other == tilt)) else return 0.0
  arc_of(nearest_below(tilts, tilt), tilt, nearest_above(tilts, tilt), range_of(tilts))
    / F64(sharers)
}

spec fn arc_of(lower: F64?, tilt: F64, higher: F64?, range: F64) -> F64 {
  opaque
  match (lower, higher) {
    (some(below), some(above)) => (above - below) / 2.0
    (some(below), none) => (tilt - below + min(tilt - below, 180.0 - range)) / 2.0
    (none, some(above)) => (above - tilt + min(above - tilt, 180.0 - range)) / 2.0
    (none, none) => 180.0
  }
}

// The highest tilt less the lowest.
spec fn range_of(tilts: [F64]) -> F64 {
  (nearest_below(tilts, 180.0) else 0.0) - (nearest_above(tilts, -180.0) else 0.0)
}

spec fn nearest_below(tilts: [F64], angle: F64) -> F64? {
  claim if result is some(found) { found < angle and tilts.has(found) }
  claim every tilt in tilts {
    if tilt < angle { result is some(found) and tilt <= found }
  }

  last = try tilts.last()
  earlier = nearest_below(tilts[..tilts.size - 1], angle)
  if last < angle and not (earlier is some(found) and last <= found) { last } else { earlier }
}

spec fn nearest_above(tilts: [F64], angle: F64) -> F64? {
  claim if result is some(found) { found > angle and tilts.has(found) }
  claim every tilt in tilts {
    if tilt > angle { result is some(found) and tilt >= found }
  }

  last = try tilts.last()
  earlier = nearest_above(tilts[..tilts.size - 1], angle)
  if last > angle and not (earlier is some(found) and last >= found) { last } else { earlier }
}

// Returns how many degrees each tilt stands for. The tilts may be in any order.
//
// A tilt stands for the angles that are nearer to it than to its neighbors, and equal tilts share
// theirs. The first and last reach as far outward as they do inward, so the angles that the stage
// never reached stay empty. But they stop where they'd meet, since -90 and 90 are one direction.
pub fn angular_weights(tilts: [F64]) -> List<F64> {
  require not tilts.is_empty()
  proved require every tilt in tilts { tilt.abs() <= 90.0 }
  claim result.size == tilts.size
  claim every i, tilt in tilts { identical(result[i], weight_among(tilts, tilt)) }

  // No view is subtracted from the volume, swamps it or fills it with NaN.
  claim every weight in result { 0.0 <= weight <= 180.0 }

  sorted = tilts.sorted_by(tilt => tilt)
  unsorted: ProofOnly<List<F64>> = proof_only(tilts)
  tilts.map(tilt => weight_in(sorted, tilt, unsorted))
}

// Returns the weight of one of the tilts, given all of them in rising order.
fn weight_in(sorted: [F64], tilt: F64, tilts: ProofOnly<List<F64>>) -> F64 {
  proved require is_permutation(sorted, tilts), tilts.has(tilt)
  proved require every other in tilts { other.abs() <= 90.0 }
  proved require every j in 0..sorted.size {
    every i in 0..j { sorted[i] <= sorted[j] }
  }

  claim identical(result, weight_among(tilts, tilt))
  claim 0.0 <= result <= 180.0

  prove every other in sorted { other.abs() <= 90.0 }
  start = sorted.partition_point(other => other < tilt)
  end = sorted.partition_point(other => other <= tilt)

  // The views at this tilt are those in `start..end`, and its neighbors are on either side of them.
  prove every n in 0..=sorted.size {
    sorted[..n].count(other => other == tilt) == min(n, end) - min(n, start)
  }

  below: F64? = sorted.get(start - 1)
  above: F64? = sorted.get(end)
  range = sorted[sorted.size - 1] - sorted[0]
  prove sorted[0] == nearest_above(tilts, -180.0)
  prove sorted[sorted.size - 1] == nearest_below(tilts, 180.0)
  prove range == range_of(tilts)
  proof equal_arcs(
    below,
    nearest_below(tilts, tilt),
    tilt,
    above,
    nearest_above(tilts, tilt),
    range,
    range_of(tilts),
  )
  arc = reach(below, tilt, above, range)
  proof share_is_in_range(arc, F64(end - start))
  arc / F64(end - start)
}

// Returns how many degrees a tilt stands for, between these neighbors, in a series of this range.
fn reach(below: F64?, tilt: F64, above: F64?, range: F64) -> F64 {
  proved require are_in_order(below, tilt, above), 0.0 <= range <= 180.0
  claim identical(result, arc_of(below, tilt, above, range))
  claim 0.0 <= result <= 180.0

  if below is none and above is none { return half_turn }

  gap = (above else tilt) - (below else tilt)
  if below is not none and above is not none { return gap / 2.0 }

  unreached = half_turn - range
  (gap + min(gap, unreached)) / 2.0
}

spec fn are_in_order(below: F64?, tilt: F64, above: F64?) -> Bool {
  -90.0 <= (below else tilt) <= tilt <= (above else tilt) <= 90.0
    and below != tilt
    and above != tilt
}

// Equal floats needn't be identical, since a series can have tilts of both 0 and -0.
proof fn equal_arcs(
  below: F64?,
  other_below: F64?,
  tilt: F64,
  above: F64?,
  other_above: F64?,
  range: F64,
  other_range: F64,
) {
  require below == other_below, above == other_above, range == other_range
  require are_in_order(below, tilt, above), 0.0 <= range <= 180.0
  claim identical(
    arc_of(below, tilt, above, range),
    arc_of(other_below, tilt, other_above, other_range),
  )

  if below is none and above is none { return }

  gap = (above else tilt) - (below else tilt)
  other_gap = (other_above else tilt) - (other_below else tilt)
  prove gap == other_gap and 0.0 < gap <= 180.0
  prove 180.0 - range == 180.0 - other_range and 0.0 <= 180.0 - range <= 180.0
}

proof fn share_is_in_range(arc: F64, sharers: F64) {
  require 0.0 <= arc <= 180.0, 1.0 <= sharers <= 1e20
  claim 0.0 <= arc / sharers <= 180.0
}
