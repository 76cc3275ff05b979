// The slices of a volume differ in their pixels but not in their geometry. So the library works on
// a batch of slices at once, with one in each lane of a vector.
//
// Nothing may ever mix two lanes. That's why a slice comes out the same, to the last bit, whichever
// slab it's in.

pub const lane_count = 16

pub type Lane = Int where 0 <= it < lane_count

// One value for each slice of a batch.
pub type Lanes = [F32; lane_count]

// 1 for each slice that's chosen, and 0 for the rest.
pub type Mask = [u32; lane_count]

pub const byte_size = 4 * lane_count

pub const zeros: Lanes = [0.0; lane_count]

// One slice's part of a row.
pub spec fn lane_of(row: [Lanes], lane: Int) -> [F32] {
  require 0 <= lane < lane_count

  row.map(values => values[lane])
}

// Returns the values that are `share` of the way from `a` to `b`.
pub inline fn blend(a: Lanes, b: Lanes, share: F32) -> Lanes {
  claim every k in 0..lane_count { identical(result[k], (b[k] - a[k]).mul_add(share, a[k])) }

  var blended = zeros
  for k in 0..lane_count { blended[k] = (b[k] - a[k]).mul_add(share, a[k]) }
  blended
}

// Returns a value for each lane, in a way that becomes vector instructions.
pub inline fn each_lane<T: Plain>(value_for: pure fn(Lane) -> T) -> [T; lane_count] {
  var values = [value_for(0); lane_count]
  for k in 0..lane_count { values[k] = value_for(k) }
  values
}

pub inline fn mask_where(is_chosen: pure fn(Lane) -> Bool) -> Mask {
  each_lane(k => if is_chosen(k) { u32(1) } else { 0 })
}
