// Says which of a batch's slices a view sees, and along how much of its rows.

import ./batch { Batch }
import ./geometry { Placement, Stretch }
import ./lanes { lane_count }

// Where a view sees a batch's slices.
pub data Sight {
  // The slices whose tracks cross the image.
  lanes: [Bool; lane_count],
  // None of those is on the image outside `outer`, and all of them are throughout `inner`.
  outer: Stretch,
  inner: Stretch,
}

// Whether a sight keeps to its view's padded row.
pub fn Sight.is_in_row(self, placement: Placement) -> Bool {
  row = placement.whole_row()
  row.start <= @outer.start and @outer.end <= row.end and @inner.end <= row.end
}

// Whether a sight is right about one lane.
pub spec fn Sight.is_right(self, batch: Batch, placement: Placement, lane: Int) -> Bool {
  require 0 <= lane < batch.slices

  chord = placement.chord(batch.shape, batch.first + lane)
  in_row = chord.overlap(placement.whole_row())
  if chord.is_empty() { return not @lanes[lane] }
  @lanes[lane]
    and @outer.start <= in_row.start
    and in_row.end <= @outer.end
    and chord.start <= @inner.start
    and @inner.end <= chord.end
}

pub fn Sight.new(batch: Batch, placement: Placement) -> Sight {
  claim result.is_in_row(placement)
  claim every lane in 0..batch.slices { result.is_right(batch, placement, lane) }

  row = placement.whole_row()
  var sight = Sight {
    lanes: [false; lane_count],
    outer: Stretch { start: row.end, end: row.start },
    inner: row,
  }

  for lane in 0..batch.slices {
    chord = placement.chord(batch.shape, batch.first + lane)
    if chord.is_empty() { continue }

    sight.lanes[lane] = true
    sight.outer = sight.outer.hull(chord.overlap(row))
    sight.inner = sight.inner.overlap(chord)
  }

  sight
}
