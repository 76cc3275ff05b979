// Counts the views that saw each cell.

import ./geometry { Coordinate, Placement, Shape, Stretch }

pub type Count = u16

// This many views fill a Count.
pub const max_views = 65_535

spec fn views_that_saw(views: [Placement], shape: Shape, x: Int, y: Int, z: Int) -> Int {
  views.count(view => view.saw(shape, x, y, z))
}

// The right count for cell i of a slab that begins with slice `first`.
pub spec fn count_at(views: [Placement], shape: Shape, first: Int, i: Int) -> Int {
  line = i / shape.width
  (y, z) = (first + line / shape.thickness, line % shape.thickness)
  views_that_saw(views, shape, i % shape.width, y, z)
}

// Fills in the counts for whole slices, beginning with slice `first`.
pub fn count_slab(views: [Placement], shape: Shape, first: Coordinate, edit counts: [Count]) {
  proved require views.size <= max_views, shape.holds_slab(first, counts.size)
  claim every i in 0..counts.size { counts[i] == count_at(views, shape, first, i) }

  var chords = List.filled(views.size, Stretch { start: 0, end: 0 })
  for line in 0..counts.size / shape.width {
    (y, z) = (first + line / shape.thickness, line % shape.thickness)
    if z == 0 {
      for i, view in views { chords[i] = view.chord(shape, y) }
    }

    count_line(views, chords, shape, y, z, edit counts.chunk(line, shape.width))
  }
}

// Each view sees one span of a line, so this notes where the count rises and falls, and then adds
// up those changes. `chords` has each view's chord for slice y.
fn count_line(
  views: [Placement],
  chords: [Stretch],
  shape: Shape,
  y: Coordinate,
  z: Coordinate,
  edit line: [Count],
) {
  require views.size <= max_views, line.size == shape.width, chords.size == views.size
  proved require every i, view in views { chords[i] == view.chord(shape, y) }
  claim every x in 0..line.size { line[x] == views_that_saw(views, shape, x, y, z) }

  var changes = List.filled(shape.width + 1, 0)
  for at, view in views {
    invariant every x in 0..shape.width {
      changes[..x + 1].sum() == views_that_saw(views[..at], shape, x, y, z)
    }

    if not chords[at].is_empty() {
      span = view.span(chords[at], shape.width, z)
      changes[span.start] += 1
      changes[span.end] -= 1
    }
  }

  var count = 0
  for x in 0..line.size {
    invariant count == changes[..x].sum()

    count += changes[x]
    prove count == views_that_saw(views, shape, x, y, z)
    line[x] = Count(count)
  }
}
