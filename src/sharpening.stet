// Makes the rows that are smeared through a batch: sampled, sharpened, weighted and padded.

import ./batch { Batch }
import ./geometry { Coordinate, Shape, View, image_at, longest_row }
import ./lanes { Lanes, lane_of, zeros }
import ./ramp { Ramp, Scratch }
import ./sampling { image_row }

// A padded row has an extra sample at each end, so every position on the image is between two.
pub fn padded_size(view: View) -> Size { view.placement.row_size + 2 }

// Returns how far apart the views' padded rows are, when they're kept in one list.
pub fn row_stride(views: [View]) -> Size { longest_row(views) + 2 }

// The value at one place in a view's padded row for slice y, once that's sharpened and weighted.
pub spec fn sharp_value(
  stack: [F32],
  shape: Shape,
  view: View,
  ramp: Ramp,
  at: Int,
  y: Coordinate,
) -> F32 {
  opaque
  x = max(min(at, view.placement.row_size), 1) - 1
  image = image_at(stack, shape.image_size(), view.image)
  ramp.sharpened(image_row(image, shape, view.placement, y), F32(view.weight.to_radians()), x)
}

// Whether each lane whose track crosses the image holds this view's padded row for its own slice.
pub spec fn is_sharp_row(batch: Batch, row: [Lanes], stack: [F32], view: View, ramp: Ramp) -> Bool {
  every lane in 0..batch.slices {
    every at in 0..row.size {
      if view.placement.sees_slice(batch.shape, batch.first + lane) {
        identical(
          row[at][lane],
          sharp_value(stack, batch.shape, view, ramp, at, batch.first + lane),
        )
      }
    }
  }
}

// Returns a padded row for each view, sharpened and weighted.
pub fn sharp_rows(batch: Batch, stack: [F32], views: [View], ramp: Ramp) -> List<Lanes> {
  proved require ramp.has_room_for(longest_row(views))
  claim result.size == views.size * row_stride(views)
  claim every i, view in views {
    is_sharp_row(batch, result.chunk(i, row_stride(views))[..padded_size(view)], stack, view, ramp)
  }

  stride = row_stride(views)
  var rows = List.filled(views.size * stride, zeros), scratch = ramp.scratch()
  for i, view in views {
    invariant scratch.fits(ramp)
    invariant every j in 0..i {
      is_sharp_row(batch, rows.chunk(j, stride)[..padded_size(views[j])], stack, views[j], ramp)
    }

    fill_sharp_row(
      batch,
      stack,
      view,
      ramp,
      edit rows.chunk(i, stride)[..padded_size(view)],
      edit scratch,
    )
  }

  rows
}

fn fill_sharp_row(
  batch: Batch,
  stack: [F32],
  view: View,
  ramp: Ramp,
  edit row: [Lanes],
  edit scratch: Scratch,
) {
  proved require row.size == padded_size(view), scratch.fits(ramp)
  proved require ramp.has_room_for(view.placement.row_size)
  require (view.image + 1) * batch.shape.image_size() <= stack.size
  claim never panics
  claim is_sharp_row(batch, row, stack, view, ramp)
  claim scratch.fits(ramp)

  if not batch.sees_any_slice(view.placement) { return }

  size = view.placement.row_size
  image = stack.chunk(view.image, batch.shape.image_size())
  sampling.read_row(batch, image, view.placement, edit row[1..size + 1])
  prove identical(image, image_at(stack, batch.shape.image_size(), view.image))
  prove every lane in 0..batch.slices {
    identical(
      lane_of(row[1..size + 1], lane),
      image_row(image, batch.shape, view.placement, batch.first + lane),
    )
  }

  ramp.sharpen(edit row[1..size + 1], F32(view.weight.to_radians()), edit scratch)
  row[0] = row[1]
  row[size + 1] = row[size]
}
