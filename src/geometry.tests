import /tests/helpers { plain_shape }

const shape = plain_shape(9, 4, 5)

fn in_pixels(position: Int) -> F64 { F64(position) / F64(one_pixel) }

fn seen(placement: Placement, sizes: Shape, y: Coordinate, z: Coordinate) -> Span {
  placement.span(placement.chord(sizes, y), sizes.width, z)
}

test "the volume turns about its center" {
  placement = Placement.new(shape, each(-90.0, -33.3, 0.0, 60.0, 90.0), 0.0, 0.0)
  expect in_pixels(placement.across(4, 2)) == 4.5
}

test "a positive tilt moves deep cells to the right" {
  placement = Placement.new(shape, 30.0, 0.0, 0.0)
  expect in_pixels(placement.across(4, 4)) == 5.5
}

test "a shift moves the volume right and down the image" {
  placement = Placement.new(shape, 0.0, 1.25, 2.0)
  expect in_pixels(placement.across(0, 0)) == 1.75
  expect in_pixels(placement.distance_from_top(0)) == 2.5
}

test "the left and top edges are on the image, and the right and bottom ones aren't" {
  back = Placement.new(shape, 0.0, -0.5, -0.5)
  expect seen(back, shape, 0, 0) == Span { start: 0, end: 9 } and back.sees_slice(shape, 0)

  forward = Placement.new(shape, 0.0, 0.5, 0.5)
  expect seen(forward, shape, 0, 0) == Span { start: 0, end: 8 }
    and not forward.sees_slice(shape, 3)
}

test "a view from the side sees all of a line or none of it" {
  narrow = plain_shape(3, 1, 5)
  placement = Placement.new(narrow, 90.0, 0.0, 0.0)
  spans = List.filled_by(5, z => seen(placement, narrow, 0, z))
  expect spans.map(span => span.end - span.start) == [0, 3, 3, 3, 0]
}

test "the largest volume and shifts fit" {
  largest = plain_shape(max_extent, max_extent, max_extent)
  shift = each(-1.0, 1.0) * F64(max_extent)
  placement = Placement.new(largest, each(-90.0, -45.0, 0.0, 45.0, 90.0), shift, shift)
  expect placement.span(placement.whole_row(), max_extent, each(0, max_extent - 1)).end
    <= max_extent
  expect not placement.sees_slice(largest, each(0, max_extent - 1))
}

// That this doesn't panic rests on the range of sin and cos, so it isn't proved.
test "any tilt and shift that's allowed can be placed" (any_shape: Shape, tilt: i32, shift: i32) {
  pixels = F64(shift) / 2048.0
  placement = Placement.new(any_shape, F64(tilt) * 90.0 / F64(1 << 31), pixels, -pixels)
  corners = placement.across(0, 0) + placement.across(any_shape.width - 1, any_shape.thickness - 1)
  expect (in_pixels(corners / 2) - F64(any_shape.image_width) / 2.0 - pixels).abs() < 1e-9
  middle = (placement.distance_from_top(0) + placement.distance_from_top(any_shape.height - 1)) / 2
  expect in_pixels(middle) == F64(any_shape.image_height) / 2.0 - pixels
}

test "a row reaches across the image, in step with the side that it runs along" {
  (rotation, size) =
    each((0.0, 9), (0.01, 11), (44.0, 11), (45.0, 10), (85.0, 6), (90.0, 4), (135.0, 11))
  expect Placement.new(shape, 0.0, 0.0, 0.0, rotation - each(0.0, 180.0, 360.0)).row_size == size
}

test "a rotated view's chord is where its track crosses the image" {
  square = plain_shape(3, 3, 1)
  diagonal = Placement.new(square, 0.0, 0.0, 0.0, each(45.0, -45.0, 135.0))
  (y, length) = each((0, 2.2426), (1, 4.2426), (2, 2.2426))
  chord = diagonal.chord(square, y)
  expect (in_pixels(chord.end - chord.start) - length).abs() < 1e-4
  expect (in_pixels(chord.start + chord.end) - F64(diagonal.row_size)).abs() < 1e-8
}

test "at any size, rotation and shift, a chord lies in its row" (
  any_shape: Shape,
  turn: i32,
  shift: i32,
  y: u32,
) {
  (rotation, pixels) = (F64(turn) * 360.0 / F64(1 << 31), F64(shift) / 2048.0)
  placement = Placement.new(any_shape, 0.0, pixels, -pixels, rotation)
  chord = placement.chord(any_shape, Int(y) % any_shape.height)
  expect chord.is_empty()
    or (in_pixels(chord.start) > -0.01 and in_pixels(chord.end) < F64(placement.row_size) + 0.01)
}

test "the largest volume and shifts fit at any rotation" {
  largest = plain_shape(max_extent, max_extent, max_extent)
  (shift_x, shift_y) = (each(-1.0, 1.0) * F64(max_extent), each(-1.0, 1.0) * F64(max_extent))
  rotation = each(-360.0, -135.0, 1e-8, 45.0, 90.0)
  placement = Placement.new(largest, each(-45.0, 90.0), shift_x, shift_y, rotation)
  expect seen(placement, largest, each(0, max_extent - 1), 0).end <= max_extent
}

expect between_pixels(0) == (0, 0.5)
expect between_pixels(one_pixel / 2) == (1, 0.0)
expect between_pixels(one_pixel * 7 / 4) == (2, 0.25)

test "a ray's path shortens toward each edge of the shadow" {
  wide = plain_shape(100, 1, 10)
  level = Placement.new(wide, 0.0, 7.0, 0.0)
  expect [6, 7, 99].map(x => level.path_share(wide, x)) == [0.0, 1.0, 1.0]

  steep = Placement.new(wide, -60.0, 0.0, 0.0)
  expect [20, 29, 70, 79].map(x => steep.path_share(wide, x)) == [0.0, 1.0, 1.0, 0.0]
  expect 0.55 < steep.path_share(wide, each(25, 74)) < 0.56

  side_on = Placement.new(wide, 90.0, 0.2, 0.0)
  expect [44, 45, 54, 55].map(x => side_on.path_share(wide, x)) == [0.0, 1.0, 1.0, 0.0]
}
