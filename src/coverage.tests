import /tests/helpers { digit_lines, plain_shape }

fn counts_for(views: [Placement], shape: Shape, first: Coordinate, slices: Size) -> List<Count> {
  var counts = List<Count>.filled(slices * shape.thickness * shape.width, 999)
  count_slab(views, shape, first, edit counts)
  counts
}

test "a tilted view misses two corners of a thick slice" {
  shape = plain_shape(4, 1, 4)
  views = [Placement.new(shape, 0.0, 0.0, 0.0), Placement.new(shape, 45.0, 0.0, 0.0)]
  expect counts_for(views, shape, 0, 1) == [1, 2, 2, 2, 2, 2, 2, 2, 2, 2, 2, 2, 2, 2, 2, 1]
}

test "a shifted view misses the cells that left its image" {
  shape = plain_shape(3, 3, 1)
  views = [Placement.new(shape, 0.0, -1.0, 1.0)]
  expect counts_for(views, shape, 0, 3) == [0, 1, 1, 0, 1, 1, 0, 0, 0]
  expect counts_for(views, shape, 1, 2) == [0, 1, 1, 0, 0, 0]
}

test "the most views that are allowed fill a count" {
  shape = plain_shape(2, 1, 1)
  views = List.filled(max_views, Placement.new(shape, 0.0, 0.0, 0.0))
  expect counts_for(views, shape, 0, 1) == [65_535, 65_535]
}

test "a rotated view sees the cells that land on its stored image" {
  shape = Shape { width: 5, height: 4, thickness: 2, image_width: 4, image_height: 3 }
  views = [
    Placement.new(shape, 0.0, 0.0, 0.0, 30.0),
    Placement.new(shape, 40.0, 0.5, -0.25, -110.0),
  ]
  expect digit_lines(counts_for(views, shape, 0, 4), 5)
    == ["01221", "11221", "12222", "22221", "22221", "22221", "01110", "01200"]
}

test "the stored image's left and top edges are on it, however it's turned" {
  (wide, tall) = (plain_shape(2, 1, 1), plain_shape(1, 2, 1))
  expect counts_for([Placement.new(wide, 0.0, 0.5, 0.0, 180.0)], wide, 0, 1) == [0, 1]
  expect counts_for([Placement.new(wide, 0.0, -0.5, 0.0, 180.0)], wide, 0, 1) == [1, 1]
  expect counts_for([Placement.new(tall, 0.0, 0.0, 0.5, 180.0)], tall, 0, 2) == [0, 1]
  expect counts_for([Placement.new(tall, 0.0, 0.0, -0.5, 180.0)], tall, 0, 2) == [1, 1]

  // A lone cell is at the volume's center, so it lands exactly where the shifts put it.
  one = plain_shape(1, 1, 1)
  (shift_x, shift_y, count) =
    each((-0.5, 0.0, 1), (0.5, 0.0, 0), (0.0, -0.5, 1), (0.0, 0.5, 0), (-0.5, -0.5, 1))
  view = Placement.new(one, 20.0, shift_x, shift_y, each(-170.0, -90.0, 30.0, 85.0, 135.0))
  expect Int(counts_for([view], one, 0, 1)[0]) == count
}
