import /tests/shapes { plain_shape }

fn counts_for(views: [Placement], shape: Shape, first: Coordinate, slices: Size) -> List<Count> {
  var counts = List<Count>.filled(slices * shape.thickness * shape.width, 999)
  count_slab(views, shape, first, edit counts)
  counts
}

test "a tilted view misses two corners of a thick slice" {
  shape = plain_shape(4, 1, 4)
  views = [Placement.new(shape, 0.0, 0.0, 0.0), Placement.new(shape, 45.0, 0.0, 0.0)]
  expect counts_for(views, shape, 0, 1) == [1, 2, 2, 2, 2, 2, 2, 2, 2, 2, 2, 2, 2, 2, 2, 1]
}

test "a shifted view misses the cells that left its image" {
  shape = plain_shape(3, 3, 1)
  views = [Placement.new(shape, 0.0, -1.0, 1.0)]
  expect counts_for(views, shape, 0, 3) == [0, 1, 1, 0, 1, 1, 0, 0, 0]
  expect counts_for(views, shape, 1, 2) == [0, 1, 1, 0, 0, 0]
}

test "the most views that are allowed fill a count" {
  shape = plain_shape(2, 1, 1)
  views = List.filled(max_views, Placement.new(shape, 0.0, 0.0, 0.0))
  expect counts_for(views, shape, 0, 1) == [65_535, 65_535]
}
