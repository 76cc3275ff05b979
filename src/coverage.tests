fn counts_for(views: [Placement], shape: Shape, first: Coordinate, slices: Size) -> List<Count> {
  var counts = List<Count>.filled(slices * shape.thickness * shape.width, 999)
  count_slab(views, shape, first, edit counts)
  counts
}

test "a tilted view misses two corners of a thick slice" {
  shape = Shape { width: 4, height: 1, thickness: 4 }
  views = [Placement.new(shape, 0.0, 0.0, 0.0), Placement.new(shape, 45.0, 0.0, 0.0)]
  expect counts_for(views, shape, 0, 1) == [1, 2, 2, 2, 2, 2, 2, 2, 2, 2, 2, 2, 2, 2, 2, 1]
}

test "a shifted view misses the cells that left its image" {
  shape = Shape { width: 3, height: 3, thickness: 1 }
  views = [Placement.new(shape, 0.0, -1.0, 1.0)]
  expect counts_for(views, shape, 0, 3) == [0, 1, 1, 0, 1, 1, 0, 0, 0]
  expect counts_for(views, shape, 1, 2) == [0, 1, 1, 0, 0, 0]
}

test "the most views that are allowed fill a count" {
  shape = Shape { width: 2, height: 1, thickness: 1 }
  views = List.filled(max_views, Placement.new(shape, 0.0, 0.0, 0.0))
  expect counts_for(views, shape, 0, 1) == [65_535, 65_535]
}
