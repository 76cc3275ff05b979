import /tests/helpers { plain_shape }

const shape = plain_shape(5, 1, 5)

// Projects a slice that's empty but for one cell, for a view that smeared nothing.
fn shadow_of_cell(x: Size, z: Size, degrees: F64, shift: F64) -> List<F32> {
  var slab = List.filled(25, F32(0))
  slab[z * 5 + x] = 8.0
  view = View { image: 0, placement: Placement.new(shape, degrees, shift, 0.0), weight: 1.0 }
  batch = Batch { shape, first: 0, offset: 0, slices: 1 }
  project(batch, [view], List.filled(7, zeros), slab)[1..6].map(values => values[0])
}

test "a cell is shared between the pixels that it lands between" {
  expect shadow_of_cell(2, 4, 30.0, 0.25) == [0.0, 0.0, 0.0, 6.0, 2.0]
}

test "an end pixel gets all of a cell that lands on its outer half, and none of one beyond" {
  expect shadow_of_cell(0, 2, 0.0, -0.25) == [8.0, 0.0, 0.0, 0.0, 0.0]
  expect shadow_of_cell(4, 2, 0.0, 0.25) == [0.0, 0.0, 0.0, 0.0, 8.0]
  expect shadow_of_cell(4, 2, 0.0, 0.75) == [0.0, 0.0, 0.0, 0.0, 0.0]
}
