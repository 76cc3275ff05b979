fn sharpened(pixels: [F32], gain: F32 = 1.0) -> List<F32> {
  ramp = Ramp.new(pixels.size)
  var row = pixels.map(pixel => [pixel; lane_count]), scratch = ramp.scratch()
  ramp.sharpen(edit row, gain, edit scratch)
  row.map(values => values[3])
}

fn tap(distance: Int) -> F64 { 2.0 / (pi * pi * F64(1 - 4 * distance * distance)) }

test "one bright pixel turns into the filter's taps" {
  width = each(3, 4, 5, 31, 32, 33, 1000)
  bright = each(1, width / 2, width - 2)
  row = sharpened(List.filled_by(width, x => F32(Int(x == bright))), 2.0)
  for x, value in row { expect (F64(value) - 2.0 * tap(x - bright)).abs() < 1e-6 }
}

test "an even background vanishes, right up to the edges" {
  expect sharpened(List.filled(each(1, 2, 7, 64), F32(30_000))).all(value => value == 0.0)
}

type Pixels = List<u8> where 1 <= it.size <= 40

test "the filter matches its taps applied to a row that keeps its end values" (pixels: Pixels) {
  last = pixels.size - 1
  reach = 300
  for x, value in sharpened(pixels.map(pixel => F32(pixel))) {
    // The taps add up to 0, so this is the sum of those on one side that are out of reach.
    var tail = 0.0, expected = 0.0
    for distance in -reach..=reach {
      expected += tap(distance) * F64(pixels[(x + distance).clamp(0, last)])
      tail -= tap(distance) / 2.0
    }

    expected += tail * (F64(pixels[0]) + F64(pixels[last]))
    expect (F64(value) - expected).abs() < 1e-4
  }
}
