// What the filter does to one row, with no lanes and no scratch. It rounds just as ramp.stet does,
// which is proved to give these values in every lane. That they're the right ones is only tested.

part of ramp

// Whether this scratch has room for exactly one of the ramp's transforms.
pub spec fn Scratch.fits(self, ramp: Ramp) -> Bool {
  @re.size == ramp.spectrum.size and @im.size == ramp.spectrum.size
}

pub spec fn Ramp.has_room_for(self, width: Int) -> Bool { width <= @spectrum.size }

spec fn can_transform(roots: [Complex], size: Int) -> Bool {
  is_transform_size(size) and size <= roots.size
}

// Whether this is a power of two, up to the greatest width.
spec fn is_transform_size(size: Int) -> Bool {
  any n in 0..=21 { size == 1 << n }
}

// Pixel x of a row, once that's sharpened and multiplied by `gain`.
pub spec fn Ramp.sharpened(self, row: [F32], gain: F32, x: Int) -> F32 {
  opaque
  waves = split_from(@roots, steps_of(row, gain, @spectrum.size), 1)
  term(join_from(@roots, filtered(waves, @spectrum), 1), x).re
}

spec fn steps_of(row: [F32], gain: F32, size: Int) -> [Complex] {
  range_list(0, size).map(x => Complex { re: step_at(row, gain, x), im: 0.0 })
}

spec fn step_at(row: [F32], gain: F32, x: Int) -> F32 {
  if 1 <= x < row.size { (row[x] - row[x - 1]) * gain } else { 0.0 }
}

spec fn filtered(waves: [Complex], spectrum: [Complex]) -> [Complex] {
  range_list(0, spectrum.size).map(n => product(term(waves, n), term(spectrum, n)))
}

// The passes that are left of a transform, once the signal is in this many blocks.
spec fn split_from(roots: [Complex], signal: [Complex], blocks: Int) -> [Complex] {
  decreases max(signal.size - blocks, 0)

  if not 0 < blocks < signal.size { return signal }
  split_from(
    roots,
    after_blocks(:split, roots, signal, blocks, signal.size / blocks / 2, blocks),
    2 * blocks,
  )
}

// The passes that are left of an inverse transform, once its blocks have `half` terms each.
spec fn join_from(roots: [Complex], signal: [Complex], half: Int) -> [Complex] {
  decreases max(signal.size - half, 0)

  if not 0 < half < signal.size { return signal }
  blocks = signal.size / half / 2
  join_from(roots, after_blocks(:join, roots, signal, blocks, half, blocks), 2 * half)
}

type Direction = split | join

// The signal when a pass has been through the first `done` of its blocks.
spec fn after_blocks(
  direction: Direction,
  roots: [Complex],
  signal: [Complex],
  blocks: Int,
  half: Int,
  done: Int,
) -> [Complex] {
  claim result.size == signal.size

  if done <= 0 { return signal }
  block = done - 1
  earlier = after_blocks(direction, roots, signal, blocks, half, block)
  after_pairs(
    direction,
    term(roots, blocks + block),
    earlier,
    half,
    2 * block * half,
    (2 * block + 1) * half,
  )
}

// The signal when each term in `start..end` has been combined with the one that's `half` after it.
spec fn after_pairs(
  direction: Direction,
  root: Complex,
  signal: [Complex],
  half: Int,
  start: Int,
  end: Int,
) -> [Complex] {
  claim result.size == signal.size
  decreases max(end - start, 0)

  if end <= start { return signal }
  butterfly(
    direction,
    root,
    after_pairs(direction, root, signal, half, start, end - 1),
    end - 1,
    end - 1 + half,
  )
}

spec fn butterfly(
  direction: Direction,
  root: Complex,
  signal: [Complex],
  low: Int,
  high: Int,
) -> [Complex] {
  opaque

  claim result.size == signal.size

  if not 0 <= low < high < signal.size { return signal }
  (a, b) = (signal[low], signal[high])
  (new_low, new_high) = match direction {
    :split => (sum_of(a, product(b, root)), difference_of(a, product(b, root)))
    :join => (sum_of(a, b), product(difference_of(a, b), Complex { re: root.re, im: -root.im }))
  }

  signal.with_item_at(low, new_low).with_item_at(high, new_high)
}

spec fn sum_of(a: Complex, b: Complex) -> Complex { Complex { re: a.re + b.re, im: a.im + b.im } }

spec fn difference_of(a: Complex, b: Complex) -> Complex {
  Complex { re: a.re - b.re, im: a.im - b.im }
}

spec fn product(a: Complex, b: Complex) -> Complex {
  Complex { re: a.re * b.re - a.im * b.im, im: a.re * b.im + a.im * b.re }
}

spec fn term(signal: [Complex], n: Int) -> Complex {
  signal.get(n) else Complex { re: 0.0, im: 0.0 }
}

// The signal that one lane of the scratch holds.
spec fn signal_in(re: [Lanes], im: [Lanes], lane: Int) -> [Complex] {
  opaque

  require re.size == im.size, 0 <= lane < lane_count
  claim result.size == re.size
  claim every n in 0..re.size {
    identical(result[n], Complex { re: re[n][lane], im: im[n][lane] })
  }

  range_list(0, re.size).map(n => Complex { re: re[n][lane], im: im[n][lane] })
}
