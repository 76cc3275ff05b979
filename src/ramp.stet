// Sharpens rows with the Shepp-Logan ramp filter, whose tap at a distance n is 2 / (pi² (1 - 4n²)).
//
// A sample goes on past the edge of its image, so a row is taken to keep its end values forever.
// Padding it with zeros would put a bright rim on the volume. Each tap is the difference of two
// neighboring values of `step_response`, so filtering that endless row is the same as convolving
// `step_response` with the steps between its pixels, which do come to an end.
//
// The convolution multiplies polynomials modulo x^size - i. Terms that wrap around are turned by a
// right angle, out of the real part, so the transforms needn't be twice as long as the row.

part ramp_model

import math { pi }
import ./geometry { RowSize }
import ./lanes { Lanes, lane_count, lane_of, zeros }

type Complex { re: F32, im: F32 }

// The tables for rows of up to one width.
pub type Ramp {
  // The transforms split a block into two halves again and again. Block 1 is the whole, the halves
  // of block n are 2n and 2n + 1, and this has the root of unity that splits each.
  roots: List<Complex>,
  spectrum: List<Complex>,
}
  claim can_transform(@roots, @spectrum.size)

// Room for one transform.
pub type Scratch { re: List<Lanes>, im: List<Lanes> }

pub fn Ramp.new(width: RowSize) -> Ramp {
  claim result.has_room_for(width)

  var size = 1
  while size < width {
    invariant is_transform_size(size)

    size *= 2
  }

  var angles: List<F64> = [0.0, pi / 4.0]
  for block in 2..size {
    angles.push(angles[block / 2] / 2.0 + F64(block % 2) * pi / 2.0)
  }

  roots = angles.map(angle => Complex { re: F32(angle.cos()), im: F32(angle.sin()) })

  // Dividing by the size makes up for the inverse transform, which multiplies by it.
  var kernel = Scratch {
    re: List.filled_by(size, n => [F32(step_response(n) / F64(size)); lane_count]),
    im: List.filled_by(size, n => [F32(-step_response(n - size) / F64(size)); lane_count]),
  }

  transform(roots, edit kernel.re, edit kernel.im)
  spectrum = List.filled_by(size, n => Complex { re: kernel.re[n][0], im: kernel.im[n][0] })
  Ramp { roots, spectrum }
}

// What the filter makes of a step up by 1, at this distance past it.
fn step_response(distance: Int) -> F64 { 1.0 / (pi * pi * F64(2 * distance + 1)) }

pub fn Ramp.scratch(self) -> Scratch {
  Scratch { re: List.filled(@spectrum.size, zeros), im: List.filled(@spectrum.size, zeros) }
}

// Sharpens a row in place, and multiplies it by `gain`.
pub simd fn Ramp.sharpen(self, edit row: [Lanes], gain: F32, edit scratch: Scratch) {
  proved require scratch.fits(self), @has_room_for(row.size)
  claim scratch.fits(self)

  // Each lane's result depends on that lane alone, and not on what the scratch held.
  claim every k in 0..lane_count {
    every x in 0..row.size {
      identical(row[x][k], @sharpened(lane_of(old row, k), gain, x))
    }
  }

  scratch.re.fill(zeros)
  scratch.im.fill(zeros)
  for x in 1..row.size {
    invariant every k in 0..lane_count {
      every n in 0..scratch.re.size {
        identical(scratch.re[n][k], if n < x { step_at(lane_of(row, k), gain, n) } else { 0.0 })
      }
    }

    for k in 0..lane_count { scratch.re[x][k] = (row[x][k] - row[x - 1][k]) * gain }
  }

  prove every k in 0..lane_count {
    identical(signal_in(scratch.re, scratch.im, k), steps_of(lane_of(row, k), gain, @spectrum.size))
  }

  transform(@roots, edit scratch.re, edit scratch.im)
  multiply(@spectrum, edit scratch.re, edit scratch.im)
  transform_back(@roots, edit scratch.re, edit scratch.im)
  row.copy_from(scratch.re[..row.size])
}

inline fn multiply(spectrum: [Complex], edit re: [Lanes], edit im: [Lanes]) {
  proved require re.size == spectrum.size, im.size == spectrum.size
  claim every k in 0..lane_count {
    identical(signal_in(re, im, k), filtered(signal_in(old re, old im, k), spectrum))
  }

  for n, factor in spectrum { (re[n], im[n]) = times(re[n], im[n], factor) }
}

// A fast Fourier transform. Its results are in no useful order, which a convolution doesn't mind.
simd fn transform(roots: [Complex], edit re: [Lanes], edit im: [Lanes]) {
  proved require re.size == im.size, can_transform(roots, re.size)
  claim every k in 0..lane_count {
    identical(signal_in(re, im, k), split_from(roots, signal_in(old re, old im, k), 1))
  }

  var blocks = 1
  while blocks < re.size {
    invariant is_transform_size(blocks)
    invariant every k in 0..lane_count {
      identical(
        split_from(roots, signal_in(re, im, k), blocks),
        split_from(roots, signal_in(old re, old im, k), 1),
      )
    }

    spec pass_re = re
    spec pass_im = im
    half = re.size / blocks / 2
    for block in 0..blocks {
      invariant every k in 0..lane_count {
        identical(
          signal_in(re, im, k),
          after_blocks(:split, roots, signal_in(pass_re, pass_im, k), blocks, half, block),
        )
      }

      spec block_re = re
      spec block_im = im
      root = roots[blocks + block]
      for low in 2 * block * half..(2 * block + 1) * half {
        invariant every k in 0..lane_count {
          identical(
            signal_in(re, im, k),
            after_pairs(
              :split,
              root,
              signal_in(block_re, block_im, k),
              half,
              2 * block * half,
              low,
            ),
          )
        }

        (turned_re, turned_im) = times(re[low + half], im[low + half], root)
        (re[low], re[low + half]) = sum_and_difference(re[low], turned_re)
        (im[low], im[low + half]) = sum_and_difference(im[low], turned_im)
      }
    }

    blocks *= 2
  }
}

simd fn transform_back(roots: [Complex], edit re: [Lanes], edit im: [Lanes]) {
  proved require re.size == im.size, can_transform(roots, re.size)
  claim every k in 0..lane_count {
    identical(signal_in(re, im, k), join_from(roots, signal_in(old re, old im, k), 1))
  }

  var half = 1
  while half < re.size {
    invariant half >= 1
    invariant every k in 0..lane_count {
      identical(
        join_from(roots, signal_in(re, im, k), half),
        join_from(roots, signal_in(old re, old im, k), 1),
      )
    }

    spec pass_re = re
    spec pass_im = im
    blocks = re.size / half / 2
    for block in 0..blocks {
      invariant every k in 0..lane_count {
        identical(
          signal_in(re, im, k),
          after_blocks(:join, roots, signal_in(pass_re, pass_im, k), blocks, half, block),
        )
      }

      spec block_re = re
      spec block_im = im
      root = roots[blocks + block]
      inverse = Complex { re: root.re, im: -root.im }
      for low in 2 * block * half..(2 * block + 1) * half {
        invariant every k in 0..lane_count {
          identical(
            signal_in(re, im, k),
            after_pairs(:join, root, signal_in(block_re, block_im, k), half, 2 * block * half, low),
          )
        }

        (sum_re, turned_re) = sum_and_difference(re[low], re[low + half])
        (sum_im, turned_im) = sum_and_difference(im[low], im[low + half])
        (re[low], im[low]) = (sum_re, sum_im)
        (re[low + half], im[low + half]) = times(turned_re, turned_im, inverse)
      }
    }

    half *= 2
  }
}

inline fn times(re: Lanes, im: Lanes, factor: Complex) -> (Lanes, Lanes) {
  claim every k in 0..lane_count {
    identical(
      Complex { re: result.0[k], im: result.1[k] },
      product(Complex { re: re[k], im: im[k] }, factor),
    )
  }

  var product_re = zeros, product_im = zeros
  for k in 0..lane_count {
    product_re[k] = re[k] * factor.re - im[k] * factor.im
    product_im[k] = re[k] * factor.im + im[k] * factor.re
  }

  (product_re, product_im)
}

inline fn sum_and_difference(a: Lanes, b: Lanes) -> (Lanes, Lanes) {
  claim every k in 0..lane_count {
    identical(result.0[k], a[k] + b[k]) and identical(result.1[k], a[k] - b[k])
  }

  var sum = zeros, difference = zeros
  for k in 0..lane_count {
    sum[k] = a[k] + b[k]
    difference[k] = a[k] - b[k]
  }

  (sum, difference)
}
