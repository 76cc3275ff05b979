// Decides which views are fit to use.

import ./geometry { image_at }

pub type Verdict =
  | accepted
  // It's far darker than the rest of the series, as when a grid bar blocks the beam.
  | dark
  // Every pixel has the same value.
  | blank
  // A pixel is NaN, infinite, or too large to be a measurement.
  | corrupt
  // The caller left it out, whatever its pixels hold.
  | excluded

// A series is refused if half of its lit views are dark beside the brightest, since brightness
// can't tell which of them are the sound ones.
pub data HalfDark { brightest: Size }

// Each image's verdict, and its spread: the standard deviation of its pixels, or 0 if it isn't lit.
pub data Findings { verdicts: List<Verdict>, spreads: List<F64> }
  where spreads.size == verdicts.size

// Larger pixels could overflow an F32 as they're filtered and added up.
const max_pixel: F32 = 1e20

// What an image shows by itself. Brightness is the mean size of its pixels, which also suits a
// stack whose images were shifted to a mean of zero. Its spread is their standard deviation.
type Exposure = lit(brightness: F64, spread: F64) | blank | corrupt | excluded

// The rule for one of a series' images. To be under a fraction of the second brightest is to be
// under that fraction of at least two.
pub spec fn verdict_of(image: [F32], images: [List<F32>], dark_fraction: F64) -> Verdict {
  if image.is_empty() { return :excluded }
  if is_corrupt(image) { return :corrupt }
  if is_flat(image) { return :blank }
  if images.count(other => outshines(other, image, dark_fraction)) >= 2 { :dark } else { :accepted }
}

// The rule for a whole series: it has lit images, and at least half of them are dim.
pub spec fn is_half_dark(images: [List<F32>], dark_fraction: F64) -> Bool {
  lit = images.count(image => is_lit(image))
  lit > 0 and 2 * images.count(image => is_dim(image, images, dark_fraction)) >= lit
}

// To be under a fraction of the brightest is to be under that fraction of at least one.
spec fn is_dim(image: [F32], images: [List<F32>], dark_fraction: F64) -> Bool {
  is_lit(image) and images.count(other => outshines(other, image, dark_fraction)) >= 1
}

// Whether no lit image is brighter than this one, and none before it is as bright.
pub spec fn is_brightest(view: Int, images: [List<F32>]) -> Bool {
  images.get(view) is some(image) and is_lit(image) and every i, other in images {
    not is_lit(other)
      or brightness_of(other) < brightness_of(image)
      or (brightness_of(other) == brightness_of(image) and i >= view)
  }
}

// The images that the rules go by. An excluded view has no pixels here, so it isn't lit.
pub spec fn images_in(stack: [F32], image_size: Int, excluded: [Bool]) -> [List<F32>] {
  range_list(0, excluded.size)
    .map(i => if excluded[i] { [] } else { image_at(stack, image_size, i) })
}

spec fn is_corrupt(image: [F32]) -> Bool {
  any pixel in image { not -1e20 <= pixel <= 1e20 }
}

spec fn is_flat(image: [F32]) -> Bool {
  every pixel in image { pixel == image[0] }
}

spec fn is_lit(image: [F32]) -> Bool { not is_corrupt(image) and not is_flat(image) }

spec fn outshines(other: [F32], image: [F32], dark_fraction: F64) -> Bool {
  is_lit(other) and brightness_of(image) < dark_fraction * brightness_of(other)
}

spec fn brightness_of(image: [F32]) -> F64 { total_of(image) / F64(Size.of(image.size) else 0) }

spec fn total_of(pixels: [F32]) -> F64 {
  last = pixels.last() else return 0.0
  total_of(pixels[..pixels.size - 1]) + F64(last.abs())
}

// Leaving out the rejected images leaves no more to outshine the others.
pub proof fn accepted_images_stay_so(images: [List<F32>], dark_fraction: F64) {
  spec kept = images.filter(image => verdict_of(image, images, dark_fraction) == :accepted)

  claim every image in kept { verdict_of(image, kept, dark_fraction) == :accepted }
}

// Every dark image is dim, so leaving those out can only lower the share that's dim.
pub proof fn accepted_images_are_no_darker(images: [List<F32>], dark_fraction: F64) {
  spec kept = images.filter(image => verdict_of(image, images, dark_fraction) == :accepted)

  claim if is_half_dark(kept, dark_fraction) { is_half_dark(images, dark_fraction) }

  dark = images.count(image => verdict_of(image, images, dark_fraction) == :dark)
  prove every image in kept {
    if is_dim(image, kept, dark_fraction) { is_dim(image, images, dark_fraction) }
  }

  prove kept.count(image => is_dim(image, images, dark_fraction)) + dark
    == images.count(image => is_dim(image, images, dark_fraction))
  prove kept.size + dark == images.count(image => is_lit(image))
  prove kept.count(image => is_lit(image)) == kept.size
}

// Judges each image in the stack, without reading those that are excluded.
pub fn judge(stack: [F32], image_size: Int, excluded: [Bool], dark_fraction: F64) -> Findings
    fails HalfDark {
  require image_size > 0, stack.size == excluded.size * image_size
  proved require 0.0 <= dark_fraction <= 1.0

  spec images = images_in(stack, image_size, excluded)

  claim fails == is_half_dark(images, dark_fraction)
  claim if fails HalfDark { brightest } { is_brightest(brightest, images) }
  claim if succeeds { result.verdicts.size == excluded.size }
  claim if succeeds {
    result.verdicts.count(verdict => verdict == :dark)
        < result.verdicts.count(verdict => verdict == :accepted)
      or not result.verdicts.has(:accepted)
  }

  claim if succeeds {
    every i, image in images {
      result.verdicts[i] == verdict_of(image, images, dark_fraction)
    }
  }

  exposures = List.filled_by(excluded.size, i => {
    if excluded[i] { Exposure.excluded } else { measure(stack.chunk(i, image_size)) }
  })

  prove every i, image in images { describes(exposures[i], image) }
  prove every image in images {
    exposures.count(other => is_dark_beside(brightness_of(image), other, dark_fraction))
      == images.count(other => outshines(other, image, dark_fraction))
  }

  prove exposures.count(exposure => is_dim_among(exposure, exposures, dark_fraction))
    == images.count(image => is_dim(image, images, dark_fraction))
  prove exposures.count(exposure => exposure is :lit(_, _)) == images.count(image => is_lit(image))
  refuse_half_dark(exposures, dark_fraction)
  threshold = dark_threshold(exposures, dark_fraction)
  verdicts = exposures.map(exposure => match exposure {
    :lit(brightness, _) => if brightness < threshold { Verdict.dark } else { :accepted }
    :blank => :blank
    :corrupt => :corrupt
    :excluded => :excluded
  })

  spec dark = verdicts.count(verdict => verdict == :dark)
  prove every i, image in images { verdicts[i] == verdict_of(image, images, dark_fraction) }
  prove dark <= images.count(image => is_dim(image, images, dark_fraction))
  prove dark + verdicts.count(verdict => verdict == :accepted)
    == images.count(image => is_lit(image))
  spreads = exposures.map(exposure => if exposure is :lit(_, spread) { spread } else { 0.0 })
  Findings { verdicts, spreads }
}

// Fails if at least half of the lit images are under the dark fraction of the brightest.
fn refuse_half_dark(exposures: [Exposure], dark_fraction: F64) fails HalfDark {
  proved require 0.0 <= dark_fraction <= 1.0
  proved require every exposure in exposures { is_in_range(exposure) }

  spec lit_count = exposures.count(exposure => exposure is :lit(_, _))
  spec dim_count = exposures.count(exposure => is_dim_among(exposure, exposures, dark_fraction))

  claim fails == (lit_count > 0 and 2 * dim_count >= lit_count)
  claim if fails HalfDark { brightest: view } {
    exposures.get(view) is some(:lit(most, _)) and every i, exposure in exposures {
      if exposure is :lit(level, _) { level < most or (level == most and i >= view) }
    }
  }

  brightest = exposures.find_max_by(exposure => if exposure is :lit(level, _) {
    level
  } else {
    -1.0
  }) else return

  :lit(peak, _) = exposures[brightest] else return

  prove every exposure in exposures {
    is_dim_among(exposure, exposures, dark_fraction)
      == (exposure is :lit(level, _) and level < dark_fraction * peak)
  }

  lit = exposures.count(exposure => exposure is :lit(_, _))
  dim = exposures.count(exposure => exposure is :lit(level, _) and level < dark_fraction * peak)
  if 2 * dim >= lit { fail HalfDark { brightest } }
}

// The reference is the second brightest view. The brightest would let one overexposed view reject
// sound ones, and a median would give dark views a say.
fn dark_threshold(exposures: [Exposure], dark_fraction: F64) -> F64 {
  proved require 0.0 <= dark_fraction <= 1.0
  proved require every exposure in exposures { is_in_range(exposure) }
  claim every level: F64 {
    brighter = exposures.count(other => is_dark_beside(level, other, dark_fraction))
    if level >= 0.0 { (level < result) == (brighter >= 2) }
  }

  var brightest = 0.0, second = 0.0
  for at, exposure in exposures {
    invariant 0.0 <= second <= brightest <= 1e21
    invariant every level: F64 {
      brighter = exposures[..at].count(other => is_dark_beside(level, other, dark_fraction))
      if level >= 0.0 {
        (level < dark_fraction * brightest) == (brighter >= 1)
          and (level < dark_fraction * second) == (brighter >= 2)
      }
    }

    if exposure is :lit(brightness, _) {
      second = max(second, min(brightest, brightness))
      brightest = max(brightest, brightness)
    }
  }

  dark_fraction * second
}

spec fn is_dark_beside(level: F64, other: Exposure, dark_fraction: F64) -> Bool {
  other is :lit(brightness, _) and level < dark_fraction * brightness
}

// What `is_dim` says of an image, in terms of the exposures.
spec fn is_dim_among(exposure: Exposure, exposures: [Exposure], dark_fraction: F64) -> Bool {
  exposure is :lit(level, _)
    and exposures.count(other => is_dark_beside(level, other, dark_fraction)) >= 1
}

// The limit leaves room for rounding. It only has to rule out infinity.
spec fn is_in_range(exposure: Exposure) -> Bool {
  if exposure is :lit(brightness, _) { 0.0 <= brightness <= 1e21 } else { true }
}

spec fn describes(exposure: Exposure, image: [F32]) -> Bool {
  match exposure {
    :excluded => image.is_empty()
    :corrupt => is_corrupt(image)
    :blank => not image.is_empty() and not is_corrupt(image) and is_flat(image)
    :lit(brightness, _) =>
      not is_corrupt(image) and not is_flat(image) and identical(brightness, brightness_of(image))
  }
}

fn measure(image: [F32]) -> Exposure {
  require not image.is_empty()
  claim describes(result, image) and is_in_range(result)

  // Measuring from one of the pixels keeps a bright background from rounding the spread away.
  origin = F64(image[0])
  var total = 0.0, offsets = 0.0, squares = 0.0
  for at, pixel in image {
    invariant identical(total, total_of(image[..at]))
    invariant 0.0 <= total <= F64(at) * 2e20

    if not (pixel.abs() <= max_pixel) { return :corrupt }
    total += F64(pixel.abs())
    offset = F64(pixel) - origin
    offsets += offset
    squares += offset * offset
  }

  if image.all(pixel => pixel == image[0]) { return :blank }

  size = F64(image.size)
  :lit(total / size, max(squares / size - (offsets / size).powi(2), 0.0).sqrt())
}
