// Decides which views are fit to use.

pub type Verdict =
  | accepted
  // It's far darker than the rest of the series, as when a grid bar blocks the beam.
  | dark
  // Every pixel has the same value.
  | blank
  // A pixel is NaN, infinite, or too large to be a measurement.
  | corrupt

// Larger pixels could overflow an F32 as they're filtered and added up.
const max_pixel: F32 = 1e20

// What an image shows by itself. Brightness is the mean size of its pixels, which also suits a
// stack whose images were shifted to a mean of zero.
type Exposure = lit(F64) | blank | corrupt

// Returns a verdict for each image in the stack.
pub fn judge(stack: [F32], image_size: Int, dark_fraction: F64) -> List<Verdict> {
  require image_size > 0, stack.size % image_size == 0
  claim result.size == stack.size / image_size

  exposures = List.filled_by(stack.size / image_size, i => measure(stack.chunk(i, image_size)))
  threshold = dark_fraction * reference_brightness(exposures)
  exposures.map(exposure => match exposure {
    :lit(brightness) => if brightness < threshold { Verdict.dark } else { :accepted }
    :blank => :blank
    :corrupt => :corrupt
  })
}

// The reference is the second brightest view. The brightest would let one overexposed view reject
// all the others. A median would fail once half were dark, and would give dark views a say.
fn reference_brightness(exposures: [Exposure]) -> F64 {
  var brightest = 0.0, second = 0.0
  for exposure in exposures {
    if exposure is :lit(brightness) {
      second = max(second, min(brightest, brightness))
      brightest = max(brightest, brightness)
    }
  }

  second
}

fn measure(image: [F32]) -> Exposure {
  require not image.is_empty()

  var total = 0.0
  for pixel in image {
    if not (pixel.abs() <= max_pixel) { return :corrupt }
    total += F64(pixel.abs())
  }

  if image.all(pixel => pixel == image[0]) { :blank } else { :lit(total / F64(image.size)) }
}
