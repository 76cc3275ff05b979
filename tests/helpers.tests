// Small helpers that the modules' own tests can use too, since they need no plan.

import /src/comparison { Fit }
import /src/geometry { Extent, Shape }

// A volume that's as wide and as high as its images.
pub fn plain_shape(width: Extent, height: Extent, thickness: Extent) -> Shape {
  Shape { width, height, thickness, image_width: width, image_height: height }
}

// Writes counts of under 10 as digits, with a text for each line of the volume.
pub fn digit_lines(counts: [u16], width: Size) -> List<Text> {
  counts.chunks(width).map(line => line.map(count => "{count}").join(""))
}

pub fn expect_near_fit(fit: Fit, expected: Fit) {
  expect is_near(fit.product, expected.product)
  expect is_near(fit.measured_squares, expected.measured_squares)
  expect is_near(fit.predicted_squares, expected.predicted_squares)
}

pub fn is_near(value: F64, expected: F64) -> Bool {
  (value - expected).abs() < 1e-4 * (1.0 + expected.abs())
}
