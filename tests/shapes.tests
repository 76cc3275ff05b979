// Helpers for the modules' own tests.

import /src/geometry { Extent, Shape }

// A volume that's as wide and as high as its images.
pub fn plain_shape(width: Extent, height: Extent, thickness: Extent) -> Shape {
  Shape { width, height, thickness, image_width: width, image_height: height }
}
