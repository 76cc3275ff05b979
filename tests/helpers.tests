// Small helpers that the modules' own tests can use too, since they need no plan.

import /src/geometry { Extent, Shape }

// A volume that's as wide and as high as its images.
pub fn plain_shape(width: Extent, height: Extent, thickness: Extent) -> Shape {
  Shape { width, height, thickness, image_width: width, image_height: height }
}

// Writes counts of under 10 as digits, with a text for each line of the volume.
pub fn digit_lines(counts: [u16], width: Size) -> List<Text> {
  counts.chunks(width).map(line => line.map(count => "{count}").join(""))
}
