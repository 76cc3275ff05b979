// Says where each cell of the volume lands on a view's image.
//
// The tilt axis runs down the middle of the images, along y. A slice is the plane of cells that
// share a y, and a line is the cells of a slice that share a depth, z.
//
// Positions are in fixed point, measured from the image's left or top edge. So whether a view saw a
// cell has one exact answer, which doesn't depend on where a loop began or how it rounded.

const fraction_bits = 32
const one_pixel = 1 << fraction_bits

// The limit keeps every position inside an Int.
pub const max_extent = 1 << 20

pub type Extent = Int where 1 <= it <= max_extent
pub type Coordinate = Int where 0 <= it <= max_extent
type Offset = Int where -(1 << 54) <= it <= 1 << 54

// The size of the volume, in cells, and of each image, in pixels.
pub data Shape {
  width: Extent,
  height: Extent,
  thickness: Extent,
  image_width: Extent,
  image_height: Extent,
}

pub fn Shape.image_size(self) -> Size { @image_width * @image_height }

pub fn Shape.slice_size(self) -> Size { @width * @thickness }

// Whether this many cells, from the start of slice `first`, are whole slices inside the volume.
pub spec fn Shape.holds_slab(self, first: Int, cells: Int) -> Bool {
  cells % (@width * @thickness) == 0
    and 0 <= first
    and first + cells / (@width * @thickness) <= @height
}

// Where cell i of a slab is. Its slice counts from the start of that slab.
pub spec fn Shape.x_of(self, i: Int) -> Int { i % @width }

pub spec fn Shape.slice_of(self, i: Int) -> Int { i / @width / @thickness }

pub spec fn Shape.z_of(self, i: Int) -> Int { i / @width % @thickness }

// Image i of a stack.
pub spec fn image_at(stack: [F32], image_size: Int, i: Int) -> List<F32> {
  (start, end) = (i * image_size, (i + 1) * image_size)
  if 0 <= start <= end <= stack.size { stack[start..end] } else { [] }
}

// Where one view puts the volume on its image.
pub data Placement {
  // Where the center of the cell (0, 0, 0) lands.
  left: Offset,
  top: Offset,
  // How far right a cell lands for each step in x, and for each step in z.
  per_x: Int where 0 <= it <= one_pixel,
  per_z: Int where -one_pixel <= it <= one_pixel,
}

// An accepted view. `image` is its place in the stack, and `weight` is in degrees.
pub data View { image: Size, placement: Placement, weight: F64 }

// The cells from `start` up to, but not including, `end`.
pub data Span { start: Coordinate, end: Coordinate } where start <= end

pub fn is_valid_tilt(degrees: F64) -> Bool { degrees.abs() <= 90.0 }

pub fn is_valid_shift(pixels: F64) -> Bool { pixels.abs() <= F64(max_extent) }

// Places the volume so that its center lands on the image's center, moved by the shift.
pub fn Placement.new(shape: Shape, degrees: F64, shift_x: F64, shift_y: F64) -> Placement {
  require is_valid_tilt(degrees), is_valid_shift(shift_x), is_valid_shift(shift_y)

  per_x = to_fixed_point(degrees.to_radians().cos())
  per_z = to_fixed_point(degrees.to_radians().sin())
  centered =
    (shape.image_width * one_pixel - (shape.width - 1) * per_x - (shape.thickness - 1) * per_z) / 2
  Placement {
    left: centered + to_fixed_point(shift_x),
    top: (shape.image_height - (shape.height - 1)) * one_pixel / 2 + to_fixed_point(shift_y),
    per_x,
    per_z,
  }
}

fn to_fixed_point(pixels: F64) -> Int {
  (pixels * F64(one_pixel)).round().to_int() else panic("tilts and shifts were checked")
}

// Returns how far from the image's left edge a cell lands.
pub fn Placement.across(self, x: Coordinate, z: Coordinate) -> Int {
  @left + x * @per_x + z * @per_z
}

// Returns how far from the image's top edge a slice lands.
pub fn Placement.down(self, y: Coordinate) -> Int { @top + y * one_pixel }

// A view saw a cell if the cell's center lands on its image.
pub spec fn Placement.saw(self, shape: Shape, x: Int, y: Int, z: Int) -> Bool {
  0 <= @left + x * @per_x + z * @per_z < shape.image_width * one_pixel
    and 0 <= @top + y * one_pixel < shape.image_height * one_pixel
}

// How far from the image's left edge a cell lands, if that's between its left and right edges.
pub spec fn Placement.landing(self, shape: Shape, x: Int, z: Int) -> Int? {
  position = @left + x * @per_x + z * @per_z
  if 0 <= position < shape.image_width * one_pixel { position } else { none }
}

pub fn Placement.sees_slice(self, shape: Shape, y: Coordinate) -> Bool {
  0 <= @down(y) < shape.image_height * one_pixel
}

// Returns the cells at depth z that land between the image's left and right edges.
pub fn Placement.span(self, shape: Shape, z: Coordinate) -> Span {
  claim result.end <= shape.width
  claim every x in 0..shape.width {
    (result.start <= x < result.end)
      == (0 <= @left + x * @per_x + z * @per_z < shape.image_width * one_pixel)
  }

  Span {
    start: @cells_before(0, shape.width, z),
    end: @cells_before(shape.image_width * one_pixel, shape.width, z),
  }
}

// Counts the cells at depth z that land to the left of `edge`.
fn Placement.cells_before(self, edge: Offset, width: Extent, z: Coordinate) -> Coordinate {
  claim result <= width
  claim every x in 0..width { (x < result) == (@left + x * @per_x + z * @per_z < edge) }

  distance = edge - @across(0, z)
  if distance <= 0 { return 0 }
  if distance > (width - 1) * @per_x { return width }
  distance.ceil_div(@per_x)
}

// Returns how far the ray through the center of pixel x travels in the volume, as a share of the
// longest such path. It falls to 0 at each edge of the volume's shadow, where rays only cut a
// corner.
pub fn Placement.path_share(self, shape: Shape, x: Coordinate) -> F64 {
  center = (@across(0, 0) + @across(shape.width - 1, shape.thickness - 1)) / 2
  (face, side) = (shape.width * @per_x, shape.thickness * @per_z.abs())
  from_edge = (face + side) / 2 - (x * one_pixel + one_pixel / 2 - center).abs()
  corner = min(face, side)
  if from_edge <= 0 { return 0.0 }
  if from_edge >= corner { return 1.0 }
  F64(from_edge) / F64(corner)
}

// Returns the first pixel whose center is past a position, and that pixel's share of the value
// there. The rest comes from the pixel before it.
pub inline fn between_pixels(position: Int) -> (Int, F32) {
  rounded_up = position + one_pixel / 2
  (rounded_up >> fraction_bits, F32(rounded_up & (one_pixel - 1)) / F32(one_pixel))
}
