// Says where each cell of the volume lands on a view's image.
//
// The tilt axis runs along the volume's y. A slice is the plane of cells that share a y, and a line
// is the cells of a slice that share a depth, z. A slice lands on a straight track that runs across
// the tilt axis, and a row holds that track's samples, a pixel apart. All of a view's rows are in
// step, so a cell's position along its row doesn't depend on its slice. If a view isn't rotated,
// its rows begin at the image's left edge and end at its right.
//
// Positions are in fixed point. So whether a view saw a cell has one exact answer, which doesn't
// depend on where a loop began or how it rounded.

const fraction_bits = 32
const one_pixel = 1 << fraction_bits

// The limit keeps every position inside an Int.
pub const max_extent = 1 << 20

pub type Extent = Int where 1 <= it <= max_extent
pub type Coordinate = Int where 0 <= it <= max_extent
type Offset = Int where -(1 << 54) <= it <= 1 << 54

// A sine or a cosine.
type Step = Int where -one_pixel <= it <= one_pixel

// No cell lands this far from the tilt axis.
const out_of_reach = 1 << 56

// How far something is from the start of a row.
pub type Position = Int where -2 * out_of_reach <= it <= 2 * out_of_reach

// A row can be as long as an image's diagonal.
pub type RowSize = Int where 1 <= it <= 2 * max_extent
pub type Sample = Int where 0 <= it <= 2 * max_extent

// The size of the volume, in cells, and of each image, in pixels.
pub data Shape {
  width: Extent,
  height: Extent,
  thickness: Extent,
  image_width: Extent,
  image_height: Extent,
}

pub fn Shape.image_size(self) -> Size { @image_width * @image_height }

pub fn Shape.slice_size(self) -> Size { @width * @thickness }

// One direction in an image: how many pixels there are that way, and how far apart they're stored.
pub data Axis { size: Extent, stride: Extent }

pub fn Shape.horizontal(self) -> Axis { Axis { size: @image_width, stride: 1 } }

pub fn Shape.vertical(self) -> Axis { Axis { size: @image_height, stride: @image_width } }

// Returns this direction's part of a pixel's index. The outer half of an edge pixel has that
// pixel's value, so it stops at the edges.
pub inline fn Axis.index(self, pixel: Int) -> Int {
  claim 0 <= result <= (@size - 1) * @stride

  pixel.clamp(0, @size - 1) * @stride
}

// Returns the same for the first of the two pixels around a position, and the second one's share of
// the value there. A position beyond an outer pixel's center is moved to that center.
pub inline fn Axis.pair_around(self, position: Int) -> (Int, F32) {
  claim 0 <= result.0 and result.0 + @pair_step() <= (@size - 1) * @stride

  (next, share) = between_pixels(max(min(position, center_of(@size - 1) - 1), center_of(0)))
  ((next - 1) * @stride, share)
}

// Returns how far apart the two pixels of a pair are stored. A lone pixel is both.
pub inline fn Axis.pair_step(self) -> Size {
  if @size > 1 { @stride } else { 0 }
}

// Whether this many cells, from the start of slice `first`, are whole slices inside the volume.
pub spec fn Shape.holds_slab(self, first: Int, cells: Int) -> Bool {
  cells % (@width * @thickness) == 0
    and 0 <= first
    and first + cells / (@width * @thickness) <= @height
}

// Where cell i of a slab is. Its slice counts from the start of that slab.
pub spec fn Shape.x_of(self, i: Int) -> Int { i % @width }

pub spec fn Shape.slice_of(self, i: Int) -> Int { i / @width / @thickness }

pub spec fn Shape.z_of(self, i: Int) -> Int { i / @width % @thickness }

// Image i of a stack.
pub spec fn image_at(stack: [F32], image_size: Int, i: Int) -> List<F32> {
  (start, end) = (i * image_size, (i + 1) * image_size)
  if 0 <= start <= end <= stack.size { stack[start..end] } else { [] }
}

// Where one view puts the volume on its image.
pub data Placement {
  row_size: RowSize,
  // The positions of the tilt axis, and of the center of a cell whose x and z are 0.
  axis: Offset,
  left: Offset,
  // How much further along its row a cell lands for each step in x, and for each step in z.
  per_x: Int where 0 <= it <= one_pixel,
  per_z: Step,
  // Where slice 0 crosses the tilt axis, measured from the image's left and top edges.
  origin_x: Offset,
  origin_y: Offset,
  // The cosine and sine of the rotation.
  cos: Step,
  sin: Step,
}

// An accepted view. `image` is its place in the stack, and `weight` is in degrees.
pub data View { image: Size, placement: Placement, weight: F64 }

// Returns the size of the longest of these views' rows.
pub fn longest_row(views: [View]) -> RowSize {
  claim every view in views { view.placement.row_size <= result }
  claim result == 1 or any view in views { view.placement.row_size == result }

  var longest: RowSize = 1
  for view in views { longest = max(longest, view.placement.row_size) }
  longest
}

// The cells from `start` up to, but not including, `end`.
pub data Span { start: Coordinate, end: Coordinate } where start <= end

// The positions from `start` up to, but not including, `end`. There may be none.
pub data Stretch { start: Position, end: Position }

pub fn Stretch.is_empty(self) -> Bool { @end <= @start }

pub inline fn Stretch.has(self, position: Int) -> Bool { @start <= position < @end }

// Returns this with one more position at each end, to take in an edge that it stops just short of.
pub fn Stretch.widened(self) -> Stretch { Stretch { start: @start - 1, end: @end + 1 } }

// Returns the shortest stretch that holds both.
pub fn Stretch.hull(self, other: Stretch) -> Stretch {
  Stretch { start: min(@start, other.start), end: max(@end, other.end) }
}

pub fn Stretch.overlap(self, other: Stretch) -> Stretch {
  Stretch { start: max(@start, other.start), end: min(@end, other.end) }
}

// A place that's measured from the image's left and top edges.
pub data Point { x: Int, y: Int }

pub fn is_valid_tilt(degrees: F64) -> Bool { degrees.abs() <= 90.0 }

pub fn is_valid_shift(pixels: F64) -> Bool { pixels.abs() <= F64(max_extent) }

pub fn is_valid_rotation(degrees: F64) -> Bool { degrees.abs() <= 360.0 }

// Places the volume so that its center lands on the image's center, moved by the shift.
pub fn Placement.new(
  shape: Shape,
  degrees: F64,
  shift_x: F64,
  shift_y: F64,
  rotation: F64 = 0.0,
) -> Placement {
  require is_valid_tilt(degrees), is_valid_shift(shift_x), is_valid_shift(shift_y)
  require is_valid_rotation(rotation)

  (per_x, per_z) = cos_and_sin(degrees)
  (cos, sin) = cos_and_sin(rotation)
  (right, down) = (to_fixed_point(shift_x), to_fixed_point(shift_y))
  row_size = row_size_for(shape, cos, sin)
  along = scaled(right, cos) + scaled(down, sin)
  centered = (row_size * one_pixel - (shape.width - 1) * per_x - (shape.thickness - 1) * per_z) / 2
  Placement {
    row_size,
    axis: row_size * one_pixel / 2 + along,
    left: centered + along,
    per_x,
    per_z,
    origin_x: shape.image_width * one_pixel / 2 + right + (shape.height - 1) * sin / 2,
    origin_y: shape.image_height * one_pixel / 2 + down - (shape.height - 1) * cos / 2,
    cos,
    sin,
  }
}

// Returns how many samples reach across the whole image. There's the same margin at each end of the
// side that the tracks run along, so a slight rotation leaves the samples in step with its pixels.
fn row_size_for(shape: Shape, cos: Step, sin: Step) -> RowSize {
  side = if is_steep(cos, sin) { shape.image_height } else { shape.image_width }
  reach = shape.image_width * cos.abs() + shape.image_height * sin.abs()
  side + 2 * (reach - side * one_pixel).ceil_div(2 * one_pixel)
}

// Whether tracks run more nearly down the image than across it. Just one of the two diagonals is
// steep, so that a quarter turn always changes the answer.
pub fn is_steep(cos: Step, sin: Step) -> Bool { sin.abs() > cos.abs() or sin == cos }

fn cos_and_sin(degrees: F64) -> (Step, Step) {
  (to_fixed_point(degrees.to_radians().cos()), to_fixed_point(degrees.to_radians().sin()))
}

fn to_fixed_point(pixels: F64) -> Int {
  (pixels * F64(one_pixel)).round().to_int() else panic("angles and shifts were checked")
}

// Multiplies a distance by a sine or a cosine, and rounds down.
inline fn scaled(distance: Int, step: Step) -> Int { Int((i128(distance) * step) >> fraction_bits) }

// Returns the position at which a cell lands.
pub fn Placement.across(self, x: Coordinate, z: Coordinate) -> Position {
  @left + x * @per_x + z * @per_z
}

// Returns how far from the image's top edge a slice crosses the tilt axis.
pub fn Placement.distance_from_top(self, y: Coordinate) -> Int { @origin_y + y * @cos }

// A view saw a cell if the cell's center lands on its image.
pub spec fn Placement.saw(self, shape: Shape, x: Int, y: Int, z: Int) -> Bool {
  @is_on_image(shape, @left + x * @per_x + z * @per_z, y)
}

pub spec fn Placement.saw_any_cell(self, shape: Shape) -> Bool {
  any y in 0..shape.height {
    any z in 0..shape.thickness {
      any x in 0..shape.width { @saw(shape, x, y, z) }
    }
  }
}

// Whether a position on slice y's track is on the image. Nothing here is rounded.
pub spec fn Placement.is_on_image(self, shape: Shape, position: Int, y: Int) -> Bool {
  u = position - @axis
  is_within(@origin_x - y * @sin, u, @cos, shape.image_width)
    and is_within(@origin_y + y * @cos, u, @sin, shape.image_height)
}

// Whether `start` plus u times a sine or a cosine is inside a side of this many pixels.
spec fn is_within(start: Int, u: Int, step: Int, pixels: Int) -> Bool {
  0 <= start * one_pixel + u * step < pixels * one_pixel * one_pixel
}

// The position at which a cell lands, if the view saw it and it's in `whole_row`.
pub spec fn Placement.landing(self, shape: Shape, x: Int, y: Int, z: Int) -> Int? {
  position = @left + x * @per_x + z * @per_z
  if @saw(shape, x, y, z) and @whole_row().start <= position < @whole_row().end {
    position
  } else {
    none
  }
}

// Returns the positions that are between two samples of a padded row. That's half a pixel more at
// each end than any chord needs.
pub fn Placement.whole_row(self) -> Stretch {
  Stretch { start: -one_pixel / 2, end: @row_size * one_pixel + one_pixel / 2 }
}

// Whether the rows run along the image's own, with a sample in each column.
pub fn Placement.is_upright(self, shape: Shape) -> Bool {
  @cos == one_pixel and @sin == 0 and @row_size == shape.image_width
}

// Returns where a position on slice 0's track is on the image.
pub inline fn Placement.point(self, position: Position) -> Point {
  Point {
    x: @origin_x + scaled(position - @axis, @cos),
    y: @origin_y + scaled(position - @axis, @sin),
  }
}

// Moves a point this many slices along the tilt axis.
pub inline fn Placement.moved(self, point: Point, slices: Coordinate) -> Point {
  Point { x: point.x - slices * @sin, y: point.y + slices * @cos }
}

pub inline fn Shape.has_point(self, point: Point) -> Bool {
  min(
    min(point.x, @image_width * one_pixel - 1 - point.x),
    min(point.y, @image_height * one_pixel - 1 - point.y),
  ) >= 0
}

// Returns the position of a row's sample.
pub fn center_of(sample: Sample) -> Position { sample * one_pixel + one_pixel / 2 }

// Returns the part of slice y's track that's on the image.
pub inline fn Placement.chord(self, shape: Shape, y: Coordinate) -> Stretch {
  claim every position in -out_of_reach / 2..out_of_reach / 2 {
    (result.start <= position < result.end) == @is_on_image(shape, position, y)
  }

  // The general case divides, which is slow.
  if @is_upright(shape) {
    start = @axis - @origin_x
    is_on = 0 <= @distance_from_top(y) < shape.image_height * one_pixel
    return Stretch { start, end: if is_on { start + shape.image_width * one_pixel } else { start } }
  }

  (first_across, last_across) = steps_within(@origin_x - y * @sin, @cos, shape.image_width)
  (first_down, last_down) = steps_within(@distance_from_top(y), @sin, shape.image_height)
  Stretch {
    start: @axis + max(first_across, first_down),
    end: @axis + min(last_across, last_down) + 1,
  }
}

pub fn Placement.sees_slice(self, shape: Shape, y: Coordinate) -> Bool {
  not @chord(shape, y).is_empty()
}

pub fn Placement.sees_volume(self, shape: Shape) -> Bool {
  claim never panics
  claim result == @saw_any_cell(shape)

  for y in 0..shape.height {
    chord = @chord(shape, y)
    if chord.is_empty() { continue }

    for z in 0..shape.thickness {
      span = @span(chord, shape.width, z)
      if span.start < span.end {
        prove @saw(shape, span.start, y, z)
        return true
      }
    }
  }

  false
}

// Returns the samples of slice y's row that are on the image, from the first up to the second. One
// that's exactly on an edge is on the image, whichever edge that is.
pub fn Placement.samples_on_image(self, shape: Shape, y: Coordinate) -> (Sample, Sample) {
  claim result.1 <= @row_size

  chord = @chord(shape, y)
  if chord.is_empty() { return (0, 0) }
  (@samples_before(chord.widened().start), @samples_before(chord.widened().end))
}

fn Placement.samples_before(self, position: Position) -> Sample {
  (position - one_pixel / 2).ceil_div(one_pixel).clamp(0, @row_size)
}

// Returns the least and the greatest u for which `is_within` holds.
fn steps_within(start: Position, step: Step, pixels: Extent) -> (Int, Int) {
  claim result.0.abs() <= out_of_reach + 1 and result.1.abs() <= out_of_reach + 1
  claim every u in 1 - out_of_reach..out_of_reach {
    (result.0 <= u <= result.1) == is_within(start, u, step, pixels)
  }

  first = steps_to_reach(-start, step.abs())
  last = steps_to_reach(pixels * one_pixel - start, step.abs()) - 1
  if step < 0 { (-last, -first) } else { (first, last) }
}

// Returns the least u whose product with `step` is at least `distance`.
fn steps_to_reach(distance: Int, step: Step) -> Int {
  proved require step >= 0
  claim result.abs() <= out_of_reach
  claim every u in 1 - out_of_reach..out_of_reach {
    (u >= result) == (u * step >= distance * one_pixel)
  }

  limit = out_of_reach / one_pixel * step
  if distance <= -limit { return -out_of_reach }
  if distance >= limit { return out_of_reach }
  Int(-(i128(-distance) * one_pixel).floor_div(step))
}

// Returns the cells at depth z that land in a stretch.
pub fn Placement.span(self, stretch: Stretch, width: Extent, z: Coordinate) -> Span {
  claim result.end <= width
  claim every x in 0..width {
    (result.start <= x < result.end)
      == (stretch.start <= @left + x * @per_x + z * @per_z < stretch.end)
  }

  if stretch.is_empty() { return Span { start: 0, end: 0 } }
  Span { start: @cells_before(stretch.start, width, z), end: @cells_before(stretch.end, width, z) }
}

// Counts the cells at depth z that land before `edge`.
pub fn Placement.cells_before(self, edge: Position, width: Extent, z: Coordinate) -> Coordinate {
  claim result <= width
  claim every x in 0..width { (x < result) == (@left + x * @per_x + z * @per_z < edge) }

  distance = edge - @across(0, z)
  if distance <= 0 { return 0 }
  if distance > (width - 1) * @per_x { return width }
  distance.ceil_div(@per_x)
}

// Returns how far the ray through the center of sample x travels in the volume, as a share of the
// longest such path. It falls to 0 at each edge of the volume's shadow, where rays only cut a
// corner.
pub fn Placement.path_share(self, shape: Shape, x: Sample) -> F64 {
  center = (@across(0, 0) + @across(shape.width - 1, shape.thickness - 1)) / 2
  (face, side) = (shape.width * @per_x, shape.thickness * @per_z.abs())
  from_edge = (face + side) / 2 - (center_of(x) - center).abs()
  corner = min(face, side)
  if from_edge <= 0 { return 0.0 }
  if from_edge >= corner { return 1.0 }
  F64(from_edge) / F64(corner)
}

// Returns the first pixel whose center is past a position, and that pixel's share of the value
// there. The rest comes from the pixel before it.
pub inline fn between_pixels(position: Int) -> (Int, F32) { within_pixel(position + one_pixel / 2) }

// Returns the pixel that a position is in, and how far into it that is.
pub inline fn within_pixel(position: Int) -> (Int, F32) {
  (position >> fraction_bits, F32(position & (one_pixel - 1)) / F32(one_pixel))
}
