// Made-up samples, and the images that a microscope would take of them.

import math { tau }
import /src/comparison { Fit }
import /tomo { Plan, Settings, Tilt }

// A round blob whose density falls off from its center like a bell curve. Its x, y and z are those
// of the volume's cells.
pub data Blob { x: F64, y: F64, z: F64, radius: F64, density: F64 = 1.0 }

pub data Series { settings: Settings, tilts: List<Tilt>, stack: List<F32> }

pub fn sized(width: Int, height: Int, thickness: Int) -> Settings {
  Settings { width, height, thickness, dark_fraction: tomo.usual_dark_fraction }
}

// Each pixel is the exact density along its ray, on top of an even background.
pub fn photograph(
  blobs: [Blob],
  settings: Settings,
  tilts: [Tilt],
  background: F64 = 50.0,
) -> Series {
  var series = Series { settings, tilts, stack: [] }
  for tilt in tilts {
    centers = blobs.map(blob => series.center_on_image(blob, tilt))
    for y in 0..settings.height {
      for x in 0..settings.width {
        var pixel = background
        for i, blob in blobs {
          distance = (F64(x) - centers[i].0).hypot(F64(y) - centers[i].1) / blob.radius
          pixel += blob.density * blob.radius * tau.sqrt() * (-distance * distance / 2.0).exp()
        }

        series.stack.push(F32(pixel))
      }
    }
  }

  series
}

// Returns the column and the row at which a view shows a blob's center.
fn Series.center_on_image(self, blob: Blob, tilt: Tilt) -> (F64, F64) {
  (t, r) = (tilt.degrees.to_radians(), tilt.rotation.to_radians())
  u = (blob.x - middle(@volume_width())) * t.cos()
    + (blob.z - middle(@settings.thickness)) * t.sin()
  v = blob.y - middle(@slices())
  (
    middle(@settings.width) + u * r.cos() - v * r.sin() + tilt.shift_x,
    middle(@settings.height) + u * r.sin() + v * r.cos() + tilt.shift_y,
  )
}

fn middle(size: Int) -> F64 { F64(size - 1) / 2.0 }

pub fn unshifted(angles: [F64]) -> List<Tilt> {
  angles.map(degrees => Tilt { degrees, shift_x: 0.0, shift_y: 0.0 })
}

// Gives each view a different shift, of up to `most` pixels each way.
pub fn jittered(angles: [F64], most: F64) -> List<Tilt> {
  angles.map(degrees => Tilt {
    degrees,
    shift_x: most * (degrees * 7.0).sin(),
    shift_y: most * (degrees * 11.0).cos(),
  })
}

// Returns the same series from a camera that's turned by a quarter, so that its images are turned
// clockwise. The volume keeps its size.
pub fn Series.turned(self) -> Series {
  (width, height) = (@settings.width, @settings.height)
  Series {
    settings: Settings {
      ..@settings,
      width: height,
      height: width,
      volume_width: @volume_width(),
      volume_height: @slices(),
    },
    tilts: @tilts.map(tilt => Tilt {
      ..tilt,
      shift_x: -tilt.shift_y,
      shift_y: tilt.shift_x,
      rotation: if tilt.rotation > 270.0 { tilt.rotation - 270.0 } else { tilt.rotation + 90.0 },
    }),
    stack: @stack.chunks(width * height).list().flat_map(image => {
      List.filled_by(image.size, i => image[(height - 1 - i % height) * width + i / height])
    }),
  }
}

pub fn Series.plan(self) -> Plan { Plan.new(@stack, @tilts, @settings) }

pub fn Series.volume_width(self) -> Size {
  if @settings.volume_width == 0 { @settings.width } else { @settings.volume_width }
}

pub fn Series.slices(self) -> Size {
  if @settings.volume_height == 0 { @settings.height } else { @settings.volume_height }
}

pub fn Series.slice_size(self) -> Size { @volume_width() * @settings.thickness }

// Reconstructs it all at once, into a buffer that starts out full of NaN.
pub fn Series.volume(self) -> List<F32> {
  var volume = List.filled(@slice_size() * @slices(), F32.nan())
  @plan().reconstruct(@stack, 0, edit volume)
  volume
}

pub fn Series.coverage(self) -> List<u16> {
  var counts = List<u16>.filled(@slice_size() * @slices(), 999)
  @plan().count_coverage(0, edit counts)
  counts
}

// Compares a slab with the views, into a buffer that starts out full of nonsense.
pub fn Series.fits(self, first: Int, slab: [F32]) -> List<Fit> {
  stale = Fit { product: 1.0, measured_squares: 2.0, predicted_squares: 3.0 }
  var fits = List.filled(slab.size / @slice_size() * @tilts.size, stale)
  @plan().compare(@stack, first, slab, edit fits)
  fits
}

pub fn Series.scores(self) -> List<F64?> { @plan().disagreement(@fits(0, @volume())) }

// The scores of a series in which every view has one.
pub fn Series.all_scores(self) -> List<F64> {
  @scores().map(score => score else panic("every view was accepted"))
}
