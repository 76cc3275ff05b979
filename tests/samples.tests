// Made-up samples, and the images that a microscope would take of them.

import math { tau }
import /src/comparison { Fit }
import /tomo { Plan, Settings, Tilt }

// A round blob whose density is 1 at its center, and falls off like a bell curve.
pub data Blob { x: F64, y: F64, z: F64, radius: F64 }

pub data Series { settings: Settings, tilts: List<Tilt>, stack: List<F32> }

pub fn sized(width: Int, height: Int, thickness: Int) -> Settings {
  Settings { width, height, thickness, dark_fraction: tomo.usual_dark_fraction }
}

// Each pixel is the exact density along its ray, on top of an even background.
pub fn photograph(blobs: [Blob], settings: Settings, tilts: [Tilt]) -> Series {
  (middle_x, middle_z) = (F64(settings.width - 1) / 2.0, F64(settings.thickness - 1) / 2.0)
  var stack = List<F32>()
  for tilt in tilts {
    (cos, sin) = (tilt.degrees.to_radians().cos(), tilt.degrees.to_radians().sin())
    for y in 0..settings.height {
      for x in 0..settings.width {
        var pixel = 50.0
        for blob in blobs {
          center = middle_x + (blob.x - middle_x) * cos + (blob.z - middle_z) * sin + tilt.shift_x
          distance = (F64(x) - center).hypot(F64(y) - blob.y - tilt.shift_y) / blob.radius
          pixel += blob.radius * tau.sqrt() * (-distance * distance / 2.0).exp()
        }

        stack.push(F32(pixel))
      }
    }
  }

  Series { settings, tilts, stack }
}

// Gives each view a different shift, of up to `most` pixels each way.
pub fn jittered(angles: [F64], most: F64) -> List<Tilt> {
  angles.map(degrees => Tilt {
    degrees,
    shift_x: most * (degrees * 7.0).sin(),
    shift_y: most * (degrees * 11.0).cos(),
  })
}

// Returns the same series from a camera that's turned by a quarter, so that its images are turned
// clockwise. The volume keeps its size.
pub fn Series.turned(self) -> Series {
  (width, height) = (@settings.width, @settings.height)
  Series {
    settings: Settings {
      ..@settings,
      width: height,
      height: width,
      volume_width: @volume_width(),
      volume_height: @slices(),
    },
    tilts: @tilts.map(tilt => Tilt {
      ..tilt,
      shift_x: -tilt.shift_y,
      shift_y: tilt.shift_x,
      rotation: if tilt.rotation > 270.0 { tilt.rotation - 270.0 } else { tilt.rotation + 90.0 },
    }),
    stack: @stack.chunks(width * height).list().flat_map(image => {
      List.filled_by(image.size, i => image[(height - 1 - i % height) * width + i / height])
    }),
  }
}

pub fn Series.plan(self) -> Plan { Plan.new(@stack, @tilts, @settings) }

pub fn Series.volume_width(self) -> Size {
  if @settings.volume_width == 0 { @settings.width } else { @settings.volume_width }
}

pub fn Series.slices(self) -> Size {
  if @settings.volume_height == 0 { @settings.height } else { @settings.volume_height }
}

pub fn Series.slice_size(self) -> Size { @volume_width() * @settings.thickness }

// Reconstructs it all at once, into a buffer that starts out full of NaN.
pub fn Series.volume(self) -> List<F32> {
  var volume = List.filled(@slice_size() * @slices(), F32.nan())
  @plan().reconstruct(@stack, 0, edit volume)
  volume
}

pub fn Series.coverage(self) -> List<u16> {
  var counts = List<u16>.filled(@slice_size() * @slices(), 999)
  @plan().count_coverage(0, edit counts)
  counts
}

// Compares a slab with the views, into a buffer that starts out full of nonsense.
pub fn Series.fits(self, first: Int, slab: [F32]) -> List<Fit> {
  stale = Fit { product: 1.0, measured_squares: 2.0, predicted_squares: 3.0 }
  var fits = List.filled(slab.size / @slice_size() * @tilts.size, stale)
  @plan().compare(@stack, first, slab, edit fits)
  fits
}

pub fn Series.scores(self) -> List<F64?> { @plan().disagreement(@fits(0, @volume())) }
