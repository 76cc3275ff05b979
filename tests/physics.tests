// Checks the volume against the sample that was photographed.

import ./samples { Blob, jittered, photograph, sized }

const blobs = [
  Blob { x: 14.0, y: 3.0, z: 6.0, radius: 2.5 },
  Blob { x: 28.0, y: 4.0, z: 15.0, radius: 3.0 },
]

fn true_density(x: Int, y: Int, z: Int) -> F64 {
  var density = 0.0
  for blob in blobs {
    distance = (F64(x) - blob.x).hypot(F64(y) - blob.y).hypot(F64(z) - blob.z) / blob.radius
    density += (-distance * distance / 2.0).exp()
  }

  density
}

// Returns the largest error in slices 3 and 4, which every view sees.
fn worst_error(angles: [F64]) -> F64 {
  volume = photograph(blobs, sized(48, 8, 20), jittered(angles, 2.0)).volume()
  var worst = 0.0
  for y in 3..=4 {
    for z in 0..20 {
      for x in 4..44 {
        worst = max(worst, (F64(volume[(y * 20 + z) * 48 + x]) - true_density(x, y, z)).abs())
      }
    }
  }

  worst
}

test "a half turn of views gives back the sample's densities" {
  expect worst_error(List.filled_by(45, i => F64(4 * i - 90))) < 0.06
}

test "a half turn of views that are crowded on one side gives back the sample's densities" {
  crowded = List.filled_by(60, i => F64(i) * 1.5 - 90.0)
  sparse = List.filled_by(15, i => F64(i) * 6.0)
  expect worst_error(sparse + crowded) < 0.06
}

test "with tilts of only 60 degrees each way, a blob is still brightest at its center" {
  blob = each(blobs)
  angles = List.filled_by(31, i => F64(4 * i - 60))
  volume = photograph([blob], sized(48, 8, 20), jittered(angles, 2.0)).volume()
  center = ((blob.y * 20.0 + blob.z) * 48.0 + blob.x).to_int()
  expect volume.find_max_by(value => value) == center
}
