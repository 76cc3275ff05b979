// Smears each view's sharpened rows back through the volume.

import ./batch { Batch }
import ./geometry { Coordinate, Placement, Shape, View, image_at, longest_row }
import ./lanes { Lanes, blend, each_lane, lane_of, zeros }
import ./ramp { Ramp }
import ./sharpening { padded_size, row_stride, sharp_rows, sharp_value }
import ./sight { Sight }
import ./tile { Tile, tile_count, tile_number, tile_size }
import ./walk { each_seen }

// The value of one cell, which says nothing of slabs, batches or tiles.
pub spec fn density(
  stack: [F32],
  shape: Shape,
  views: [View],
  ramp: Ramp,
  x: Int,
  y: Coordinate,
  z: Int,
) -> F32 {
  view = views.last() else return 0.0
  earlier = density(stack, shape, views[..views.size - 1], ramp, x, y, z)
  smeared(earlier, sharp_row(stack, shape, view, ramp, y), view.placement, shape, x, y, z)
}

spec fn sharp_row(stack: [F32], shape: Shape, view: View, ramp: Ramp, y: Coordinate) -> [F32] {
  range_list(0, padded_size(view)).map(at => sharp_value(stack, shape, view, ramp, at, y))
}

// What a cell's value becomes when one padded row is smeared over it.
spec fn smeared(
  value: F32,
  row: [F32],
  placement: Placement,
  shape: Shape,
  x: Int,
  y: Int,
  z: Int,
) -> F32 {
  position = placement.landing(shape, x, y, z) else return value
  (next, share) = geometry.between_pixels(position)
  (left, right) = (row.get(next) else 0.0, row.get(next + 1) else 0.0)
  value + (right - left).mul_add(share, left)
}

// Whether two lists of views differ in nothing but where their images are stored.
pub spec fn are_same_views(
  shape: Shape,
  stack: [F32],
  views: [View],
  other_stack: [F32],
  others: [View],
) -> Bool {
  size = shape.image_size()
  views.size == others.size and every i, view in views {
    view.placement == others[i].placement
      and identical(view.weight, others[i].weight)
      and identical(image_at(stack, size, view.image), image_at(other_stack, size, others[i].image))
  }
}

// No image reaches a cell unless one of the views names it.
pub proof fn same_density(
  shape: Shape,
  ramp: Ramp,
  stack: [F32],
  views: [View],
  other_stack: [F32],
  others: [View],
  x: Int,
  y: Coordinate,
  z: Int,
) {
  require are_same_views(shape, stack, views, other_stack, others)
  claim identical(
    density(stack, shape, views, ramp, x, y, z),
    density(other_stack, shape, others, ramp, x, y, z),
  )

  if views.size > 0 {
    last = views.size - 1
    same_density(shape, ramp, stack, views[..last], other_stack, others[..last], x, y, z)
    prove identical(
      sharp_row(stack, shape, views[last], ramp, y),
      sharp_row(other_stack, shape, others[last], ramp, y),
    )
  }
}

// A cell stays 0 unless some view saw it.
pub proof fn unseen_density(
  stack: [F32],
  shape: Shape,
  views: [View],
  ramp: Ramp,
  x: Int,
  y: Coordinate,
  z: Int,
) {
  require every view in views { not view.placement.saw(shape, x, y, z) }
  claim identical(density(stack, shape, views, ramp, x, y, z), 0.0)

  if views.size > 0 {
    unseen_density(stack, shape, views[..views.size - 1], ramp, x, y, z)
  }
}

// Fills in a batch's slices, and leaves the rest of the slab alone.
pub fn reconstruct(batch: Batch, stack: [F32], views: [View], ramp: Ramp, edit slab: [F32]) {
  proved require ramp.has_room_for(longest_row(views))

  spec shape = batch.shape

  claim every i in 0..slab.size {
    lane = shape.slice_of(i) - batch.offset
    identical(
      slab[i],
      if 0 <= lane < batch.slices {
        density(stack, shape, views, ramp, shape.x_of(i), batch.first + lane, shape.z_of(i))
      } else {
        (old slab)[i]
      },
    )
  }

  rows = sharp_rows(batch, stack, views, ramp)
  (stride, sights) = (row_stride(views), views.map(view => Sight.new(batch, view.placement)))
  var cells = List.filled(tile_size, zeros)
  for number in 0..tile_count(batch.shape) {
    invariant every i in 0..slab.size {
      lane = shape.slice_of(i) - batch.offset
      identical(
        slab[i],
        if 0 <= lane < batch.slices and tile_number(shape, shape.x_of(i), shape.z_of(i)) < number {
          density(stack, shape, views, ramp, shape.x_of(i), batch.first + lane, shape.z_of(i))
        } else {
          (old slab)[i]
        },
      )
    }

    tile = Tile.new(batch.shape, number)
    cells.fill(zeros)
    for i, view in views {
      invariant every lane in 0..batch.slices {
        every cell in 0..tile_size {
          (x, z) = (tile.x_of(cell), tile.z_of(cell))
          if tile.has(x, z) {
            identical(
              cells[cell][lane],
              density(stack, shape, views[..i], ramp, x, batch.first + lane, z),
            )
          }
        }
      }

      row = rows.chunk(i, stride)[..padded_size(view)]
      prove every lane in 0..batch.slices {
        if view.placement.sees_slice(shape, batch.first + lane) {
          identical(lane_of(row, lane), sharp_row(stack, shape, view, ramp, batch.first + lane))
        }
      }

      smear(row, view.placement, sights[i], batch, tile, edit cells)
    }

    store(batch, tile, cells, edit slab)
  }
}

simd fn smear(
  row: [Lanes],
  placement: Placement,
  sight: Sight,
  batch: Batch,
  tile: Tile,
  edit cells: [Lanes],
) {
  require tile.xs.end <= batch.shape.width,
    cells.size == tile_size,
    row.size == placement.row_size + 2
  require sight.is_in_row(placement)
  proved require every k in 0..batch.slices { sight.is_right(batch, placement, k) }
  claim every k in 0..batch.slices {
    every i, before in old cells {
      (x, z) = (tile.x_of(i), tile.z_of(i))
      after = smeared(before[k], lane_of(row, k), placement, batch.shape, x, batch.first + k, z)
      identical(cells[i][k], if tile.has(x, z) { after } else { before[k] })
    }
  }

  for depth in tile.zs.start..tile.zs.end {
    invariant every k in 0..batch.slices {
      every i, before in old cells {
        (x, z) = (tile.x_of(i), tile.z_of(i))
        after = smeared(before[k], lane_of(row, k), placement, batch.shape, x, batch.first + k, z)
        identical(cells[i][k], if tile.has(x, z) and z < depth { after } else { before[k] })
      }
    }

    smear_line(row, placement, sight, batch, tile, depth, edit cells)
  }
}

inline fn smear_line(
  row: [Lanes],
  placement: Placement,
  sight: Sight,
  batch: Batch,
  tile: Tile,
  z: Coordinate,
  edit cells: [Lanes],
) {
  proved require tile.zs.start <= z < tile.zs.end, tile.xs.end <= batch.shape.width
  proved require cells.size == tile_size,
    row.size == placement.row_size + 2,
    sight.is_in_row(placement)
  proved require every k in 0..batch.slices { sight.is_right(batch, placement, k) }
  claim every k in 0..batch.slices {
    every i, before in old cells {
      x = i - tile.index(0, z)
      after = smeared(before[k], lane_of(row, k), placement, batch.shape, x, batch.first + k, z)
      identical(cells[i][k], if tile.xs.start <= x < tile.xs.end { after } else { before[k] })
    }
  }

  each_seen(batch, placement, sight, tile, z, (cell, position, is_seen) => {
    invariant every k in 0..batch.slices {
      every i, before in old cells {
        x = i - tile.index(0, z)
        after = smeared(before[k], lane_of(row, k), placement, batch.shape, x, batch.first + k, z)
        identical(
          cells[i][k],
          if tile.xs.start <= x < tile.xs.end and i < cell { after } else { before[k] },
        )
      }
    }

    spec x = cell - tile.index(0, z)
    prove every k in 0..batch.slices {
      placement.landing(batch.shape, x, batch.first + k, z)
        == if is_seen[k] != 0 { position } else { none }
    }

    (next, share) = geometry.between_pixels(position)
    values = blend(row[next], row[next + 1], share)
    before = cells[cell]
    sums = each_lane(k => if is_seen[k] != 0 { before[k] + values[k] } else { before[k] })
    prove every k in 0..batch.slices {
      identical(
        sums[k],
        smeared(before[k], lane_of(row, k), placement, batch.shape, x, batch.first + k, z),
      )
    }

    cells[cell] = sums
  })
}

fn store(batch: Batch, tile: Tile, cells: [Lanes], edit slab: [F32]) {
  proved require cells.size == tile_size,
    tile.xs.end <= batch.shape.width,
    tile.zs.end <= batch.shape.thickness
  claim every i in 0..slab.size {
    (x, lane, z) =
      (batch.shape.x_of(i), batch.shape.slice_of(i) - batch.offset, batch.shape.z_of(i))
    identical(
      slab[i],
      if 0 <= lane < batch.slices and tile.has(x, z) {
        cells[tile.index(x, z)][lane]
      } else {
        (old slab)[i]
      },
    )
  }

  for lane in 0..batch.slices {
    for z in tile.zs.start..tile.zs.end {
      edit line = slab.chunk(batch.line(lane, z), batch.shape.width)
      for x in tile.xs.start..tile.xs.end { line[x] = cells[tile.index(x, z)][lane] }
    }
  }
}
