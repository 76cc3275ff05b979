// Smears each view's sharpened rows back through the volume.

import ./batch { Batch, Tile, padded_size, tile_size }
import ./geometry { Placement, Shape, View }
import ./lanes { Lanes, blend, lane_count, zeros }

// Fills in a batch's slices from its `sharp_rows`.
pub fn reconstruct(batch: Batch, views: [View], rows: [Lanes], edit slab: [F32]) {
  var cells = List.filled(tile_size, zeros)
  batch.each_tile(tile => {
    cells.fill(zeros)
    for i, view in views {
      smear(rows.chunk(i, padded_size(batch.shape)), view.placement, batch.shape, tile, edit cells)
    }

    store(batch, tile, cells, edit slab)
  })
}

simd fn smear(row: [Lanes], placement: Placement, shape: Shape, tile: Tile, edit cells: [Lanes]) {
  tile.each_seen(placement, shape, (cell, next, share) => {
    values = blend(row[next], row[next + 1], share)
    for k in 0..lane_count { cells[cell][k] += values[k] }
  })
}

fn store(batch: Batch, tile: Tile, cells: [Lanes], edit slab: [F32]) {
  for lane in 0..batch.slices {
    for z in tile.zs.start..tile.zs.end {
      edit line = slab.chunk(batch.line(lane, z), batch.shape.width)
      for x in tile.xs.start..tile.xs.end { line[x] = cells[tile.index(x, z)][lane] }
    }
  }
}
