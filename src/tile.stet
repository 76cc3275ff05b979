// Cuts a slice into tiles.

import ./geometry { Coordinate, Extent, Shape, Span }

// A tile stays in the processor's fastest cache while every view passes over it.
const tile_width = 64
const tile_depth = 8

pub const tile_size = tile_width * tile_depth

// A rectangle of cells, which is at the same place in each slice of a batch.
pub data Tile { xs: Span, zs: Span }
  where xs.end - xs.start <= tile_width and zs.end - zs.start <= tile_depth

pub spec fn Tile.has(self, x: Int, z: Int) -> Bool {
  @xs.start <= x < @xs.end and @zs.start <= z < @zs.end
}

fn tiles_across(shape: Shape) -> Extent { shape.width.ceil_div(tile_width) }

pub fn tile_count(shape: Shape) -> Size {
  claim every z in 0..shape.thickness {
    every x in 0..shape.width { 0 <= tile_number(shape, x, z) < result }
  }

  tiles_across(shape) * shape.thickness.ceil_div(tile_depth)
}

// The number of the one tile that has a cell.
pub spec fn tile_number(shape: Shape, x: Int, z: Int) -> Int {
  z / tile_depth * tiles_across(shape) + x / tile_width
}

// Returns one of the `tile_count` tiles of a slice. They're numbered across, and then down.
pub fn Tile.new(shape: Shape, number: Size) -> Tile {
  claim result.xs.end <= shape.width and result.zs.end <= shape.thickness
  claim every z in 0..shape.thickness {
    every x in 0..shape.width { result.has(x, z) == (tile_number(shape, x, z) == number) }
  }

  left = number % tiles_across(shape) * tile_width
  top = number / tiles_across(shape) * tile_depth
  Tile {
    xs: Span { start: left, end: min(left + tile_width, shape.width) },
    zs: Span { start: top, end: min(top + tile_depth, shape.thickness) },
  }
}

// Returns where a cell is among the tile's `tile_size` cells.
pub fn Tile.index(self, x: Coordinate, z: Coordinate) -> Int {
  (z - @zs.start) * tile_width + x - @xs.start
}

// These two undo `index`.
pub spec fn Tile.x_of(self, cell: Int) -> Int { @xs.start + cell % tile_width }

pub spec fn Tile.z_of(self, cell: Int) -> Int { @zs.start + cell / tile_width }
