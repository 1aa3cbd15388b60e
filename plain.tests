// Slow and obvious versions for the tests to compare against. They share no arithmetic with the
// package.

import ./grid { Grid }

// Returns the position along an axis of the point at `index`, counting from the lowest, for a grid
// whose mean power is 1.
pub fn position(grid: Grid, index: Int) -> F64 {
  side = 1 << grid.bits_per_axis
  F64(2 * index + 1 - side) / (2.0 * F64(side * side - 1) / 3.0).sqrt()
}

// Returns one bit of the label of the point at `index` along an axis, where depth 0 is the
// coarsest. Labels are the textbook Gray code, inverted.
pub fn label_bit(grid: Grid, index: Int, depth: Int) -> Int {
  1 - (((index ^ (index >> 1)) >> (grid.bits_per_axis - 1 - depth)) & 1)
}

// Returns where in a burst's bits the given bit of a data point is.
pub fn bit_index(grid: Grid, point: Int, axis: Int, depth: Int) -> Int {
  point / 32 * 64 * grid.bits_per_axis + (2 * depth + axis) * 32 + point % 32
}

// Returns where in a burst's samples a data point is.
pub fn sample_index(point: Int) -> Int { point / 32 * 36 + 4 + point % 32 }

// Returns bytes that visit each of the grid's points in turn, with `re` changing fastest.
pub fn bytes_for_every_point(grid: Grid) -> List<u8> {
  side = 1 << grid.bits_per_axis
  points = (side * side).round_up(32)
  var bytes = List.filled(points * 2 * grid.bits_per_axis / 8, u8(0))
  for point in 0..points {
    for axis, index in [point % side, point / side % side] {
      for depth in 0..grid.bits_per_axis {
        at = bit_index(grid, point, axis, depth)
        bytes[at / 8] |= u8(label_bit(grid, index, depth) << (at % 8))
      }
    }
  }

  bytes
}
