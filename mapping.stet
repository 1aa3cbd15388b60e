// Turns bits into points.

import ./grid { Grid, Sample }
import ./layout {
  block_size, bytes_per_block, bytes_per_word, data_points_per_block, test_points,
  test_points_per_block,
}

// Fills `burst` with test points and the points that carry `bytes`. The burst has to be a whole
// number of blocks, and the bytes have to fill them exactly.
pub simd fn map_bits(grid: Grid, bytes: [u8], edit burst: [Sample]) {
  require burst.size % block_size == 0
  require bytes.size == burst.size / block_size * bytes_per_block(grid)
  claim never allocates

  unit = if grid is :off { F32(0) } else { F32(1.0 / grid.mean_power().sqrt()) }
  step = bytes_per_block(grid)
  for block in 0..burst.size / block_size {
    words = bytes[block * step..(block + 1) * step]
    re = positions(words, grid.bits_per_axis, 0)
    im = positions(words, grid.bits_per_axis, 1)

    edit samples = burst[block * block_size..(block + 1) * block_size]
    samples[..test_points_per_block].copy_from(test_points(block))
    for k in 0..data_points_per_block {
      samples[test_points_per_block + k] = Sample { re: re[k] * unit, im: im[k] * unit }
    }
  }
}

// Returns where a block's points lie along one axis, in grid units. Starting from the finest, each
// bit unfolds the axis to twice its length and picks a side. That makes a Gray code, in which
// neighboring points differ in one bit.
inline fn positions(words: [u8], bits: Int, axis: Int) -> [F32; data_points_per_block] {
  var row = [F32(0); data_points_per_block], crease = F32(1)
  for depth in reverse 0..bits {
    word = words.load_le32((2 * depth + axis) * bytes_per_word)
    for k in 0..data_points_per_block {
      distance = crease - row[k]
      row[k] = if word & (u32(1) << k) == 0 { distance } else { -distance }
    }

    crease *= 2.0
  }

  row
}
