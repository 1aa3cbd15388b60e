// Turns bits into points.

import ./grid { Grid, Sample }
import ./layout {
  block_size, bytes_per_block, bytes_per_word, coordinates, data_points_per_block, test_points,
  test_points_per_block,
}

// Fills `burst` with test points and the points that carry `bytes`. The burst has to be a whole
// number of blocks, and the bytes have to fill them exactly.
pub simd fn map_bits(grid: Grid, bytes: [u8], edit burst: [Sample]) {
  require burst.size % block_size == 0
  require bytes.size == burst.size / block_size * bytes_per_block(grid)
  claim never allocates

  if grid is :off {
    burst.fill(Sample { re: 0.0, im: 0.0 })
    put_test_points(edit burst)
    return
  }

  unit = units[Int(grid)]
  step = bytes_per_block(grid)
  for block in 0..burst.size / block_size {
    bytes.prefetch(block * step + 1024)
    steps = positions(bytes[block * step..(block + 1) * step], grid.bits_per_axis)
    var row = [F32(0); coordinates]
    for k in 0..coordinates { row[k] = F32(steps[k]) * unit }

    edit samples = burst[block * block_size..(block + 1) * block_size]
    samples[..test_points_per_block].copy_from(test_points(block))
    for k in 0..data_points_per_block {
      samples[test_points_per_block + k] = Sample { re: row[k], im: row[data_points_per_block + k] }
    }
  }
}

// Leaves the data points as they are. It's all that a channel that's off needs, if they're zeros.
pub fn put_test_points(edit burst: [Sample]) {
  for block in 0..burst.size / block_size {
    burst.chunk(block, block_size)[..test_points_per_block].copy_from(test_points(block))
  }
}

// How long each grid's unit is on the air.
const units = Grid.all.map(grid => F32(1.0 / grid.mean_power().sqrt()))

// Returns where a block's points lie in grid units, with all of the `re` parts first.
//
// The bits are an inverted Gray code, in which neighboring points differ in one bit. So each binary
// digit of a position is the one above it, flipped where the bit is 0. The coarsest is the sign.
inline fn positions(words: [u8], bits: Int) -> [i8; coordinates] {
  var digits = ~words.load_le64(0), place = i8(1 << (bits - 1)), row = [i8(0); coordinates]
  lowest = i8(1 - (1 << bits))
  for k in 0..coordinates {
    row[k] = if digits & (u64(1) << k) != 0 { 1 } else { lowest }
  }

  for depth in 1..bits {
    digits ^= ~words.load_le64(2 * depth * bytes_per_word)
    for k in 0..coordinates {
      row[k] |= if digits & (u64(1) << k) != 0 { place } else { 0 }
    }

    place >>= 1
  }

  row
}
