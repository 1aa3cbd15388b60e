// Turns bits into points.

part proofs/mapping

import ./filler { idle_bits }
import ./grid { Grid, Sample, label_has_one, position_of }
import ./layout {
  block_size, bytes_per_block, bytes_per_word, coordinate, coordinates, is_one,
  data_points_per_block, test_points_per_block,
}
import ./test_points { Pattern }

// Each block starts with the channel's test points. Each coordinate after them is at one of the
// grid's points, whose label is that coordinate's bits. A channel that's off sends its idle bits.
pub spec fn carries(channel: Size, grid: Grid, burst: [Sample], bytes: [u8]) -> Bool {
  bytes.size == burst.size / 36 * 8 * grid.bits_per_axis
    and has_test_points(channel, burst)
    and every block in 0..burst.size / 36 { block_is_sent(channel, grid, burst, bytes, block) }
}

pub spec fn block_is_sent(
  channel: Size,
  grid: Grid,
  burst: [Sample],
  bytes: [u8],
  block: Int,
) -> Bool {
  require 0 <= block < burst.size / 36, bytes.size == burst.size / 36 * 8 * grid.bits_per_axis

  spec step = 8 * grid.bits_per_axis
  if grid is :off {
    block_carries(:qam4, burst.chunk(block, 36), idle_bits(channel, block))
  } else {
    block_carries(grid, burst.chunk(block, 36), bytes[block * step..(block + 1) * step])
  }
}

pub spec fn has_test_points(channel: Size, burst: [Sample]) -> Bool {
  every block in 0..burst.size / 36 {
    every k in 0..4 {
      identical(burst[36 * block + k], Pattern.of(channel, block).points()[k])
    }
  }
}

pub spec fn block_carries(grid: Grid, block: [Sample], words: [u8]) -> Bool {
  require block.size == 36

  spec bits = grid.bits_per_axis
  every k in 0..64 {
    any point in 0..1 << bits {
      identical(coordinate(block, k), on_air(grid, point)) and is_labeled(bits, point, words, k)
    }
  }
}

pub spec fn on_air(grid: Grid, point: Int) -> F32 {
  require 0 <= point < 64

  F32(position_of(grid.bits_per_axis, point)) * units[Int(grid)]
}

// A point's label is the bits that a block's words have for coordinate k.
pub spec fn is_labeled(bits: Int, point: Int, words: [u8], k: Int) -> Bool {
  every depth in 0..bits {
    label_has_one(bits, point, depth) == is_one(words, 64 * depth + k)
  }
}

// A large payload comes from memory, so it's asked for before it's needed. This is some 20 blocks
// ahead on the densest grid, and in a frame it runs on into the next channel's bytes. The distance
// only affects speed, and little: on the busy link, prefetching saves about 1% of `transmit`.
const bytes_ahead = 1024

// Fills `burst` with the channel's test points and the points that carry `bytes`. The burst has to
// be a whole number of blocks, and the bytes have to fill them exactly.
pub simd fn map_bits(channel: Size, grid: Grid, bytes: [u8], edit burst: [Sample]) {
  require burst.size % block_size == 0
  require bytes.size == burst.size / block_size * bytes_per_block(grid)
  claim never allocates
  claim carries(channel, grid, burst, bytes)

  step = bytes_per_block(grid)
  for block in 0..burst.size / block_size {
    invariant has_test_points(channel, burst[..36 * block])
    invariant every done in 0..block { block_is_sent(channel, grid, burst, bytes, done) }

    edit samples = burst[block * block_size..(block + 1) * block_size]
    samples[..test_points_per_block].copy_from(Pattern.of(channel, block).points())
    if grid is :off {
      put_data_points(:qam4, idle_bits(channel, block), edit samples)
    } else {
      bytes.prefetch(block * step + bytes_ahead)
      put_data_points(grid, bytes[block * step..(block + 1) * step], edit samples)
    }
  }
}

inline fn put_data_points(grid: Grid, words: [u8], edit block: [Sample]) {
  proved require grid is not :off, words.size == 8 * grid.bits_per_axis, block.size == block_size
  claim block_carries(grid, block, words) and identical(block[..4], (old block)[..4])

  (steps, unit) = (positions(words, grid.bits_per_axis), units[Int(grid)])
  var parts = [F32(0); coordinates]
  for k in 0..coordinates { parts[k] = F32(steps[k]) * unit }
  for k in 0..data_points_per_block {
    block[test_points_per_block + k] = Sample { re: parts[k], im: parts[data_points_per_block + k] }
  }
}

// How long each grid's unit is on the air.
const units = Grid.all.map(grid => F32(1.0 / grid.mean_power().sqrt()))

// Returns where a block's points lie in grid units, with all of the `re` parts first.
//
// The bits are an inverted Gray code, in which neighboring points differ in one bit. So each binary
// digit of a position is the one above it, flipped where the bit is 0. The coarsest is the sign.
inline fn positions(words: [u8], bits: Int) -> [i8; coordinates] {
  proved require 1 <= bits <= 6, words.size == 8 * bits
  claim every k in 0..64 {
    spec point = point_at(bits, result[k])
    0 <= point < 1 << bits
      and result[k] == position_of(bits, point)
      and is_labeled(bits, point, words, k)
  }

  var digits = ~words.load_le64(0), place = i8(1 << (bits - 1)), placed = [i8(0); coordinates]
  lowest = i8(1 - (1 << bits))
  for k in 0..coordinates {
    invariant every j in 0..k {
      placed[j] == if has_bit(digits, j) { 1 } else { lowest }
    }

    placed[k] = if digits & (u64(1) << k) != 0 { 1 } else { lowest }
  }

  proof word_has_bits(words, 0)
  prove every k in 0..64 {
    is_placed(bits, 1, placed[k], has_bit(digits, k))
      and label_has_one(bits, point_at(bits, placed[k]), 0) == is_one(words, k)
  } by {
    first_digit(bits, has_bit(digits, k))
  }

  for depth in 1..bits {
    invariant every k in 0..64 { is_placed(bits, depth, placed[k], has_bit(digits, k)) }
    invariant every k in 0..64 {
      every above in 0..depth {
        label_has_one(bits, point_at(bits, placed[k]), above) == is_one(words, 64 * above + k)
      }
    }

    spec before = placed
    spec digits_before = digits
    digits ^= ~words.load_le64(2 * depth * bytes_per_word)
    for k in 0..coordinates {
      invariant every j in 0..64 {
        placed[j] == if j < k and has_bit(digits, j) { before[j] | place } else { before[j] }
      }

      prove placed[k] | 0 == placed[k]
      placed[k] |= if digits & (u64(1) << k) != 0 { place } else { 0 }
    }

    proof word_has_bits(words, depth)
    proof bits_agree(digits_before, words.load_le64(8 * depth))

    // Each digit is the one above it, flipped where the bit is 0.
    prove every k in 0..64 {
      has_bit(digits, k) == (has_bit(digits_before, k) == is_one(words, 64 * depth + k))
    }

    prove every k in 0..64 {
      is_placed(bits, depth + 1, placed[k], has_bit(digits, k)) and every above in 0..depth + 1 {
        label_has_one(bits, point_at(bits, placed[k]), above) == is_one(words, 64 * above + k)
      }
    } by {
      next_digit(bits, depth, before[k], place, has_bit(digits_before, k), has_bit(digits, k))
    }

    place >>= 1
  }

  placed
}
